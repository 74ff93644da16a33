// Times the jumping search against the per-minute scan, on searches that cross most of a year.
import extra/timing
import /src/calendar { Calendar, Search }
import /src/jump
import /src/scan
import /src/spans { Span, Spans }
import /src/week { Week, Window, minutes_per_day }

const hour = 60
const year = 365 * minutes_per_day

data Case { title: Str, calendar: Calendar, duration: Int }

// Windows from 02:00 to 04:00, on the first days of the week.
fn nightly(days: Size) -> Week {
  Week.of(List.filled_by(days, day => Window {
    opens: day * minutes_per_day + 2 * hour,
    length: 2 * hour,
  }))
}

// Blackouts that last `days` each, one at the start of every `period` days.
fn blackouts(count: Size, days: Int, period: Int) -> Frozen<Spans> {
  Frozen.of(Spans.of(List.filled_by(count, index => {
    first_day = index * period
    Span { from: first_day * minutes_per_day, until: (first_day + days) * minutes_per_day }
  })))
}

fn cases() -> List<Case> {
  [
    Case {
      title: "Nightly windows, after a freeze of nine months",
      calendar: Calendar { week: nightly(7), blackouts: blackouts(1, days: 270, period: 0) },
      duration: 90,
    },
    Case {
      title: "A weekly window, blacked out 50 weeks running",
      calendar: Calendar { week: nightly(1), blackouts: blackouts(50, days: 1, period: 7) },
      duration: 90,
    },
    Case {
      title: "A wave that's longer than every window",
      calendar: Calendar { week: nightly(7), blackouts: blackouts(0, days: 1, period: 7) },
      duration: 3 * hour,
    },
  ]
}

fn main() {
  for case in cases() {
    searches = timing.inputs(List.filled_by(7, day => {
      Search { from: day * minutes_per_day, deadline: year, duration: case.duration }
    }))

    report = timing.run(timing.Options { rounds: 20 }, (edit bench) => {
      bench.time("scan", searches, search => scan.first_slot(case.calendar, search))
      bench.time("jump", searches, search => jump.first_slot(case.calendar, search))
    })

    Console.print("{case.title}\n{report.comparison_text("scan")}")
  }
}
