// Calendars that several modules' tests use.
import ./calendar { Calendar }
import ./schedule { Windows }
import ./spans { Minute, Span, Spans }
import ./week { Week, Window }

pub const hour = 60
pub const day = 24 * hour

// Takes each window as (opens, length), and each blackout as (from, until).
pub fn calendar_of(windows: [(Minute, Minute)], blackouts: [(Minute, Minute)] = []) -> Calendar {
  Calendar {
    week: Week.of(windows.map(((opens, length)) => Window { opens, length })),
    blackouts: Frozen.of(Spans.of(blackouts.map(((from, until)) => Span { from, until }))),
  }
}

// The plain calendar for windows as the quick reader gives them.
pub fn calendar_for(windows: Windows, blackouts: Frozen<Spans>) -> Calendar {
  var each_day = List<(Minute, Minute)>()
  for hours in windows.items[..windows.count] {
    for weekday in 0..7 {
      if (hours.days >> (8 * weekday)) & 1 == 0 { continue }
      each_day.push((weekday * day + hours.opens, hours.closes - hours.opens))
    }
  }

  Calendar { week: calendar_of(each_day).week, blackouts }
}
