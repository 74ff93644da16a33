// A host's weekly maintenance windows, on its own clock.
import ./spans { Minute, Span, Spans, covers }

pub const minutes_per_day = 24 * 60
pub const minutes_per_week = 7 * minutes_per_day

// `opens` is counted from Monday at midnight. A window may run on into the next week.
pub data Window { opens: Minute, length: Minute }
  where opens < minutes_per_week and 1 <= length <= minutes_per_week

pub spec fn is_in_window(window: Window, minute: Int) -> Bool {
  (minute - window.opens).floor_mod(minutes_per_week) < window.length
}

// The open minutes of one week. Windows that touch or overlap count as one.
pub type Week { pub readonly open: Spans }
  claim every span in @open.items { span.until <= minutes_per_week }

pub spec fn is_open(week: Week, minute: Int) -> Bool {
  covers(week.open.items, minute.floor_mod(minutes_per_week))
}

pub spec fn is_all_open(week: Week, from: Int, until: Int) -> Bool {
  every minute in from..until { is_open(week, minute) }
}

pub fn Week.of(windows: [Window]) -> Week {
  claim every minute: Minute {
    is_open(result, minute) == any window in windows { is_in_window(window, minute) }
  }

  var open = List<Span>()
  for at, window in windows {
    invariant every span in open { span.until <= minutes_per_week }
    invariant every minute in 0..minutes_per_week {
      covers(open, minute) == any earlier in windows[..at] { is_in_window(earlier, minute) }
    }

    closes = window.opens + window.length
    open.push(Span { from: window.opens, until: min(closes, minutes_per_week) })
    if closes > minutes_per_week {
      open.push(Span { from: 0, until: closes - minutes_per_week })
    }
  }

  Week { open: Spans.of(open) }
}

// Returns the next run of open minutes, from this minute on, as (opens, closes). A run stops at the
// end of the week, so the one after it may open just as it closes.
pub fn Week.next_open(self, minute: Minute) -> (Int, Int)? {
  claim match result {
    some((opens, closes)) => minute <= opens < closes <= minute + 2 * minutes_per_week
      and (every closed in minute..opens { not is_open(self, closed) })
      and every open in opens..closes { is_open(self, open) }
    none => every closed: Int { not is_open(self, closed) }
  }

  into_week = minute % minutes_per_week
  monday = minute - into_week
  if @open.next(into_week) is some(span) {
    return (max(monday + span.from, minute), monday + span.until)
  }

  first = try @open.items.first()
  next_monday = monday + minutes_per_week
  (next_monday + first.from, next_monday + first.until)
}
