// The plain search, which tries every minute in order. The planner doesn't run it: it's what the
// jumping search is proved equal to, and timed against.
import ./calendar {
  Calendar, Rule, Search, Slot, avoids_blackouts, blocks, is_first_slot, is_within_windows,
}
import ./spans { Minute, Span, Spans, covers }
import ./week { Week, minutes_per_week }

pub fn first_slot(calendar: Calendar, search: Search) -> Slot {
  claim is_first_slot(calendar, search, result)
  claim never panics
  claim terminates

  var rule = Rule.window
  for start in search.from..search.deadline - search.duration + 1 {
    // `rule` is what blocks the starts that have been tried so far.
    invariant blocks(calendar, rule, search.from, start, search.duration)

    end = start + search.duration
    if is_all_open(calendar.week, start, end) {
      if is_all_clear(calendar.blackouts.value, start, end) { return :starts(start) }
      rule = :blackout
    }
  }

  :blocked(rule)
}

fn is_all_open(week: Week, start: Minute, end: Minute) -> Bool {
  claim result == is_within_windows(week, start, end - start)

  for minute in start..end {
    if not has(week.open.items, minute % minutes_per_week) { return false }
  }

  true
}

fn is_all_clear(blackouts: Spans, start: Minute, end: Minute) -> Bool {
  claim result == avoids_blackouts(blackouts, start, end - start)

  for minute in start..end {
    if has(blackouts.items, minute) { return false }
  }

  true
}

fn has(spans: [Span], minute: Minute) -> Bool {
  claim result == covers(spans, minute)

  spans.any(span => span.from <= minute < span.until)
}
