// The search that the planner runs. It jumps to the next window's start or a blackout's end, so its
// time depends on how many of those it meets, and not on how many minutes they span.
import ./calendar { Calendar, Rule, Search, Slot, allows, blocks, is_first_slot, is_within_windows }
import ./scan
import ./spans { Minute, covers }
import ./week { Week, is_open, minutes_per_week }

pub inline fn first_slot(calendar: Calendar, search: Search) -> Slot {
  claim same as scan.first_slot
  claim is_first_slot(calendar, search, result)
  claim never panics
  claim terminates

  var from = search.from, rule = Rule.window
  spec too_late = max(search.deadline - search.duration + 1, search.from)
  loop {
    // The scan gets as far as this search has jumped, and blames the same rule there.
    invariant search.from <= from
    invariant scan.first_slot.after(min(from, too_late) - search.from).rule == rule
    invariant blocks(calendar, rule, search.from, min(from, too_late), search.duration)
    decreases max(too_late - from, 0)

    start =
      first_room(calendar.week, from, search.deadline, search.duration) else return :blocked(rule)
    blackout = calendar.blackouts.next(start) else return :starts(start)
    if start + search.duration <= blackout.from { return :starts(start) }

    // The scan passes over the starts that have no room, and then over those that the blackout
    // overlaps, the first of which has room.
    prove every skipped in from..start + 1 {
      scan.first_slot.after(skipped - search.from).rule == rule
    }

    prove every skipped in start..blackout.until {
      not allows(calendar, skipped, search.duration)
    } by {
      prove covers(calendar.blackouts.items, max(skipped, blackout.from))
    }

    prove every skipped in start + 1..min(blackout.until, too_late) + 1 {
      scan.first_slot.after(skipped - search.from).rule == :blackout
    }

    rule = :blackout
    from = blackout.until
  }
}

// Returns the first start at which the windows have room for a wave that ends by the deadline.
pub fn first_room(week: Week, from: Minute, deadline: Minute, duration: Minute) -> Minute? {
  require duration >= 1
  claim if result is some(found) {
    from <= found <= deadline - duration and is_within_windows(week, found, duration)
  }

  claim every earlier in from..(result else deadline - duration + 1) {
    not is_within_windows(week, earlier, duration)
  }

  // Every week is alike, so if there's no start within one, there never will be.
  too_late = min(deadline - duration + 1, from + minutes_per_week)

  var start: Int = from, open_until: Int = from
  while start < too_late {
    // The host is open from `start` up to `open_until`, and no earlier start has room.
    invariant is_within_windows(week, start, open_until - start)
    invariant every earlier in from..start { not is_within_windows(week, earlier, duration) }
    decreases max(deadline - open_until, 0)

    if open_until - start >= duration { return start }
    (opens, closes) = try week.next_open(open_until)
    if opens > open_until { start = opens }
    open_until = closes
  }

  proof if start >= from + minutes_per_week { never_has_room(week, from, deadline, duration) }
  none
}

// If a whole week of starts has no room, then no later start has.
proof fn never_has_room(week: Week, from: Int, until: Int, duration: Int) {
  require every start in from..from + minutes_per_week {
    not is_within_windows(week, start, duration)
  }

  claim every start in from..until { not is_within_windows(week, start, duration) }

  prove every start in from..until { not is_within_windows(week, start, duration) } by {
    same_a_week_earlier(week, start, duration)
  }
}

proof fn same_a_week_earlier(week: Week, start: Int, duration: Int) {
  claim if is_within_windows(week, start, duration) {
    is_within_windows(week, start - minutes_per_week, duration)
  }

  prove every minute in start - minutes_per_week..start - minutes_per_week + duration {
    is_open(week, minute) == is_open(week, minute + minutes_per_week)
  }
}
