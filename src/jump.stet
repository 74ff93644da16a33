// The search that the planner runs. It jumps to the next window's start or a blackout's end, so its
// time depends on how many of those it meets, and not on how many minutes they span.
import ./calendar { Calendar, Rule, Search, Slot }
import ./scan
import ./spans { Minute }
import ./week { Week, minutes_per_week }

pub fn first_slot(calendar: Calendar, search: Search) -> Slot {
  tested claim same as scan.first_slot

  var from = search.from, rule = Rule.window
  loop {
    start =
      first_room(calendar.week, from, search.deadline, search.duration) else return :blocked(rule)
    blackout = calendar.blackouts.next(start) else return :starts(start)
    if start + search.duration <= blackout.from { return :starts(start) }

    rule = :blackout
    from = blackout.until
  }
}

// Returns the first start at which the windows have room for a wave that ends by the deadline.
fn first_room(week: Week, from: Minute, deadline: Minute, duration: Minute) -> Minute? {
  // Every week is alike, so if there's no start within one, there never will be.
  too_late = min(deadline - duration + 1, from + minutes_per_week)

  var start: Int = from, open_until: Int = from
  while start < too_late {
    if open_until - start >= duration { return start }
    (opens, closes) = try week.next_open(open_until)
    if opens > open_until { start = opens }
    open_until = closes
  }

  none
}
