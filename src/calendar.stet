// When a host may be patched, and what a search for a wave's start has to find. All the minutes
// here are on the host's own clock.
import ./spans { Minute, Spans, covers }
import ./week { Week, is_open }

// A team's hosts share its blackouts.
pub data Calendar { week: Week, blackouts: Frozen<Spans> }

// A search for one wave's start, no earlier than `from`. The wave may end at the deadline itself.
pub data Search { from: Minute, deadline: Minute, duration: Minute } where duration >= 1

// The rules that can block a wave, in the order that they're applied.
pub type Rule = deadline | gap | window | blackout

pub type Slot = starts(Minute) | blocked(Rule)

pub spec fn is_within_windows(week: Week, start: Int, duration: Int) -> Bool {
  every minute in start..start + duration { is_open(week, minute) }
}

pub spec fn avoids_blackouts(blackouts: Spans, start: Int, duration: Int) -> Bool {
  every minute in start..start + duration { not covers(blackouts.items, minute) }
}

pub spec fn allows(calendar: Calendar, start: Int, duration: Int) -> Bool {
  is_within_windows(calendar.week, start, duration)
    and avoids_blackouts(calendar.blackouts.value, start, duration)
}

// No start in `from..until` is allowed, and `rule` is the first to leave none. So the blackouts are
// blamed only if the windows alone would have left one.
pub spec fn blocks(calendar: Calendar, rule: Rule, from: Int, until: Int, duration: Int) -> Bool {
  has_room = any start in from..until { is_within_windows(calendar.week, start, duration) }
  rule == (if has_room { :blackout } else { :window })
    and every start in from..until { not allows(calendar, start, duration) }
}

// The slot is the earliest start that's allowed, or else the rule that blocks them all.
pub spec fn is_first_slot(calendar: Calendar, search: Search, slot: Slot) -> Bool {
  too_late = search.deadline - search.duration + 1
  match slot {
    :starts(found) => search.from <= found < too_late
      and allows(calendar, found, search.duration)
      and every start in search.from..found { not allows(calendar, start, search.duration) }
    :blocked(rule) => blocks(calendar, rule, search.from, too_late, search.duration)
  }
}
