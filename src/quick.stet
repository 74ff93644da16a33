// Places a host's waves as plan.stet does, with the same jumps, but with tables that make each jump
// a few instructions and with nothing allocated.
import time
import ./calendar { Rule, Search, Slot }
import ./plan { Instant, Rollout }
import ./runs { Runs }
import ./spans { Minute, Spans }
import ./week { minutes_per_day }

// A team's table covers this many days at most. For later ones, its spans are searched.
const most_days = 2048

// One load from the table has at least this many days.
const days_per_load = 56

// A team's blackouts, with a bit for each day from `first_day` on that any of them touches.
pub type Blackouts {
  pub readonly spans: Frozen<Spans>,
  first_day: Int,
  day_count: Size,
  bits: List<u8>,
}

// Makes the table for the days from `from` to `until`, on any host's clock.
pub fn Blackouts.of(spans: Frozen<Spans>, from: Minute, until: Minute) -> Blackouts {
  first_day = from / minutes_per_day - 1
  day_count = (until / minutes_per_day + 2 - first_day).clamp(0, most_days)
  var bits = List.filled(day_count / 8 + 8, u8(0))
  for span in spans.items {
    first = max(span.from / minutes_per_day - first_day, 0)
    for day in first..min(span.until.ceil_div(minutes_per_day) - first_day, day_count) {
      bits[day / 8] |= u8(1) << (day % 8)
    }
  }

  Blackouts { spans, first_day, day_count, bits }
}

// Returns false if a blackout is on one of the wave's days, or if the table doesn't say.
inline fn Blackouts.are_known_clear(self, start: Minute, duration: Minute) -> Bool {
  require duration >= 1

  first = start / minutes_per_day - @first_day
  last = (start + duration - 1) / minutes_per_day - @first_day
  if first < 0 or last >= @day_count or last - first >= days_per_load { return false }
  (@bits.load_le64(first / 8) >> (first % 8)).trailing_zeros() > last - first
}

// Does what jump.first_slot does.
pub inline fn first_slot(runs: Runs, blackouts: Blackouts, search: Search) -> Slot {
  var from = search.from, rule = Rule.window
  loop {
    start = runs.next_room(from, search.duration) else return :blocked(rule)
    if start + search.duration > search.deadline { return :blocked(rule) }
    if blackouts.are_known_clear(start, search.duration) { return :starts(start) }

    blackout = blackouts.spans.next(start) else return :starts(start)
    if start + search.duration <= blackout.from { return :starts(start) }
    rule = :blackout
    from = blackout.until
  }
}

// Fills `starts` as plan.place does. If a wave is blocked, returns its number and the rule, and
// only the starts before it are set.
pub inline fn place(
  rollout: Rollout,
  offset: time.Offset,
  runs: Runs,
  blackouts: Blackouts,
  edit starts: [Instant],
) -> (Size, Rule)? {
  require starts.size == rollout.waves.size

  deadline = rollout.deadline + offset
  var ready = rollout.start + offset, from = ready
  for index, wave in rollout.waves {
    duration = wave.duration
    if from + duration > deadline {
      return (index, if ready + duration > deadline { :deadline } else { :gap })
    }

    match first_slot(runs, blackouts, Search { from, deadline, duration }) {
      :starts(start) => {
        starts[index] = start - offset
        ready = start + duration
        from = ready + rollout.gap
      }
      :blocked(rule) => return (index, rule)
    }
  }

  none
}
