// Joins a host's windows into runs of open minutes.
import masks
import ./openings { Openings, are_openings_of }
import ./schedule { Windows, week_of }
import ./week { Week, is_all_open, is_open, minutes_per_day, minutes_per_week }

// Room for one week's runs, counted from Monday at midnight. Windows that touch or overlap are one
// run, and the last may go on into the next week.
pub type Joined {
  pub readonly opens: [Opening; 64] = [0; 64],
  pub readonly closes: [Closing; 64] = [0; 64],
}

type Opening = i16 where 0 <= it < minutes_per_week
type Closing = i16 where 0 <= it <= 2 * minutes_per_week + minutes_per_day

pub fn Joined.new() -> Joined { Joined {} }

// The first `count` runs are in order, and have all of the week's open minutes and no others. Each
// lasts until the host closes, or for two weeks if it never does. The rest have no length.
pub spec fn are_runs_of(runs: Joined, count: Int, week: Week) -> Bool {
  require 0 <= count <= 64

  (every run in count..64 { runs.closes[run] == 0 })
    and (every run in 0..count {
      is_all_open(week, runs.opens[run], runs.closes[run])
        and (not is_open(week, runs.closes[run]) or runs.closes[run] >= 2 * minutes_per_week)
    })
    and runs.are_in_order(count)
    and runs.have_open_minutes(count, week, minutes_per_week)
}

spec fn Joined.are_in_order(self, count: Int) -> Bool {
  require 0 <= count <= 64

  every run in 0..count {
    every earlier in 0..run { @opens[earlier] <= @opens[run] }
  }
}

spec fn Joined.have_open_minutes(self, count: Int, week: Week, until: Int) -> Bool {
  require 0 <= count <= 64

  every minute in 0..until {
    if is_open(week, minute) {
      any run in 0..count { @opens[run] <= minute < @closes[run] }
    }
  }
}

// Replaces the runs with those of these windows, and returns their number.
pub inline fn Joined.set(edit self, windows: Windows) -> Size {
  claim 1 <= result <= 64
  claim are_runs_of(self, result, week_of(windows))

  // The first run is what's left of Sunday's windows on Monday, and may be empty.
  openings = Openings.of(windows)
  var left = openings.bits, closes = openings.carried, last = 0
  @opens[0] = 0
  @closes = [0; 64]
  @closes[0] = i16(closes)

  spec week = week_of(windows)
  spec var next_bit = 0
  while left != 0 {
    invariant 0 <= last <= next_bit <= 56
    invariant every bit in 0..64 {
      has_bit(left, bit) == (bit >= next_bit and has_bit(openings.bits, bit))
    }

    // The last run has all the windows so far that the earlier ones don't, and may yet grow.
    invariant @opens[0] == 0 and @closes[last] == closes
    invariant openings.carried <= closes < minutes_per_week + minutes_per_day
    invariant every bit in 0..next_bit {
      if has_bit(openings.bits, bit) { openings.closes(bit) <= closes }
    }

    invariant every bit in next_bit..64 {
      if has_bit(openings.bits, bit) { @opens[last] <= openings.opens(bit) }
    }

    invariant every run in last + 1..64 { @closes[run] == 0 }
    invariant every run in 0..last + 1 { is_all_open(week, @opens[run], @closes[run]) }
    invariant every run in 0..last {
      not is_open(week, @closes[run]) and @closes[run] < minutes_per_week
    }

    invariant @are_in_order(last + 1)
    invariant @have_open_minutes(last + 1, week, min(closes, minutes_per_week))
    decreases left

    bit = masks.first_set_bit(left)
    left = masks.clear_first_set_bit(left)
    opens = openings.opens(bit)
    prove every minute in closes..opens { not is_open(week, minute) }

    // To save a branch, the next lane is written either way, and only kept if this is a new run.
    @opens[last + 1] = i16(opens)
    last += Int(opens > closes)
    closes = max(closes, openings.closes(bit))
    @closes[last] = i16(closes)
    spec next_bit = bit + 1
  }

  prove every minute in closes..minutes_per_week { not is_open(week, minute) }
  prove every minute in minutes_per_week..minutes_per_week + @closes[0] + 1 {
    is_open(week, minute) == is_open(week, minute - minutes_per_week)
  }

  if closes >= minutes_per_week { @closes[last] = i16(minutes_per_week + Int(@closes[0])) }
  last + 1
}
