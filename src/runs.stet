// A host's week of windows in the lanes of a vector, so that one step finds the next with room.
part proofs/runs

import masks
import ./calendar { is_within_windows }
import ./joined { Joined, are_runs_of }
import ./schedule { Windows, week_of }
import ./spans { Minute }
import ./week { Week, is_all_open, is_open, minutes_per_day, minutes_per_week }

// Runs of open minutes, in order, counted from Monday at midnight. Windows that touch or overlap
// are one run. A lane that isn't used has no length, so nothing fits in it.
type Lanes { opens: [Mark; 16], closes: [Mark; 16] }

// A minute of two weeks. The last run may go on for eight days after them.
type Mark = i16 where 0 <= it <= 3 * minutes_per_week + minutes_per_day

// The runs of some hosts. `joined` is room to work out one host's week.
pub type Runs { lanes: List<Lanes> = [], joined: Joined = Joined() }

// Which of those lanes have a host's runs for two weeks. Nearly every host needs one item for each.
pub type Fortnight { from: u32, until: u32, pub readonly week: ProofOnly<Week> }

pub const most_items_per_host = 8

pub fn Runs.new() -> Runs {
  claim result.size() == 0

  Runs {}
}

pub spec fn Runs.size(self) -> Int { @lanes.size }

// This host's lanes have the runs of its week, twice over.
pub spec fn Runs.holds(self, host: Fortnight) -> Bool { has_runs(@lanes, host) }

pub fn Runs.clear(edit self) {
  claim @size() == 0

  @lanes.clear()
}

pub inline fn Runs.add(edit self, windows: Windows) -> Fortnight {
  claim @holds(result) and result.week == week_of(windows)
  claim @size() <= (old self).size() + most_items_per_host
  claim every host: Fortnight {
    if (old self).holds(host) { @holds(host) }
  }

  count = @joined.set(windows)
  from = @lanes.size
  spec before = @lanes
  push_week(edit @lanes, @joined, count, 0)
  push_week(edit @lanes, @joined, count, i16(minutes_per_week))
  added = Fortnight { from: u32(from), until: u32(@lanes.size), week: proof_only(week_of(windows)) }
  proof {
    two_weeks_have_runs(@lanes, added, @joined, count)
    prove every host: Fortnight {
      if has_runs(before, host) { has_runs(@lanes, host) }
    } by {
      keeps_runs(before, @lanes, host)
    }
  }

  added
}

inline fn push_week(edit lanes: List<Lanes>, runs: Joined, count: Size, shift: i16) {
  require count <= 64, 0 <= shift <= minutes_per_week
  claim lanes.size == old lanes.size + (count + 15) / 16 and (old lanes).is_prefix_of(lanes)
  claim is_copy(lanes, old lanes.size, lanes.size, runs, shift)

  for item in 0..(count + 15) / 16 {
    var next = Lanes { opens: [0; 16], closes: [0; 16] }
    for k in 0..16 { next.opens[k] = runs.opens[16 * item + k] + shift }
    for k in 0..16 { next.closes[k] = runs.closes[16 * item + k] + shift }
    lanes.push(next)
  }
}

// Returns the first start at which a run has room for a wave, or none if no run ever has.
pub inline fn Runs.next_room(self, host: Fortnight, from: Minute, duration: Minute) -> Int? {
  require duration >= 1
  proved require @holds(host)
  claim is_next_room(host.week, from, duration, result)

  // A host that's open for a whole week never closes.
  needed = i16(min(duration, minutes_per_week))
  into_week = i16(from % minutes_per_week)
  var at: Size = host.from
  loop {
    invariant host.from <= at and at + 2 <= host.until and (host.until - at) % 2 == 0
    invariant every lane in 16 * Int(host.from)..16 * at {
      spare_in(@lanes, lane, into_week) < needed
    }

    decreases host.until - at

    fits = lanes_with_room(@lanes[at..][..2], into_week, needed)
    prove every lane in 16 * at..16 * at + 32 {
      has_bit(fits, lane - 16 * at) == (spare_in(@lanes, lane, into_week) >= needed)
    }

    if fits != 0 {
      lane = masks.first_set_bit(fits)
      proof first_lane_has_next_room(@lanes, host, from, duration, 16 * at + lane)
      return from + max(Int(@lanes[at + lane / 16].opens[lane % 16]) - into_week, 0)
    }

    at += 2
    if at >= host.until {
      proof no_lane_means_no_room(@lanes, host, from, duration)
      return none
    }
  }
}

pub spec fn is_next_room(week: Week, from: Int, duration: Int, room: Int?) -> Bool {
  match room {
    some(found) => from <= found
      and is_within_windows(week, found, duration)
      and every start in from..found { not is_within_windows(week, start, duration) }
    none => every start: Int { not is_within_windows(week, start, duration) }
  }
}

// Returns a bit for each lane whose run has the minutes that are needed, from this one on.
inline fn lanes_with_room(pair: [Lanes], minute: i16, needed: i16) -> u32 {
  require pair.size == 2, 0 <= minute < minutes_per_week
  claim every lane in 0..64 {
    has_bit(result, lane) == (lane < 32 and spare_in(pair, lane, minute) >= needed)
  }

  var spare = [i16(0); 32]
  for k in 0..16 { spare[k] = pair[0].closes[k] - max(pair[0].opens[k], minute) }
  for k in 0..16 {
    spare[16 + k] = pair[1].closes[k] - max(pair[1].opens[k], minute)
  }

  masks.bitmask_x32(k => spare[k] >= needed)
}
