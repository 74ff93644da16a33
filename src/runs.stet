// A host's week of windows in the lanes of a vector, so that one step finds the next with room.
import masks
import ./joined { Joined }
import ./schedule { Windows }
import ./spans { Minute }
import ./week { minutes_per_day, minutes_per_week }

// Runs of open minutes, in order, counted from Monday at midnight. Windows that touch or overlap
// are one run. A lane that isn't used has no length, so nothing fits in it.
type Lanes { opens: [Mark; 16], closes: [Mark; 16] }

// A minute of two weeks. The last run may go on for eight days after them.
type Mark = i16 where 0 <= it <= 3 * minutes_per_week + minutes_per_day

// The runs of some hosts. `joined` is room to work out one host's week.
pub type Runs { lanes: List<Lanes> = [], joined: Joined = Joined() }

// Which of those lanes have a host's runs for two weeks. Nearly every host needs one item for each.
pub type Fortnight { from: u32, until: u32 }

pub fn Runs.new() -> Runs { Runs {} }

pub fn Runs.clear(edit self) { @lanes.clear() }

pub inline fn Runs.add(edit self, windows: Windows) -> Fortnight {
  count = @joined.set(windows)
  from = @lanes.size
  for shift in [i16(0), i16(minutes_per_week)] {
    for first in 0..count by 16 {
      var lanes = Lanes { opens: [0; 16], closes: [0; 16] }
      for k in 0..16 { lanes.opens[k] = @joined.opens[first..][..16][k] + shift }
      for k in 0..16 { lanes.closes[k] = @joined.closes[first..][..16][k] + shift }
      @lanes.push(lanes)
    }
  }

  Fortnight { from: u32(from), until: u32(@lanes.size) }
}

// Returns the first start at which a run has room for a wave, or none if no run ever has.
pub inline fn Runs.next_room(self, host: Fortnight, from: Minute, duration: Minute) -> Minute? {
  require duration >= 1

  // A host that's open for a whole week never closes.
  needed = i16(min(duration, minutes_per_week))
  into_week = i16(from % minutes_per_week)
  var at: Size = host.from
  loop {
    pair = @lanes[at..][..2]
    var spare = [i16(0); 32]
    for k in 0..16 {
      spare[k] = pair[0].closes[k] - max(pair[0].opens[k], into_week)
    }

    for k in 0..16 {
      spare[16 + k] = pair[1].closes[k] - max(pair[1].opens[k], into_week)
    }

    fits = masks.bitmask_x32(k => spare[k] >= needed)
    if fits != 0 {
      lane = fits.trailing_zeros()
      return from + max(Int(pair[lane / 16].opens[lane % 16]) - into_week, 0)
    }

    at += 2
    if at >= host.until { return none }
  }
}
