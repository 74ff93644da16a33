// A host's week of windows in the lanes of a vector, so that one step finds the next with room.
import masks
import ./openings { Openings }
import ./schedule { Windows }
import ./spans { Minute }
import ./week { minutes_per_day, minutes_per_week }

// Runs of open minutes, in order, counted from Monday at midnight. Windows that touch or overlap
// are one run. A lane that isn't used has no length, so nothing fits in it.
type Lanes { opens: [Mark; 16], closes: [Mark; 16] }

// A minute of two weeks. The last run may go on for eight days after them.
type Mark = i16 where 0 <= it <= 3 * minutes_per_week + minutes_per_day

// The runs of some hosts. `opens` and `closes` are room to work out one host's week.
pub type Runs { lanes: List<Lanes> = [], opens: [i16; 64] = [0; 64], closes: [i16; 64] = [0; 64] }

// Which of those lanes have a host's runs for two weeks. Nearly every host needs one item for each.
pub type Fortnight { from: u32, until: u32 }

pub fn Runs.new() -> Runs { Runs {} }

pub fn Runs.clear(edit self) { @lanes.clear() }

pub inline fn Runs.add(edit self, windows: Windows) -> Fortnight {
  count = @join(windows)
  from = @lanes.size
  for shift in [i16(0), i16(minutes_per_week)] {
    for first in 0..count by 16 {
      var lanes = Lanes { opens: [0; 16], closes: [0; 16] }
      for k in 0..16 { lanes.opens[k] = @opens[first..][..16][k] + shift }
      for k in 0..16 { lanes.closes[k] = @closes[first..][..16][k] + shift }
      @lanes.push(lanes)
    }
  }

  Fortnight { from: u32(from), until: u32(@lanes.size) }
}

// Sets `opens` and `closes` to a week's runs, and returns their number. The last may run on into
// the next week.
inline fn Runs.join(edit self, windows: Windows) -> Size {
  // The first run is what's left of Sunday's windows on Monday, and may be empty.
  openings = Openings.of(windows)
  var left = openings.bits, closes = openings.carried, last = 0
  @closes = [0; 64]
  @closes[0] = i16(closes)
  while left != 0 {
    bit = masks.first_set_bit(left)
    left = masks.clear_first_set_bit(left)
    opens = openings.opens(bit)

    // To save a branch, the next lane is written either way, and only kept if this is a new run.
    @opens[last + 1] = i16(opens)
    last += Int(opens > closes)
    closes = max(closes, openings.closes(bit))
    @closes[last] = i16(closes)
  }

  if closes >= minutes_per_week { @closes[last] = i16(minutes_per_week + Int(@closes[0])) }
  last + 1
}

// Returns the first start at which a run has room for a wave, or none if no run ever has.
pub inline fn Runs.next_room(self, host: Fortnight, from: Minute, duration: Minute) -> Minute? {
  require duration >= 1

  // A host that's open for a whole week never closes.
  needed = i16(min(duration, minutes_per_week))
  into_week = i16(from % minutes_per_week)
  var at: Size = host.from
  loop {
    pair = @lanes[at..][..2]
    var spare = [i16(0); 32]
    for k in 0..16 {
      spare[k] = pair[0].closes[k] - max(pair[0].opens[k], into_week)
    }

    for k in 0..16 {
      spare[16 + k] = pair[1].closes[k] - max(pair[1].opens[k], into_week)
    }

    fits = masks.bitmask_x32(k => spare[k] >= needed)
    if fits != 0 {
      lane = fits.trailing_zeros()
      return from + max(Int(pair[lane / 16].opens[lane % 16]) - into_week, 0)
    }

    at += 2
    if at >= host.until { return none }
  }
}
