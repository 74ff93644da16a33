// A host's week of windows in the lanes of a vector, so that one step finds the next with room.
import masks
import ./spans { Minute }
import ./week { minutes_per_day, minutes_per_week }

pub const most_windows = 8

// The same hours on some days of the week. Monday is the lowest bit of the lowest byte of `days`,
// and each later day has the lowest bit of the next byte. Hours past midnight go on counting.
pub data Hours { days: u64, opens: u16, closes: u16 }

// Returns `days` for a range, which may cross the weekend. Monday is day 0.
pub fn days_between(first: Int, last: Int) -> u64 {
  var days: u64 = 0
  for later in 0..=(last - first).floor_mod(7) { days |= u64(1) << (8 * ((first + later) % 7)) }
  days
}

// A host's windows as they're written, which are the first `count` items.
pub data Windows {
  items: [Hours; most_windows] = [Hours { days: 0, opens: 0, closes: 0 }; most_windows],
  count: Size = 0,
} where count <= most_windows

// The runs of open minutes in a week, in order, with windows that touch or overlap joined. The last
// may run on into the next week. Lanes that aren't used close at 0, so nothing fits in them.
pub type Runs { opens: [i16; 64] = [0; 64], closes: [i16; 64] = [0; 64], is_short: Bool = true }

// Nearly every host has few enough runs for one vector.
const short_lanes = 16

pub fn Runs.new() -> Runs { Runs {} }

pub inline fn Runs.set(edit self, windows: Windows) {
  // Each window's bit in a day's byte is its rank by opening time, so the bits are in time order.
  var by_rank = windows.items, openings: u64 = 0, closes = 0
  for index, hours in windows.items[..windows.count] {
    var rank = 0
    for other in 0..windows.count {
      rank += Int(Int(windows.items[other].opens) * 8 + other < Int(hours.opens) * 8 + index)
    }

    by_rank[rank] = hours
    openings |= hours.days << rank

    // The first run is what's left of Sunday's windows on Monday, and may be empty.
    closes = max(closes, Int(hours.days >> 48) * (Int(hours.closes) - minutes_per_day))
  }

  @closes = [0; 64]
  @closes[0] = i16(closes)
  @opens[0] = 0
  var last = 0
  while openings != 0 {
    bit = masks.first_set_bit(openings)
    openings = masks.clear_first_set_bit(openings)
    midnight = bit / 8 * minutes_per_day
    opens = midnight + by_rank[bit % 8].opens

    // To save a branch, the next lane is written either way, and only kept if this is a new run.
    @opens[last + 1] = i16(opens)
    last += Int(opens > closes)
    closes = max(closes, midnight + by_rank[bit % 8].closes)
    @closes[last] = i16(closes)
  }

  if closes >= minutes_per_week { @closes[last] = i16(minutes_per_week + Int(@closes[0])) }
  @is_short = last < short_lanes
}

// Returns the first start at which a run has room for a wave, or none if no run ever has.
pub inline fn Runs.next_room(self, from: Minute, duration: Minute) -> Int? {
  require duration >= 1

  // A host that's open for a whole week never closes.
  needed = i16(min(duration, minutes_per_week))
  into_week = from % minutes_per_week
  ends = i16(into_week) + needed

  var long_enough = u64(masks.bitmask_x16(k => @closes[k] -% @opens[k] >= needed))
  var late_enough = u64(masks.bitmask_x16(k => @closes[k] >= ends))
  if not @is_short {
    long_enough = masks.bitmask_x64(k => @closes[k] -% @opens[k] >= needed)
    late_enough = masks.bitmask_x64(k => @closes[k] >= ends)
  }

  if long_enough == 0 { return none }

  // If none is left this week, it's the first of next week's.
  left = long_enough & late_enough
  is_next_week = Int(left == 0)
  lane = masks.first_set_bit(left | (long_enough * u64(is_next_week)))
  max(from, from - into_week + is_next_week * minutes_per_week + @opens[lane])
}
