// The times in a week at which a host's windows open, in order, without sorting them.
part proofs/openings

import masks
import ./schedule { Hours, Windows, is_in_hours, is_scheduled, most_windows, week_of }
import ./week { Week, is_all_open, is_open, minutes_per_day, minutes_per_week }

// `bits` has a byte for each day. Each window's bit in that byte is its rank by opening time, so
// the bits are in time order. `carried` is how far Sunday's windows run on into Monday.
pub type Openings {
  pub readonly bits: u64,
  by_rank: [Hours; most_windows],
  pub readonly carried: Int,
}

// When the window of this bit opens and closes, counted from Monday at midnight.
pub inline fn Openings.opens(self, bit: masks.Lane64) -> Int {
  bit / 8 * minutes_per_day + @by_rank[bit % 8].opens
}

pub inline fn Openings.closes(self, bit: masks.Lane64) -> Int {
  bit / 8 * minutes_per_day + @by_rank[bit % 8].closes
}

// The openings are in order, and have all of the week's open minutes and no others.
pub spec fn are_openings_of(openings: Openings, week: Week) -> Bool {
  0 <= openings.carried < minutes_per_day
    and is_all_open(week, 0, openings.carried)
    and (every bit in 0..64 {
      if has_bit(openings.bits, bit) {
        bit < 56 and is_all_open(week, openings.opens(bit), openings.closes(bit))
      }
    })
    and (every later in 0..64 {
      every bit in 0..later {
        if has_bit(openings.bits, bit) and has_bit(openings.bits, later) {
          openings.opens(bit) <= openings.opens(later)
        }
      }
    })
    and every minute in openings.carried..minutes_per_week {
      if is_open(week, minute) { openings.has(minute) }
    }
}

pub spec fn Openings.has(self, minute: Int) -> Bool {
  any bit in 0..64 { has_bit(@bits, bit) and @opens(bit) <= minute < @closes(bit) }
}

pub inline fn Openings.of(windows: Windows) -> Openings {
  claim are_openings_of(result, week_of(windows))

  var by_rank = windows.items, bits: u64 = 0, carried = 0
  for index, hours in windows.items[..windows.count] {
    // Each window so far is at its rank, and has a bit for each of its days.
    invariant is_ranked(windows, index, by_rank, bits)
    invariant is_carried(windows, index, carried)

    rank = rank_of(windows, index)
    proof {
      prove every other in 0..index { ranked_before(windows, other, windows.count) != rank } by {
        ranks_follow_keys(windows, other, index, windows.count)
        ranks_follow_keys(windows, index, other, windows.count)
      }
    }

    by_rank[rank] = hours
    bits |= hours.days << rank
    carried = max(carried, Int(hours.days >> 48) * (Int(hours.closes) - minutes_per_day))
  }

  openings = Openings { bits, by_rank, carried }
  proof {
    are_in_time_order(windows, openings)
    gain_no_minute(windows, openings)
    lose_no_minute(windows, openings)
  }

  openings
}

// How many windows open earlier in the day than this one. A tie goes to the first in the list.
inline fn rank_of(windows: Windows, index: Size) -> Int {
  require index < windows.count
  claim result == ranked_before(windows, index, windows.count)
  claim 0 <= result < windows.count

  var rank = 0
  for other in 0..windows.count {
    rank += Int(
      Int(windows.items[other].opens) * 8 + other < Int(windows.items[index].opens) * 8 + index
    )
  }

  rank
}
