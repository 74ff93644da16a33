// Why ranking the windows puts their openings in order, and keeps all of their minutes.
part of openings

spec fn key(windows: Windows, index: Int) -> Int {
  require 0 <= index < most_windows

  Int(windows.items[index].opens) * 8 + index
}

// How many of the first `count` windows come before this one.
spec fn ranked_before(windows: Windows, index: Int, count: Int) -> Int {
  require 0 <= index < most_windows, 0 <= count <= most_windows
  claim 0 <= result <= count - if index < count { 1 } else { 0 }

  if count == 0 { return 0 }
  ranked_before(windows, index, count - 1)
    + if key(windows, count - 1) < key(windows, index) { 1 } else { 0 }
}

proof fn ranks_follow_keys(windows: Windows, a: Int, b: Int, count: Int) {
  require 0 <= a < most_windows, 0 <= b < most_windows, 0 <= count <= most_windows
  claim if key(windows, a) < key(windows, b) {
    ranked_before(windows, a, count) + (if a < count { 1 } else { 0 })
      <= ranked_before(windows, b, count)
  }

  if count > 0 { ranks_follow_keys(windows, a, b, count - 1) }
}

// The first `done` windows are at their ranks, and have their bits.
spec fn is_ranked(windows: Windows, done: Int, by_rank: [Hours; most_windows], bits: u64) -> Bool {
  require 0 <= done <= windows.count

  (every index in 0..done {
    by_rank[ranked_before(windows, index, windows.count)] == windows.items[index]
  })
    and every bit in 0..64 {
      has_bit(bits, bit)
        == (bit < 56 and any index in 0..done {
          ranked_before(windows, index, windows.count) == bit % 8
            and has_bit(windows.items[index].days, 8 * (bit / 8))
        })
    }
}

// `carried` is the furthest that any of the first `done` windows runs past the end of the week.
spec fn is_carried(windows: Windows, done: Int, carried: Int) -> Bool {
  require 0 <= done <= windows.count

  0 <= carried < minutes_per_day
    and (every index in 0..done {
      if has_bit(windows.items[index].days, 48) {
        windows.items[index].closes <= minutes_per_day + carried
      }
    })
    and (carried == 0 or any index in 0..done {
      has_bit(windows.items[index].days, 48)
        and windows.items[index].closes == minutes_per_day + carried
    })
}

proof fn are_in_time_order(windows: Windows, openings: Openings) {
  require is_ranked(windows, windows.count, openings.by_rank, openings.bits)
  claim every later in 0..64 {
    every bit in 0..later {
      if has_bit(openings.bits, bit) and has_bit(openings.bits, later) {
        openings.opens(bit) <= openings.opens(later)
      }
    }
  }

  prove every a in 0..windows.count {
    every b in 0..windows.count {
      if ranked_before(windows, a, windows.count) <= ranked_before(windows, b, windows.count) {
        windows.items[a].opens <= windows.items[b].opens
      }
    }
  }
}

proof fn gain_no_minute(windows: Windows, openings: Openings) {
  require is_ranked(windows, windows.count, openings.by_rank, openings.bits)
  require is_carried(windows, windows.count, openings.carried)
  claim is_all_open(week_of(windows), 0, openings.carried)

  claim every bit in 0..64 {
    if has_bit(openings.bits, bit) {
      bit < 56 and is_all_open(week_of(windows), openings.opens(bit), openings.closes(bit))
    }
  }
}

proof fn lose_no_minute(windows: Windows, openings: Openings) {
  require is_ranked(windows, windows.count, openings.by_rank, openings.bits)
  require is_carried(windows, windows.count, openings.carried)
  claim every minute in openings.carried..minutes_per_week {
    if is_open(week_of(windows), minute) { openings.has(minute) }
  } by {
    prove every index in 0..windows.count {
      every day in 0..7 {
        if is_in_hours(windows.items[index], day, minute) { openings.has(minute) }
      }
    } by {
      bit = 8 * day + ranked_before(windows, index, windows.count)
      prove has_bit(openings.bits, bit)
    }
  }
}
