// A host's windows as the quick reader gives them, and the week that they stand for.
import ./spans { Minute }
import ./week { Week, Window, is_in_window, is_open, minutes_per_day, minutes_per_week }

pub const most_windows = 8

// Some days of the week. Monday is the lowest bit of the lowest byte, and each later day has the
// lowest bit of the next byte.
pub type Days = u64 where it & 0x01_0101_0101_0101 == it

// The same hours on some days of the week. Hours past midnight go on counting.
pub data Hours { days: Days, opens: u16, closes: u16 }
  where opens < minutes_per_day and Int(opens) < closes <= opens + minutes_per_day

// Returns the days of a range, which may cross the weekend. Monday is day 0.
pub fn days_between(first: Int, last: Int) -> Days {
  var days: u64 = 0
  for later in 0..=(last - first).floor_mod(7) { days |= u64(1) << (8 * ((first + later) % 7)) }
  days
}

// A host's windows as they're written, which are the first `count` items.
pub data Windows {
  items: [Hours; most_windows] = [Hours { days: 0, opens: 0, closes: 1 }; most_windows],
  count: Size = 0,
} where count <= most_windows

// The hours that open on this day have the minute in them, in some week.
pub spec fn is_in_hours(hours: Hours, day: Int, minute: Int) -> Bool {
  since_opening = (minute - day * minutes_per_day - hours.opens).floor_mod(minutes_per_week)
  has_bit(hours.days, 8 * day) and since_opening < hours.closes - hours.opens
}

pub spec fn is_scheduled(windows: Windows, minute: Int) -> Bool {
  any index in 0..windows.count {
    any day in 0..7 { is_in_hours(windows.items[index], day, minute) }
  }
}

// The plain planner's week for these windows. Only claims and tests use it.
pub fn Windows.week(self) -> Week {
  claim every minute: Minute { is_open(result, minute) == is_scheduled(self, minute) }
  claim never panics
  claim terminates

  var each_day = List<Window>()
  for index in 0..@count {
    invariant every minute: Int {
      (any window in each_day { is_in_window(window, minute) }) == any earlier in 0..index {
        any day in 0..7 { is_in_hours(@items[earlier], day, minute) }
      }
    }

    each_day += @items[index].each_day()
  }

  Week.of(each_day)
}

fn Hours.each_day(self) -> List<Window> {
  claim result.size <= 7
  claim every minute: Int {
    (any window in result { is_in_window(window, minute) })
      == any day in 0..7 { is_in_hours(self, day, minute) }
  }

  var windows = List<Window>()
  for day in 0..7 {
    invariant every minute: Int {
      (any window in windows { is_in_window(window, minute) })
        == any earlier in 0..day { is_in_hours(self, earlier, minute) }
    }

    if (@days >> (8 * day)) & 1 == 1 {
      windows.push(Window { opens: day * minutes_per_day + @opens, length: @closes - @opens })
    }
  }

  windows
}

// The same week, for proofs, which then know only what minutes it has.
pub spec fn week_of(windows: Windows) -> Week {
  opaque

  claim every minute: Minute { is_open(result, minute) == is_scheduled(windows, minute) }

  windows.week()
}
