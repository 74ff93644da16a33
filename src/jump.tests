import sim
import ./samples { calendar_of, day, hour }

test "a wave may run through windows that touch, even across Sunday midnight" {
  calendar = calendar_of([(7 * day - hour, hour), (0, hour), (hour, hour)])
  search = Search { from: 0, deadline: 30 * day, duration: 3 * hour }
  expect first_slot(calendar, search) == :starts(7 * day - hour)
  expect first_slot(calendar, Search { ..search, duration: 3 * hour + 1 }) == :blocked(:window)
}

test "a host that's always open takes a wave of more than a week" {
  calendar = calendar_of([(0, 7 * day)], [(9 * day, 10 * day)])
  search = Search { from: 0, deadline: 20 * day, duration: 10 * day }
  expect first_slot(calendar, search) == :starts(10 * day)
  expect first_slot(calendar, Search { ..search, deadline: 20 * day - 1 }) == :blocked(:blackout)
}

test "a window that has just been missed is found a week later" {
  search = Search { from: 1, deadline: 30 * day, duration: hour }
  expect first_slot(calendar_of([(0, hour)]), search) == :starts(7 * day)
}

test "a host with no windows is blocked by them, whatever its blackouts" {
  search = Search { from: 0, deadline: 30 * day, duration: 1 }
  expect first_slot(calendar_of([], [(0, 30 * day)]), search) == :blocked(:window)
}

// A time on a grid of six hours, or a minute to either side, so that edges often meet.
fn near_grid(steps: Int) -> Minute { max(Sim.below(steps) * 6 * hour + Sim.below(3) - 1, 0) }

test "jumping and scanning agree on generated calendars" (window_count: u8, blackout_count: u8) {
  windows = List.filled_by(window_count % 5, _ => (near_grid(28), Minute(max(near_grid(5), 1))))
  blackouts = List.filled_by(blackout_count % 5, _ => {
    from = near_grid(60)
    (from, Minute(from + max(near_grid(30), 1)))
  })

  calendar = calendar_of(windows, blackouts)
  search = Search { from: near_grid(30), deadline: near_grid(100), duration: max(near_grid(3), 1) }
  expect first_slot(calendar, search) == scan.first_slot(calendar, search)
}
