import ./samples { calendar_of, day, hour }

const mondays_2_to_4: [(Minute, Minute); 1] = [(2 * hour, 2 * hour)]

test "a wave starts at the first minute that leaves it room in a window" {
  mondays = calendar_of(mondays_2_to_4)
  search = Search { from: 0, deadline: 30 * day, duration: hour }
  expect first_slot(mondays, search) == :starts(2 * hour)
  expect first_slot(mondays, Search { ..search, from: 3 * hour }) == :starts(3 * hour)
  expect first_slot(mondays, Search { ..search, from: 3 * hour + 1 }) == :starts(7 * day + 2 * hour)
  expect first_slot(mondays, Search { ..search, duration: 2 * hour + 1 }) == :blocked(:window)
}

test "a wave may end at the deadline, and no later" {
  mondays = calendar_of(mondays_2_to_4)
  search = Search { from: 0, deadline: 3 * hour, duration: hour }
  expect first_slot(mondays, search) == :starts(2 * hour)
  expect first_slot(mondays, Search { ..search, deadline: 3 * hour - 1 }) == :blocked(:window)
}

test "a wave may touch a blackout, but not overlap it" {
  search = Search { from: 0, deadline: day, duration: hour }
  expect first_slot(calendar_of(mondays_2_to_4, [(3 * hour, day)]), search) == :starts(2 * hour)
  expect first_slot(calendar_of(mondays_2_to_4, [(0, 3 * hour)]), search) == :starts(3 * hour)
  expect first_slot(calendar_of(mondays_2_to_4, [(3 * hour - 1, day)]), search)
    == :blocked(:blackout)
}
