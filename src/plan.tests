import ./samples { calendar_of, day, hour }

const monday = 7 * day

// Open from 02:00 to 04:00 on Mondays and Tuesdays.
fn host_with(offset: time.Offset = 0, blackouts: [(Minute, Minute)] = []) -> Host {
  windows: [(Minute, Minute); 2] = [(2 * hour, 2 * hour), (day + 2 * hour, 2 * hour)]
  Host { name: "db", offset, calendar: calendar_of(windows, blackouts) }
}

const waves: List<Wave> = [
  Wave { name: "kernel", duration: 30 },
  Wave { name: "firmware", duration: hour },
]

fn two_waves(gap: Length, deadline: Instant = monday + 30 * day) -> Backlog {
  Backlog { start: monday, deadline, gap, waves }
}

test "the gap runs from one wave's end to the next one's start" {
  first = monday + 2 * hour
  expect place(two_waves(gap: 0), host_with()).starts == [first, first + 30]
  expect place(two_waves(gap: 30), host_with()).starts == [first, first + hour]
  expect place(two_waves(gap: 31), host_with()).starts == [first, first + day]
}

test "windows go by the host's own clock" {
  expect place(two_waves(gap: 0), host_with(offset: 90)).starts[0] == monday + 30
  expect place(two_waves(gap: 0), host_with(offset: -5 * hour)).starts[0] == monday + 7 * hour

  // At the start of the rollout, this host's Monday window has already closed.
  expect place(two_waves(gap: 0), host_with(offset: 9 * hour)).starts[0] == monday + 17 * hour
}

test "the rule that's reported is the first to leave no start" {
  host = host_with(blackouts: [(monday + day, monday + 2 * day)])
  first_end = monday + 2 * hour + 30
  expect place(two_waves(hour, deadline: first_end + hour - 1), host).blocked_by == :deadline
  expect place(two_waves(hour, deadline: first_end + hour), host).blocked_by == :gap
  expect place(two_waves(hour, deadline: first_end + 2 * hour - 1), host).blocked_by == :gap
  expect place(two_waves(hour, deadline: first_end + 2 * hour), host).blocked_by == :window
  expect place(two_waves(hour, deadline: monday + day + 3 * hour - 1), host).blocked_by == :window
  expect place(two_waves(hour, deadline: monday + day + 3 * hour), host).blocked_by == :blackout
  expect place(two_waves(hour, deadline: monday + 7 * day + 3 * hour), host).blocked_by is none
}
