import ./samples { calendar_of, day, hour }

const monday = 7 * day

// Open from 02:00 to 04:00 on Mondays and Tuesdays.
fn host_with(offset: time.Offset = 0, blackouts: [(Minute, Minute)] = []) -> Host {
  windows: [(Minute, Minute); 2] = [(2 * hour, 2 * hour), (day + 2 * hour, 2 * hour)]
  Host { name: "db", offset, calendar: calendar_of(windows, blackouts) }
}

const waves: List<Wave> = [
  Wave { name: "kernel", duration: 30 },
  Wave { name: "firmware", duration: hour },
]

fn two_waves(gap: Length, deadline: Instant = monday + 30 * day) -> Backlog {
  Backlog { start: monday, deadline, gap, waves }
}

test "the gap runs from one wave's end to the next one's start" {
  first = monday + 2 * hour
  expect place(two_waves(gap: 0), host_with()).starts == [first, first + 30]
  expect place(two_waves(gap: 30), host_with()).starts == [first, first + hour]
  expect place(two_waves(gap: 31), host_with()).starts == [first, first + day]
}

test "windows go by the host's own clock" {
  expect place(two_waves(gap: 0), host_with(offset: 90)).starts[0] == monday + 30
  expect place(two_waves(gap: 0), host_with(offset: -5 * hour)).starts[0] == monday + 7 * hour

  // At the start of the rollout, this host's Monday window has already closed.
  expect place(two_waves(gap: 0), host_with(offset: 9 * hour)).starts[0] == monday + 17 * hour
}

test "the rule that's reported is the first to leave no start" {
  host = host_with(blackouts: [(monday + day, monday + 2 * day)])
  first_end = monday + 2 * hour + 30
  expect place(two_waves(hour, deadline: first_end + hour - 1), host).blocked_by == :deadline
  expect place(two_waves(hour, deadline: first_end + hour), host).blocked_by == :gap
  expect place(two_waves(hour, deadline: first_end + 2 * hour - 1), host).blocked_by == :gap
  expect place(two_waves(hour, deadline: first_end + 2 * hour), host).blocked_by == :window
  expect place(two_waves(hour, deadline: monday + day + 3 * hour - 1), host).blocked_by == :window
  expect place(two_waves(hour, deadline: monday + day + 3 * hour), host).blocked_by == :blackout
  expect place(two_waves(hour, deadline: monday + 7 * day + 3 * hour), host).blocked_by is none
}

// The host had the kernel wave, which ended this long before the start.
fn after_kernel(ago: Int, gap: Length, deadline: Instant = monday + 30 * day) -> Placement {
  rollout = Rollout { start: monday, deadline, gap, waves }
  place(rollout.backlog(Done { wave: 0, ended: monday - ago }), host_with())
}

test "the gap runs from the end of a wave that's done, but nothing begins before the start" {
  first = monday + 2 * hour
  expect after_kernel(ago: 6 * day, gap: 0).starts == [first]
  expect after_kernel(ago: hour, gap: 3 * hour).starts == [first]
  expect after_kernel(ago: hour - 1, gap: 3 * hour).starts == [first + 1]
  expect after_kernel(ago: 0, gap: 3 * hour + 1).starts == [first + day]
}

test "the gap after a wave that's done is blamed only if there's time from the start" {
  expect after_kernel(hour, 2 * hour, deadline: monday + hour - 1).blocked_by == :deadline
  expect after_kernel(hour, 2 * hour, deadline: monday + hour).blocked_by == :gap
  expect after_kernel(hour, 2 * hour, deadline: monday + 2 * hour - 1).blocked_by == :gap
  expect after_kernel(hour, 2 * hour, deadline: monday + 2 * hour).blocked_by == :window
}

test "a wave that's under way is followed by the gap, and the deadline is judged from its end" {
  expect after_kernel(ago: -30, gap: 2 * hour).starts == [monday + 2 * hour + 30]
  expect after_kernel(-30, hour, deadline: monday + 1).blocked_by == :deadline
  expect after_kernel(-30, hour, deadline: monday + 89).blocked_by == :deadline
  expect after_kernel(-30, hour, deadline: monday + 90).blocked_by == :gap
  expect after_kernel(-30, hour, deadline: monday + 149).blocked_by == :gap
  expect after_kernel(-30, hour, deadline: monday + 150).blocked_by == :window
}

test "a host that has had every wave is placed, even with no windows" {
  rollout = Rollout { start: monday, deadline: monday + 1, gap: day, waves }
  host = Host { name: "db", offset: 0, calendar: calendar_of([]) }
  expect place(rollout.backlog(Done { wave: 1, ended: monday }), host)
    == Placement { starts: [], blocked_by: none }
}
