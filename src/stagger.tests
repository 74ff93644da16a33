import time
import ./downtime { Limit }
import ./plan { Done, Rollout, Wave }
import ./samples { calendar_of, day, hour }
import ./spans { Minute }

const monday = 7 * day

// Waves of an hour each, an hour apart, in one week.
fn rollout_of(wave_count: Size) -> Rollout {
  waves = List.filled_by(wave_count, _ => Wave { name: "w", duration: hour })
  Rollout { start: monday, deadline: monday + 7 * day, gap: hour, waves }
}

// Open between these hours on Mondays.
fn open(from: Int, until: Int, offset: time.Offset = 0) -> Host {
  window: (Minute, Minute) = (from * hour, (until - from) * hour)
  Host { name: "db", offset, calendar: calendar_of([window]) }
}

fn groups_of(rollout: Rollout, limits: [Limit]) -> Bookings {
  Bookings(limits.map(limit => Downtime(limit, rollout, host_count: 10)))
}

// The starts are hours of Monday, in UTC.
fn answer(hours: [Int], blocked_by: Obstacle? = none) -> Answer {
  Answer { starts: hours.map(at => Instant(monday + at * hour)), blocked_by }
}

test "a host may be down between another's waves, or before them" {
  rollout = rollout_of(2)
  var bookings = groups_of(rollout, [1])
  expect place(rollout.backlog(), open(5, 20), [0], edit bookings) == answer([5, 7])
  expect place(rollout.backlog(), open(5, 20), [0], edit bookings) == answer([6, 8])
  expect place(rollout.backlog(), open(4, 20), [0], edit bookings) == answer([4, 9])
  expect place(rollout.backlog(), open(5, 20), [], edit bookings) == answer([5, 7])
}

test "what counts is the real moment" {
  rollout = rollout_of(1)
  var bookings = groups_of(rollout, [1])
  expect place(rollout.backlog(), open(5, 9), [0], edit bookings) == answer([5])
  expect place(rollout.backlog(), open(5, 9, offset: hour), [0], edit bookings) == answer([4])
  expect place(rollout.backlog(), open(3, 9, offset: -2 * hour), [0], edit bookings) == answer([6])
}

test "waiting for one group may run into another, in either order" {
  rollout = rollout_of(1)
  var bookings = groups_of(rollout, [1, 1])
  for at in 0..6 {
    _ = place(rollout.backlog(), open(at, at + 1), [at % 2], edit bookings)
  }

  groups: [Size; 2] = each([0, 1], [1, 0])
  expect place(rollout.backlog(), open(0, 9), groups, edit bookings) == answer([6])
}

test "an unplaced host takes up no room, and a limit is blamed only if it would fit alone" {
  rollout = rollout_of(2)
  var bookings = groups_of(rollout, [1])
  expect place(rollout.backlog(), open(0, 9), [0], edit bookings) == answer([0, 2])
  expect place(rollout.backlog(), open(0, 2), [0], edit bookings) == answer([0], :rule(:window))
  expect place(rollout.backlog(), open(0, 3), [0], edit bookings) == answer([1], :limit(0))
  expect place(rollout.backlog(), open(0, 4), [0], edit bookings) == answer([1, 3])
}

test "the group and the wave that are blamed come from the first try that fails" {
  rollout = rollout_of(2)
  var bookings = groups_of(rollout, [1, 1, 1])
  _ = place(rollout.backlog(), open(0, 9), [0], edit bookings)
  _ = place(rollout.backlog(), open(1, 9), [1], edit bookings)
  expect place(rollout.backlog(), open(0, 3), [2, 0, 1], edit bookings) == answer([1], :limit(0))
  expect place(rollout.backlog(), open(0, 3), [1, 0, 2], edit bookings) == answer([], :limit(0))
  expect place(rollout.backlog(), open(0, 4), [0, 1, 2], edit bookings) == answer([], :limit(1))
}

test "a host that has to wait for its group still keeps the gap after a wave that's done" {
  rollout = rollout_of(2)
  var bookings = groups_of(rollout, [1])
  one_left = rollout.backlog(Done { wave: 0, ended: monday })
  none_left = rollout.backlog(Done { wave: 1, ended: monday })
  expect place(none_left, open(0, 9), [0], edit bookings) == answer([])
  expect place(one_left, open(0, 9), [0], edit bookings) == answer([1])
  expect place(one_left, open(0, 9), [0], edit bookings) == answer([2])
  expect place(one_left, open(0, 3), [0], edit bookings) == answer([], :limit(0))
  expect place(rollout.backlog(), open(0, 9), [0], edit bookings) == answer([0, 3])
}
