import sim
import ./plan { Host, Placement, Wave }
import ./runs { Hours, Windows, days_between, most_windows }
import ./samples { calendar_for, calendar_of, day, hour }

// A time on a grid of three hours, or a minute to either side, so that edges often meet.
fn near_grid(steps: Int) -> Minute { max(Sim.below(steps) * 3 * hour + Sim.below(3) - 1, 0) }

// Short windows make many runs, and whole days make hosts that never close.
fn any_hours(steps: Int) -> Hours {
  days = days_between(Sim.below(7), Sim.below(7))
  if steps > 8 { return Hours { days, opens: 0, closes: day } }
  opens = near_grid(8)
  Hours { days, opens: u16(opens), closes: u16(opens + max(near_grid(steps), 1)) }
}

fn expect_same_plan(
  rollout: Rollout,
  offset: time.Offset,
  windows: Windows,
  blackouts: [(Minute, Minute)],
) {
  calendar = calendar_for(windows, calendar_of([], blackouts).blackouts)
  var runs = Runs(), starts = List<Instant>.filled(rollout.waves.size, rollout.start)

  // The lanes are used again for each host, so these start with another's runs in them.
  var hourly = Windows { count: most_windows }
  for at, edit hours in hourly.items {
    hours = Hours { days: days_between(0, 6), opens: u16(at * hour), closes: u16(at * hour + 30) }
  }

  runs.set(hourly)
  runs.set(windows)
  table = Blackouts.of(calendar.blackouts, rollout.start, rollout.deadline)
  placement = match place(rollout, offset, runs, table, edit starts) {
    some((wave, rule)) => Placement { starts: starts[..wave], blocked_by: rule }
    none => Placement { starts, blocked_by: none }
  }

  expect placement == plan.place(rollout, Host { name: "db", offset, calendar })
}

test "hosts are placed as the proved planner places them" (_seed: u64) {
  var windows = Windows { count: Sim.below(most_windows + 1) }
  steps = sim.one_of([1, 2, 4, 8, 9])
  for edit hours in windows.items { hours = any_hours(sim.one_of([steps, steps, 2])) }

  start = day + near_grid(100)
  blackouts = List.filled_by(Sim.below(8), _ => {
    from = Minute(Sim.below(40) * day + sim.one_of([0, 0, near_grid(8)]))
    (from, Minute(from + sim.one_of([day, day, 9 * day, 1 + near_grid(8)])))
  })

  waves = List.filled_by(1 + Sim.below(5), _ => {
    Wave { name: "w", duration: max(near_grid(sim.one_of([1, 2, 3, 12, 70])), 1) }
  })

  deadline = start + 1 + near_grid(sim.one_of([8, 200, 800]))
  rollout = Rollout { start, deadline, gap: near_grid(sim.one_of([1, 4, 60])), waves }
  expect_same_plan(rollout, sim.one_of([0, 180, -180, 345, -1439, 1439]), windows, blackouts)
}

fn always_open() -> Windows {
  var windows = Windows { count: 1 }
  windows.items[0] = Hours { days: days_between(0, 6), opens: 0, closes: day }
  windows
}

test "a blackout is seen at the table's end, past it, and late in a very long wave" {
  duration = each(hour, 3 * day, days_per_load * day, 70 * day)
  waves: List<Wave> = [Wave { name: "a", duration: 1 }, Wave { name: "b", duration }]
  gap = each(7 * day, (most_days - 3) * day, (most_days - 2) * day, (most_days + 90) * day)
  rollout = Rollout { start: 7 * day, deadline: 2 * most_days * day, gap, waves }
  last_day = (rollout.start + gap + duration) / day
  expect_same_plan(rollout, 0, always_open(), [(last_day * day, (last_day + 1) * day)])
}
