import sim
import ./blackout_table { longest_in_table, most_days }
import ./plan { Host, Placement, Wave }
import ./samples { calendar_for, calendar_of, day, hour }
import ./schedule { Hours, days_between, most_windows }
import ./spans { Spans }

// A time on a grid of three hours, or a minute to either side, so that edges often meet.
fn near_grid(steps: Int) -> Minute { max(Sim.below(steps) * 3 * hour + Sim.below(3) - 1, 0) }

// Short windows make many runs, and whole days make hosts that never close.
fn any_hours(steps: Int) -> Hours {
  days = days_between(Sim.below(7), Sim.below(7))
  if steps > 8 { return Hours { days, opens: 0, closes: day } }
  opens = near_grid(8)
  Hours { days, opens: u16(opens), closes: u16(opens + max(near_grid(steps), 1)) }
}

data Sample { team: u32, offset: time.Offset, windows: Windows }

// Each blackout is its first day and the day after its last.
fn team_of(blackouts: [(Int, Int)]) -> Frozen<Spans> {
  calendar_of(
    [],
    blackouts.map(((from, until)) => (Minute(from * day), Minute(until * day))),
  ).blackouts
}

fn expect_same_plans(rollout: Rollout, teams: List<Frozen<Spans>>, hosts: [Sample]) {
  blackouts = Blackouts.of(rollout, teams)

  // A cohort is used again and again, so this one starts with another host's runs in it.
  var cohort = Cohort(), hourly = Windows { count: most_windows }
  for at, edit hours in hourly.items {
    hours = Hours { days: days_between(0, 6), opens: u16(at * hour), closes: u16(at * hour + 30) }
  }

  cohort.add(0, 0, hourly)
  cohort.place(rollout, blackouts)
  cohort.clear()

  for host in hosts { cohort.add(host.team, host.offset, host.windows) }
  cohort.place(rollout, blackouts)
  for number, host in hosts {
    calendar = calendar_for(host.windows, teams[host.team])
    expect Placement {
      starts: cohort.starts_of(rollout, number),
      blocked_by: cohort.blocked_at(number)?.rule,
    } == plan.place(rollout.backlog(), Host { name: "db", offset: host.offset, calendar })
  }
}

fn any_host() -> Sample {
  var windows = Windows { count: Sim.below(most_windows + 1) }
  steps = sim.one_of([1, 2, 4, 8, 9])
  for edit hours in windows.items { hours = any_hours(sim.one_of([steps, steps, 2])) }
  Sample { team: u32(Sim.below(2)), offset: sim.one_of([0, 180, -180, 345, -1439, 1439]), windows }
}

fn any_team() -> Frozen<Spans> {
  team_of(List.filled_by(Sim.below(8), _ => {
    from = Sim.below(40)
    (from, from + sim.one_of([1, 1, 1, 2, 9, 70]))
  }))
}

test "hosts are placed as the plain planner places them" (_seed: u64) {
  waves = List.filled_by(1 + Sim.below(5), _ => {
    Wave { name: "w", duration: max(near_grid(sim.one_of([1, 2, 3, 12, 70])), 1) }
  })

  start = day + near_grid(100)
  deadline = start + 1 + near_grid(sim.one_of([8, 200, 1200]))
  rollout = Rollout { start, deadline, gap: near_grid(sim.one_of([1, 4, 60])), waves }
  expect_same_plans(rollout, [any_team(), any_team()], List.filled_by(6, _ => any_host()))
}

fn always_open() -> Windows {
  var windows = Windows { count: 1 }
  windows.items[0] = Hours { days: days_between(0, 6), opens: 0, closes: day }
  windows
}

test "a blackout is seen at the table's end, past it, and late in a very long wave" {
  duration = each(hour, 3 * day, longest_in_table, longest_in_table + day, 70 * day)
  waves: List<Wave> = [Wave { name: "a", duration: 1 }, Wave { name: "b", duration }]
  gap = each(7 * day, (most_days - 3) * day, (most_days - 2) * day, (most_days + 90) * day)
  rollout = Rollout { start: 7 * day, deadline: 2 * most_days * day, gap, waves }
  last_day = (rollout.start + gap + duration) / day
  host = Sample { team: 0, offset: 0, windows: always_open() }
  expect_same_plans(rollout, [team_of([(last_day, last_day + 1)])], [host])
}
