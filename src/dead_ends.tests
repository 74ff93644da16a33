import sim
import ./calendar { Search }
import ./jump
import ./plan { Rollout, Wave }
import ./samples { calendar_of, day, hour }
import ./spans { Minute }

const monday = 7 * day
const deadline = monday + 10 * hour

// Open for most of each hour, with a blackout of an hour or two.
fn any_host() -> Host {
  length = sim.one_of([20, 45])
  windows = List.filled_by(12, at => (Minute(at * hour), Minute(length)))
  blackout: (Minute, Minute) = (monday + hour, monday + sim.one_of([2, 3]) * hour)
  Host { name: "db", offset: sim.one_of([0, 10]), calendar: calendar_of(windows, [blackout]) }
}

fn can_start(host: Host, groups: [Size], downtimes: [Downtime], start: Int, duration: Int) -> Bool {
  search = Search { from: start + host.offset, deadline: start + host.offset + duration, duration }
  jump.first_slot(host.calendar, search) is :starts(_)
    and groups.all(group => downtimes[group].skip_full(start, duration) == start)
}

test "whoever has searched before, a host is taken to the first start that it can use" (
  _seed: u64,
) {
  waves: List<Wave> = [Wave { name: "w", duration: 20 }]
  rollout = Rollout { start: monday, deadline, gap: 0, waves }
  var downtimes = List.filled_by(2, _ => Downtime(1, rollout, large_group)), dead_ends = DeadEnds()
  for _ in 0..60 {
    host = any_host()
    groups = sim.one_of([List<Size>.filled(1, 0), [1], [0, 1]])
    (from, duration) = (monday + Sim.below(3 * hour), sim.one_of([5, 20]))
    var start = from
    while start + duration <= deadline and not can_start(host, groups, downtimes, start, duration) {
      start += 1
    }

    request = Request { host, groups, downtimes, deadline, duration }

    // A search that only uses its groups' records may stop sooner.
    if Sim.below(2) == 0 {
      sooner = dead_ends.skip(request, from, :by_group)
      expect min(sooner, deadline - duration + 1) <= start
    }

    skipped_to = dead_ends.skip(request, from, :by_team)
    expect min(skipped_to, deadline - duration + 1) == start
    if start + duration > deadline { continue }
    for group in groups {
      downtimes[group].add(Span { from: start, until: start + duration })
    }
  }
}
