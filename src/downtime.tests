import sim
import ./plan { Wave }
import ./samples { day }

fn downtime_of(limit: Limit, page_length: PageLength) -> Downtime {
  Downtime { host_count: 0, counts: Counts { limit, page_length }, under_way: proof_only([]) }
}

test "there's no room only where the limit is reached, and there is as soon as an outage ends" {
  var downtime = downtime_of(2, each(1, 7, 60, 1000))
  for from in [60, 120, 90] { downtime.add(Span { from, until: from + 60 }) }
  expect downtime.skip_full(0, 90) == 0
  expect downtime.skip_full(0, 91) == 150
  expect downtime.skip_full(150, 1) == 150
}

test "room is found where counting each minute finds it" (_seed: u64) {
  limit = 1 + Sim.below(4)
  var downtime = downtime_of(limit, sim.one_of([1, 7, 30, 1000])), down = List.filled(1000, 0)
  for _ in 0..40 {
    duration = 1 + Sim.below(20)
    from = Sim.below(100)
    var start = from
    while down[start..start + duration].has(limit) { start += 1 }
    expect downtime.skip_full(from, duration) == start

    downtime.add(Span { from: start, until: start + duration })
    for edit count in down[start..start + duration] { count += 1 }
  }
}

test "a wave of a thousand years takes no more pages than a short one" {
  duration = 365_000 * day
  waves: List<Wave> = [Wave { name: "a", duration: 1 }, Wave { name: "b", duration }]
  rollout = Rollout { start: day, deadline: 3 * duration, gap: 0, waves }
  var downtime = Downtime(1, rollout, host_count: each(1, 10_000))
  downtime.add(Span { from: day, until: day + duration })
  expect downtime.counts.pages.size <= 2 and downtime.skip_full(day, 1) == day + duration
}

test "waves under way may be over the limit, and there's room once enough have ended" {
  waves: List<Wave> = [Wave { name: "a", duration: day }]
  rollout = Rollout { start: day + 60, deadline: day + 61, gap: 0, waves }
  under_way = [30, day, 10, 30].map(left => Span { from: day + 60, until: day + 60 + left })
  (limit, wait) = each((Limit(1), day), (2, 30), (3, 30), (4, 10), (5, 0))
  downtime = Downtime(limit, rollout, host_count: each(4, 10_000), under_way)
  expect downtime.skip_full(rollout.start, 1) == rollout.start + wait
}

test "thousands of scraps of room take several skips, which stop at the first that's long enough" {
  var downtime = downtime_of(1, each(1, 10))
  for from in reverse 0..3 * most_spans_per_skip {
    downtime.add(Span { from: 5 * from, until: 5 * from + 3 })
  }

  var start = downtime.skip_full(0, 3)
  end = 15 * most_spans_per_skip - 2
  expect 0 < start < end
  for _ in 0..3 { start = downtime.skip_full(start, 3) }
  expect start == end and downtime.skip_full(0, 2) == 3
}
