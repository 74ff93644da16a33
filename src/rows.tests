import sim
import ./plan { Host, Wave }
import ./samples { calendar_of, day }

fn any_name() -> Text {
  "é-".repeat(sim.one_of([0, 1, 8, 19, 50])) + "x".repeat(1 + Sim.below(3))
}

// A rollout near the first date, near the last one or in between, which may outlast the table.
fn any_rollout() -> Rollout {
  length = sim.one_of([1, 3, 400, most_days + 300]) * day
  first = notation.first_instant
  start = sim.one_of([first, first + 740_000 * day + 7, notation.last_instant - length])
  waves = List.filled_by(1 + Sim.below(4), _ => {
    Wave { name: any_name(), duration: 1 + Sim.below(200) }
  })

  Rollout { start, deadline: start + length, gap: 0, waves }
}

fn any_start(rollout: Rollout, wave: Wave) -> Instant {
  room = rollout.deadline - wave.duration - rollout.start
  rollout.start + sim.one_of([0, room, Sim.below(room)])
}

test "rows are the same as the plain ones" (_seed: u64) {
  rollout = any_rollout()
  tables = Tables.of(rollout)
  var rows = Rows(), expected = ""
  for _ in 0..4 {
    offset = sim.one_of([0, 60, -1, 345, -1439, 1439])
    host = Host { name: any_name(), offset, calendar: calendar_of([]) }
    starts = rollout.waves.map(wave => any_start(rollout, wave))
    rows.add_placed(tables, host.name, offset, starts)
    expected.add(report.placed_rows(rollout.backlog(), host, starts))

    wave = Sim.below(starts.size)
    rule = sim.one_of(Rule.all)
    previous = starts[..wave].last()
    rows.add_unplaced(tables, host.name, Unplaced { offset, wave, rule, previous })
    expected.add(report.unplaced_row(rollout.backlog(), host, starts[..wave], rule))
  }

  expect rows.text().utf8_lossy() == expected
}

test "times are the same as the plain ones on both sides of the table's end" {
  waves: List<Wave> = [Wave { name: "a", duration: 2 }, Wave { name: "b", duration: 1 }]
  rollout = Rollout { start: 9 * day, deadline: 2 * most_days * day, gap: 0, waves }
  tables = Tables.of(rollout)
  host = Host { name: "db", offset: each(0, -90), calendar: calendar_of([]) }
  start = Instant(tables.first_midnight + tables.minute_count - host.offset + each(-4..2))

  var rows = Rows()
  rows.add_placed(tables, host.name, host.offset, [start, start + 2])
  rows.add_unplaced(tables, host.name, Unplaced {
    offset: host.offset,
    wave: 1,
    rule: :gap,
    previous: start,
  })

  expect rows.text().utf8_lossy()
    == report.placed_rows(rollout.backlog(), host, [start, start + 2])
      + report.unplaced_row(rollout.backlog(), host, [start], :gap)
}

test "writing whole units loses nothing, and leaves less than one over" {
  rollout = Rollout {
    start: 9 * day,
    deadline: 10 * day,
    gap: 0,
    waves: [Wave { name: "w", duration: 1 }],
  }

  tables = Tables.of(rollout)
  var rows = Rows(), left_over = List<u8>(), written = List<u8>(), expected = List<u8>()
  for name_size in [1, write_unit - 104, 9, write_unit - 200, 300, 2 * write_unit + 5] {
    rows.clear()
    rows.add_placed(tables, "x".repeat(name_size), 0, [rollout.start])
    expected.extend(rows.text())
    rows.keep_whole_units(edit left_over)
    written.extend(rows.text())
    expect written.size % write_unit == 0 and left_over.size < write_unit
  }

  expect written + left_over == expected
}
