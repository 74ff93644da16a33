// Reads the hosts again, plans them and prints their rows, a piece at a time.
import cores
import io
import ./entry { Entry }
import ./fleet { Fleet }
import ./pieces { Piece, Reader, Unreadable }
import ./plan { Host, Instant }
import ./quick
import ./rows { Rows, Unplaced }
import ./runs { Runs }
import ./source { Source }
import ./turns

// The unplaced hosts' rows, which come after all the others.
locked port Last = LastRows { add, take_all }

type LastRows { rows: List<u8> = [], count: Size = 0 }

fn LastRows.add(edit self, rows: [u8], count: Size) {
  @rows.extend(rows)
  @count += count
}

fn LastRows.take_all(edit self) -> (List<u8>, Size) { (@rows.take(), @count) }

// Does what report.write_plan does.
pub fn write_plan(source: Source, fleet: Fleet, write: concurrent fn([u8]) fails io.Error) -> Size {
  with Last = LastRows {} {
    turns.run(
      fleet.pieces.size,
      cores.count(),
      () => (Reader(), Planner.new(fleet)),
      (edit state, number) => {
        state.0.load(source, fleet.list, fleet.pieces[number])
        state.1.plan(fleet, state.0) catch Unreadable(_) { fail source.changed() }
      },
      (edit state) => {
        write(state.1.placed.text())
        Last.add(state.1.unplaced.text(), state.1.unplaced_count)
      },
    )

    (rows, count) = Last.take_all()
    write(rows)
    count
  }
}

// What's used again for each piece.
type Planner {
  runs: Runs,
  starts: List<Instant>,
  placed: Rows,
  unplaced: Rows,
  unplaced_count: Size = 0,
}

fn Planner.new(fleet: Fleet) -> Planner {
  starts = List.filled(fleet.rollout.waves.size, fleet.rollout.start)
  Planner { runs: Runs(), starts, placed: Rows(), unplaced: Rows() }
}

simd fn Planner.plan(edit self, fleet: Fleet, reader: Reader) {
  @placed.clear()
  @unplaced.clear()
  @unplaced_count = 0
  reader.each_host(fleet.teams, (text, host) => match host {
    :usual(entry) => @plan_usual(fleet, text[entry.name_from..][..entry.name_size], entry)
    :rare(plain) => @plan_rare(fleet, plain)
  })
}

inline fn Planner.plan_usual(edit self, fleet: Fleet, name: [u8], entry: Entry) {
  @runs.set(entry.windows)
  offset = entry.offset
  blackouts = fleet.teams.blackouts(entry.team)
  if quick.place(fleet.rollout, offset, @runs, blackouts, edit @starts) is some((wave, rule)) {
    @set_aside(fleet, name, Unplaced { offset, wave, rule, previous: @starts[..wave].last() })
  } else {
    @placed.add_placed(fleet.tables, name, offset, @starts)
  }
}

fn Planner.plan_rare(edit self, fleet: Fleet, host: Host) {
  placement = plan.place(fleet.rollout, host)
  starts = placement.starts
  if placement.blocked_by is some(rule) {
    why = Unplaced { offset: host.offset, wave: starts.size, rule, previous: starts.last() }
    @set_aside(fleet, host.name, why)
  } else {
    @placed.add_placed(fleet.tables, host.name, host.offset, starts)
  }
}

fn Planner.set_aside(edit self, fleet: Fleet, name: [u8], why: Unplaced) {
  @unplaced.add_unplaced(fleet.tables, name, why)
  @unplaced_count += 1
}
