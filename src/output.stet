// Reads the hosts again, plans them and prints their rows, a piece at a time.
import cores
import hint
import io
import time
import ./entry { Entry }
import ./fleet { Fleet }
import ./pieces { Piece, Reader, Unreadable }
import ./plan { Host, Instant }
import ./quick { Group, group_size }
import ./rows { Rows, Unplaced }
import ./source { Source }
import ./turns

// The unplaced hosts' rows, which come after all the others.
locked port Last = LastRows { add, take_all }

type LastRows { rows: List<u8> = [], count: Size = 0 }

fn LastRows.add(edit self, rows: [u8], count: Size) {
  @rows.extend(rows)
  @count += count
}

fn LastRows.take_all(edit self) -> (List<u8>, Size) { (@rows.take(), @count) }

// Does what report.write_plan does.
pub fn write_plan(source: Source, fleet: Fleet, write: concurrent fn([u8]) fails io.Error) -> Size {
  with Last = LastRows {} {
    turns.run(
      fleet.pieces.size,
      cores.count(),
      () => (Reader(), Planner {}),
      (edit state, number) => {
        state.0.load(source, fleet.list, fleet.pieces[number])
        state.1.plan(fleet, state.0) catch Unreadable(_) { fail source.changed() }
      },
      (edit state) => {
        write(state.1.placed.text())
        Last.add(state.1.unplaced.text(), state.1.unplaced_count)
      },
    )

    (rows, count) = Last.take_all()
    write(rows)
    count
  }
}

// What's used again for each piece. `waiting` has the rest of what's known of the group's hosts.
type Planner {
  group: Group = Group(),
  waiting: List<Waiting> = [],
  placed: Rows = Rows(),
  unplaced: Rows = Rows(),
  unplaced_count: Size = 0,
}

type Waiting { name_from: Size, name_size: Size, offset: time.Offset }

simd fn Planner.plan(edit self, fleet: Fleet, reader: Reader) {
  @placed.clear()
  @unplaced.clear()
  @unplaced_count = 0
  reader.each_host(fleet.teams, (text, host) => match host {
    :usual(entry) => {
      if @group.size() == group_size { @plan_group(fleet, text) }
      @group.add(fleet.rollout, entry.team, entry.offset, entry.windows)
      @waiting.push(Waiting {
        name_from: entry.name_from,
        name_size: entry.name_size,
        offset: entry.offset,
      })
    }
    :rare(plain) => {
      @plan_group(fleet, text)
      @plan_rare(fleet, plain)
    }
  })

  @plan_group(fleet, reader.text)
}

simd fn Planner.plan_group(edit self, fleet: Fleet, text: [u8]) {
  hint.no_inline()
  @group.place(fleet.rollout, fleet.blackouts)
  for number, host in @waiting {
    name = text[host.name_from..][..host.name_size]
    starts = @group.starts_of(fleet.rollout, number)
    if @group.blocked_at(number) is some(blocked) {
      why = Unplaced {
        offset: host.offset,
        wave: blocked.wave,
        rule: blocked.rule,
        previous: starts.last(),
      }

      @unplaced.add_unplaced(fleet.tables, name, why)
      @unplaced_count += 1
    } else {
      @placed.add_placed(fleet.tables, name, host.offset, starts)
    }
  }

  @group.clear()
  @waiting.clear()
}

fn Planner.plan_rare(edit self, fleet: Fleet, host: Host) {
  placement = plan.place(fleet.rollout, host)
  starts = placement.starts
  if placement.blocked_by is some(rule) {
    why = Unplaced { offset: host.offset, wave: starts.size, rule, previous: starts.last() }
    @set_aside(fleet, host.name, why)
  } else {
    @placed.add_placed(fleet.tables, host.name, host.offset, starts)
  }
}

fn Planner.set_aside(edit self, fleet: Fleet, name: [u8], why: Unplaced) {
  @unplaced.add_unplaced(fleet.tables, name, why)
  @unplaced_count += 1
}
