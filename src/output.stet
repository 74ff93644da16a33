// Reads the hosts again, plans them and prints their rows, a piece at a time and on several cores.
import cores
import io
import time
import ./calendar { Rule }
import ./fleet { Fleet }
import ./pieces { Reader, Unreadable }
import ./plan { Instant }
import ./quick { Group, group_size }
import ./rows { Rows, Tables, Unplaced }
import ./source { Source }
import ./turns
import ./unplaced { Named, Packed }

// Does what report.write_plan does.
pub fn write_plan(source: Source, fleet: Fleet, write: concurrent fn([u8]) fails io.Error) -> Size {
  with Later = Held {} {
    turns.run(
      fleet.pieces.size,
      cores.count(),
      () => (Reader(), Planner {}),
      (edit state, number) => {
        state.0.load(source, fleet.list, fleet.pieces[number])
        state.1.plan(fleet, state.0) catch Unreadable(_) { fail source.changed() }
      },
      (edit state) => {
        Later.add_unplaced(state.1.results.unplaced)
        Later.exchange(edit state.1.results.placed)
      },
      (edit state) => write(state.1.results.placed.text()),
    )

    blocks = Later.take_unplaced()
    turns.run(
      blocks.size,
      cores.count(),
      () => Rows(),
      (edit rows, number) => {
        rows.clear()
        blocks[number].each((name, host) => rows.add_unplaced(fleet.tables, name, host))
      },
      (edit rows) => Later.exchange(edit rows),
      (edit rows) => write(rows.text()),
    )

    write(Later.take_text())
    blocks.sum(block => block.count)
  }
}

// What's held back to be written later: the text that didn't fill a unit of the last write, and the
// unplaced hosts so far, in blocks whose rows will be one write each.
locked port Later = Held { exchange, take_text, add_unplaced, take_unplaced }

type Held { text: List<u8> = [], blocks: List<Packed> = [] }

const block_bytes = 30 * 1024

fn Held.exchange(edit self, edit rows: Rows) { rows.keep_whole_units(edit @text) }

fn Held.take_text(edit self) -> List<u8> { @text.take() }

fn Held.add_unplaced(edit self, hosts: Packed) {
  claim hosts_in(@blocks) == hosts_in(old @blocks) + hosts.hosts

  if hosts.count == 0 { return }
  if edit @blocks.last() is some(last) and last.size() + hosts.size() <= block_bytes {
    last.add_all(hosts)
  } else {
    var block = Packed(block_bytes)
    block.add_all(hosts)
    @blocks.push(block)
  }
}

spec fn hosts_in(blocks: [Packed]) -> [Named] { blocks.flat_map(block => block.hosts) }

fn Held.take_unplaced(edit self) -> List<Packed> { @blocks.take() }

// What a core uses again for each piece. `waiting` has what printing needs of the group's hosts.
type Planner { group: Group = Group(), waiting: List<Waiting> = [], results: Results = Results {} }

type Waiting { name_from: Size, name_size: Size, offset: time.Offset }

simd fn Planner.plan(edit self, fleet: Fleet, reader: Reader) {
  @results.placed.clear()
  @results.unplaced.clear()
  reader.each_host(fleet.teams, (text, host) => match host {
    :usual(entry) => {
      if @group.size() == group_size { @plan_group(fleet, text) }
      offset = entry.offset
      @group.add(u32(entry.team), offset, entry.windows)
      @waiting.push(Waiting { name_from: entry.name_from, name_size: entry.name_size, offset })
    }
    :rare(plain) => {
      @plan_group(fleet, text)
      placement = plan.place(fleet.rollout, plain)
      @results.add(fleet.tables, plain.name, plain.offset, placement.starts, placement.blocked_by)
    }
  })

  @plan_group(fleet, reader.text)
}

simd fn Planner.plan_group(edit self, fleet: Fleet, text: [u8]) {
  if @waiting.is_empty() { return }
  @group.place(fleet.rollout, fleet.blackouts)
  for number, host in @waiting {
    name = text[host.name_from..][..host.name_size]
    starts = @group.starts_of(fleet.rollout, number)
    @results.add(fleet.tables, name, host.offset, starts, @group.blocked_at(number)?.rule)
  }

  @group.clear()
  @waiting.clear()
}

// What a piece's hosts come to.
type Results { placed: Rows = Rows(), unplaced: Packed = Packed() }

inline fn Results.add(
  edit self,
  tables: Tables,
  name: [u8],
  offset: time.Offset,
  starts: [Instant],
  blocked_by: Rule?,
) {
  if blocked_by is some(rule) {
    @unplaced.add(name, Unplaced { offset, wave: starts.size, rule, previous: starts.last() })
  } else {
    @placed.add_placed(tables, name, offset, starts)
  }
}
