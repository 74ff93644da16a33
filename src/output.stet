// Reads the hosts again, plans them and prints their rows, a piece at a time and on several cores.
import io
import ./fleet { Fleet }
import ./pieces { Reader }
import ./planner { Planner }
import ./routing { NeedsPlainPath }
import ./rows { Rows }
import ./source { Source }
import ./turns
import ./unplaced { Named, Packed }

// Does what report.write_plan does.
pub fn write_plan(
  source: Source,
  fleet: Fleet,
  core_count: Size,
  write: concurrent fn([u8]) fails io.Error,
  polls: Size = turns.usual_polls,
) -> Size {
  with Later = Held {} {
    turns.run(
      fleet.pieces.size,
      core_count,
      () => (Reader(), Planner()),
      (edit state, number) => {
        state.0.load(source, fleet.list, fleet.pieces[number])
        state.1.plan(fleet, state.0) catch NeedsPlainPath(_) { fail source.changed() }
      },
      (edit state) => {
        edit results = state.1.results
        Later.count_placed(results.count - results.unplaced.count)
        Later.add_unplaced(results.unplaced)
        Later.exchange(edit results.placed)
      },
      (edit state) => write(state.1.results.placed.text()),
      polls,
    )

    blocks = Later.take_unplaced()
    unplaced_count = blocks.sum(block => block.count)
    if Later.placed_count() + unplaced_count != fleet.host_count {
      panic("the plan doesn't have as many hosts as the input")
    }

    turns.run(
      blocks.size,
      core_count,
      () => Rows(),
      (edit rows, number) => {
        rows.clear()
        blocks[number].each((name, host) => rows.add_unplaced(fleet.tables, name, host))
      },
      (edit rows) => Later.exchange(edit rows),
      (edit rows) => write(rows.text()),
      polls,
    )

    write(Later.take_text())
    unplaced_count
  }
}

// What's held back to be written later: the text that didn't fill a unit of the last write, and the
// unplaced hosts so far, in blocks whose rows will be one write each.
locked port Later = Held {
  exchange,
  take_text,
  count_placed,
  placed_count,
  add_unplaced,
  take_unplaced,
}

type Held { text: List<u8> = [], placed: Size = 0, blocks: List<Packed> = [] }

const block_bytes = 30 * 1024

fn Held.exchange(edit self, edit rows: Rows) { rows.keep_whole_units(edit @text) }

fn Held.take_text(edit self) -> List<u8> { @text.take() }

fn Held.count_placed(edit self, hosts: Size) { @placed += hosts }

fn Held.placed_count(self) -> Size { @placed }

fn Held.add_unplaced(edit self, hosts: Packed) {
  claim hosts_in(@blocks) == hosts_in(old @blocks) + hosts.hosts

  if hosts.count == 0 { return }
  if edit @blocks.last() is some(last) and last.size() + hosts.size() <= block_bytes {
    last.add_all(hosts)
  } else {
    var block = Packed(block_bytes)
    block.add_all(hosts)
    @blocks.push(block)
  }
}

spec fn hosts_in(blocks: [Packed]) -> [Named] { blocks.flat_map(block => block.hosts) }

fn Held.take_unplaced(edit self) -> List<Packed> { @blocks.take() }
