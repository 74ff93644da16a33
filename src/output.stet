// Plans the hosts and prints their rows, a buffer at a time.
import ./plan { Host, Rollout }
import ./rows { Rows, Tables, Unplaced }

const buffer_size = 256 * 1024

// Does what report.write_plan does.
pub fn write_plan<E>(rollout: Rollout, hosts: [Host], add: fn([u8]) fails E) -> Size {
  tables = Tables.of(rollout)
  var placed = Rows(), unplaced = Rows(), count: Size = 0
  for host in hosts {
    placement = plan.place(rollout, host)
    starts = placement.starts
    if placement.blocked_by is some(rule) {
      why = Unplaced { offset: host.offset, wave: starts.size, rule, previous: starts.last() }
      unplaced.add_unplaced(tables, host.name, why)
      count += 1
    } else {
      placed.add_placed(tables, host.name, host.offset, starts)
    }

    if placed.size >= buffer_size {
      add(placed.text())
      placed.clear()
    }
  }

  add(placed.text())
  add(unplaced.text())
  count
}
