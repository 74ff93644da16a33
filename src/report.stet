// The plain way to write the plan, which output.stet has to match. Its rows have tabs between their
// columns, and are in each host's own time:
//
//   placed    HOST  WAVE  START  END
//   unplaced  HOST  WAVE  RULE   WHY
import ./calendar { Rule }
import ./notation { format_instant }
import ./plan { Host, Instant, Rollout, place }

// Plans each host and passes its rows to `add`, with the unplaced hosts last. Returns their number.
pub fn write_plan<E>(rollout: Rollout, hosts: [Host], add: fn([u8]) fails E) -> Size {
  var unplaced = List<Text>()
  for host in hosts {
    placement = place(rollout, host)
    match placement.blocked_by {
      none => add(placed_rows(rollout, host, placement.starts))
      some(rule) => unplaced.push(unplaced_row(rollout, host, placement.starts, rule))
    }
  }

  for row in unplaced { add(row) }
  unplaced.size
}

pub fn placed_rows(rollout: Rollout, host: Host, starts: [Instant]) -> Text {
  var rows = ""
  for index, start in starts {
    wave = rollout.waves[index]
    from = format_instant(start, host.offset)
    until = format_instant(start + wave.duration, host.offset)
    rows.add("placed\t{host.name}\t{wave.name}\t{from}\t{until}\n")
  }

  rows
}

// `starts` are those of the waves that would fit. They aren't offered, since following them would
// leave the host half patched.
pub fn unplaced_row(rollout: Rollout, host: Host, starts: [Instant], rule: Rule) -> Text {
  blocked = rollout.waves[starts.size]
  var row = "unplaced\t{host.name}\t{blocked.name}\t{rule.name}\t{explanation(rule)}"
  if starts.last() is some(start) {
    previous = rollout.waves[starts.size - 1]
    end = format_instant(start + previous.duration, host.offset)
    row.add(" ({previous.name} can't end before {end})")
  }

  row + "\n"
}

pub table explanation(rule: Rule) -> Str {
  :deadline => "it's longer than the time that's left"
  :gap      => "the gap leaves too little time for it"
  :window   => "no window that's left has room for it"
  :blackout => "wherever a window has room, it would overlap a blackout"
}
