// The plain way to write the plan, which output.stet has to match. Its rows have tabs between their
// columns, and are in each host's own time:
//
//   done      HOST  WAVE  -      END
//   placed    HOST  WAVE  START  END
//   unplaced  HOST  WAVE  RULE   WHY
import ./calendar { Rule }
import ./input { Input }
import ./notation { format_instant }
import ./plan { Backlog, Done, Host, Instant, Rollout }
import ./stagger { Bookings }

// Plans each host and passes its rows to `add`, with the unplaced hosts last. Returns their number.
pub fn write_plan<E>(given: Input, add: fn([u8]) fails E) -> Size {
  rollout = given.rollout
  groups = given.groups.list
  var bookings = Bookings(given.groups.downtimes(rollout, given.done))
  var unplaced = List<Text>()
  for position, host in given.hosts {
    done = given.done.get(position)
    backlog = rollout.backlog(done)
    answer = stagger.place(backlog, host, given.groups.of_host(position), edit bookings)
    match answer.blocked_by {
      none => {
        if done is some(last) { add(done_row(rollout, host, last)) }
        add(placed_rows(backlog, host, answer.starts))
      }
      some(:rule(rule)) => unplaced.push(unplaced_row(backlog, host, answer.starts, rule))
      some(:limit(group)) =>
        unplaced.push(limit_row(backlog, host, answer.starts, groups[group].name))
    }
  }

  for row in unplaced { add(row) }
  unplaced.size
}

fn done_row(rollout: Rollout, host: Host, done: Done) -> Text {
  ended = format_instant(done.ended, host.offset)
  "done\t{host.name}\t{rollout.waves[done.wave].name}\t-\t{ended}\n"
}

pub fn placed_rows(backlog: Backlog, host: Host, starts: [Instant]) -> Text {
  var rows = ""
  for index, start in starts {
    wave = backlog.waves[index]
    from = format_instant(start, host.offset)
    until = format_instant(start + wave.duration, host.offset)
    rows.add("placed\t{host.name}\t{wave.name}\t{from}\t{until}\n")
  }

  rows
}

pub fn unplaced_row(backlog: Backlog, host: Host, starts: [Instant], rule: Rule) -> Text {
  blocked_row(backlog, host, starts, rule.name, explanation(rule))
}

fn limit_row(backlog: Backlog, host: Host, starts: [Instant], group: Str) -> Text {
  blocked_row(backlog, host, starts, "limit", "too many hosts of {group} would be down at once")
}

// `starts` are those of the waves that would fit. They aren't offered, since following them would
// leave the host half patched.
fn blocked_row(backlog: Backlog, host: Host, starts: [Instant], rule: Str, why: Str) -> Text {
  blocked = backlog.waves[starts.size]
  var row = "unplaced\t{host.name}\t{blocked.name}\t{rule}\t{why}"
  if starts.last() is some(start) {
    previous = backlog.waves[starts.size - 1]
    end = format_instant(start + previous.duration, host.offset)
    row.add(" ({previous.name} can't end before {end})")
  }

  row + "\n"
}

pub table explanation(rule: Rule) -> Str {
  :deadline => "it's longer than the time that's left"
  :gap      => "the gap leaves too little time for it"
  :window   => "no window that's left has room for it"
  :blackout => "wherever a window has room, it would overlap a blackout"
}
