// Places hosts one at a time, each around those before it, so that no group has too many down.
// Times here are in UTC.
import ./calendar { Rule, Search }
import ./downtime { Downtime }
import ./jump
import ./plan { Host, Instant, Length, Rollout }
import ./spans { Span }

// Groups are known by their numbers.
pub type Obstacle = rule(Rule) | limit(group: Size)

// `starts` has a start for each wave, in order, or else for those before the one that's blocked.
pub data Answer { starts: List<Instant>, blocked_by: Obstacle? }

// Plans a host, and if all its waves fit, adds them to the downtime of each of its groups.
pub fn place(rollout: Rollout, host: Host, groups: [Size], edit downtimes: [Downtime]) -> Answer {
  answer = find_answer(rollout, host, groups, downtimes)
  if answer.blocked_by is none {
    for group in groups { add_waves(rollout, answer.starts, edit downtimes[group]) }
  }

  answer
}

// Tries the host with no groups, then with its first, then with its first two, and so on.
fn find_answer(rollout: Rollout, host: Host, groups: [Size], downtimes: [Downtime]) -> Answer {
  alone = plan.place(rollout, host)
  if alone.blocked_by is some(rule) {
    return Answer { starts: alone.starts, blocked_by: :rule(rule) }
  }

  var starts = alone.starts
  for at, group in groups {
    if has_room_for(rollout, starts, downtimes[group]) { continue }
    starts = earliest_starts(rollout, host, groups[..=at], downtimes)
    if starts.size < rollout.waves.size { return Answer { starts, blocked_by: :limit(group) } }
  }

  Answer { starts, blocked_by: none }
}

fn has_room_for(rollout: Rollout, starts: [Instant], downtime: Downtime) -> Bool {
  for index, start in starts {
    if downtime.first_room(start, rollout.waves[index].duration) != start { return false }
  }

  true
}

// Returns a start for each wave, or else for those before the first that has none.
fn earliest_starts(
  rollout: Rollout,
  host: Host,
  groups: [Size],
  downtimes: [Downtime],
) -> List<Instant> {
  var starts = List<Instant>(), earliest: Int = rollout.start
  for wave in rollout.waves {
    start =
      first_start(host, groups, downtimes, earliest, rollout.deadline, wave.duration) else break
    starts.push(start)
    earliest = start + wave.duration + rollout.gap
  }

  starts
}

// Jumps to where the host's calendar has room, and then to where each group has, until none of
// them moves the start.
fn first_start(
  host: Host,
  groups: [Size],
  downtimes: [Downtime],
  earliest: Int,
  deadline: Instant,
  duration: Length,
) -> Instant? {
  var from = earliest
  while from + duration <= deadline {
    search = Search { from: from + host.offset, deadline: deadline + host.offset, duration }
    :starts(local) = jump.first_slot(host.calendar, search) else return none
    start = local - host.offset
    from = start
    for group in groups { from = downtimes[group].first_room(from, duration) }
    if from == start { return start }
  }

  none
}

fn add_waves(rollout: Rollout, starts: [Instant], edit downtime: Downtime) {
  for index, start in starts {
    downtime.add(Span { from: start, until: start + rollout.waves[index].duration })
  }
}
