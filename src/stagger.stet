// Places hosts one at a time, each around those before it, so that no group has too many down.
// Times here are in UTC.
import ./calendar { Rule }
import ./dead_ends { DeadEnds, still_hold }
import ./downtime { Downtime, have_room }
import ./plan { Backlog, Host, Instant, earliest_for, is_the_plan, keeps_the_rules }
import ./room { Request, Start, may_start }
import ./spans { Span }
import ./tally { down_at }
import ./tuning

// Groups are known by their numbers.
pub type Obstacle = rule(Rule) | limit(group: Size)

// `starts` has a start for each wave, in order, or else for those before the one that's blocked.
pub data Answer { starts: List<Instant>, blocked_by: Obstacle? }

// When each group's hosts are down so far, and the starts that this is known to rule out.
pub type Bookings { pub readonly downtimes: List<Downtime>, dead_ends: DeadEnds }
  claim @dead_ends.hold_for(@downtimes)

pub fn Bookings.new(take downtimes: List<Downtime>) -> Bookings {
  claim identical(result.downtimes, downtimes)

  Bookings { downtimes, dead_ends: DeadEnds() }
}

// Plans a host, and if all its waves fit, adds them to the downtime of each of its groups.
pub fn place(backlog: Backlog, host: Host, groups: [Size], edit bookings: Bookings) -> Answer {
  proved require every group in groups { group < bookings.downtimes.size }
  proved require are_distinct(groups)
  claim is_the_answer(backlog, host, groups, (old bookings).downtimes, result)

  // A placed host's waves are added to each of its groups, and nothing else changes.
  claim every group, downtime in bookings.downtimes {
    is_added = result.blocked_by is none and groups.has(group)
    downtime.limit() == (old bookings).downtimes[group].limit()
      and downtime.outages()
        == (old bookings).downtimes[group].outages()
          + if is_added { outages_of(backlog, result.starts) } else { [] }
  }

  claim terminates

  answer = find_answer(backlog, host, groups, bookings.downtimes, edit bookings.dead_ends)
  if answer.blocked_by is none {
    for at, group in groups {
      invariant every other, downtime in bookings.downtimes {
        downtime.limit() == (old bookings).downtimes[other].limit()
          and downtime.outages()
            == (old bookings).downtimes[other].outages()
              + if groups[..at].has(other) { outages_of(backlog, answer.starts) } else { [] }
      }

      add_waves(backlog, answer.starts, edit bookings.downtimes[group])
    }

    // Without this, the claim on Bookings takes a long search.
    proof still_hold(bookings.dead_ends, (old bookings).downtimes, bookings.downtimes)
  }

  answer
}

// Tries the host with no groups, then with its first, then with its first two, and so on.
fn find_answer(
  backlog: Backlog,
  host: Host,
  groups: [Size],
  downtimes: [Downtime],
  edit dead_ends: DeadEnds,
) -> Answer {
  proved require every group in groups { group < downtimes.size }
  proved require dead_ends.hold_for(downtimes)
  claim dead_ends.hold_for(downtimes)
  claim is_the_answer(backlog, host, groups, downtimes, result)
  claim never panics
  claim terminates

  alone = plan.place(backlog, host)
  if alone.blocked_by is some(rule) {
    return Answer { starts: alone.starts, blocked_by: :rule(rule) }
  }

  var starts = alone.starts
  for at, group in groups {
    // The host fits with the groups so far. If the next has room for the same starts, they stay.
    invariant starts.size == backlog.waves.size
    invariant are_first_starts(backlog, host, groups[..at], downtimes, starts)

    if has_room_for(backlog, starts, downtimes[group]) { continue }
    starts = earliest_starts(backlog, host, groups[..=at], downtimes, edit dead_ends)
    if starts.size < backlog.waves.size { return Answer { starts, blocked_by: :limit(group) } }
  }

  Answer { starts, blocked_by: none }
}

fn has_room_for(backlog: Backlog, starts: [Instant], downtime: Downtime) -> Bool {
  proved require starts.size <= backlog.waves.size
  claim result
    == every index, start in starts { downtime.has_room(start, backlog.waves[index].duration) }

  for index, start in starts {
    if downtime.skip_full(start, backlog.waves[index].duration) != start { return false }
  }

  true
}

// Returns a start for each wave, or else for those before the first that has none.
fn earliest_starts(
  backlog: Backlog,
  host: Host,
  groups: [Size],
  downtimes: [Downtime],
  edit dead_ends: DeadEnds,
) -> List<Instant> {
  proved require every group in groups { group < downtimes.size }
  proved require dead_ends.hold_for(downtimes)
  claim dead_ends.hold_for(downtimes)
  claim are_first_starts(backlog, host, groups, downtimes, result)

  var starts = List<Instant>(), earliest = backlog.earliest()
  for index, wave in backlog.waves {
    invariant starts.size == index and earliest == earliest_for(backlog, starts, index)

    request = Request {
      host,
      groups,
      downtimes,
      deadline: backlog.deadline,
      duration: wave.duration,
    }

    start = first_start(request, earliest, edit dead_ends) else break
    starts.push(start)
    earliest = start + wave.duration + backlog.gap
  }

  starts
}

// Returns the first start from `earliest` on that the host's calendar and all its groups allow.
inline fn first_start(request: Request, earliest: Start, edit dead_ends: DeadEnds) -> Instant? {
  proved require request.has_its_groups(), dead_ends.hold_for(request.downtimes)
  claim dead_ends.hold_for(request.downtimes)
  claim request.rules_out(earliest, result else request.too_late())
  claim if result is some(start) {
    earliest <= start < request.too_late()
      and may_start(request.host, request.groups, request.downtimes, start, request.duration)
  }

  blackout_count = request.host.calendar.blackouts.items.size
  var jumps: Size = 0
  found = request.jump_to_room(
    earliest,
    from => request.next_in_calendar(from),
    start => {
      var later = request.skip_full(start)
      if later > start {
        jumps += 1
        if tuning.record_to_use(jumps, blackout_count) is some(record) {
          later = dead_ends.skip(request, later, record)
        }
      }

      later
    },
  )

  if found < request.too_late() { found } else { none }
}

fn add_waves(backlog: Backlog, starts: [Instant], edit downtime: Downtime) {
  proved require starts.size <= backlog.waves.size
  proved require every index, start in starts {
    downtime.has_room(start, backlog.waves[index].duration)
      and (index == 0 or starts[index - 1] + backlog.waves[index - 1].duration <= start)
  }

  claim downtime.outages() == (old downtime).outages() + outages_of(backlog, starts)
  claim downtime.limit() == (old downtime).limit()

  for index, start in starts {
    // The host's earlier waves have ended, so they take none of this one's room.
    invariant if index < starts.size {
      every minute: Int {
        if minute >= starts[index] {
          down_at(downtime.outages(), minute) == down_at((old downtime).outages(), minute)
        }
      }
    }

    downtime.add(Span { from: start, until: start + backlog.waves[index].duration })
  }
}

spec fn outages_of(backlog: Backlog, starts: [Instant]) -> [Span] {
  require starts.size <= backlog.waves.size

  range_list(0, starts.size).map(index => Span {
    from: starts[index],
    until: starts[index] + backlog.waves[index].duration,
  })
}

pub spec fn are_distinct(groups: [Size]) -> Bool {
  every later in 0..groups.size {
    every earlier in 0..later { groups[earlier] != groups[later] }
  }
}

// A host that wouldn't fit alone gets the plain planner's answer. Any other is placed as early as
// its groups allow, or else blames the first of them that it can't fit with, along with those
// before.
spec fn is_the_answer(
  backlog: Backlog,
  host: Host,
  groups: [Size],
  downtimes: [Downtime],
  answer: Answer,
) -> Bool {
  starts = answer.starts
  match answer.blocked_by {
    none => starts.size == backlog.waves.size
      and are_first_starts(backlog, host, groups, downtimes, starts)
    some(:rule(rule)) => is_the_plan(backlog, host, starts, rule)
    some(:limit(blamed)) => starts.size < backlog.waves.size and any at, group in groups {
      group == blamed
        and can_fit(backlog, host, groups[..at], downtimes)
        and are_first_starts(backlog, host, groups[..at + 1], downtimes, starts)
    }
  }
}

// Trying every minute in order gives these starts, and none for the next wave if there is one.
spec fn are_first_starts(
  backlog: Backlog,
  host: Host,
  groups: [Size],
  downtimes: [Downtime],
  starts: [Instant],
) -> Bool {
  keeps_the_rules(backlog, host, starts)
    and keeps_the_limits(backlog, groups, downtimes, starts)
    and skips_no_start(backlog, host, groups, downtimes, starts)
    and if backlog.waves.get(starts.size) is some(next) {
      every start in earliest_for(backlog, starts, starts.size)
          ..backlog.deadline - next.duration + 1 {
        not may_start(host, groups, downtimes, start, next.duration)
      }
    } else {
      true
    }
}

spec fn can_fit(backlog: Backlog, host: Host, groups: [Size], downtimes: [Downtime]) -> Bool {
  any starts: List<Instant> { is_valid_plan(backlog, host, groups, downtimes, starts) }
}

spec fn is_valid_plan(
  backlog: Backlog,
  host: Host,
  groups: [Size],
  downtimes: [Downtime],
  starts: [Instant],
) -> Bool {
  starts.size == backlog.waves.size
    and keeps_the_rules(backlog, host, starts)
    and keeps_the_limits(backlog, groups, downtimes, starts)
}

spec fn keeps_the_limits(
  backlog: Backlog,
  groups: [Size],
  downtimes: [Downtime],
  starts: [Instant],
) -> Bool {
  starts.size <= backlog.waves.size and every index, start in starts {
    have_room(groups, downtimes, start, backlog.waves[index].duration)
  }
}

spec fn skips_no_start(
  backlog: Backlog,
  host: Host,
  groups: [Size],
  downtimes: [Downtime],
  starts: [Instant],
) -> Bool {
  starts.size <= backlog.waves.size and every index, start in starts {
    every earlier in earliest_for(backlog, starts, index)..start {
      not may_start(host, groups, downtimes, earlier, backlog.waves[index].duration)
    }
  }
}

// If there's any way to fit a host's waves around those before it, they're all placed, and none of
// them later.
pub proof fn no_plan_is_better(
  backlog: Backlog,
  host: Host,
  groups: [Size],
  downtimes: [Downtime],
  answer: Answer,
  other: [Instant],
) {
  require is_the_answer(backlog, host, groups, downtimes, answer)
  require is_valid_plan(backlog, host, groups, downtimes, other)
  claim answer.blocked_by is none
  claim every index, start in answer.starts { start <= other[index] }

  prove every index in 0..answer.starts.size { answer.starts[index] <= other[index] }
}
