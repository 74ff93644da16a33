// Remembers the starts that hosts have ruled out, so that the next host like them jumps over every
// window that its groups have filled. A group only gets fuller, so none of this goes out of date.
// Times here are in UTC.
import time
import ./calendar { Calendar, Search, allows, is_within_windows }
import ./downtime { Downtime, have_room }
import ./jump
import ./plan { Host, Instant, Length }
import ./spans { Span, Spans, covers }
import ./tally { down_at }
import ./week { Week, minutes_per_day }

// A search's position, to which any offset can be added.
type Start = Int where minutes_per_day <= it <= 1 << 40

pub type DeadEnds { by_week: Map<(Week, time.Offset), RuledOut> }

// The starts that are no use to hosts with some windows and offset. Those in `by_group` hold for
// any team, so a site may have many. Those in `by_team` also span the room that a group has left in
// a team's blackouts, or while another group is full.
type RuledOut { by_group: ByGroup, by_team: ByTeam }

// The key is a group's number and a wave's duration.
type ByGroup = Map<(Size, Length), Spans>

// The key is a team's blackouts, the numbers of a host's large groups, and a wave's duration.
type ByTeam = Map<(Frozen<Spans>, List<Size>, Length), Spans>

// A smaller group, such as a service, can't fill many windows. It's left out, so that hosts which
// differ only in that share what they find.
const large_group = 50

pub fn DeadEnds.new() -> DeadEnds {
  claim every downtimes: List<Downtime> { result.hold_for(downtimes) }

  DeadEnds { by_week: Map() }
}

// Finding a team's record means hashing its blackouts, and this many cost about as much as a jump.
const blackouts_per_jump = 16

// Passes over starts that the host's calendar and its large groups rule out. `jumps` is how many
// the search has made so far, and only affects the speed.
pub fn DeadEnds.skip(
  edit self,
  host: Host,
  groups: [Size],
  downtimes: [Downtime],
  from: Start,
  deadline: Instant,
  duration: Length,
  jumps: Size,
) -> Start {
  proved require @hold_for(downtimes), duration >= 1
  proved require every group in groups { group < downtimes.size }
  claim @hold_for(downtimes) and from <= result
  claim every start in from..result {
    not may_start(host.calendar, host.offset, groups, downtimes, start, duration)
  }

  var large = List<Size>()
  for group in groups {
    invariant every kept in large { groups.has(kept) }

    if downtimes[group].host_count >= large_group { large.push(group) }
  }

  if large.is_empty() { return from }

  empty = RuledOut { by_group: Map(), by_team: Map() }
  edit ruled_out = @by_week.get_or_insert((host.calendar.week, host.offset), empty)
  if host.calendar.blackouts.items.size > jumps * blackouts_per_jump {
    var at = from
    for group in large {
      edit filled = ruled_out.by_group.get_or_insert((group, duration), Spans.of([]))
      at = skip_filled(edit filled, host, downtimes[group], at, deadline, duration)
    }

    return at
  }

  edit known =
    ruled_out.by_team.get_or_insert((host.calendar.blackouts, large, duration), Spans.of([]))
  skip_for_team(
    edit known,
    edit ruled_out.by_group,
    host,
    large,
    downtimes,
    from,
    deadline,
    duration,
  )
}

// Passes over the starts that the host's calendar and these groups rule out, and adds them to
// `known`.
fn skip_for_team(
  edit known: Spans,
  edit by_group: ByGroup,
  host: Host,
  groups: [Size],
  downtimes: [Downtime],
  from: Start,
  deadline: Instant,
  duration: Length,
) -> Start {
  proved require every group in groups { group < downtimes.size }
  proved require duration >= 1
  proved require are_dead_ends(known, host.calendar, host.offset, groups, downtimes, duration)
  proved require are_all_filled(by_group, host.calendar.week, host.offset, downtimes)
  claim are_dead_ends(known, host.calendar, host.offset, groups, downtimes, duration)
  claim are_all_filled(by_group, host.calendar.week, host.offset, downtimes)
  claim from <= result and every start in from..result {
    not may_start(host.calendar, host.offset, groups, downtimes, start, duration)
  }

  var at = from, last_full: Size? = none
  loop {
    invariant from <= at and every start in from..at {
      not may_start(host.calendar, host.offset, groups, downtimes, start, duration)
    }

    invariant are_all_filled(by_group, host.calendar.week, host.offset, downtimes)
    decreases max(deadline - at, 0)

    at = known.first_gap(at, 1)
    if at + duration > deadline { break }

    search = Search { from: at + host.offset, deadline: deadline + host.offset, duration }
    :starts(local) = jump.first_slot(host.calendar, search) else {
      at = deadline - duration + 1
      break
    }

    start = local - host.offset
    at = start
    for group in groups {
      invariant start <= at and every earlier in from..at {
        not may_start(host.calendar, host.offset, groups, downtimes, earlier, duration)
      }

      invariant are_all_filled(by_group, host.calendar.week, host.offset, downtimes)

      room = downtimes[group].skip_full(at, duration)
      if room == at { continue }
      at = room

      // A group's own record is no help while others are full in turn.
      if last_full == group {
        edit filled = by_group.get_or_insert((group, duration), Spans.of([]))
        at = skip_filled(edit filled, host, downtimes[group], room, deadline, duration)
      }

      last_full = group
    }

    if at == start { break }
  }

  if from < at { known.add(Span { from, until: at }) }
  at
}

// Passes over the starts that the host's windows and one group rule out, and adds them to `known`.
fn skip_filled(
  edit known: Spans,
  host: Host,
  downtime: Downtime,
  from: Start,
  deadline: Instant,
  duration: Length,
) -> Start {
  proved require duration >= 1
  proved require are_filled(known, host.calendar.week, host.offset, downtime, duration)
  claim are_filled(known, host.calendar.week, host.offset, downtime, duration)
  claim from <= result and every start in from..result {
    is_filled(start, host.calendar.week, host.offset, downtime, duration)
  }

  var at = from
  loop {
    invariant from <= at and every start in from..at {
      is_filled(start, host.calendar.week, host.offset, downtime, duration)
    }

    decreases max(deadline - at, 0)

    at = known.first_gap(at, 1)
    if at + duration > deadline { break }

    local = jump.first_room(
      host.calendar.week,
      at + host.offset,
      deadline + host.offset,
      duration,
    ) else {
      at = deadline - duration + 1
      break
    }

    start = local - host.offset
    at = downtime.skip_full(start, duration)
    if at == start { break }
  }

  if from < at { known.add(Span { from, until: at }) }
  at
}

// No start that's remembered could be used by a host that it's remembered for.
pub spec fn DeadEnds.hold_for(self, downtimes: [Downtime]) -> Bool {
  every key, ruled_out in @by_week { ruled_out.hold_for(key.0, key.1, downtimes) }
}

spec fn RuledOut.hold_for(self, week: Week, offset: Int, downtimes: [Downtime]) -> Bool {
  are_all_filled(@by_group, week, offset, downtimes) and every key, starts in @by_team {
    are_dead_ends(starts, Calendar { week, blackouts: key.0 }, offset, key.1, downtimes, key.2)
  }
}

spec fn are_dead_ends(
  starts: Spans,
  calendar: Calendar,
  offset: Int,
  groups: [Size],
  downtimes: [Downtime],
  duration: Int,
) -> Bool {
  every start: Int {
    if covers(starts.items, start) {
      not may_start(calendar, offset, groups, downtimes, start, duration)
    }
  }
}

spec fn may_start(
  calendar: Calendar,
  offset: Int,
  groups: [Size],
  downtimes: [Downtime],
  start: Int,
  duration: Int,
) -> Bool {
  allows(calendar, start + offset, duration) and have_room(groups, downtimes, start, duration)
}

spec fn are_all_filled(by_group: ByGroup, week: Week, offset: Int, downtimes: [Downtime]) -> Bool {
  every key, starts in by_group {
    key.0 < downtimes.size and are_filled(starts, week, offset, downtimes[key.0], key.1)
  }
}

spec fn are_filled(
  starts: Spans,
  week: Week,
  offset: Int,
  downtime: Downtime,
  duration: Int,
) -> Bool {
  every start: Int {
    if covers(starts.items, start) { is_filled(start, week, offset, downtime, duration) }
  }
}

spec fn is_filled(start: Int, week: Week, offset: Int, downtime: Downtime, duration: Int) -> Bool {
  not (is_within_windows(week, start + offset, duration) and downtime.has_room(start, duration))
}

// Booking more waves opens no dead end.
pub proof fn still_hold(dead_ends: DeadEnds, before: [Downtime], after: [Downtime]) {
  require dead_ends.hold_for(before), after.size == before.size
  require every group, downtime in after {
    downtime.limit() == before[group].limit() and every minute: Int {
      down_at(downtime.outages(), minute) >= down_at(before[group].outages(), minute)
    }
  }

  claim dead_ends.hold_for(after)
}
