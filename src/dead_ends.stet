// Remembers the starts that hosts have ruled out, so that the next host like them jumps over every
// window that its groups have filled. A group only gets fuller, so none of this goes out of date.
// Times here are in UTC.
import time
import ./calendar { Calendar, is_within_windows }
import ./downtime { Downtime }
import ./plan { Host, Length }
import ./room { Request, Start, may_start }
import ./spans { Span, Spans, covers }
import ./tally { down_at }
import ./tuning { Record, large_group }
import ./week { Week }

pub type DeadEnds { by_week: Map<(Week, time.Offset), RuledOut> }

// The starts that are no use to hosts with some windows and offset. Those in `by_group` hold for
// any team, so a site may have many. Those in `by_team` also span the room that a group has left in
// a team's blackouts, or while another group is full.
type RuledOut { by_group: ByGroup, by_team: ByTeam }

// The key is a group's number and a wave's duration.
type ByGroup = Map<(Size, Length), Spans>

// The key is a team's blackouts, the numbers of a host's large groups, and a wave's duration.
type ByTeam = Map<(Frozen<Spans>, List<Size>, Length), Spans>

pub fn DeadEnds.new() -> DeadEnds {
  claim every downtimes: List<Downtime> { result.hold_for(downtimes) }

  DeadEnds { by_week: Map() }
}

// Passes over starts that are ruled out for hosts like this one, by its large groups.
pub fn DeadEnds.skip(edit self, request: Request, from: Start, record: Record) -> Start {
  proved require request.has_its_groups(), @hold_for(request.downtimes)
  claim @hold_for(request.downtimes)
  claim from <= result and request.rules_out(from, result)

  var large = List<Size>()
  for group in request.groups {
    invariant every kept in large { request.groups.has(kept) }

    if request.downtimes[group].host_count >= large_group { large.push(group) }
  }

  if large.is_empty() { return from }

  empty = RuledOut { by_group: Map(), by_team: Map() }
  edit ruled_out = @by_week.get_or_insert((request.host.calendar.week, request.host.offset), empty)
  for_large = Request { ..request, groups: large }
  match record {
    :by_team => skip_by_team(edit ruled_out, for_large, from)
    :by_group => skip_by_each_group(edit ruled_out.by_group, for_large, from)
  }
}

// Passes over the starts that the host's calendar and groups rule out, and remembers them.
fn skip_by_team(edit ruled_out: RuledOut, request: Request, from: Start) -> Start {
  spec week = request.host.calendar.week
  spec offset = request.host.offset
  proved require request.has_its_groups(), ruled_out.hold_for(week, offset, request.downtimes)
  claim ruled_out.hold_for(week, offset, request.downtimes)
  claim from <= result and request.rules_out(from, result)

  key = (request.host.calendar.blackouts, copy request.groups, request.duration)
  edit known = ruled_out.by_team.get_or_insert(key, Spans.of([]))
  var last_full: Size? = none
  until = request.jump_to_room(
    from,
    at => request.next_in_calendar(known.first_gap(at, 1)),
    start => skip_full_groups(edit ruled_out.by_group, request, start, edit last_full),
  )

  // Without this, the first claim takes a long search.
  prove request.rules_out(from, until) and hold_for_host(ruled_out.by_group, request)
  if from < until { known.add(Span { from, until }) }
  until
}

// Moves on as `request.skip_full` does. A group's own record is no help while others are full in
// turn, so it's only used if that group was also the last to be full.
inline fn skip_full_groups(
  edit by_group: ByGroup,
  request: Request,
  start: Start,
  edit last_full: Size?,
) -> Start {
  proved require request.has_its_groups(), hold_for_host(by_group, request)
  claim hold_for_host(by_group, request)
  claim start <= result and request.rules_out(start, result)

  var at = start
  for group in request.groups {
    invariant start <= at and request.rules_out(start, at)
    invariant hold_for_host(by_group, request)

    later = request.downtimes[group].skip_full(at, request.duration)
    if later == at { continue }
    at = if last_full == group {
      skip_by_group(edit by_group, request, group, later)
    } else {
      later
    }

    last_full = group
  }

  at
}

// Uses each group's record once, so it may stop where an earlier group is full.
inline fn skip_by_each_group(edit by_group: ByGroup, request: Request, from: Start) -> Start {
  proved require request.has_its_groups(), hold_for_host(by_group, request)
  claim hold_for_host(by_group, request)
  claim from <= result and request.rules_out(from, result)

  var at = from
  for group in request.groups { at = skip_by_group(edit by_group, request, group, at) }
  at
}

// Passes over the starts that the host's windows and one group rule out, and remembers them.
fn skip_by_group(edit by_group: ByGroup, request: Request, group: Size, from: Start) -> Start {
  spec week = request.host.calendar.week
  spec offset = request.host.offset
  proved require request.has_its_groups(), request.groups.has(group)
  proved require hold_for_host(by_group, request)
  claim hold_for_host(by_group, request)
  claim from <= result and every start in from..result {
    is_filled(start, week, offset, request.downtimes[group], request.duration)
  }

  downtime = request.downtimes[group]
  edit known = by_group.get_or_insert((group, request.duration), Spans.of([]))
  prove are_filled(known, week, offset, downtime, request.duration)
  until = request.jump_to_room(
    from,
    at => request.next_in_windows(known.first_gap(at, 1)),
    start => downtime.skip_full(start, request.duration),
  )

  prove every start in from..until { is_filled(start, week, offset, downtime, request.duration) }
  if from < until { known.add(Span { from, until }) }
  until
}

// No start that's remembered could be used by a host that it's remembered for.
pub spec fn DeadEnds.hold_for(self, downtimes: [Downtime]) -> Bool {
  every key, ruled_out in @by_week { ruled_out.hold_for(key.0, key.1, downtimes) }
}

spec fn RuledOut.hold_for(self, week: Week, offset: time.Offset, downtimes: [Downtime]) -> Bool {
  are_all_filled(@by_group, week, offset, downtimes) and every key, starts in @by_team {
    host = Host { name: "", offset, calendar: Calendar { week, blackouts: key.0 } }
    every start: Int {
      if covers(starts.items, start) { not may_start(host, key.1, downtimes, start, key.2) }
    }
  }
}

// The groups' records are right for the windows and offset of this request's host.
spec fn hold_for_host(by_group: ByGroup, request: Request) -> Bool {
  are_all_filled(by_group, request.host.calendar.week, request.host.offset, request.downtimes)
}

spec fn are_all_filled(by_group: ByGroup, week: Week, offset: Int, downtimes: [Downtime]) -> Bool {
  every key, starts in by_group {
    key.0 < downtimes.size and are_filled(starts, week, offset, downtimes[key.0], key.1)
  }
}

spec fn are_filled(
  starts: Spans,
  week: Week,
  offset: Int,
  downtime: Downtime,
  duration: Int,
) -> Bool {
  every start: Int {
    if covers(starts.items, start) { is_filled(start, week, offset, downtime, duration) }
  }
}

spec fn is_filled(start: Int, week: Week, offset: Int, downtime: Downtime, duration: Int) -> Bool {
  not (is_within_windows(week, start + offset, duration) and downtime.has_room(start, duration))
}

// Booking more waves opens no dead end.
pub proof fn still_hold(dead_ends: DeadEnds, before: [Downtime], after: [Downtime]) {
  require dead_ends.hold_for(before), after.size == before.size
  require every group, downtime in after {
    downtime.limit() == before[group].limit() and every minute: Int {
      down_at(downtime.outages(), minute) >= down_at(before[group].outages(), minute)
    }
  }

  claim dead_ends.hold_for(after)
}
