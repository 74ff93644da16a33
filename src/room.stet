// The jumps that find room for one wave of a host that's in groups. Times here are in UTC.
//
// There's one loop, `jump_to_room`, and three searches use it:
// - stagger.first_start finds the wave's start, by the host's calendar and all its groups.
// - dead_ends.skip_by_team runs ahead of that, by the calendar and just the large groups.
// - dead_ends.skip_by_group runs ahead of either, by just the host's windows and one large group.
//
// The last two remember what they pass over. Each leaves out some of the rules, so that what it
// finds holds for more hosts. tuning.stet says when they're used.
import ./calendar { Search, allows, is_within_windows }
import ./downtime { Downtime, have_room }
import ./jump
import ./plan { Host, Instant, Length }
import ./spans { Minute }
import ./week { minutes_per_day }

// A search's position, to which any offset can be added.
pub type Start = Int where minutes_per_day <= it <= 1 << 40

// A wave that has to fit a host and these groups, which are known by their numbers.
pub data Request {
  host: read Host,
  groups: [Size],
  downtimes: [Downtime],
  deadline: Instant,
  duration: Length,
} where duration >= 1

pub spec fn may_start(
  host: Host,
  groups: [Size],
  downtimes: [Downtime],
  start: Int,
  duration: Int,
) -> Bool {
  allows(host.calendar, start + host.offset, duration)
    and have_room(groups, downtimes, start, duration)
}

// No start in `from..until` would do.
pub spec fn Request.rules_out(self, from: Int, until: Int) -> Bool {
  every start in from..until { not may_start(@host, @groups, @downtimes, start, @duration) }
}

pub spec fn Request.has_its_groups(self) -> Bool {
  every group in @groups { group < @downtimes.size }
}

// The first start at which the wave would end after the deadline.
pub inline fn Request.too_late(self) -> Int { @deadline - @duration + 1 }

// Jumps to where the host is open, and from there past the time that's full, until the second jump
// stays where it is. Returns that start, or else one that's too late.
pub inline fn Request.jump_to_room(
  self,
  from: Start,
  next_open: fn(Minute) -> Minute?,
  skip_full: fn(Minute) -> Minute,
) -> Minute {
  var at: Minute = from
  loop {
    decreases max(@too_late() - at, 0)

    start = next_open(at) else return max(at, @too_late())
    at = skip_full(start)
    if at == start { return start }
  }
}

// Returns the first start from this one on that the host's windows and blackouts allow.
pub inline fn Request.next_in_calendar(self, from: Minute) -> Minute? {
  claim if result is some(start) {
    from <= start < @too_late() and allows(@host.calendar, start + @host.offset, @duration)
  }

  claim every earlier in from..(result else @too_late()) {
    not allows(@host.calendar, earlier + @host.offset, @duration)
  }

  if from >= @too_late() { return none }
  offset = @host.offset
  search = Search { from: from + offset, deadline: @deadline + offset, duration: @duration }
  :starts(local) = jump.first_slot(@host.calendar, search) else return none
  local - offset
}

// Returns the first start from this one on that the host's windows allow.
pub inline fn Request.next_in_windows(self, from: Minute) -> Minute? {
  claim if result is some(start) { from <= start < @too_late() }
  claim every earlier in from..(result else @too_late()) {
    not is_within_windows(@host.calendar.week, earlier + @host.offset, @duration)
  }

  if from >= @too_late() { return none }
  offset = @host.offset
  (try jump.first_room(@host.calendar.week, from + offset, @deadline + offset, @duration)) - offset
}

// Moves on from this start, unless all the groups have room at it.
pub inline fn Request.skip_full(self, start: Minute) -> Minute {
  proved require @has_its_groups()
  claim start <= result and (result == start) == have_room(@groups, @downtimes, start, @duration)
  claim every earlier in start..result { not have_room(@groups, @downtimes, earlier, @duration) }

  var from = start
  for group in @groups {
    // Some group has no room at each start that's passed over.
    invariant every earlier in start..from {
      not have_room(@groups, @downtimes, earlier, @duration)
    }

    from = @downtimes[group].skip_full(from, @duration)
  }

  from
}
