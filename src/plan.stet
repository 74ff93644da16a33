// Places a rollout's waves on a host, each as early as the rules allow. Times here are in UTC, and
// adding a host's offset gives the time on its own clock, which its calendar goes by.
import time
import ./calendar { Calendar, Rule, Search, allows, blocks }
import ./jump
import ./spans { Minute }
import ./week { minutes_per_day }

// Any date fits, and is still a Minute after an offset or a length of time is added.
pub type Instant = Int where minutes_per_day <= it <= 1 << 38
pub type Length = Int where 0 <= it <= 1 << 38

pub data Wave { name: Text, duration: Length } where duration >= 1
pub data Rollout { start: Instant, deadline: Instant, gap: Length, waves: List<Wave> }
pub data Host { name: Text, offset: time.Offset, calendar: Calendar }

// The last wave that a host has had, by its number in the rollout, and when that ended. If that's
// after the rollout's start, the wave is under way.
pub data Done { wave: Size, ended: Instant }

// The waves that a host has yet to have, with the rollout's times. `last_ended` is when the wave
// before them ended, if it has had one. If that wave is under way, the backlog starts when it ends.
pub data Backlog {
  start: Instant,
  deadline: Instant,
  gap: Length,
  waves: [Wave],
  last_ended: Instant? = none,
}

pub fn Rollout.backlog(self, done: Done? = none) -> Backlog {
  require if done is some(last) { last.wave < @waves.size } else { true }

  // Each wave is either one that the host has had or in its backlog, once and in order.
  claim @waves == (if done is some(last) { @waves[..last.wave + 1] } else { [] }) + result.waves
  claim result.start == max(@start, done?.ended else @start)
  claim result.deadline == @deadline and result.gap == @gap
  claim result.last_ended == done?.ended

  waves = if done is some(last) { @waves[last.wave + 1..] } else { @waves[..] }
  start = max(@start, done?.ended else @start)
  Backlog { start, deadline: @deadline, gap: @gap, waves, last_ended: done?.ended }
}

// The first start that the gap allows for the first of the waves.
pub fn Backlog.earliest(self) -> Int {
  if @last_ended is some(ended) { max(ended + @gap, Int(@start)) } else { @start }
}

// `starts` has a start for each wave of a backlog, in order, or else for those before the one
// that's blocked.
pub data Placement { starts: List<Instant>, blocked_by: Rule? }

pub fn place(backlog: Backlog, host: Host) -> Placement {
  claim is_the_plan(backlog, host, result.starts, result.blocked_by)
  claim never panics
  claim terminates

  var starts = List<Instant>(), previous_end: Instant = backlog.start
  for index, wave in backlog.waves {
    invariant starts.size == index and previous_end == ready_for(backlog, starts, index)

    earliest = if index == 0 { backlog.earliest() } else { previous_end + backlog.gap }
    if previous_end + wave.duration > backlog.deadline {
      return Placement { starts, blocked_by: :deadline }
    }

    if earliest + wave.duration > backlog.deadline { return Placement { starts, blocked_by: :gap } }

    search = Search {
      from: earliest + host.offset,
      deadline: backlog.deadline + host.offset,
      duration: wave.duration,
    }

    match jump.first_slot(host.calendar, search) {
      :starts(local) => {
        starts.push(local - host.offset)
        previous_end = local - host.offset + wave.duration
      }
      :blocked(rule) => return Placement { starts, blocked_by: rule }
    }
  }

  Placement { starts, blocked_by: none }
}

// These starts for the first waves are between the rollout's start and its deadline, inside the
// host's windows, clear of its blackouts, and at least the gap after the wave before, even one that
// the host has already had.
pub spec fn keeps_the_rules(backlog: Backlog, host: Host, starts: [Instant]) -> Bool {
  starts.size <= backlog.waves.size and every index, start in starts {
    duration = backlog.waves[index].duration
    backlog.start <= start
      and start + duration <= backlog.deadline
      and allows(host.calendar, start + host.offset, duration)
      and if end_before(backlog, starts, index) is some(end) { end + backlog.gap <= start }
  }
}

// Trying every minute in order finds no earlier start for any of these waves.
pub spec fn wastes_no_time(backlog: Backlog, host: Host, starts: [Instant]) -> Bool {
  starts.size <= backlog.waves.size and every index, start in starts {
    every local in earliest_for(backlog, starts, index) + host.offset..start + host.offset {
      not allows(host.calendar, local, backlog.waves[index].duration)
    }
  }
}

// `rule` is the first that leaves no start for the wave after these.
pub spec fn is_first_to_block(backlog: Backlog, host: Host, starts: [Instant], rule: Rule) -> Bool {
  wave = backlog.waves.get(starts.size) else return false
  too_late = backlog.deadline - wave.duration + 1
  earliest = earliest_for(backlog, starts, starts.size)
  if ready_for(backlog, starts, starts.size) >= too_late { return rule == :deadline }
  if earliest >= too_late { return rule == :gap }
  blocks(host.calendar, rule, earliest + host.offset, too_late + host.offset, wave.duration)
}

// What both planners claim of their answers. Only one answer meets it.
pub spec fn is_the_plan(
  backlog: Backlog,
  host: Host,
  starts: [Instant],
  blocked_by: Rule?,
) -> Bool {
  keeps_the_rules(backlog, host, starts)
    and wastes_no_time(backlog, host, starts)
    and match blocked_by {
      some(rule) => is_first_to_block(backlog, host, starts, rule)
      none => starts.size == backlog.waves.size
    }
}

// When the wave before this one ends, whether it's planned or done.
spec fn end_before(backlog: Backlog, starts: [Instant], index: Int) -> Int? {
  require 0 <= index <= starts.size <= backlog.waves.size

  if index > 0 { return starts[index - 1] + backlog.waves[index - 1].duration }
  Int(try backlog.last_ended)
}

// When the wave before this one ends, or for the first, when the backlog starts.
pub spec fn ready_for(backlog: Backlog, starts: [Instant], index: Int) -> Int {
  require 0 <= index <= starts.size <= backlog.waves.size

  if index == 0 { backlog.start } else { starts[index - 1] + backlog.waves[index - 1].duration }
}

pub spec fn earliest_for(backlog: Backlog, starts: [Instant], index: Int) -> Int {
  require 0 <= index <= starts.size <= backlog.waves.size

  ready = ready_for(backlog, starts, index)
  if end_before(backlog, starts, index) is some(end) {
    max(ready, end + backlog.gap)
  } else {
    ready
  }
}

// Planning again doesn't cut a host's rest short, or put a wave in the past.
pub proof fn rests_after_done(rollout: Rollout, done: Done, host: Host, starts: [Instant]) {
  require done.wave < rollout.waves.size, keeps_the_rules(rollout.backlog(done), host, starts)
  claim every start in starts { start - done.ended >= rollout.gap and start >= rollout.start }
}

// If there's any way to fit a host's waves, the planner places them all, and none of them later.
pub proof fn no_plan_is_better(backlog: Backlog, host: Host, other: [Instant]) {
  require other.size == backlog.waves.size, keeps_the_rules(backlog, host, other)
  claim place(backlog, host).blocked_by is none
  claim every index, start in place(backlog, host).starts { start <= other[index] }

  starts = place(backlog, host).starts
  prove every index in 0..starts.size { starts[index] <= other[index] }
}

pub proof fn only_one_plan(backlog: Backlog, host: Host, starts: [Instant], blocked_by: Rule?) {
  require is_the_plan(backlog, host, starts, blocked_by)
  claim starts == place(backlog, host).starts and blocked_by == place(backlog, host).blocked_by

  plain = place(backlog, host).starts
  prove every index in 0..min(starts.size, plain.size) { starts[index] == plain[index] }
}
