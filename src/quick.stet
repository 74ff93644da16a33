// Places waves as plan.stet does, by the same jumps, for many hosts at once.
//
// One host's jumps each wait for the last, and whether one meets a blackout can't be predicted. So
// each round here makes one jump for every host that needs it, with no branch on how it went.
part proofs/quick

import time
import ./blackout_table { Blackouts, is_overlap }
import ./calendar { Calendar, Rule, allows, is_within_windows }
import ./plan { Host, Instant, Rollout, is_the_plan }
import ./runs { Fortnight, Runs, is_next_room, most_items_per_host }
import ./schedule { Windows, week_of }
import ./spans { Minute }
import ./week { Week }

// With more hosts, their runs and starts wouldn't fit in the fastest cache.
pub const cohort_size = 128

type Member { runs: Fortnight, team: u32, offset: time.Offset }

// The wave that didn't fit, and the first rule that blocked it.
pub data Blocked { wave: Size, rule: Rule }

// Hosts that are placed together, just because they follow one another in the input. They're
// numbered as they're added.
pub type Cohort {
  members: List<Member> = [],
  runs: Runs = Runs(),
  progress: Progress = Progress {},
}
  claim @members.size <= cohort_size and @runs.size() <= most_items_per_host * @members.size
  claim every member in @members { @runs.holds(member.runs) }

// `from` is on each host's clock, and is where the search for its next start goes on. `starts` has
// room for all of each one's waves in turn.
type Progress {
  from: [Minute; cohort_size] = [0; cohort_size],
  blocked: [Blocked?; cohort_size] = [none; cohort_size],
  starts: List<Instant> = [],
}

// What was added for a host.
pub spec data Added { team: Int, offset: time.Offset, week: Week }

pub spec fn Cohort.added(self) -> [Added] { @members.map(member => added_for(member)) }

spec fn added_for(member: Member) -> Added {
  Added { team: member.team, offset: member.offset, week: member.runs.week }
}

// The same host as the plain planner would be given it, with its team's blackouts. Its name makes
// no difference to a plan.
pub spec fn Added.host(self, blackouts: Blackouts) -> Host {
  require 0 <= @team < blackouts.spans.size

  Host {
    name: "",
    offset: @offset,
    calendar: Calendar { week: @week, blackouts: blackouts.spans[@team] },
  }
}

pub fn Cohort.new() -> Cohort {
  claim result.added().is_empty()

  Cohort {}
}

pub fn Cohort.size(self) -> Size {
  claim result == @added().size

  @members.size
}

pub fn Cohort.clear(edit self) {
  claim @added().is_empty()

  @members.clear()
  @runs.clear()
}

pub inline fn Cohort.add(edit self, team: u32, offset: time.Offset, windows: Windows) {
  proved require @size() < cohort_size
  claim @added() == (old self).added() + [Added { team, offset, week: week_of(windows) }]
  claim never panics
  claim terminates

  runs = @runs.add(windows)
  @members.push(Member { runs, team, offset })
}

// Some of a cohort's hosts, which are the first `count` numbers.
data Hosts { numbers: [u8; 256] = [0; 256], count: Size = 0 } where count <= cohort_size

pub fn Cohort.place(edit self, rollout: Rollout, blackouts: Blackouts) {
  proved require every host in @added() { host.team < blackouts.spans.size }
  claim @added() == (old self).added() and @is_sized_for(rollout)

  // Each host's waves keep the rules and are as early as they can be, or else the rule is the first
  // to block one.
  claim every number, host in @added() {
    is_the_plan(
      rollout.backlog(),
      host.host(blackouts),
      @starts_of(rollout, number),
      @blocked_at(number)?.rule,
    )
  }

  // So it's the plain planner's answer, whose every search is the same as scanning.
  claim every number, host in @added() {
    plain = plan.place(rollout.backlog(), host.host(blackouts))
    @starts_of(rollout, number) == plain.starts and @blocked_at(number)?.rule == plain.blocked_by
  } by {
    plan.only_one_plan(
      rollout.backlog(),
      host.host(blackouts),
      @starts_of(rollout, number),
      @blocked_at(number)?.rule,
    )
  }

  claim never panics
  claim terminates

  spec job = Job { rollout, hosts: @added().map(host => host.host(blackouts)) }
  @progress.begin(rollout, @members, proof_only(job))
  var waiting = Hosts {}
  for wave in 0..rollout.waves.size {
    invariant @progress.are_settled(job, wave)

    @progress.find_unblocked(@members.size, edit waiting)
    proof begins_wave(@progress, job, waiting, wave)

    var round: Size = 0
    while waiting.count > 0 {
      invariant @progress.are_searching(job, waiting, wave, round)
      decreases (1 << 40) + 1 - round

      proof rounds_are_few(@progress.track(job, waiting.numbers[0]), wave, round)
      @progress.jump_to_windows(
        rollout,
        @members,
        @runs,
        wave,
        round,
        edit waiting,
        proof_only(job),
      )
      @progress.jump_past_blackouts(
        rollout,
        @members,
        blackouts,
        wave,
        round,
        edit waiting,
        proof_only(job),
      )
      round += 1
    }
  }

  proof have_their_plans(@progress, job)
}

fn Progress.begin(edit self, rollout: Rollout, members: [Member], job: ProofOnly<Job>) {
  proved require job.is_for(rollout, members)
  claim @are_settled(job, 0)

  @starts.grow_to(members.size * rollout.waves.size, rollout.start)
  for host, member in members {
    @from[host] = rollout.start + member.offset
    @blocked[host] = none
  }
}

inline fn Progress.find_unblocked(self, host_count: Size, edit hosts: Hosts) {
  require host_count <= cohort_size
  claim @are_the_unblocked(hosts.numbers, hosts.count, host_count)

  var count: Size = 0
  for host in 0..host_count {
    hosts.numbers[count] = u8(host)
    count += Int(@blocked[host] is none)
  }

  hosts.count = count
}

// Moves each host on to where a window has room, and drops those for which that's too late.
simd fn Progress.jump_to_windows(
  edit self,
  rollout: Rollout,
  members: [Member],
  runs: Runs,
  wave: Size,
  round: Size,
  edit waiting: Hosts,
  job: ProofOnly<Job>,
) {
  proved require job.is_for(rollout, members), wave < rollout.waves.size
  proved require every member in members { runs.holds(member.runs) }
  proved require @are_searching(job, waiting, wave, round)
  claim @are_at_windows(job, waiting, wave, round)

  duration = rollout.waves[wave].duration
  latest = rollout.deadline - duration
  var kept: u8 = 0
  for at in 0..waiting.count {
    invariant @is_partway(job, waiting, kept, at, wave)

    // The hosts that are kept have reached a window, and the rest have yet to jump.
    invariant every k in 0..Int(kept) { @track(job, waiting.numbers[k]).is_at_window(wave, round) }
    invariant every k in at..waiting.count {
      @track(job, waiting.numbers[k]).is_searching(wave, round)
    }

    host = waiting.numbers[at]
    member = members[host]
    spec before = self
    room = runs.next_room(member.runs, @from[host], duration)
    if room is some(start) and start <= latest + member.offset {
      @from[host] = start
      proof reaches_window(before.track(job, host), @track(job, host), wave, round)
      waiting.numbers[kept] = host
      kept += 1
    } else {
      rule = if round == 0 {
        first_rule(rollout, wave, @from[host], member.offset)
      } else {
        Rule.blackout
      }

      @blocked[host] = Blocked { wave, rule }

      // No window has room in time, so that's the first rule to block the wave.
      proof finds_no_window(before.track(job, host), @track(job, host), wave, round, room, rule)
    }
  }

  waiting.count = kept
}

// Places the wave on each host where no blackout overlaps it, and moves the rest past the blackout.
simd fn Progress.jump_past_blackouts(
  edit self,
  rollout: Rollout,
  members: [Member],
  blackouts: Blackouts,
  wave: Size,
  round: Size,
  edit waiting: Hosts,
  job: ProofOnly<Job>,
) {
  proved require job.is_for(rollout, members), wave < rollout.waves.size
  proved require every host, member in members { has_blackouts(job.hosts[host], member, blackouts) }
  proved require @are_at_windows(job, waiting, wave, round)
  claim @are_searching(job, waiting, wave, round + 1)

  duration = rollout.waves[wave].duration
  var kept: u8 = 0
  for at in 0..waiting.count {
    invariant @is_partway(job, waiting, kept, at, wave)
    invariant every k in 0..Int(kept) {
      @track(job, waiting.numbers[k]).is_searching(wave, round + 1)
    }

    invariant every k in at..waiting.count {
      @track(job, waiting.numbers[k]).is_at_window(wave, round)
    }

    host = waiting.numbers[at]
    member = members[host]
    start = @from[host]
    spec before = self
    proof window_is_in_range(@track(job, host), wave, round)

    (overlaps, until) = blackouts.overlap(member.team, start, duration)
    @from[host] = choose(overlaps, until, start + duration + rollout.gap)
    @starts[Int(host) * rollout.waves.size + wave] = start - member.offset
    proof {
      writes_one_row(before, self, job, host, wave, start - member.offset)
      meets_blackouts(before.track(job, host), @track(job, host), wave, round, overlaps, until)
    }

    waiting.numbers[kept] = host
    kept += u8(Int(overlaps))
  }

  waiting.count = kept
}

// Chooses with no branch, since the condition can't be predicted.
inline fn choose(condition: Bool, if_true: Minute, if_false: Minute) -> Minute {
  claim result == if condition { if_true } else { if_false }

  if_false + ((if_true - if_false) & -Int(condition))
}

// The rule that blocks a wave for which no window has room, from this minute on a host's clock.
fn first_rule(rollout: Rollout, wave: Size, from: Minute, offset: time.Offset) -> Rule {
  earliest_end = from - offset + rollout.waves[wave].duration
  gap = if wave == 0 { 0 } else { Int(rollout.gap) }
  if earliest_end - gap > rollout.deadline { return :deadline }
  if earliest_end > rollout.deadline { :gap } else { :window }
}

// Once the cohort is placed, these say what plan.place would for a host.
pub inline fn Cohort.blocked_at(self, host: Size) -> Blocked? {
  proved require host < @size()
  claim never panics

  @progress.blocked[host]
}

pub inline fn Cohort.starts_of(self, rollout: Rollout, host: Size) -> [Instant] {
  from self
  proved require host < @size(), @is_sized_for(rollout)
  claim never panics

  @progress.starts[host * rollout.waves.size..][..@blocked_at(host)?.wave else rollout.waves.size]
}

// Each host has a place for each of this rollout's waves.
pub spec fn Cohort.is_sized_for(self, rollout: Rollout) -> Bool {
  @members.size * rollout.waves.size <= @progress.starts.size and every host in 0..@members.size {
    if @progress.blocked[host] is some(blocked) { blocked.wave < rollout.waves.size }
  }
}
