// Why the rounds give each host its plan. While a wave is being placed, a host is searching for a
// window, is at one that a blackout may overlap, or is settled.
part of quick

// A rollout, and the cohort's hosts as the plain planner would be given them.
spec data Job { rollout: Rollout, hosts: List<Host> } where hosts.size <= cohort_size

spec fn Job.is_for(self, rollout: Rollout, members: [Member]) -> Bool {
  @rollout == rollout
    and @hosts.size == members.size
    and every host, member in members { is_member(@hosts[host], member) }
}

spec fn is_member(host: Host, member: Member) -> Bool {
  host.offset == member.offset and host.calendar.week == member.runs.week
}

spec fn has_blackouts(host: Host, member: Member, blackouts: Blackouts) -> Bool {
  member.team < blackouts.spans.size and host.calendar.blackouts == blackouts.spans[member.team]
}

// One host's part of the progress.
spec data Track {
  rollout: Rollout,
  host: Host,
  starts: List<Instant>,
  from: Minute,
  blocked: Blocked?,
} where starts.size == rollout.waves.size

spec fn Progress.is_sized_for(self, job: Job) -> Bool {
  job.hosts.size * job.rollout.waves.size <= @starts.size
}

spec fn Progress.track(self, job: Job, host: Int) -> Track {
  require @is_sized_for(job), 0 <= host < job.hosts.size

  Track {
    rollout: job.rollout,
    host: job.hosts[host],
    starts: row(@starts, job.rollout.waves.size, host),
    from: @from[host],
    blocked: @blocked[host],
  }
}

spec fn row(starts: [Instant], size: Int, host: Int) -> [Instant] {
  require 0 <= size, 0 <= host, (host + 1) * size <= starts.size
  claim result.size == size

  starts[host * size..][..size]
}

spec fn Progress.differs_only_at(self, before: Progress, job: Job, host: Int) -> Bool {
  @is_sized_for(job) and before.is_sized_for(job) and every other in 0..job.hosts.size {
    other == host or @track(job, other) == before.track(job, other)
  }
}

spec fn are_in_order(numbers: [u8], from: Int, until: Int) -> Bool {
  require 0 <= from, until <= numbers.size

  every later in from..until {
    every at in from..later { numbers[at] < numbers[later] }
  }
}

spec fn is_among(numbers: [u8], from: Int, until: Int, host: Int) -> Bool {
  require 0 <= from, until <= numbers.size

  any at in from..until { numbers[at] == host }
}

// The first `count` numbers are those of the unblocked hosts below `until`, each once.
spec fn Progress.are_the_unblocked(self, numbers: [u8], count: Int, until: Int) -> Bool {
  require count <= numbers.size, until <= cohort_size

  are_in_order(numbers, 0, count)
    and (every at in 0..count { numbers[at] < until and @blocked[numbers[at]] is none })
    and every host in 0..until {
      @blocked[host] is not none or is_among(numbers, 0, count, host)
    }
}

// A round has kept the first `kept` numbers, and has yet to visit those from `at` on. No host is
// there twice, and every host that isn't there is settled.
spec fn Progress.is_partway(self, job: Job, waiting: Hosts, kept: Int, at: Int, wave: Int) -> Bool {
  numbers = waiting.numbers
  @is_sized_for(job)
    and 0 <= kept <= at <= waiting.count
    and are_in_order(numbers, 0, kept)
    and are_in_order(numbers, at, waiting.count)
    and (every k in 0..kept {
      numbers[k] < job.hosts.size and (at == waiting.count or numbers[k] < numbers[at])
    })
    and (every k in at..waiting.count { numbers[k] < job.hosts.size })
    and every host in 0..job.hosts.size {
      is_among(numbers, 0, kept, host)
        or is_among(numbers, at, waiting.count, host)
        or @track(job, host).is_settled(wave + 1)
    }
}

spec fn Progress.are_settled(self, job: Job, count: Int) -> Bool {
  @is_sized_for(job) and every host in 0..job.hosts.size { @track(job, host).is_settled(count) }
}

spec fn Progress.are_searching(self, job: Job, waiting: Hosts, wave: Int, round: Int) -> Bool {
  @is_partway(job, waiting, 0, 0, wave)
    and every k in 0..waiting.count { @track(job, waiting.numbers[k]).is_searching(wave, round) }
}

spec fn Progress.are_at_windows(self, job: Job, waiting: Hosts, wave: Int, round: Int) -> Bool {
  @is_partway(job, waiting, 0, 0, wave)
    and every k in 0..waiting.count { @track(job, waiting.numbers[k]).is_at_window(wave, round) }
}

// The first `count` waves are each as early as the rules allow.
spec fn Track.has_placed(self, count: Int) -> Bool {
  0 <= count <= @starts.size
    and plan.keeps_the_rules(@rollout.backlog(), @host, @starts[..count])
    and plan.wastes_no_time(@rollout.backlog(), @host, @starts[..count])
}

// The first start that the gap allows, and the first that the deadline doesn't, on the host's
// clock.
spec fn Track.earliest(self, wave: Int) -> Int {
  require 0 <= wave <= @starts.size

  plan.earliest_for(@rollout.backlog(), @starts[..wave], wave) + @host.offset
}

spec fn Track.too_late(self, wave: Int) -> Int {
  require 0 <= wave < @starts.size

  @rollout.deadline - @duration(wave) + 1 + @host.offset
}

spec fn Track.duration(self, wave: Int) -> Int {
  require 0 <= wave < @starts.size

  @rollout.waves[wave].duration
}

// The first `count` waves are placed, or else the host is blocked for good.
spec fn Track.is_settled(self, count: Int) -> Bool {
  opaque

  match @blocked {
    some(blocked) => @has_placed(blocked.wave)
      and plan.is_first_to_block(@rollout.backlog(), @host, @starts[..blocked.wave], blocked.rule)
    none => @has_placed(count) and @from == @earliest(count)
  }
}

// No start that the search has jumped over is allowed. Each round moves it on, so the rounds end.
spec fn Track.has_missed_nothing(self, wave: Int, round: Int) -> Bool {
  @blocked is none
    and wave < @starts.size
    and @has_placed(wave)
    and 0 <= round <= @from - @earliest(wave)
    and every start in @earliest(wave)..@from { not allows(@host.calendar, start, @duration(wave)) }
}

// After the first round, some window has had room in time, so only blackouts can be to blame.
spec fn Track.is_searching(self, wave: Int, round: Int) -> Bool {
  opaque

  @has_missed_nothing(wave, round)
    and if round == 0 {
      @from == @earliest(wave)
    } else {
      any start in @earliest(wave)..@too_late(wave) {
        is_within_windows(@host.calendar.week, start, @duration(wave))
      }
    }
}

spec fn Track.is_at_window(self, wave: Int, round: Int) -> Bool {
  opaque

  @has_missed_nothing(wave, round)
    and @from < @too_late(wave)
    and is_within_windows(@host.calendar.week, @from, @duration(wave))
}

proof fn begins_wave(progress: Progress, job: Job, waiting: Hosts, wave: Int) {
  require progress.are_settled(job, wave), wave < job.rollout.waves.size
  require progress.are_the_unblocked(waiting.numbers, waiting.count, job.hosts.size)
  claim progress.are_searching(job, waiting, wave, 0)
}

proof fn rounds_are_few(track: Track, wave: Int, round: Int) {
  require track.is_searching(wave, round)
  claim round <= 1 << 40
}

proof fn reaches_window(before: Track, after: Track, wave: Size, round: Int) {
  require wave < before.starts.size, before.is_searching(wave, round)
  require after == Track { ..before, from: after.from }, after.from < before.too_late(wave)
  require is_next_room(
    before.host.calendar.week,
    before.from,
    before.duration(wave),
    Int(after.from),
  )
  claim after.is_at_window(wave, round)
}

proof fn finds_no_window(
  before: Track,
  after: Track,
  wave: Size,
  round: Int,
  room: Int?,
  rule: Rule,
) {
  require wave < before.starts.size, before.is_searching(wave, round)
  require after == Track { ..before, blocked: Blocked { wave, rule } }
  require is_next_room(before.host.calendar.week, before.from, before.duration(wave), room)
  require if room is some(start) { start >= before.too_late(wave) }
  require rule
    == if round == 0 {
      first_rule(before.rollout, wave, before.from, before.host.offset)
    } else {
      Rule.blackout
    }

  claim after.is_settled(wave + 1)
}

proof fn window_is_in_range(track: Track, wave: Int, round: Int) {
  require track.is_at_window(wave, round)
  claim track.rollout.start <= track.from - track.host.offset <= track.rollout.deadline
}

proof fn meets_blackouts(
  before: Track,
  after: Track,
  wave: Size,
  round: Int,
  overlaps: Bool,
  until: Int,
) {
  require wave < before.starts.size, before.is_at_window(wave, round)
  require after == Track { ..before, starts: after.starts, from: after.from }
  require after.starts[..wave] == before.starts[..wave],
    after.starts[wave] == before.from - before.host.offset
  require is_overlap(
    before.host.calendar.blackouts.value,
    before.from,
    before.duration(wave),
    overlaps,
    until,
  )
  require after.from
    == if overlaps { until } else { before.from + before.duration(wave) + before.rollout.gap }
  claim if overlaps { after.is_searching(wave, round + 1) } else { after.is_settled(wave + 1) }
}

proof fn writes_one_row(
  before: Progress,
  after: Progress,
  job: Job,
  host: Size,
  wave: Size,
  start: Instant,
) {
  spec size = job.rollout.waves.size

  require before.is_sized_for(job), host < job.hosts.size, wave < size
  require after.starts == before.starts.with_item_at(host * size + wave, start)
  require after.blocked == before.blocked
  require every other in 0..cohort_size { other == host or after.from[other] == before.from[other] }

  claim row(after.starts, size, host) == row(before.starts, size, host).with_item_at(wave, start)
  claim after.differs_only_at(before, job, host)
}

proof fn have_their_plans(progress: Progress, job: Job) {
  require progress.are_settled(job, job.rollout.waves.size)
  claim every host in 0..job.hosts.size {
    track = progress.track(job, host)
    count = track.blocked?.wave else job.rollout.waves.size
    (track.blocked is none or count < job.rollout.waves.size)
      and is_the_plan(job.rollout.backlog(), track.host, track.starts[..count], track.blocked?.rule)
  }
}
