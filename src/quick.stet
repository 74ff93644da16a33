// Places waves as plan.stet does, by the same jumps, for a group of hosts at once.
//
// One host's jumps each wait for the last, and whether one meets a blackout can't be predicted. So
// each round here makes one jump for every host that needs it, with no branch on how it went.
import time
import ./blackout_table { Blackouts }
import ./calendar { Rule }
import ./plan { Instant, Rollout }
import ./runs { Fortnight, Runs }
import ./schedule { Windows }
import ./spans { Minute }

// With more, their runs and starts wouldn't fit in the fastest cache.
pub const group_size = 128

// `from` is on the host's clock, and is where the search for its next start goes on.
type Member {
  runs: Fortnight,
  team: u32,
  offset: time.Offset,
  from: Minute,
  is_unblocked: Bool = true,
}

// The wave that didn't fit, and the first rule that blocked it.
pub data Blocked { wave: Size, rule: Rule }

// Hosts are numbered as they're added. `starts` has room for all of each one's waves in turn.
pub type Group {
  members: List<Member> = [],
  runs: Runs = Runs(),
  starts: List<Instant> = [],
  blocked: List<Blocked?> = [],
}

pub fn Group.new() -> Group { Group {} }

pub fn Group.size(self) -> Size { @members.size }

pub fn Group.clear(edit self) {
  @members.clear()
  @runs.clear()
  @blocked.clear()
}

pub inline fn Group.add(
  edit self,
  rollout: Rollout,
  team: Size,
  offset: time.Offset,
  windows: Windows,
) {
  require @size() < group_size

  runs = @runs.add(windows)
  @members.push(Member { runs, team: u32(team), offset, from: rollout.start + offset })
  @blocked.push(none)
}

// Some of a group's hosts, which are the first `count` numbers.
data Hosts { numbers: [u8; 256] = [0; 256], count: Size = 0 } where count <= group_size

pub fn Group.place(edit self, rollout: Rollout, blackouts: Blackouts) {
  @starts.grow_to(@members.size * rollout.waves.size, rollout.start)
  var waiting = Hosts {}
  for wave in 0..rollout.waves.size {
    var count: Size = 0
    for host, member in @members {
      waiting.numbers[count] = u8(host)
      count += Int(member.is_unblocked)
    }

    waiting.count = count
    var is_first_round = true
    while waiting.count > 0 {
      @jump_to_windows(rollout, wave, is_first_round, edit waiting)
      @jump_past_blackouts(rollout, wave, blackouts, edit waiting)
      is_first_round = false
    }
  }
}

// Moves each host on to where a window has room, and drops those for which that's too late.
simd fn Group.jump_to_windows(
  edit self,
  rollout: Rollout,
  wave: Size,
  is_first_round: Bool,
  edit waiting: Hosts,
) {
  duration = rollout.waves[wave].duration
  latest = rollout.deadline - duration
  var kept: u8 = 0
  for at in 0..waiting.count {
    host = waiting.numbers[at]
    edit member = @members[host]
    if @runs.next_room(member.runs, member.from, duration) is some(start)
        and start <= latest + member.offset {
      member.from = start
      waiting.numbers[kept] = host
      kept += 1
    } else {
      rule = if is_first_round { first_rule(rollout, wave, member) } else { Rule.blackout }
      @blocked[host] = Blocked { wave, rule }
      member.is_unblocked = false
    }
  }

  waiting.count = kept
}

// Places the wave on each host where no blackout overlaps it, and moves the rest past the blackout.
simd fn Group.jump_past_blackouts(
  edit self,
  rollout: Rollout,
  wave: Size,
  blackouts: Blackouts,
  edit waiting: Hosts,
) {
  duration = rollout.waves[wave].duration
  var kept: u8 = 0
  for at in 0..waiting.count {
    host = waiting.numbers[at]
    edit member = @members[host]
    start = member.from
    (is_overlap, until) = blackouts.overlap(member.team, start, duration)
    after_gap = start + duration + rollout.gap
    member.from = after_gap + ((until - after_gap) & -Int(is_overlap))
    @starts[host * rollout.waves.size + wave] = start - member.offset
    waiting.numbers[kept] = host
    kept += u8(Int(is_overlap))
  }

  waiting.count = kept
}

// The rule that blocks a wave for which no window has room.
fn first_rule(rollout: Rollout, wave: Size, member: Member) -> Rule {
  earliest_end = member.from - member.offset + rollout.waves[wave].duration
  gap = if wave == 0 { 0 } else { Int(rollout.gap) }
  if earliest_end - gap > rollout.deadline { return :deadline }
  if earliest_end > rollout.deadline { :gap } else { :window }
}

// Once the group is placed, these say what plan.place would for a host.
pub inline fn Group.blocked_at(self, host: Size) -> Blocked? { @blocked[host] }

pub inline fn Group.starts_of(self, rollout: Rollout, host: Size) -> [Instant] {
  from self

  @starts[host * rollout.waves.size..][..@blocked[host]?.wave else rollout.waves.size]
}
