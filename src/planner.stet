// Gives each host of a piece its answer, by the quick planner or the plain one.
import time
import ./calendar { Calendar, Rule }
import ./entry { read_entry }
import ./fleet { Fleet }
import ./pieces { Found, Reader }
import ./plan { Host, Instant, is_the_plan }
import ./quick { Cohort, cohort_size }
import ./rows { Rows, Unplaced }
import ./schedule { week_of }
import ./unplaced { Named, Packed }

// What a core uses again for each piece. `waiting` has what printing needs of the cohort's hosts,
// and `given` has the hosts that the reader has passed on.
pub type Planner {
  cohort: Cohort = Cohort(),
  waiting: List<Waiting> = [],
  pub results: Results = Results {},
  given: ProofOnly<List<Given>> = proof_only([]),
}

type Waiting { name_from: Size, name_size: Size, offset: time.Offset }

spec data Given { name: List<u8>, host: Host }

pub fn Planner.new() -> Planner { Planner {} }

pub simd fn Planner.plan(edit self, fleet: Fleet, reader: Reader) {
  // The reader tries `read_entry` once on each host, even a rare one, and each is then added.
  claim if succeeds { Planner.add.calls.size == read_entry.calls.size }

  // Each host that's added is answered once, in order, however the cohorts fall.
  claim if succeeds { @results.answered == @given }

  @cohort.clear()
  @waiting.clear()
  @results.clear()
  @given = proof_only([])
  reader.each_host(fleet.teams, (_, host) => {
    // Each host so far is answered, or else waits in the cohort.
    invariant @has_lost_nobody(fleet, reader.text)

    @add(fleet, reader.text, host)
  })

  @plan_cohort(fleet, reader.text)
}

inline fn Planner.add(edit self, fleet: Fleet, text: [u8], host: Found) {
  proved require @has_lost_nobody(fleet, text), has_team(fleet, host)
  claim @has_lost_nobody(fleet, text)
  claim @given == old @given + [given_for(fleet, text, host)]

  match host {
    :usual(entry) => {
      if @cohort.size() == cohort_size { @plan_cohort(fleet, text) }
      offset = entry.offset
      @cohort.add(u32(entry.team), offset, entry.windows)
      @waiting.push(Waiting { name_from: entry.name_from, name_size: entry.name_size, offset })
    }
    :rare(plain) => {
      @plan_cohort(fleet, text)
      placement = plan.place(fleet.rollout.backlog(), plain)
      @results.add(
        fleet,
        plain.name,
        plain.offset,
        placement.starts,
        placement.blocked_by,
        proof_only(plain),
      )
    }
  }

  @given = proof_only(@given + [given_for(fleet, text, host)])
}

simd fn Planner.plan_cohort(edit self, fleet: Fleet, text: [u8]) {
  proved require @has_lost_nobody(fleet, text)
  claim @results.answered == @given and @waiting.is_empty() and @cohort.size() == 0

  if @waiting.is_empty() { return }
  @cohort.place(fleet.rollout, fleet.blackouts)
  spec done = @results.answered.size
  for number, host in @waiting {
    invariant @results.answered == @given[..done + number]

    @results.add(
      fleet,
      text[host.name_from..][..host.name_size],
      host.offset,
      @cohort.starts_of(fleet.rollout, number),
      @cohort.blocked_at(number)?.rule,
      proof_only(@cohort.added()[number].host(fleet.blackouts)),
    )
  }

  @cohort.clear()
  @waiting.clear()
}

// What a piece's hosts come to.
pub type Results {
  pub placed: Rows = Rows(),
  pub readonly unplaced: Packed = Packed(),
  pub readonly count: Size = 0,
  answered: ProofOnly<List<Given>> = proof_only([]),
}
  claim @count == @answered.size

fn Results.clear(edit self) {
  claim @answered.is_empty() and @unplaced.hosts.is_empty()

  @placed.clear()
  @unplaced.clear()
  @count = 0
  @answered = proof_only([])
}

inline fn Results.add(
  edit self,
  fleet: Fleet,
  name: [u8],
  offset: time.Offset,
  starts: [Instant],
  blocked_by: Rule?,
  host: ProofOnly<Host>,
) {
  // Whichever planner it came from, no answer is printed unless it's this host's plan.
  proved require is_the_plan(fleet.rollout.backlog(), host, starts, blocked_by),
    offset == host.offset
  claim @answered == old @answered + [Given { name, host }]

  // The host gets either a row for each of those starts, or a place among the unplaced.
  claim Rows.add_placed.calls.size == if blocked_by is none { 1 } else { 0 }
  claim before Rows.add_placed(_, _, row_name, row_offset, row_starts) {
    row_name == name and row_offset == offset and row_starts == starts
  }

  claim @unplaced.hosts
    == old @unplaced.hosts + match blocked_by {
      some(rule) => [
        Named { name, host: Unplaced { offset, wave: starts.size, rule, previous: starts.last() } },
      ][..]
      none => []
    }

  if blocked_by is some(rule) {
    @unplaced.add(name, Unplaced { offset, wave: starts.size, rule, previous: starts.last() })
  } else {
    @placed.add_placed(fleet.tables, name, offset, starts)
  }

  @count += 1
  @answered = proof_only(@answered + [Given { name, host }])
}

spec fn has_team(fleet: Fleet, host: Found) -> Bool {
  if host is :usual(entry) { entry.team < fleet.teams.by_name.size } else { true }
}

// The host that was read, with its own windows and the blackouts that are listed for its team.
spec fn given_for(fleet: Fleet, text: [u8], host: Found) -> Given {
  require has_team(fleet, host)

  match host {
    :usual(entry) => {
      blackouts = fleet.teams.by_name.entry_list()[entry.team].value
      calendar = Calendar { week: week_of(entry.windows), blackouts }
      Given {
        name: name_in(text, entry.name_from, entry.name_size),
        host: Host { name: "", offset: entry.offset, calendar },
      }
    }
    :rare(plain) => Given { name: plain.name.bytes, host: plain }
  }
}

spec fn name_in(text: [u8], from: Size, size: Size) -> [u8] {
  if from + size <= text.size { text[from..][..size] } else { [] }
}

// The hosts that were given are those that are answered, and then those in the cohort.
spec fn Planner.has_lost_nobody(self, fleet: Fleet, text: [u8]) -> Bool {
  done = @results.answered.size
  @results.answered.is_prefix_of(@given)
    and @given.size == done + @waiting.size
    and @cohort.added().size == @waiting.size
    and every number, added in @cohort.added() {
      waiting = @waiting[number]
      0 <= added.team < fleet.blackouts.spans.size
        and added.offset == waiting.offset
        and @given[done + number].host == added.host(fleet.blackouts)
        and @given[done + number].name == name_in(text, waiting.name_from, waiting.name_size)
    }
}
