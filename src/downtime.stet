// When a group's hosts are down, and so when it has room for another. Times here are in UTC.
import ./plan { Rollout }
import ./spans { Minute, Span, Spans, covers }
import ./tally { Tally, down_at }
import ./week { minutes_per_day }

pub type Limit = Size where it >= 1

type PageLength = Minute where it >= 1

// `full` has the minutes at which the group is at its limit, and is all that a search looks at.
// Adding to a tally moves its later steps, so each page of time has its own.
pub type Downtime {
  pub readonly limit: Limit,
  full: Spans,
  pages: Map<Int, Tally>,
  page_length: PageLength,
  pub readonly outages: ProofOnly<List<Span>> = proof_only([]),
}
  // At no minute are more of the group's hosts down than its limit.
  claim every minute: Int { down_at(@outages, minute) <= @limit }
  // `full` and the pages agree with the outages.
  claim every minute: Int {
    covers(@full.items, minute) == (down_at(@outages, minute) == @limit)
  }
  claim every minute: Int {
    down_in(@pages, minute.floor_div(@page_length), minute) == down_at(@outages, minute)
  }

spec fn down_in(pages: Map<Int, Tally>, page: Int, minute: Int) -> Int {
  if pages.get(page) is some(tally) { down_at(tally.outages, minute) } else { 0 }
}

// One more host could be down for all this time.
pub spec fn Downtime.has_room(self, start: Int, duration: Int) -> Bool {
  every minute in start..start + duration { down_at(@outages, minute) < @limit }
}

// A group with no more waves than this, over all its hosts, keeps them in one page to save memory.
const few_outages = 1000

// The rollout and the number of hosts only affect the speed.
pub fn Downtime.new(limit: Limit, rollout: Rollout, host_count: Size) -> Downtime {
  claim result.limit == limit and result.outages.is_empty()

  Downtime {
    limit,
    full: Spans.of([]),
    pages: Map(),
    page_length: page_length_for(rollout, host_count),
  }
}

fn page_length_for(rollout: Rollout, host_count: Size) -> PageLength {
  if host_count * rollout.waves.size <= few_outages { return rollout.deadline }

  // No wave is in more than two pages.
  var length: PageLength = minutes_per_day
  for wave in rollout.waves { length = max(length, wave.duration) }
  length
}

// Returns the first start, from this one on, at which another host may be down for this long.
pub fn Downtime.first_room(self, from: Minute, duration: Minute) -> Minute {
  proved require duration >= 1
  claim from <= result and @has_room(result, duration)
  claim every earlier in from..result { not @has_room(earlier, duration) }

  @full.first_gap(from, duration)
}

// Records that a host is down.
pub fn Downtime.add(edit self, outage: Span) {
  proved require @has_room(outage.from, outage.until - outage.from)
  claim @outages == old @outages + [outage] and @limit == old @limit

  var from = outage.from
  while from < outage.until {
    invariant outage.from <= from <= outage.until
    invariant every minute: Int {
      down_in(@pages, minute.floor_div(@page_length), minute)
        == down_at(@outages, minute) + if outage.from <= minute < from { 1 } else { 0 }
    }

    invariant every minute: Int {
      covers(@full.items, minute)
        == (down_at(@outages, minute) + (if outage.from <= minute < from { 1 } else { 0 })
          == @limit)
    }

    decreases outage.until - from

    page = from / @page_length
    until = min((page + 1) * @page_length, outage.until)
    prove every minute in from..until { minute.floor_div(@page_length) == page }
    @pages.get_or_insert(page, Tally()).add(Span { from, until }, @limit, edit @full)
    from = until
  }

  @outages = proof_only(@outages + [outage])
}
