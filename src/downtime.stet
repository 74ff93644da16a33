// When a group's hosts are down, and so when it has room for another. Times here are in UTC.
import ./plan { Rollout }
import ./spans { Minute, Span, Spans }
import ./tally { Tally }
import ./week { minutes_per_day }

pub type Limit = Size where it >= 1

type PageLength = Minute where it >= 1

// `full` has the minutes at which the group is at its limit, and is all that a search looks at.
// Adding to a tally moves its later steps, so each page of time has its own.
pub type Downtime {
  pub readonly limit: Limit,
  full: Spans,
  pages: Map<Int, Tally>,
  page_length: PageLength,
}

// A group with no more waves than this, over all its hosts, keeps them in one page to save memory.
const few_outages = 1000

// The rollout and the number of hosts only affect the speed.
pub fn Downtime.new(limit: Limit, rollout: Rollout, host_count: Size) -> Downtime {
  // No wave is in more than two pages.
  var page_length: PageLength = minutes_per_day
  for wave in rollout.waves { page_length = max(page_length, wave.duration) }
  if host_count * rollout.waves.size <= few_outages { page_length = rollout.deadline }
  Downtime { limit, full: Spans.of([]), pages: Map(), page_length }
}

// Returns the first start, from this one on, at which another host may be down for this long.
pub fn Downtime.first_room(self, from: Minute, duration: Minute) -> Minute {
  @full.first_gap(from, duration)
}

// Records that a host is down. There has to be room for it.
pub fn Downtime.add(edit self, outage: Span) {
  var from = outage.from
  while from < outage.until {
    page = from / @page_length
    until = min((page + 1) * @page_length, outage.until)
    @pages.get_or_insert(page, Tally()).add(Span { from, until }, @limit, edit @full)
    from = until
  }
}
