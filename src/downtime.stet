// When a group's hosts are down, and so when it has room for another. Times here are in UTC.
import ./plan { Rollout }
import ./spans { Minute, Span, Spans, covers }
import ./tally { Tally, down_at }
import ./tuning { most_spans_per_skip }
import ./week { minutes_per_day }

pub type Limit = Size where it >= 1

type PageLength = Minute where it >= 1

// A page this long has every minute that a plan can reach.
const one_page: PageLength = 1 << 40

const pages_per_chapter = 128

pub type Downtime {
  pub readonly host_count: Size,
  counts: Counts,
  pub readonly under_way: ProofOnly<List<Span>>,
}
  // Wherever more of the group's hosts are down than its limit, all their waves were under way.
  claim every minute: Int {
    down_at(@counts.outages, minute) <= @counts.limit
      or down_at(@counts.outages, minute) == down_at(@under_way, minute)
  }

pub spec fn Downtime.limit(self) -> Limit { @counts.limit }

// Every wave of the group's hosts so far, whether it's planned or under way.
pub spec fn Downtime.outages(self) -> [Span] { @counts.outages }

// `full` has the minutes at which the group is at or over its limit, and is all that a search looks
// at. Adding to a sorted list moves all that's later in it, so each page of time has its own tally,
// and each chapter of pages has its own part of `full`.
type Counts {
  limit: Limit,
  page_length: PageLength,
  pages: Map<Int, Tally> = Map(),
  full: Map<Int, Spans> = Map(),
  outages: ProofOnly<List<Span>> = proof_only([]),
}
  // The pages and `full` agree with the outages.
  claim every minute: Int {
    down_in(@pages, minute.floor_div(@page_length), minute) == down_at(@outages, minute)
  }
  claim every chapter: Int {
    every minute: Int {
      is_full_in(@full, chapter, minute)
        == (is_in(chapter, @page_length, minute) and down_at(@outages, minute) >= @limit)
    }
  }

spec fn is_in(chapter: Int, page_length: PageLength, minute: Int) -> Bool {
  minute.floor_div(pages_per_chapter * page_length) == chapter
}

spec fn is_full_in(full: Map<Int, Spans>, chapter: Int, minute: Int) -> Bool {
  full.get(chapter) is some(spans) and covers(spans.items, minute)
}

spec fn down_in(pages: Map<Int, Tally>, page: Int, minute: Int) -> Int {
  if pages.get(page) is some(tally) { down_at(tally.outages, minute) } else { 0 }
}

// One more host could be down for all this time.
pub spec fn Downtime.has_room(self, start: Int, duration: Int) -> Bool {
  every minute in start..start + duration { down_at(@counts.outages, minute) < @counts.limit }
}

pub spec fn have_room(groups: [Size], downtimes: [Downtime], start: Int, duration: Int) -> Bool {
  every group in groups {
    group < downtimes.size and downtimes[group].has_room(start, duration)
  }
}

// A group with no more waves than this, over all its hosts, keeps them in one page to save memory.
const few_outages = 1000

// The waves that are under way count even if they're over the limit. The rollout and the number of
// hosts only affect the speed.
pub fn Downtime.new(
  limit: Limit,
  rollout: Rollout,
  host_count: Size,
  under_way: [Span] = [],
) -> Downtime {
  claim result.limit() == limit and result.outages() == under_way and result.under_way == under_way

  var counts = Counts { limit, page_length: page_length_for(rollout, host_count) }
  for outage in under_way { counts.add(outage) }
  Downtime { host_count, counts, under_way: proof_only(under_way) }
}

fn page_length_for(rollout: Rollout, host_count: Size) -> PageLength {
  if host_count * rollout.waves.size <= few_outages { return one_page }

  // No wave is in more than two pages.
  var length: PageLength = minutes_per_day
  for wave in rollout.waves { length = max(length, wave.duration) }
  length
}

// Moves on from this start, unless another host may then be down for this long. It nearly always
// gets to the first start with room, and never goes past it.
pub fn Downtime.skip_full(self, from: Minute, duration: Minute) -> Minute {
  proved require duration >= 1
  claim from <= result and (result == from) == @has_room(from, duration)
  claim every earlier in from..result { not @has_room(earlier, duration) }

  chapter_length = pages_per_chapter * @counts.page_length
  var start = from, chapter = from / chapter_length, passed = 0
  while chapter * chapter_length < start + duration {
    // No earlier start has room, and the chapters so far have nothing in this one's way.
    invariant from <= start and 0 <= chapter and 0 <= passed <= most_spans_per_skip
    invariant start == from or not @has_room(from, duration)
    invariant every earlier in from..start { not @has_room(earlier, duration) }
    invariant every minute in start..min(start + duration, chapter * chapter_length) {
      down_at(@counts.outages, minute) < @counts.limit
    }

    decreases (1 << 50) - chapter

    prove every minute in chapter * chapter_length..(chapter + 1) * chapter_length {
      is_full_in(@counts.full, chapter, minute)
        == (down_at(@counts.outages, minute) >= @counts.limit)
    }

    if @counts.full.get(chapter) is some(spans) {
      start = spans.first_gap(start, duration)
      if start > from {
        passed += spans.items.size
        if passed >= most_spans_per_skip { break }
      }
    }

    chapter += 1
  }

  start
}

// Records that a host is down for a wave that's planned.
pub fn Downtime.add(edit self, outage: Span) {
  proved require @has_room(outage.from, outage.until - outage.from)
  claim @outages() == (old self).outages() + [outage] and @limit() == (old self).limit()

  @counts.add(outage)
}

fn Counts.add(edit self, outage: Span) {
  claim @outages == old @outages + [outage] and @limit == old @limit

  var from = outage.from
  while from < outage.until {
    invariant outage.from <= from <= outage.until
    invariant every minute: Int {
      down_in(@pages, minute.floor_div(@page_length), minute)
        == down_at(@outages, minute) + if outage.from <= minute < from { 1 } else { 0 }
    }

    invariant every chapter: Int {
      every minute: Int {
        is_full_in(@full, chapter, minute)
          == (is_in(chapter, @page_length, minute)
            and down_at(@outages, minute) + (if outage.from <= minute < from { 1 } else { 0 })
              >= @limit)
      }
    }

    decreases outage.until - from

    page = from / @page_length
    until = min((page + 1) * @page_length, outage.until)
    prove every minute in from..until { minute.floor_div(@page_length) == page }
    prove every minute in from..until { is_in(page / pages_per_chapter, @page_length, minute) }
    edit spans = @full.get_or_insert_by(page / pages_per_chapter, () => Spans.of([]))
    @pages.get_or_insert(page, Tally()).add(Span { from, until }, @limit, edit spans)
    from = until
  }

  @outages = proof_only(@outages + [outage])
}
