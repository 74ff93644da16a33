// Sets of minutes, kept as sorted spans so that a search can jump from one span to the next.

// Minutes are counted from a Monday at midnight. The range is some two million years, which leaves
// room to add any duration to any date.
pub type Minute = Int where 0 <= it <= 1 << 40

// The minutes from `from` up to, but not including, `until`.
pub data Span { from: Minute, until: Minute } where from < until

pub spec fn covers(spans: [Span], minute: Int) -> Bool {
  any span in spans { span.from <= minute < span.until }
}

pub type Spans { pub readonly items: List<Span> }
  claim are_in_order(@items)

pub spec fn are_in_order(spans: [Span]) -> Bool {
  every later in 0..spans.size {
    every earlier in 0..later { spans[earlier].until < spans[later].from }
  }
}

// Sorts the spans, and joins those that touch or overlap.
pub fn Spans.of(spans: [Span]) -> Spans {
  // No minute is gained or lost.
  claim every minute: Int { covers(result.items, minute) == covers(spans, minute) }

  sorted = spans.sorted_by(span => span.from)
  var items = List<Span>()
  for at, span in sorted {
    invariant every minute: Int { covers(items, minute) == covers(sorted[..at], minute) }
    invariant if items.size > 0 { at > 0 and items[items.size - 1].from <= sorted[at - 1].from }

    if items.last() is some(last) and span.from <= last.until {
      items[items.size - 1] = Span { from: last.from, until: max(last.until, span.until) }
    } else {
      items.push(span)
    }
  }

  Spans { items }
}

// Returns the span that has this minute in it, or else the first one after it.
pub fn Spans.next(self, minute: Int) -> Span? {
  claim match result {
    some(found) => @items.has(found)
      and minute < found.until
      and every span in @items { span.until <= minute or found.from <= span.from }
    none => every span in @items { span.until <= minute }
  }

  @items.get(@items.partition_point(span => span.until <= minute))
}

// Adds a span, and joins it to any that it touches or overlaps.
pub fn Spans.add(edit self, span: Span) {
  claim every minute: Int {
    covers(@items, minute) == (covers(old @items, minute) or span.from <= minute < span.until)
  }

  first = @items.partition_point(item => item.until < span.from)
  after = @items.partition_point(item => item.from <= span.until)
  if first == after { return @items.insert(first, span) }

  from = min(@items[first].from, span.from)
  until = max(@items[after - 1].until, span.until)
  @items[first] = Span { from, until }
  @items.remove_range(first + 1, after)
}

pub spec fn is_gap(spans: [Span], start: Int, length: Int) -> Bool {
  every minute in start..start + length { not covers(spans, minute) }
}

// Returns the first minute, from this one on, that begins `length` minutes outside all the spans.
pub fn Spans.first_gap(self, from: Minute, length: Minute) -> Minute {
  proved require length >= 1
  claim from <= result and is_gap(@items, result, length)
  claim every earlier in from..result { not is_gap(@items, earlier, length) }

  // A search that runs through several sets enters most of them before their first span ends.
  first = if @items.first() is some(span) and from < span.until {
    0
  } else {
    @items.partition_point(item => item.until <= from)
  }

  var start = from
  for at in first..@items.size {
    // No earlier minute begins such a gap.
    invariant every earlier in from..start { not is_gap(@items, earlier, length) }

    if start + length <= @items[at].from { break }
    prove every skipped in start..@items[at].until { not is_gap(@items, skipped, length) } by {
      prove covers(@items, max(skipped, @items[at].from))
    }

    start = @items[at].until
  }

  start
}
