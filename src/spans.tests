fn spans_of(pairs: [(Minute, Minute)]) -> Spans {
  Spans.of(pairs.map(((from, until)) => Span { from, until }))
}

test "spans that touch or overlap are joined, in any order" {
  joined = spans_of([(30, 40), (0, 10), (10, 20), (32, 35), (21, 25), (30, 40)])
  expect joined.items.map(span => (span.from, span.until)) == [(0, 20), (21, 25), (30, 40)]
}

test "the next span is the one that has the minute, or the first after it" {
  spans = spans_of([(10, 20), (30, 40)])
  expect spans.next(each(0, 10, 19)) == Span { from: 10, until: 20 }
  expect spans.next(each(20, 39)) == Span { from: 30, until: 40 }
  expect spans.next(40) is none
  expect spans_of([]).next(0) is none
}

fn short_spans(pairs: [(u8, u8)]) -> List<Span> {
  pairs.map(((from, extra)) => Span { from, until: Int(from) + 1 + extra % 16 })
}

test "adding spans one at a time is the same as joining them all" (pairs: List<(u8, u8)>) {
  var spans = Spans.of([])
  for span in short_spans(pairs) { spans.add(span) }
  expect spans == Spans.of(short_spans(pairs))
}

test "the first gap is the first that's long enough" {
  spans = Spans.of(short_spans([(10, 9), (25, 4), (40, 9)]))
  expect spans.first_gap(0, 10) == 0
  expect spans.first_gap(6, 5) == 20
  expect spans.first_gap(19, 6) == 30
  expect spans.first_gap(0, 11) == 50
  expect spans.first_gap(51, 1000) == 51
}
