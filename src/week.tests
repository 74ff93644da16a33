fn open_spans(windows: [Window]) -> List<(Int, Int)> {
  Week.of(windows).open.items.map(span => (Int(span.from), Int(span.until)))
}

test "a window that runs past Sunday goes on at the start of the week" {
  expect open_spans([Window { opens: 10_020, length: 90 }]) == [(0, 30), (10_020, 10_080)]
  expect open_spans([Window { opens: 10_020, length: 60 }]) == [(10_020, 10_080)]
  expect open_spans([Window { opens: 500, length: minutes_per_week }]) == [(0, 10_080)]
}

test "windows that touch count as one" {
  expect open_spans([Window { opens: 60, length: 60 }, Window { opens: 0, length: 60 }])
    == [(0, 120)]
}
