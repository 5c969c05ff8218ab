fn span(least: i128, natural: i128, most: i128) -> Span { Span { least, natural, most } }

expect count_laps(no_span, span(8, 10, 12), 104) == 10
expect count_laps(no_span, span(8, 10, 12), 106) == 11
expect count_laps(no_span, span(10, 10, 12), 109) == 10
expect count_laps(no_span, span(8, 10, 12), 14) is none
expect count_laps(span(5, 5, 5), span(8, 10, 12), 4) is none

expect count_laps(no_span, span(8, 10, 12), 104, Laps { fewest: 13, most: 13 }) == 13
expect count_laps(no_span, span(8, 10, 12), 104, Laps { fewest: 14, most: 14 }) is none
expect count_laps(no_span, span(8, 10, 12), 104, Laps { fewest: 11, most: 10 }) is none

test "pieces stretch and shrink in proportion to what they allow" {
  spans = [span(5, 10, 20), span(30, 30, 30), span(0, 10, 40)]
  expect share(spans, 50) == [10, 30, 10]
  expect share(spans, 70) == [15, 30, 25]
  expect share(spans, 44) == [8, 30, 6]
  expect share(spans, 90) == [20, 30, 40]
}

test "equal pieces differ by a tick at most" (count: u8, extra: u16) {
  lengths = share(List.filled(Int(count) + 1, span(0, 100, 70_000)), extra)
  expect lengths.all(a => lengths.all(b => a - b <= 1))
}
