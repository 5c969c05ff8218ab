// Shows that adding laps to a row adds the cycle's total to its length each time.
part of row

spec fn lap_length(cycle: [Span], measure: Measure) -> Int {
  match measure {
    :least => cycle.sum(span => span.least)
    :natural => cycle.sum(span => span.natural)
    :most => cycle.sum(span => span.most)
  }
}

// These say whether a span is the total of a lap, of a series of whole parts, or of a row.
spec fn is_lap(span: Span, cycle: [Span]) -> Bool {
  span.least == lap_length(cycle, :least)
    and span.natural == lap_length(cycle, :natural)
    and span.most == lap_length(cycle, :most)
}

spec fn is_series(span: Span, cycle: [Span], first: Int, size: Int) -> Bool {
  span.least == series_length(cycle, first, size, :least)
    and span.natural == series_length(cycle, first, size, :natural)
    and span.most == series_length(cycle, first, size, :most)
}

spec fn is_row(span: Span, cycle: [Span], row: Row) -> Bool {
  span.least == row_length(cycle, row, :least)
    and span.natural == row_length(cycle, row, :natural)
    and span.most == row_length(cycle, row, :most)
}

proof fn first_lap(cycle: [Span], size: Int, measure: Measure) {
  require 0 <= size <= cycle.size

  claim series_length(cycle, 0, size, measure) == lap_length(cycle[..size], measure)

  if size > 0 { first_lap(cycle, size - 1, measure) }
}

proof fn from_start(cycle: [Span], first: Int, size: Int, measure: Measure) {
  require first >= 0, size >= 0

  claim series_length(cycle, first, size, measure)
    == series_length(cycle, 0, first + size, measure) - series_length(cycle, 0, first, measure)

  if size > 0 { from_start(cycle, first, size - 1, measure) }
}

proof fn one_more_lap(cycle: [Span], size: Int, measure: Measure) {
  require size >= 0, cycle.size > 0

  claim series_length(cycle, 0, size + cycle.size, measure)
    == series_length(cycle, 0, size, measure) + lap_length(cycle, measure)

  if size == 0 {
    first_lap(cycle, cycle.size, measure)
  } else {
    one_more_lap(cycle, size - 1, measure)
  }
}

proof fn more_laps(cycle: [Span], size: Int, laps: Int, measure: Measure) {
  require size >= 0, laps >= 0, cycle.size > 0

  claim series_length(cycle, 0, size + laps * cycle.size, measure)
    == series_length(cycle, 0, size, measure) + laps * lap_length(cycle, measure)

  if laps > 0 {
    more_laps(cycle, size, laps - 1, measure)
    one_more_lap(cycle, size + (laps - 1) * cycle.size, measure)
  }
}

proof fn laps_add_up(cycle: [Span], row: Row, longer: Row, measure: Measure) {
  require row.period == cycle.size, extends(longer, row)

  claim row_length(cycle, longer, measure)
    == row_length(cycle, row, measure)
      + (longer.size - row.size) / row.period * lap_length(cycle, measure)

  laps = (longer.size - row.size) / row.period
  from_start(cycle, row.first, row.size, measure)
  more_laps(cycle, row.first + row.size, laps, measure)
  prove (row.first + longer.size - 1) % cycle.size == (row.first + row.size - 1) % cycle.size
}

spec fn are_spans_of(cycle: [Span], row: Row, spans: [Span], measure: Measure) -> Bool {
  cycle.size > 0 and spans.size == row.size and every at, span in spans {
    measured(span, measure)
      == measured(cycle[(row.first + at) % cycle.size], measure)
        - (if (at == 0 and row.halves_first) or (at == row.size - 1 and row.halves_last) {
          cut_off(cycle, row.first + at, measure)
        } else {
          0
        })
  }
}

proof fn some_spans(cycle: [Span], row: Row, spans: [Span], size: Int, measure: Measure) {
  require are_spans_of(cycle, row, spans, measure), 0 <= size <= row.size

  claim lap_length(spans[..size], measure)
    == series_length(cycle, row.first, size, measure)
      - (if row.halves_first and size > 0 { cut_off(cycle, row.first, measure) } else { 0 })
      - (if row.halves_last and size == row.size {
        cut_off(cycle, row.first + size - 1, measure)
      } else {
        0
      })

  if size > 0 { some_spans(cycle, row, spans, size - 1, measure) }
}

proof fn spans_add_up(cycle: [Span], row: Row, spans: [Span]) {
  require every measure: Measure { are_spans_of(cycle, row, spans, measure) }

  claim row_length(cycle, row, :least) == spans.sum(span => span.least)
  claim row_length(cycle, row, :natural) == spans.sum(span => span.natural)
  claim row_length(cycle, row, :most) == spans.sum(span => span.most)

  some_spans(cycle, row, spans, row.size, :least)
  some_spans(cycle, row, spans, row.size, :natural)  // This is the one that the misfit needs.
  some_spans(cycle, row, spans, row.size, :most)     // Every measure goes the same way.
}

// So `count_laps`, which only sees two totals, judges every longer row rightly.
proof fn laps_are_counted(space: Space, row: Row, base: Span, lap: Span) {
  require row.period == space.cycle.size
  require is_row(base, space.cycle, row), is_lap(lap, space.cycle)

  claim every other: Row {
    if extends(other, row) {
      laps = (other.size - row.size) / row.period
      space.is_filled_by(other)
          == (can_fill(base, lap, laps, space.room) and space.meets_quota(other))
        and space.stretching(other) == off_by(base, lap, laps, space.room)
    }
  } by {
    laps_add_up(space.cycle, row, other, :least)
    laps_add_up(space.cycle, row, other, :natural)  // This is the one that the misfit needs.
    laps_add_up(space.cycle, row, other, :most)     // Every measure goes the same way.
  }
}

// A lap has an even number of parts, so a row with more laps still ends on a connector.
proof fn laps_keep_running(space: Space, row: Row, longer: Row, wanted: Wanted) {
  require space.is_running(row, wanted), extends(longer, row)

  claim space.is_running(longer, wanted)
}

// It follows that every other part is a motif, however many laps a row makes.
proof fn motifs_alternate(row: Row, size: Int) {
  require row.period % 2 == 0, size >= 0

  claim motifs_among(row, size) == (row.first + size) / 2 - row.first / 2

  if size > 0 { motifs_alternate(row, size - 1) }
}

proof fn laps_add_motifs(row: Row, longer: Row) {
  require row.period % 2 == 0, extends(longer, row)

  claim halves_held(longer) == halves_held(row) + longer.size - row.size
  claim halves_held(row) > 0

  motifs_alternate(row, row.size)

  // The two rows differ by whole laps, so by an even number of parts, half of which are motifs.
  motifs_alternate(longer, longer.size)
}
