// The terms of the claims about rows. They share no arithmetic with the code that they judge.
part of row

// A row is measured with each piece at one of its limits, or at its own width.
type Measure = least | natural | most

spec fn measured(span: Span, measure: Measure) -> Int {
  match measure {
    :least => span.least
    :natural => span.natural
    :most => span.most
  }
}

// Adds up `size` parts of a cycle, one at a time.
spec fn series_length(cycle: [Span], first: Int, size: Int, measure: Measure) -> Int {
  if size <= 0 or first < 0 or cycle.size == 0 { return 0 }
  series_length(cycle, first, size - 1, measure)
    + measured(cycle[(first + size - 1) % cycle.size], measure)
}

// Returns what halving a part takes off it. Its limits are rounded outward.
spec fn cut_off(cycle: [Span], at: Int, measure: Measure) -> Int {
  if at < 0 or cycle.size == 0 { return 0 }
  whole = measured(cycle[at % cycle.size], measure)
  if measure == :most { whole / 2 } else { whole - whole / 2 }
}

spec fn row_length(cycle: [Span], row: Row, measure: Measure) -> Int {
  series_length(cycle, row.first, row.size, measure)
    - (if row.halves_first { cut_off(cycle, row.first, measure) } else { 0 })
    - (if row.halves_last { cut_off(cycle, row.first + row.size - 1, measure) } else { 0 })
}

// Counts the motifs among a row's first `size` parts, one at a time.
spec fn motifs_among(row: Row, size: Int) -> Int {
  if size <= 0 { return 0 }
  motifs_among(row, size - 1) + (row.first + size - 1) % row.period % 2
}

// A whole motif has two halves, and one on a mirror has one.
pub spec fn halves_held(row: Row) -> Int {
  2 * motifs_among(row, row.size)
    - (if row.halves_first { row.first % 2 } else { 0 })
    - (if row.halves_last { (row.first + row.size - 1) % row.period % 2 } else { 0 })
}

// Every row has some of a motif, so none meets a quota of zero.
pub spec fn Space.meets_quota(self, row: Row) -> Bool {
  if @quota is some(halves) { halves_held(row) == halves and halves > 0 }
}

// Says whether a row meets any quota, and can be made exactly as long as the room, where there's no
// curve.
pub spec fn Space.is_filled_by(self, row: Row) -> Bool {
  row_length(@cycle, row, :least) <= @room <= row_length(@cycle, row, :most) and @meets_quota(row)
}

// Returns how many ticks a row has to be stretched or squeezed by in all.
spec fn Space.stretching(self, row: Row) -> Int {
  excess = row_length(@cycle, row, :natural) - @room
  max(excess, -excess)
}

// Says whether one row is another with some more laps.
spec fn extends(longer: Row, row: Row) -> Bool {
  longer.period == row.period
    and longer.first == row.first
    and longer.halves_first == row.halves_first
    and longer.halves_last == row.halves_last
    and longer.size >= row.size
    and (longer.size - row.size) % row.period == 0
}

// Says whether a fit's row fills the room, and its misfit is right. On a curve, all but its quota
// is left to the tests.
spec fn Space.is_sound(self, fit: Fit) -> Bool {
  @meets_quota(fit.row)
    and if @curve is none {
      @is_filled_by(fit.row) and fit.misfit == @stretching(fit.row) and not fit.overlaps
    }
}

// A running row has at least one motif, a connector at each end, and nothing halved.
pub spec fn Space.is_running(self, row: Row, wanted: Wanted) -> Bool {
  row.period == @cycle.size
    and row.first % 2 == 0
    and row.size % 2 == 1
    and not row.halves_first
    and not row.halves_last
    and (row.first == 0 or wanted is not :from_first_motif)
}

// Says whether one of the fits has the same two ends as a row, and stretches no more.
spec fn Space.has_as_good(self, fits: [Fit], row: Row) -> Bool {
  any fit in fits {
    fit.row.first == row.first
      and (fit.row.size - row.size) % row.period == 0
      and fit.misfit <= @stretching(row)
  }
}

// A ring's row is whole laps, from the first motif.
pub spec fn Space.is_ring(self, row: Row) -> Bool {
  row.period == @cycle.size
    and row.first == 1
    and row.size % row.period == 0
    and not row.halves_first
    and not row.halves_last
}

// Says whether a row can be half of a mirrored stretch. At each mirror, a part is halved if it's
// its own mirror image, and otherwise has to be a connector.
pub spec fn Space.is_half(self, row: Row, is_symmetric: [Bool], is_ring: Bool) -> Bool {
  last = (row.first + row.size - 1) % row.period
  row.period == @cycle.size
    and is_symmetric.size == @cycle.size
    and row.halves_last == is_symmetric[last]
    and (row.halves_last or last % 2 == 0)
    and row.halves_first == (is_ring and is_symmetric[row.first])
    and (row.first == 0 or row.first == 1 and row.halves_first)
}

// Counts the ends of a row that are connectors, unless the pattern has only one motif.
spec fn stutter_count(row: Row) -> Int {
  if row.period == 2 {
    0
  } else {
    2 - row.first % 2 - (row.first + row.size - 1) % row.period % 2
  }
}
