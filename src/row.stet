// Finds the rows of whole pieces that fill one stretch.
//
// A pattern is a cycle of parts, in which the even ones are connectors and the odd ones are motifs.
// Part 0 is the connector that leads to the first motif. Once round the cycle is a lap.
part row_terms, proofs/laps

import ./fit { Laps, Span, Ticks, any_laps, can_fill, count_laps, no_span, off_by, share, total }
import ./strand { Curve }

// A series of parts, which may go round the cycle many times. For a symmetric stretch it's
// the first half, and a part that the mirror passes through is halved.
pub data Row {
  period: Size,
  first: Size,
  size: Size,
  halves_first: Bool = false,
  halves_last: Bool = false,
} where first < period and size >= 2

// What a row has to fill, and how long each part of the cycle may be there. On a curve, a row that
// meets those limits may still not fit, since what a rigid motif takes depends on where it lands.
//
// If there's a `quota`, the row has to hold just that many halves of a motif. It's in halves since
// a mirror may pass through one.
pub data Space { cycle: List<Span>, room: Ticks, curve: Curve? = none, quota: i128? = none }
  where cycle.size >= 2 and cycle.size % 2 == 0

// A row that fills its space. The misfit is how many ticks it's stretched or squeezed by in all.
pub data Fit { row: Row, misfit: i128, overlaps: Bool = false }

// Which running rows to try. All but the first two cases are only there to save time, since fitting
// a row to a curve takes some for each of its motifs, and a long sequence has a great many rows.
// Where there's no curve, they're the same as `all`.
pub type Wanted =
  | all
  // Those that begin with the connector that leads to the first motif.
  | from_first_motif
  | any_one
  // Those that end where they start.
  | closing
  | starting_at(Set<Size>)
  | not_starting_at(Set<Size>)

fn Wanted.has(self, row: Row, found: Size) -> Bool {
  match self {
    :all => true
    :from_first_motif => row.first == 0
    :any_one => found == 0
    :closing => row.first == row.last()
    :starting_at(parts) => parts.has(row.first)
    :not_starting_at(parts) => not parts.has(row.first)
  }
}

pub fn Row.part(self, at: Size) -> Size { (@first + at) % @period }

pub fn Row.last(self) -> Size { @part(@size - 1) }

pub fn Row.is_halved(self, at: Size) -> Bool {
  (at == 0 and @halves_first) or (at == @size - 1 and @halves_last)
}

pub fn Row.with_laps(self, laps: Size) -> Row { Row { ..self, size: @size + laps * @period } }

pub fn Row.spans(self, cycle: [Span]) -> List<Span> {
  List.filled_by(@size, at => if @is_halved(at) {
    cycle[@part(at)].half()
  } else {
    cycle[@part(at)]
  })
}

fn is_connector(part: Size) -> Bool { part % 2 == 0 }

fn Row.motif_halves(self) -> Int {
  require @period % 2 == 0

  claim result == halves_held(self)

  proof motifs_alternate(self, @size)
  var halves = 2 * ((@first + @size) / 2 - @first / 2)
  if @halves_first and not is_connector(@first) { halves -= 1 }
  if @halves_last and not is_connector(@last()) { halves -= 1 }
  halves
}

// Returns the numbers of laps that could be added to a row. A quota leaves one at most.
pub fn Space.laps_for(self, row: Row) -> Laps {
  require row.period == @cycle.size

  claim if @quota is none { result == any_laps }
  claim every other: Row {
    if @quota is not none and extends(other, row) {
      @meets_quota(other) == result.has((other.size - row.size) / row.period)
    }
  } by {
    laps_add_motifs(row, other)
  }

  quota = @quota else return any_laps

  // A lap has as many halves of a motif as it has parts.
  missing = quota - row.motif_halves()
  Laps { fewest: -(-missing).floor_div(row.period), most: missing.floor_div(row.period) }
}

// Returns the length of each piece of a row that fits, if there's no curve.
pub fn Space.lengths(self, row: Row) -> List<Ticks> {
  claim result.size == row.size and result.sum() == @room
  claim every at, length in result {
    if not row.is_halved(at) {
      @cycle[row.part(at)].least <= length <= @cycle[row.part(at)].most
    } else {
      @cycle[row.part(at)].least - 1 <= 2 * length <= @cycle[row.part(at)].most + 1
    }
  }

  share(row.spans(@cycle), @room)
}

// Lists the best row from each connector to each connector, for the wanted pairs that have one. So
// where two stretches meet, the same connector is on both sides of the corner.
pub fn Space.running_fits(self, wanted: Wanted = :all) -> List<Fit> {
  // Every row that's listed fits, and no row that fits is missed or beaten.
  claim every fit in result { @is_running(fit.row, wanted) and @is_sound(fit) }
  claim every other: Row {
    if @curve is none and @is_running(other, wanted) and @is_filled_by(other) {
      @has_as_good(result, other)
    }
  }

  (period, lap) = (@cycle.size, @lap())
  var fits = List<Fit>()
  for first in 0..(if wanted is :from_first_motif { 1 } else { period }) by 2 {
    // Every row so far fits, and none that starts at an earlier connector has been missed.
    invariant every fit in fits { @is_running(fit.row, wanted) and @is_sound(fit) }
    invariant every other: Row {
      if @curve is none
          and @is_running(other, wanted)
          and @is_filled_by(other)
          and other.first < first {
        @has_as_good(fits, other)
      }
    }

    totals = @running_totals(first)
    for motifs in 1..period / 2 + 1 {
      // Nor has any from this connector, if it has fewer motifs once its laps are taken off.
      invariant every fit in fits { @is_running(fit.row, wanted) and @is_sound(fit) }
      invariant every other: Row {
        if @curve is none
            and @is_running(other, wanted)
            and @is_filled_by(other)
            and (other.first < first
              or other.first == first and (other.size - 3) % period + 3 < 2 * motifs + 1) {
          @has_as_good(fits, other)
        }
      }

      row = Row { period, first, size: 2 * motifs + 1 }
      if @curve is not none and not wanted.has(row, fits.size) { continue }

      prove @is_running(row, wanted)
      if @grow(row, totals[row.size], lap) is some(fit) {
        prove @is_running(fit.row, wanted) by { laps_keep_running(self, row, fit.row, wanted) }

        fits.push(fit)
      }
    }

    // Taking whole laps off any running row leaves one of the sizes that were tried.
    prove every other: Row {
      if @is_running(other, wanted) { (other.size - 3) % period + 3 < 2 * (period / 2 + 1) + 1 }
    }
  }

  fits
}

// Returns the best row from the first connector to any other, which is one that leads up to a mark
// on the mirror.
pub fn Space.leading_fit(self) -> Fit? {
  claim if result is some(fit) { @is_running(fit.row, :from_first_motif) and @is_sound(fit) }
  claim every other: Row {
    if @curve is none and @is_running(other, :from_first_motif) and @is_filled_by(other) {
      result is some(fit) and fit.misfit <= @stretching(other)
    }
  }

  @running_fits(:from_first_motif).min_by(fit => (fit.overlaps, fit.misfit))
}

// Lists the span of each series that begins at one part, by its size, up to a lap and one more
// part.
fn Space.running_totals(self, first: Size) -> List<Span> {
  claim result.size == @cycle.size + 2
  claim every size, span in result { is_series(span, @cycle, first, size) }

  var totals: List<Span> = [no_span]
  for at in 0..@cycle.size + 1 {
    totals.push(totals[at].plus(@cycle[(first + at) % @cycle.size]))
  }

  totals
}

// Returns the best row that starts with the first motif, and leads back to it.
pub fn Space.ring_fit(self) -> Fit? {
  claim if result is some(fit) { fit.row.part(fit.row.size) == fit.row.part(0) }
  claim if result is some(fit) { fit.row.size % @cycle.size == 0 }
  claim if result is some(fit) { @is_ring(fit.row) and @is_sound(fit) }
  claim every other: Row {
    if @curve is none and @is_ring(other) and @is_filled_by(other) {
      result is some(fit) and fit.misfit <= @stretching(other)
    }
  }

  @grow(@one_lap(), @span_of(@one_lap()), @lap())
}

pub fn Space.one_lap(self) -> Row { Row { period: @cycle.size, first: 1, size: @cycle.size } }

// Returns the best row for half of a stretch, given which parts are their own mirror images.
//
// Such a part can lie on the mirror. Any other connector meets its reflection there, and any other
// motif can't be next to it. A ring's mirror passes through its join as well.
pub fn Space.mirrored_fit(self, is_symmetric: [Bool], is_ring: Bool) -> Fit? {
  require is_symmetric.size == @cycle.size

  // If any half fits, then the result does, and no other stutters less or then stretches less.
  claim if result is some(fit) { @is_half(fit.row, is_symmetric, is_ring) and @is_sound(fit) }
  claim every other: Row {
    if @curve is none and @is_half(other, is_symmetric, is_ring) and @is_filled_by(other) {
      result is some(fit)
        and (stutter_count(fit.row) < stutter_count(other)
          or stutter_count(fit.row) == stutter_count(other) and fit.misfit <= @stretching(other))
    }
  }

  (period, lap) = (@cycle.size, @lap())
  var fits = List<Fit>()
  for first in 0..(if is_ring and is_symmetric[1] { 2 } else { 1 }) {
    invariant every fit in fits { @is_half(fit.row, is_symmetric, is_ring) and @is_sound(fit) }

    // No half that begins with an earlier part has been missed.
    invariant every other: Row {
      if @curve is none
          and @is_half(other, is_symmetric, is_ring)
          and @is_filled_by(other)
          and other.first < first {
        @has_as_good(fits, other)
      }
    }

    for size in 2..period + 2 {
      invariant every other: Row {
        if @curve is none
            and @is_half(other, is_symmetric, is_ring)
            and @is_filled_by(other)
            and (other.first < first
              or other.first == first and (other.size - 2) % period + 2 < size) {
          @has_as_good(fits, other)
        }
      }

      row = Row { period, first, size, halves_first: is_ring and is_symmetric[first] }
      halves_last = is_symmetric[row.last()]
      if not halves_last and not is_connector(row.last()) { continue }
      half = Row { ..row, halves_last }
      if @grow(half, @span_of(half), lap) is some(fit) { fits.push(fit) }
    }
  }

  fits.min_by(fit => (fit.overlaps, fit.row.stutters(), fit.misfit))
}

// Counts the ends at which a mirror would show one motif twice running, against the sequence.
fn Row.stutters(self) -> Int {
  claim result == stutter_count(self)

  if @period == 2 { 0 } else { [@first, @last()].count(part => is_connector(part)) }
}

fn Space.lap(self) -> Span {
  claim is_lap(result, @cycle)

  total(@cycle)
}

fn Space.span_of(self, row: Row) -> Span {
  proved require row.period == @cycle.size

  claim is_row(result, @cycle, row)

  spans = row.spans(@cycle)
  proof spans_add_up(@cycle, row, spans)
  total(spans)
}

// Adds the number of whole laps that makes a row fit best, which leaves both its ends as they are.
// `base` is the row's own span.
fn Space.grow(self, row: Row, base: Span, lap: Span) -> Fit? {
  proved require row.period == @cycle.size
  proved require is_row(base, @cycle, row) and is_lap(lap, @cycle)

  claim if result is some(fit) {
    fit.row.first == row.first and fit.row.last() == row.last() and fit.row.size >= row.size
  }

  claim if result is some(fit) { extends(fit.row, row) and @is_sound(fit) }

  claim every other: Row {
    if @curve is none and extends(other, row) and @is_filled_by(other) {
      result is some(fit) and fit.misfit <= @stretching(other)
    }
  }

  // What these limits rule out doesn't fit on a curve either.
  proof laps_are_counted(self, row, base, lap)
  laps = try count_laps(base, lap, @room, @laps_for(row))

  // Rigid motifs only overlap if no number of laps would let them meet end to end.
  if @curve is some(curve) {
    if @grow_on(curve, row) is some(fit) { return fit }
    return if curve.lacks_connector() { @grow_on(curve.overlapping(), row) } else { none }
  }

  Fit { row: row.with_laps(laps), misfit: (base.natural + laps * lap.natural - @room).abs() }
}

fn Space.grow_on(self, curve: Curve, row: Row) -> Fit? {
  claim if result is some(fit) { extends(fit.row, row) and @meets_quota(fit.row) }

  (laps, misfit) = curve.count_laps(@cycle, row, @laps_for(row)) catch _ { return none }
  Fit { row: row.with_laps(laps), misfit, overlaps: curve.may_overlap }
}
