// Finds the rows of whole pieces that fill one stretch.
//
// A pattern is a cycle of parts, in which the even ones are connectors and the odd ones are motifs.
// Part 0 is the connector that leads to the first motif.
import ./fit { Span, Ticks, count_laps, share, total }

// A run of consecutive parts, which may go round the cycle many times.
pub data Row { period: Size, first: Size, size: Size } where first < period and size >= 2

// What a row has to fill, and how long each part of the cycle may be there.
pub data Space { cycle: List<Span>, room: Ticks }

// A row that fills its space. The misfit is how many ticks it's stretched or squeezed by in all.
pub data Fit { row: Row, misfit: i128 }

pub fn Row.part(self, at: Size) -> Size { (@first + at) % @period }

pub fn Row.last(self) -> Size { @part(@size - 1) }

fn Row.spans(self, cycle: [Span]) -> List<Span> { List.filled_by(@size, at => cycle[@part(at)]) }

// Returns the length of each piece of a row that fits.
pub fn Space.lengths(self, row: Row) -> List<Ticks> { share(row.spans(@cycle), @room) }

// Lists the best row from each connector to each connector, for the pairs that have one. So where
// two stretches meet, the same connector is on both sides of the corner.
pub fn Space.running_fits(self) -> List<Fit> {
  period = @cycle.size
  var fits = List<Fit>()
  for first in 0..period by 2 {
    for motifs in 1..=period / 2 {
      if @grow(Row { period, first, size: 2 * motifs + 1 }) is some(fit) { fits.push(fit) }
    }
  }

  fits
}

// Returns the best row that starts with the first motif, and leads back to it.
pub fn Space.ring_fit(self) -> Fit? {
  claim if result is some(fit) { fit.row.part(fit.row.size) == fit.row.part(0) }

  @grow(Row { period: @cycle.size, first: 1, size: @cycle.size })
}

// Adds the number of whole laps that makes a row fit best, which leaves both its ends as they are.
fn Space.grow(self, row: Row) -> Fit? {
  (base, lap) = (total(row.spans(@cycle)), total(@cycle))
  laps = try count_laps(base, lap, @room)
  Fit {
    row: Row { ..row, size: row.size + laps * row.period },
    misfit: (base.natural + laps * lap.natural - @room).abs(),
  }
}
