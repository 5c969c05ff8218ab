// Lays beads on random curves by hand, and then gives the connector only the stretching that this
// took. So each bed is known to have a fit, and hardly any other.
import ornament { Border, Mark, Options, Pattern, decorate }
import random { Rng }
import ./helpers/beds { Bed, random_bed }
import ./helpers/geometry { between, root }
import ./helpers/patterns { beads, thread }
import ./helpers/readings { drawn_connectors }

// Returns the distance that's midway between the ends of each bead, as it's drawn.
fn Bed.centers(self, border: Border) -> List<F64> {
  middle = @room.length() / 2.0
  border.pieces.filter(piece => piece.role == :motif).map(piece => {
    piece.outlines[0].points().sum(end => @room.locate(end, middle)) / 2.0
  })
}

// Returns a whole number of laps of the sequence, which leaves each connector some length.
fn Bed.bead_count(self, edit rng: Rng) -> Int {
  lap = @widths.sum(width => width + between(edit rng, 8, 12))
  @widths.size * ((@room.length() / lap).floor().to_int() else panic("it's finite"))
}

// Decorates the bed with a connector that can only just be each of these lengths.
fn Bed.expect_fit(self, lengths: [F64], edit rng: Rng, options: Options = Options {}) -> Border {
  (least, most) = ((lengths.min() else 0.0) - 0.02, (lengths.max() else 0.0) + 0.02)
  natural = between(edit rng, least, most)
  connector = thread(natural, least / natural, most / natural)
  steps = @widths.flat_map(width => beads("A", width, connector).steps)
  border = decorate(@path, Pattern { ..@trim, steps }, options)

  expect border.reports.is_empty() and not @centers(border).is_empty()
  expect drawn_connectors(border).all(drawn => least - 1e-3 <= drawn <= most + 1e-3)
  border
}

// Returns how long equal connectors have to be, if the first bead or connector begins at `start`.
fn Bed.connector_length(self, count: Int, start: F64) -> F64 {
  root(0, 100, gap => {
    var along = if @room.is_ring { start } else { gap }
    for i in 0..count {
      width = @widths[i % @widths.size]
      along = gap + root(along, along + 1.5 * width, end => @room.chord(along, end) - width)
    }

    along - start - @room.length()
  })
}

test "beads that fit with equal connectors are found, and get equal connectors" (seed: Int) {
  var rng = random.new(seed)
  bed = random_bed(edit rng)
  count = bed.bead_count(edit rng)

  // A ring's first bead may be anywhere.
  start = if bed.room.is_ring and rng.chance(0.7) { between(edit rng, 0, 100) } else { 0.0 }
  drawn = drawn_connectors(bed.expect_fit([bed.connector_length(count, start)], edit rng))
  expect drawn.all(each_length => each_length.is_near(drawn[0], 2e-3))
}

test "a count is met if its beads only just fit, though other numbers would stretch less" (
  seed: Int,
  is_squeezed: Bool,
) {
  var rng = random.new(seed)
  bed = random_bed(edit rng)
  count = bed.bead_count(edit rng)
  start = if bed.room.is_ring { between(edit rng, 0, 100) } else { 0.0 }
  length = bed.connector_length(count, start)
  connector = if is_squeezed {
    thread(4.0 * (length - 0.02), 0.25, 4)
  } else {
    thread((length + 0.02) / 4.0, 0, 4)
  }

  steps = bed.widths.flat_map(width => beads("A", width, connector).steps)
  border = decorate(bed.path, Pattern { ..bed.trim, steps }, marks: [Mark.count(0, 0, count)])
  expect border.reports.is_empty() and bed.centers(border).size == count
}

test "a row that overruns a ring from one start and falls short from another is fitted" (
  seed: Int,
) {
  var rng = random.new(seed), bed = random_bed(edit rng)
  while not bed.room.is_ring { bed = random_bed(edit rng) }
  count = bed.bead_count(edit rng)
  (a, b) = (bed.connector_length(count, 0), bed.connector_length(count, between(edit rng, 0, 100)))

  // If the two starts hardly differ, then the fit has next to nothing to spare.
  if (a - b).abs() * F64(count) < 0.5 { return }
  connector = thread((a + b) / 2.0, 1, 1)
  steps = bed.widths.flat_map(width => beads("A", width, connector).steps)
  expect decorate(bed.path, Pattern { steps }).reports.is_empty()
}

test "beads that fit in mirrored places are found, even if the path is lopsided" (seed: Int) {
  var rng = random.new(seed)
  bed = random_bed(edit rng)
  count = bed.bead_count(edit rng) + rng.below(2)

  // The row is centered on the whole stretch.
  (from, to) = (max(-bed.skew, 0.0), bed.room.length() - max(bed.skew, 0.0))
  widths = List.filled_by(count, i => bed.widths[min(i, count - 1 - i) % bed.widths.size])
  gap = (to - from - widths.sum()) / F64(if bed.room.is_ring { count } else { count + 1 })

  // This lists where each connector begins and ends.
  var seams: List<F64> = [from], along = from + (if bed.room.is_ring { gap / 2.0 } else { gap })
  for width in widths {
    center = along + width / 2.0
    half = root(0, 0.75 * width, half => bed.room.chord(center - half, center + half) - width)
    seams.extend([center - half, center + half])
    along += width + gap
  }

  seams.push(to)
  var lengths = seams.chunks(2).map(ends => ends[1] - ends[0])
  if bed.room.is_ring { lengths[0] += lengths.remove(count) }
  border = bed.expect_fit(lengths, edit rng, Options { is_symmetric: true })

  // A bead across a ring's join seems to be midway round, which is its own reflection too.
  centers = bed.centers(border)
  expect centers.all(center => centers.any(twin => (center + twin).is_near(from + to, 1e-3)))
}
