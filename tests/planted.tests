// Lays beads on random curves by hand, and then gives the connector only the stretching that this
// took. So each scene is known to have a fit, and hardly any other.
import ornament { Border, Mark, Options, Outline, Pattern, Tile, decorate }
import random { Rng }
import ./helpers/geometry { between }
import ./helpers/paths { hem, rounded_frame }
import ./helpers/patterns { beads, rosette, thread }
import ./helpers/readings { drawn_connectors }
import ./helpers/trace { Trace }

// `room` is the part of the path that the caps or the corner piece leave. `skew` is how much more
// they take of its start than of its end.
pub data Scene { path: Outline, trim: Pattern, room: Trace, skew: F64, widths: List<F64> }

// No bend is too tight for a bead of 24.
pub fn random_scene(edit rng: Rng) -> Scene {
  (long, short) = (between(edit rng, 100, 300), between(edit rng, 100, 200))
  radius = between(edit rng, 1, 30)
  kind = rng.below(5)
  path = match kind {
    0 => rounded_frame(long, short, radius)
    1 => Outline.ellipse(0, 0, long / 3.0, short / 2.5)
    2 => hem(long, radius, short)
    3 => Outline.at(0, 0).arc_about(radius + 15.0, 0, 180).arc_about(long + 20.0, 0, -180)
    else => Outline.at(0, 0).curve_to(long + 100.0, 0, 0, short + 100.0, 0, 0).closed()
  }

  var trim = Pattern { ..beads("A", 1e6, thread(1, 1, 1)), corners: [rosette("O", 6)] }
  if rng.chance(0.5) {
    trim = Pattern { ..trim, start_cap: Tile.line(9), end_cap: Tile.line(9) }
  }

  // That bead is too wide to fit, so the fallback traces the room.
  Border { pieces, stretches, .. } = decorate(path, trim)
  plain = pieces.first_where(piece => piece.role == :plain) else panic("nothing fits")
  widths = List.filled_by(1 + rng.below(3), _ => between(edit rng, 10, 24))
  skew = plain.from - (stretches[0].length - plain.to)
  room = Trace { points: plain.outlines[0].points(), is_ring: kind < 2 }
  Scene { path, trim, room, skew, widths }
}

// Returns the distance that's midway between the ends of each bead, as it's drawn.
fn Scene.centers(self, border: Border) -> List<F64> {
  middle = @room.length() / 2.0
  border.pieces.filter(piece => piece.role == :motif).map(piece => {
    piece.outlines[0].points().sum(end => @room.locate(end, middle)) / 2.0
  })
}

// Finds where a rising function reaches zero.
pub fn root(low: F64, high: F64, rising: fn(F64) -> F64) -> F64 {
  var (below, above) = (low, high)
  for _ in 0..24 {
    middle = (below + above) / 2.0
    if rising(middle) < 0.0 { below = middle } else { above = middle }
  }

  below
}

// Returns a whole number of runs of the sequence, which leaves each connector some length.
fn Scene.bead_count(self, edit rng: Rng) -> Int {
  run = @widths.sum(width => width + between(edit rng, 8, 12))
  @widths.size * ((@room.length() / run).floor().to_int() else panic("it's finite"))
}

// Decorates the scene with a connector that can only just be each of these lengths.
fn Scene.expect_fit(self, lengths: [F64], edit rng: Rng, options: Options = Options {}) -> Border {
  (least, most) = ((lengths.min() else 0.0) - 0.02, (lengths.max() else 0.0) + 0.02)
  natural = between(edit rng, least, most)
  connector = thread(natural, least / natural, most / natural)
  steps = @widths.flat_map(width => beads("A", width, connector).steps)
  border = decorate(@path, Pattern { ..@trim, steps }, options)

  expect border.reports.is_empty() and not @centers(border).is_empty()
  expect drawn_connectors(border).all(drawn => least - 1e-3 <= drawn <= most + 1e-3)
  border
}

// Returns how long equal connectors have to be, if the first bead or connector begins at `start`.
fn Scene.connector_length(self, count: Int, start: F64) -> F64 {
  root(0, 100, gap => {
    var along = if @room.is_ring { start } else { gap }
    for i in 0..count {
      width = @widths[i % @widths.size]
      along = gap + root(along, along + 1.5 * width, end => @room.chord(along, end) - width)
    }

    along - start - @room.length()
  })
}

test "beads that fit with equal connectors are found, and get equal connectors" (seed: Int) {
  var rng = random.new(seed)
  scene = random_scene(edit rng)
  count = scene.bead_count(edit rng)

  // A ring's first bead may be anywhere.
  start = if scene.room.is_ring and rng.chance(0.7) { between(edit rng, 0, 100) } else { 0.0 }
  drawn = drawn_connectors(scene.expect_fit([scene.connector_length(count, start)], edit rng))
  expect drawn.all(each_length => each_length.is_near(drawn[0], 2e-3))
}

test "a count is met if its beads only just fit, though other numbers would stretch less" (
  seed: Int,
  is_squeezed: Bool,
) {
  var rng = random.new(seed)
  scene = random_scene(edit rng)
  count = scene.bead_count(edit rng)
  start = if scene.room.is_ring { between(edit rng, 0, 100) } else { 0.0 }
  length = scene.connector_length(count, start)
  connector = if is_squeezed {
    thread(4.0 * (length - 0.02), 0.25, 4)
  } else {
    thread((length + 0.02) / 4.0, 0, 4)
  }

  steps = scene.widths.flat_map(width => beads("A", width, connector).steps)
  border = decorate(scene.path, Pattern { ..scene.trim, steps }, marks: [Mark.count(0, 0, count)])
  expect border.reports.is_empty() and scene.centers(border).size == count
}

test "a row that overruns a ring from one start and falls short from another is fitted" (
  seed: Int,
) {
  var rng = random.new(seed), scene = random_scene(edit rng)
  while not scene.room.is_ring { scene = random_scene(edit rng) }
  count = scene.bead_count(edit rng)
  (a, b) =
    (scene.connector_length(count, 0), scene.connector_length(count, between(edit rng, 0, 100)))

  // If the two starts hardly differ, then the fit has next to nothing to spare.
  if (a - b).abs() * F64(count) < 0.5 { return }
  connector = thread((a + b) / 2.0, 1, 1)
  steps = scene.widths.flat_map(width => beads("A", width, connector).steps)
  expect decorate(scene.path, Pattern { steps }).reports.is_empty()
}

test "beads that fit in mirrored places are found, even if the path is lopsided" (seed: Int) {
  var rng = random.new(seed)
  scene = random_scene(edit rng)
  count = scene.bead_count(edit rng) + rng.below(2)

  // The row is centered on the whole stretch.
  (from, to) = (max(-scene.skew, 0.0), scene.room.length() - max(scene.skew, 0.0))
  widths = List.filled_by(count, i => scene.widths[min(i, count - 1 - i) % scene.widths.size])
  gap = (to - from - widths.sum()) / F64(if scene.room.is_ring { count } else { count + 1 })

  // This lists where each connector begins and ends.
  var seams: List<F64> = [from], along = from + (if scene.room.is_ring { gap / 2.0 } else { gap })
  for width in widths {
    center = along + width / 2.0
    half = root(0, 0.75 * width, half => scene.room.chord(center - half, center + half) - width)
    seams.extend([center - half, center + half])
    along += width + gap
  }

  seams.push(to)
  var lengths = seams.chunks(2).map(ends => ends[1] - ends[0])
  if scene.room.is_ring { lengths[0] += lengths.remove(count) }
  border = scene.expect_fit(lengths, edit rng, Options { is_symmetric: true })

  // A bead across a ring's join seems to be midway round, which is its own reflection too.
  centers = scene.centers(border)
  expect centers.all(center => centers.any(twin => (center + twin).is_near(from + to, 1e-3)))
}
