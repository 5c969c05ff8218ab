// Traced paths, whose many points are each a little off the true line.
import ornament { Mark, Options, Outline, Point, decorate }
import random { Rng }
import ./helpers/geometry { between, heading, is_near }
import ./helpers/paths { subdivided }
import ./helpers/patterns { blocks, cornered, loose }
import ./helpers/readings { corner_pieces, counts }

const pattern = blocks("A", loose)

fn rounded(p: Point) -> Point { Point { x: p.x.round_to(1), y: p.y.round_to(1) } }

test "a V that's drawn in steps keeps its corner" {
  var path = Outline.at(0, 0)
  for i in 0..200 {
    Point { x, y } = path.end()
    path = path.line_to(x + 1.0, y).line_to(x + 1.0, if i < 100 { y + 1.0 } else { y - 1.0 })
  }

  border = decorate(path, cornered(pattern), Options { tolerance: each(2.0, 3.0) })
  expect counts(border) == [9, 9] and corner_pieces(border).size == 1 and border.reports.is_empty()
}

test "a rectangle whose points are rounded keeps its four, however it's turned" {
  axis = heading(F64(each(0..90)))
  path = subdivided(Outline.rectangle(0, 0, 200, 120), 0.1).map(p => rounded(p.rotate(axis)))
  border = decorate(path, cornered(pattern), Options { tolerance: 0.5 })
  expect counts(border) == [13, 7, 13, 7]
  expect corner_pieces(border).size == 4 and border.reports.is_empty()
}

test "a circle whose points are rounded gets none" {
  path = Outline.through(List.filled_by(1000, i => rounded(heading(0.36 * F64(i)) * 30.0))).closed()
  free = decorate(path, pattern, Options { tolerance: 0.5 })
  expect counts(free) == [13] and free.reports.is_empty()

  counted = decorate(path, pattern, Options { tolerance: 0.5 }, [Mark.count(20, 20, 12)])
  expect counts(counted) == [12] and counted.reports.is_empty()
}

// The rest are drawn at random, with a tolerance of 1 and as much wobble as README.md calls safe.
const options = Options { tolerance: 1 }
const wobble = 1.0 / 6.0

// Points may be scattered about the true line, follow a ripple along it, or be rounded to a grid.
// Tiny curves may join them, in place of lines.
type Tracing = scattered | rippled | gridded | curved

fn traced(edit rng: Rng, shape: Outline, tracing: Tracing) -> Outline {
  spacing = 0.05 * 300.0.pow(rng.float())
  (ripple, cell) = (between(edit rng, 0.1, 3), wobble * 2.0.sqrt())
  var points = subdivided(shape, spacing).points()
  for i, edit p in points {
    p = match tracing {
      :scattered | :curved => jostled(edit rng, p)
      :rippled => p + heading((ripple * spacing * F64(i)).to_degrees()) * wobble
      :gridded => p.map(x => (x / cell).round() * cell)
    }
  }

  // A closed path may start anywhere.
  if shape.is_closed {
    start = rng.below(points.size)
    points = points[start..] + points[..start]
  }

  var path = Outline { ..Outline.through(points), is_closed: shape.is_closed }
  if tracing == :curved {
    for i, edit segment in path.segments {
      (from, to) = (points[i], points[i + 1])
      segment = :curve(from.mix(to, between(edit rng, 0, 0.5)), from.mix(to, 0.7), to)
    }
  }

  path
}

fn jostled(edit rng: Rng, p: Point) -> Point {
  p + heading(between(edit rng, 0, 360)) * (wobble * rng.float().sqrt())
}

// Straight sides, whose turns are all at least 15 degrees from the corner angle.
fn random_sides(edit rng: Rng) -> Outline {
  var points: List<Point> = [Point.zero()], degrees = between(edit rng, 0, 360)
  for _ in 0..rng.between(1, 5) {
    points.push(points[points.size - 1] + heading(degrees) * between(edit rng, 25, 60))
    turn = if rng.chance(0.3) { between(edit rng, 0, 10) } else { between(edit rng, 40, 170) }
    degrees += if rng.chance(0.5) { turn } else { -turn }
  }

  Outline.through(points)
}

fn polygon(sides: Int, x_radius: F64, y_radius: F64) -> Outline {
  corners = List.filled_by(sides, i => heading(360.0 * F64(i) / F64(sides)))
  Outline.through(corners.map(p => p.times(Point { x: x_radius, y: y_radius }))).closed()
}

fn expect_same_stretches(shape: Outline, path: Outline) {
  (due, found) = (decorate(shape, pattern, options), decorate(path, pattern, options))
  expect found.stretches.size == due.stretches.size
  if due.stretches.size == 1 and shape.is_closed { return }

  for own in due.stretches {
    expect found.stretches.any(twin => {
      is_near(own.start, twin.start, 3)
        and is_near(own.end, twin.end, 3)
        and own.length.is_near(twin.length, 0.02 * own.length + 4.0)
    })
  }
}

test "wobble neither makes nor hides a corner, however close together the points are" (
  seed: Int,
  tracing: Tracing,
) {
  var rng = random.new(seed)
  shape = random_sides(edit rng)
  expect_same_stretches(shape, traced(edit rng, shape, tracing))
}

test "nor on a frame, wherever it starts" (seed: Int, tracing: Tracing) {
  var rng = random.new(seed)
  radius = between(edit rng, 30, 60)
  shape = polygon(rng.between(3, 8), radius, radius)
  expect_same_stretches(shape, traced(edit rng, shape, tracing))
}

test "nor round a bend whose radius is twenty times the tolerance" (seed: Int, tracing: Tracing) {
  var rng = random.new(seed)

  // An ellipse is tightest at the ends of its long axis.
  (radius, ratio) = (between(edit rng, 20, 60), between(edit rng, 1, 1.5))
  shape = polygon(rng.between(50, 900), radius * ratio * ratio, radius * ratio)
  expect_same_stretches(shape, traced(edit rng, shape, tracing))
}

test "nor does it add to a side's length" (seed: Int, tracing: Tracing) {
  var rng = random.new(seed)
  side = Outline.through([Point.zero(), heading(between(edit rng, 0, 360)) * 200.0])
  stretches = decorate(traced(edit rng, side, tracing), pattern, options).stretches
  expect stretches.size == 1 and stretches[0].length.is_near(200, 1.5)
}

test "with no wobble, a bend of short lines is no corner if its radius is over three tolerances" (
  seed: Int,
) {
  var rng = random.new(seed), points: List<Point> = [Point { x: -50, y: 0 }, Point.zero()]
  (radius, turn) = (between(edit rng, 3.5, 15), between(edit rng, 0.5, 10))
  lines = (between(edit rng, 45, 160) / turn).ceil().to_int() else panic("it's finite")
  for i in 0..=lines {
    length = if i == lines { 50.0 } else { radius * turn.to_radians() }
    points.push(points[points.size - 1] + heading(turn * F64(i + 1)) * length)
  }

  expect decorate(Outline.through(points), pattern, options).stretches.size == 1
}

test "and a step that's a few tolerances high has both its corners" (seed: Int) {
  var rng = random.new(seed)
  top = heading(between(edit rng, 30, 90)) * between(edit rng, 2.1, 15)
  path = Outline.at(-50, 0).line_to(0, 0).line_to(top.x, top.y).line_to(top.x + 50.0, top.y)
  expect decorate(path, pattern, options).stretches.size == 3
}
