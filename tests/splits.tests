// Checks on random paths that corners depend on the path's shape, and not on how it's written.
import ornament { Options, Outline, Pattern, Point, Step, Stretch, Tile, decorate }
import random { Rng }
import ./helpers/geometry { between, heading, is_near }
import ./helpers/paths { line, straight_on, subdivided }

const tolerance = 0.5

fn stretches(path: Outline) -> List<Stretch> {
  pattern = Pattern { steps: [Step { motif: :rigid(Tile.line(1e6)) }] }
  decorate(path, pattern, Options { tolerance }).stretches
}

fn random_polygon(edit rng: Rng) -> Outline {
  points = List.filled_by(rng.between(3, 6), i => {
    heading(60.0 * F64(i) + between(edit rng, 0, 40)) * between(edit rng, 15, 60)
  })

  Outline { ..Outline.through(points), is_closed: rng.chance(0.5) }
}

test "more points along a path's lines change none of its stretches" (seed: Int) {
  var rng = random.new(seed)
  path = random_polygon(edit rng)
  var points = subdivided(path, between(edit rng, 0.1, 1.5) * tolerance).points()

  // A closed path may also start a little before or after the same corner.
  if path.is_closed {
    at = rng.between(-4, 4).floor_mod(points.size - 1)
    points = points[at..] + points[1..at + 1]
  }

  (due, found) =
    (stretches(path), stretches(Outline { ..Outline.through(points), is_closed: path.is_closed }))
  expect found.size == due.size
  expect due.all(own => found.any(twin => {
    is_near(own.start, twin.start, 1e-9)
      and is_near(own.end, twin.end, 1e-9)
      and own.length.is_near(twin.length, tolerance)
  }))
}

// Two lines of 50, with an arc between them.
fn rounded_turn(radius: F64, degrees: F64) -> Outline {
  straight_on(line(50).arc_about(50, radius, degrees), degrees, 50)
}

test "a corner that's rounded by less than the tolerance is still one corner" (seed: Int) {
  var rng = random.new(seed)
  path = rounded_turn(between(edit rng, 0, tolerance), between(edit rng, 25, 150))
  expect stretches(path).size == 2
}

test "a bend whose radius is over three times the tolerance is no corner" (seed: Int) {
  var rng = random.new(seed)
  radius = between(edit rng, 3.5, 15) * tolerance
  expect stretches(rounded_turn(radius, 15.0 * F64(rng.between(1, 12)))).size == 1

  // An ellipse is tightest at the ends of its long axis.
  ratio = between(edit rng, 1, 5)
  expect stretches(Outline.ellipse(0, 0, radius * ratio * ratio, radius * ratio)).size == 1

  // Drawing programs make a quarter circle from one curve.
  (x, handle) = (50.0 + radius, 0.5523 * radius)
  quarter = line(50).curve_to(50.0 + handle, 0, x, radius - handle, x, radius)
  expect stretches(quarter.line_to(x, 50)).size == 1
}

test "a cusp is a corner, wherever it falls on its curve" (seed: Int) {
  var rng = random.new(seed)
  [a, b] = List.filled_by(2, _ => Point {
    x: between(edit rng, 50, 200),
    y: between(edit rng, -200, 200),
  }) else panic("there are two")

  // The curve stops dead at `t`, where its three legs cancel out.
  t = between(edit rng, 0.3, 0.7)
  middle = -(a * ((1.0 - t) * (1.0 - t)) + b * (t * t)) / (2.0 * t * (1.0 - t))
  (c, end) = (a + middle, a + middle + b)
  if a.normalize_or_zero().cross(b.normalize_or_zero()).abs() < 0.3 { return }

  // It may have a hairpin as well, even right beside that.
  cusp = a * (3.0 * t * (1.0 - t) * (1.0 - t)) + c * (3.0 * t * t * (1.0 - t)) + end * (t * t * t)
  found = stretches(Outline.at(0, 0).curve_to(a.x, a.y, c.x, c.y, end.x, end.y))
  expect found[1..].any(stretch => is_near(stretch.start, cusp, 3.0 * tolerance))
}

test "a turn back whose radius is under the tolerance is just one corner" (seed: Int) {
  var rng = random.new(seed)
  (radius, speed) = (tolerance * rng.float().powi(2), between(edit rng, 200, 2000))
  (sideways, skew) = ((radius * speed).sqrt(), between(edit rng, -0.5, 0.5) * speed)

  // This has that radius at the origin, where `t` is zero. It may go on to cross itself.
  (from, to) = (between(edit rng, -0.7, -0.3), between(edit rng, 0.3, 0.7))
  [a, b] = [from, to].map(t => Point { x: sideways * t + skew * t * t * t, y: speed * t * t / 2.0 })
    else panic("there are two")
  [c, d] = [from, to].map(
    t => Point { x: sideways + 3.0 * skew * t * t, y: speed * t } * ((to - from) / 3.0)
  ) else panic("there are two")

  found = stretches(Outline { start: a, segments: [:curve(a + c, b - d, b)] })
  expect found.size == 2 and found[1].start.length() <= 3.0 * tolerance
}

test "and so is a hairpin of arcs or short lines" (seed: Int) {
  var rng = random.new(seed)
  (radius, lines) = (between(edit rng, 0, 0.99) * tolerance, rng.between(1, 20))
  expect stretches(rounded_turn(radius, between(edit rng, 150, 180))).size == 2

  bend = List.filled_by(lines + 1, i => heading(180.0 * F64(i) / F64(lines)) * radius)
  path = Outline.through([Point { x: radius, y: -50 }] + bend + [Point { x: -radius, y: -50 }])
  expect stretches(path).size == 2
}

test "so is a turn that a tiny handle only seems to smooth" {
  handle = each(0.0, 0.4, 0.6, 1.0, 2.0)
  expect stretches(line(50).curve_to(50.0 + handle, 0, 50, 70, 50, 100)).size == 2
}

test "a tangle that's about as fine as the tolerance leaves no stretch shorter than that" (
  seed: Int,
) {
  var rng = random.new(seed), path = line(20)
  for _ in 0..rng.between(1, 40) {
    // Points on a grid often repeat and double back.
    n = List.filled_by(6, i => F64(rng.between(-4, 4)) * tolerance / 2.0 + F64(1 - i % 2) * 20.0)
    curved = path.curve_to(n[0], n[1], n[2], n[3], n[4], n[5])
    path = if rng.chance(0.3) { curved } else { path.line_to(n[0], n[1]) }
  }

  path.is_closed = rng.chance(0.5)
  expect stretches(path).all(stretch => stretch.length >= tolerance)
}
