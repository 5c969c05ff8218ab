// Checks on random paths that corners depend on the path's shape, and not on how it's written.
import ornament { Options, Outline, Pattern, Point, Step, Stretch, Tile, decorate }
import random { Rng }
import ./helpers { between, is_near, line, subdivided }

const tolerance = 0.5

fn stretches(path: Outline) -> List<Stretch> {
  pattern = Pattern { steps: [Step { motif: :rigid(Tile.line(1e6)) }] }
  decorate(path, pattern, Options { tolerance }).stretches
}

fn random_polygon(edit rng: Rng) -> Outline {
  points = List.filled_by(rng.between(3, 6), i => {
    angle = (60.0 * F64(i) + between(edit rng, 0, 40)).to_radians()
    Point { x: angle.cos(), y: angle.sin() } * between(edit rng, 15, 60)
  })

  Outline { ..Outline.through(points), is_closed: rng.chance(0.5) }
}

test "more points along a path's lines change none of its stretches" (seed: Int) {
  var rng = random.new(seed)
  path = random_polygon(edit rng)
  var points = subdivided(path, between(edit rng, 0.1, 1.5) * tolerance).points()

  // A closed path may also start a little before or after the same corner.
  if path.is_closed {
    at = rng.between(-4, 4).floor_mod(points.size - 1)
    points = points[at..] + points[1..at + 1]
  }

  (due, found) =
    (stretches(path), stretches(Outline { ..Outline.through(points), is_closed: path.is_closed }))
  expect found.size == due.size
  expect due.all(own => found.any(twin => {
    is_near(own.start, twin.start, 1e-9)
      and is_near(own.end, twin.end, 1e-9)
      and own.length.is_near(twin.length, tolerance)
  }))
}

// Two lines of 50, with an arc between them.
fn rounded_turn(radius: F64, degrees: F64) -> Outline {
  bend = line(50).arc_about(50, radius, degrees)
  (end, angle) = (bend.end(), degrees.to_radians())
  bend.line_to(end.x + 50.0 * angle.cos(), end.y + 50.0 * angle.sin())
}

test "a corner that's rounded by less than the tolerance is still one corner" (seed: Int) {
  var rng = random.new(seed)
  path = rounded_turn(between(edit rng, 0, tolerance), between(edit rng, 25, 150))
  expect stretches(path).size == 2
}
