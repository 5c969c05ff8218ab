import random { Rng }

// Points on a coarse grid make lines that repeat, overlap and have no length.
fn random_point(edit rng: Rng, is_on_grid: Bool) -> Point {
  point(rng.float(), rng.float()).map(v => if is_on_grid { (3.0 * v).round() / 3.0 } else { v })
}

fn distance_to_nearest(lines: [Line], p: Point) -> F64 {
  lines.map(line => distance_from_origin(line.from - p, line.to - p)).min()
    else panic("there are lines")
}

test "a cover agrees with measuring from points all along a line to every other" (
  seed: Int,
  is_on_grid: Bool,
) {
  var rng = random.new(seed)
  curves = List.filled_by(rng.between(1, 12), _ => {
    points = List.filled_by(rng.between(2, 12), _ => random_point(edit rng, is_on_grid))
    List.filled_by(points.size - 1, i => Line { from: points[i], to: points[i + 1] })
  })

  (from, to) = (random_point(edit rng, is_on_grid), random_point(edit rng, is_on_grid))
  lines = curves.flat_map(curve => copy curve)
  distances = List.filled_by(201, i => distance_to_nearest(lines, from.mix(to, F64(i) / 200.0)))
  furthest = distances.max() else panic("there are points")

  // Between two of those points, the line can only get half a step further off.
  enough = furthest + distance(from, to) / 400.0 + 1e-9
  expect Cover(curves, enough).holds([Line { from, to }, Line { from: to, to: from }])
  if furthest > 1e-6 {
    expect not Cover(curves, furthest - 1e-9).holds([Line { from, to }])
  }
}
