import random { Rng }
import ./outline { Segment }
import ./plane { direction, distance, point }

fn landing(path: Outline, mark: Point) -> Point {
  trail = split(path, 25, 0.01) else panic("the path isn't empty")
  trail.point(land([mark], path, trail, Options {})[0])
}

fn lands(path: Outline, x: F64, y: F64) -> Text {
  Outline { start: landing(path, point(x, y)) }.svg_path(6)
}

const line = Outline.at(0, 0).line_to(140, 0)
const frame = Outline.rectangle(0, 0, 200, 120)

expect lands(line, 42, 9) == "M42,0"
expect lands(line, -5, 9) == "M0,0"
expect lands(line, 150, 0) == "M140,0"
expect lands(frame, 210, 130) == "M200,120"
expect lands(frame, -9, 0.1) == "M0,0.1"

test "in a tie, a mark lands on the first point along the path" {
  expect lands(frame, 100, 60) == "M100,0" and lands(frame, 100, 60.02) == "M100,120"
  expect lands(frame, 5, 5) == "M5,0" and lands(frame, 195, 115) == "M200,115"
  expect lands(Outline.circle(3.3, 7.7, 50), 3.3, 7.7) == "M3.3,-42.3"
  expect lands(Outline.at(50, 0).arc_about(0, 0, 200), 0, 0) == "M50,0"
}

test "so it does where the path runs over itself" {
  path = Outline.at(0, 0).curve_to(30, 70, 60, -20, 99, 0).curve_to(60, -20, 30, 70, 0, 0)
  trail = split(path, 25, 0.01) else panic("the path isn't empty")
  expect land([point(F64(each(0..100)), 30)], path, trail, Options {})[0] <= trail.corners[0]
}

test "a mark may be as far away as it likes" {
  far = each(1e9, 1e17, 1e200, F64.max_value())
  expect lands(line, 42, far) == "M42,0" and lands(frame, 42, far) == "M42,120"
  expect lands(frame, far, far) == "M200,120" and lands(frame, -far, far) == "M0,120"

  on_circle = landing(Outline.circle(0, 0, 50), point(0.6 * far, 0.8 * far))
  expect distance(on_circle, point(30, 40)) <= 0.01
}

test "a mark lands on a circle where its radius points, even just before the start" {
  (ray, away) = (direction(-90.0 - F64(each(0..40)).powi(2) * 0.2), each(10.0, 50.0, 400.0))
  found = landing(Outline.circle(0, 0, 50), ray * away)

  // The circle's curves aren't quite round, which adds a slip along it to the flattening across it.
  expect found.cross(ray).abs() <= 0.01 and found.dot(ray).is_near(50, 0.01)
}

fn random_point(edit rng: Rng) -> Point { point(rng.float() - 0.5, rng.float() - 0.5) * 300.0 }

test "on any curve, it's within the tolerance of a point that's nearest" (seed: Int) {
  var rng = random.new(seed)
  segments = List.filled_by(rng.between(1, 3), _ => {
    Segment.curve(random_point(edit rng), random_point(edit rng), random_point(edit rng))
  })

  path = Outline { start: random_point(edit rng), segments, is_closed: rng.chance(0.5) }
  (mark, points) = (random_point(edit rng) * 2.0, path.flatten(1e-7))
  feet = List.filled_by(points.size - 1, i => {
    step = points[i + 1] - points[i]
    points[i] + step * ((mark - points[i]).dot(step) / step.length_squared()).clamp(0, 1)
  })

  // Only a foot that's nearer than its neighbors can tie.
  apart = feet.map(foot => distance(foot, mark))
  (found, least) = (landing(path, mark), apart.min() else panic("there are feet"))
  var off = F64.infinity()
  for i, foot in feet {
    is_local = apart[max(i - 1, 0)..min(i + 2, feet.size)].all(other => apart[i] <= other)
    if is_local and apart[i] <= least + 0.0011 { off = min(off, distance(foot, found)) }
  }

  expect off <= 0.01
}
