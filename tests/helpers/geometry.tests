// Numbers, points and shapes, worked out without the library's help.
import ornament { Point }
import random { Rng }

pub fn between(edit rng: Rng, low: F64, high: F64) -> F64 { low + (high - low) * rng.float() }

pub fn heading(degrees: F64) -> Point {
  Point { x: degrees.to_radians().cos(), y: degrees.to_radians().sin() }
}

pub fn is_near(a: Point, b: Point, tolerance: F64 = 1e-4) -> Bool { (a - b).length() <= tolerance }

pub fn is_at(p: Point, x: F64, y: F64) -> Bool { is_near(p, Point { x, y }) }

pub fn length_of(points: [Point]) -> F64 {
  List.filled_by(points.size - 1, i => (points[i + 1] - points[i]).length()).sum()
}

// Says whether two convex shapes overlap by more than a margin, in every direction.
pub fn overlap(a: [Point], b: [Point], margin: F64) -> Bool {
  for shape in [a, b] {
    for i, p in shape {
      axis = (shape[(i + 1) % shape.size] - p).perpendicular().normalize() else continue
      (first, second) = (a.map(q => q.dot(axis)).sorted(), b.map(q => q.dot(axis)).sorted())
      if min(first[a.size - 1] - second[0], second[b.size - 1] - first[0]) <= margin {
        return false
      }
    }
  }

  true
}

// Finds where a rising function reaches zero.
pub fn root(low: F64, high: F64, rising: fn(F64) -> F64) -> F64 {
  var (below, above) = (low, high)
  for _ in 0..24 {
    middle = (below + above) / 2.0
    if rising(middle) < 0.0 { below = middle } else { above = middle }
  }

  below
}
