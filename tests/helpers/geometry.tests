// Numbers, points and shapes, worked out without the library's help.
import ornament { Point }
import random { Rng }

pub fn between(edit rng: Rng, low: F64, high: F64) -> F64 { low + (high - low) * rng.float() }

pub fn heading(degrees: F64) -> Point {
  Point { x: degrees.to_radians().cos(), y: degrees.to_radians().sin() }
}

pub fn is_near(a: Point, b: Point, tolerance: F64 = 1e-4) -> Bool { (a - b).length() <= tolerance }

pub fn is_at(p: Point, x: F64, y: F64) -> Bool { is_near(p, Point { x, y }) }

pub fn length_of(points: [Point]) -> F64 {
  List.filled_by(points.size - 1, i => (points[i + 1] - points[i]).length()).sum()
}
