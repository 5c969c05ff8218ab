// Points, directions, and the movements that keep a shape as it is.
import vectors { Vec2 }

pub type Point = Vec2<F64>

pub fn point(x: F64, y: F64) -> Point { Point { x, y } }

pub fn distance(a: Point, b: Point) -> F64 { (b - a).length() }

// Returns how near the line segment from a to b comes to (0, 0).
pub fn distance_from_origin(a: Point, b: Point) -> F64 {
  heading = (b - a).normalize_or_zero()
  (a + heading * min(max(-a.dot(heading), 0.0), distance(a, b))).length()
}

// Returns the unit vector at an angle from the x axis. Positive angles turn toward the y axis.
pub fn direction(degrees: F64) -> Point {
  point(degrees.to_radians().cos(), degrees.to_radians().sin())
}

pub fn angle_of(heading: Point) -> F64 { heading.y.atan2(heading.x).to_degrees() }

// Returns the angle from one direction to another, from -180 to 180 degrees.
pub fn turn_between(before: Point, after: Point) -> F64 {
  before.cross(after).atan2(before.dot(after)).to_degrees()
}

// Flips artwork about its x axis if `is_flipped`, then rotates it, and then moves its origin. There
// is no way to express a scale or a shear.
pub data Placement { origin: Point, degrees: F64, is_flipped: Bool = false }

pub fn Placement.apply(self, p: Point) -> Point {
  @origin + point(p.x, if @is_flipped { -p.y } else { p.y }).rotate(direction(@degrees))
}
