// Points, directions, and the movements that keep a shape as it is.
part proofs/distances

import vectors { Vec2 }

pub type Point = Vec2<F64>

// Angles that differ by less than this are the same, so rounding can't set equal corners apart.
pub const angle_slack = 1e-6

pub fn point(x: F64, y: F64) -> Point { Point { x, y } }

pub fn distance(a: Point, b: Point) -> F64 { (b - a).length() }

// Returns how near the line segment from a to b comes to (0, 0).
pub fn distance_from_origin(a: Point, b: Point) -> F64 {
  heading = (b - a).normalize_or_zero()
  (a + heading * min(max(-a.dot(heading), 0.0), distance(a, b))).length()
}

// Returns the unit vector at an angle from the x axis. Positive angles turn toward the y axis.
pub fn direction(degrees: F64) -> Point {
  point(degrees.to_radians().cos(), degrees.to_radians().sin())
}

pub fn angle_of(heading: Point) -> F64 { heading.y.atan2(heading.x).to_degrees() }

// Returns the angle from one direction to another, from -180 to 180 degrees.
pub fn turn_between(before: Point, after: Point) -> F64 {
  before.cross(after).atan2(before.dot(after)).to_degrees()
}

// Says whether two directions differ by at least an angle, either way.
pub fn is_turn_of(degrees: F64, before: Point, after: Point) -> Bool {
  turn_between(before, after).abs() + angle_slack >= degrees
}

// Flips artwork about its x axis if `is_flipped`, then rotates it, and then moves its origin. There
// is no way to express a scale or a shear.
pub data Placement { origin: Point, degrees: F64, is_flipped: Bool = false }

pub fn Placement.apply(self, p: Point) -> Point { @apply_along(direction(@degrees), p) }

// The same, for a caller that has worked out the placement's direction already.
internal fn Placement.apply_along(self, axis: Point, p: Point) -> Point {
  @origin + turned(p, axis, @is_flipped)
}

fn turned(p: Point, axis: Point, is_flipped: Bool) -> Point {
  point(p.x, if is_flipped { -p.y } else { p.y }).rotate(axis)
}

// Every direction is a unit vector, but the prover can't follow `sin` and `cos` to see that.
pub fn is_unit(axis: Point) -> Bool {
  axis.x.abs() <= 1.0 and axis.y.abs() <= 1.0 and (axis.length_squared() - 1.0).abs() <= 2e-15
}

spec fn is_within(p: Point, size: F64) -> Bool { p.x.abs() <= size and p.y.abs() <= size }

// A placement keeps every distance, apart from rounding. The sizes are only here to bound that.
pub proof fn keeps_distances(placement: Placement, p: Point, q: Point) {
  require is_unit(direction(placement.degrees))
  require is_within(p, 1e3), is_within(q, 1e3), is_within(placement.origin, 1e6)

  claim (
    (placement.apply(p) - placement.apply(q)).length_squared() - (p - q).length_squared()
  ).abs() <= 1e-4 by {
    moving_keeps_distances(placement, direction(placement.degrees), p, q)
  }
}
