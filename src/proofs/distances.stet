// Bounds the rounding in a placement, first as it turns two points and then as it shifts them.
part of plane

proof fn moving_keeps_distances(placement: Placement, axis: Point, p: Point, q: Point) {
  require is_unit(axis), is_within(p, 1e3), is_within(q, 1e3), is_within(placement.origin, 1e6)

  claim (
    (placement.apply_along(axis, p) - placement.apply_along(axis, q)).length_squared()
      - (p - q).length_squared()
  ).abs() <= 1e-4

  (a, b) = (turned(p, axis, placement.is_flipped), turned(q, axis, placement.is_flipped))
  turning_keeps_distances(axis, placement.is_flipped, p, q)
  shifting_keeps_distances(placement.origin, a, b)
  errors_add_up(
    ((placement.origin + a) - (placement.origin + b)).length_squared(),
    (a - b).length_squared(),
    (p - q).length_squared(),
  )
}

proof fn errors_add_up(moved: F64, turned_only: F64, own: F64) {
  require 0.0 <= own <= 1e7, (turned_only - own).abs() <= 1e-6, (moved - turned_only).abs() <= 5e-5

  claim (moved - own).abs() <= 1e-4
}

proof fn turning_keeps_distances(axis: Point, is_flipped: Bool, p: Point, q: Point) {
  require is_unit(axis), is_within(p, 1e3), is_within(q, 1e3)

  spec (a, b) = (turned(p, axis, is_flipped), turned(q, axis, is_flipped))

  claim is_within(a, 2001) and is_within(b, 2001)
  claim ((a - b).length_squared() - (p - q).length_squared()).abs() <= 1e-6
}

proof fn shifting_keeps_distances(origin: Point, p: Point, q: Point) {
  require is_within(origin, 1e6), is_within(p, 2001), is_within(q, 2001)

  claim (((origin + p) - (origin + q)).length_squared() - (p - q).length_squared()).abs() <= 5e-5

  (moved, own) = ((origin + p) - (origin + q), p - q)
  near_squares(moved, own)
}

proof fn near_squares(a: Point, b: Point) {
  require is_within(b, 4003), (a.x - b.x).abs() <= 2e-9, (a.y - b.y).abs() <= 2e-9

  claim (a.length_squared() - b.length_squared()).abs() <= 5e-5
}
