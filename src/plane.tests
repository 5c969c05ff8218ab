// The proof that a placement keeps distances starts from this.
test "every direction is a unit vector" (thousandths: i32, fraction: u32) {
  expect is_unit(direction((F64(thousandths % 720_000) + F64(fraction) / 4.0e9) / 1000.0))
}

test "a placement flips, then turns, and then moves" {
  placed = Placement { origin: point(10, 20), degrees: 90, is_flipped: true }.apply(point(3, 1))
  expect distance(placed, point(11, 23)) <= 1e-12
}
