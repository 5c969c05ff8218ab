import ./plane { direction }

fn is_symmetric_in_ten(outlines: [Outline]) -> Bool {
  is_symmetric(Tile { name: "tile", width: 10, outlines }, 0.01)
}

expect is_symmetric_in_ten([])
expect is_symmetric_in_ten([Outline.circle(5, 1, 4), Outline.at(0, 2).line_to(10, 2)])
expect is_symmetric_in_ten([Outline.rectangle(1, 0, 2, 2), Outline.rectangle(7, 0, 2, 2)])
expect is_symmetric_in_ten([Outline.at(0, 0).curve_to(3, 4, 7, 4, 10, 0)])
expect not is_symmetric_in_ten([Outline.at(0, 0).curve_to(3, 4, 7, -4, 10, 0)])
expect not is_symmetric_in_ten([Outline.circle(5.1, 0, 4)])
expect not is_symmetric_in_ten([Outline.at(2, 0)])

test "a filled shape isn't the twin of a stroked one" {
  stroked = Outline.at(7, 0).line_to(9, 0).line_to(9, 2).line_to(7, 2).line_to(7, 0)
  expect not is_symmetric_in_ten([Outline.rectangle(1, 0, 2, 2), stroked])
}

test "twins may be as far apart as the tolerance, but not twice that, in any direction" {
  (angle, apart) = (F64(each(0..8)) * 45.0, each(0.0099, 0.0201))
  shift = direction(angle) * apart
  twin = Outline.at(7, 1).line_to(9, 3).map(p => p + shift)
  expect is_symmetric_in_ten([Outline.at(3, 1).line_to(1, 3), twin]) == (apart < 0.01)
}
