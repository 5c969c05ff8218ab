import ./plane { distance }

expect Outline.rectangle(1, 2, 30, 40).svg_path() == "M1,2 L31,2 L31,42 L1,42 Z"
expect Outline.at(0, 0).curve_to(1, 2, 3, 4, 5, 6).svg_path() == "M0,0 C1,2 3,4 5,6"
expect Outline.through([point(-0.001, 1.256), point(3, 4)]).svg_path(2) == "M0,1.26 L3,4"
expect Outline.at(1, 2).line_to(3, 4).map(p => p * 2.0).points() == [point(2, 4), point(6, 8)]

test "an arc turns either way about its center" {
  expect distance(Outline.at(15, 5).arc_about(5, 5, 90).end(), point(5, 15)) < 1e-12
  expect distance(Outline.at(15, 5).arc_about(5, 5, -90).end(), point(5, -5)) < 1e-12
  expect Outline.at(15, 5).arc_about(5, 5, 0).segments.is_empty()
}

test "a circle's curves stay on the circle" {
  points = Outline.circle(3, 4, 100).points()
  for i in 0..points.size - 1 by 3 {
    middle = (points[i] + (points[i + 1] + points[i + 2]) * 3.0 + points[i + 3]) / 8.0
    expect distance(middle, point(3, 4)).is_near(100, 1e-9)
  }
}

expect Outline.rectangle(0, 0, 3, 4).edges().size == 4
expect Outline.at(0, 0).line_to(3, 0).line_to(0, 4).line_to(0, 0).closed().edges().size == 3

test "a flattened curve stays within the tolerance" {
  tolerance = each(1.0, 0.1, 0.01)
  for edge in Outline.circle(0, 0, 100).edges() {
    points = edge.flatten(tolerance)
    for i in 1..points.size {
      expect points[i - 1].mix(points[i], 0.5).length().is_near(100, tolerance)
    }
  }
}
