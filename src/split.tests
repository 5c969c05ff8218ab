import ./helpers { tracks_of }
import ./plane { direction }

fn lengths(path: Outline, corner_angle: F64 = 25) -> List<F64> {
  tracks_of(path, corner_angle, 0.01, 3).map(track => track.length().round())
}

expect lengths(Outline.rectangle(0, 0, 30, 40)) == [30.0, 40.0, 30.0, 40.0]
expect lengths(Outline.at(0, 0).line_to(30, 0).line_to(30, 40)) == [30.0, 40.0]
expect lengths(Outline.at(0, 0).line_to(30, 0).closed()) == [30.0, 30.0]
expect lengths(Outline.at(1, 1)).is_empty()
expect lengths(Outline.at(1, 1).line_to(1, 1).closed()).is_empty()

test "only a sharp turn splits the path" {
  path = Outline.at(0, 0).line_to(30, 0).line_to(54, 7)  // This turns by 16 degrees.
  expect lengths(path) == [55.0] and lengths(path, 15) == [30.0, 25.0]
}

test "turns of exactly the corner angle are all corners" {
  polygon = Outline.through(List.filled_by(12, i => direction(30.0 * F64(i)) * 100.0)).closed()
  expect lengths(polygon, 30).size == 12
}

test "a circle is one ring, however coarsely it's flattened" {
  tracks = tracks_of(Outline.circle(0, 0, 100), 1, each(0.01, 2.0), 3)
  expect tracks.size == 1 and tracks[0].is_ring
  expect lengths(Outline.circle(0, 0, 100)) == [628.0]
}

test "a frame that starts partway along a side isn't split there" {
  path = Outline.at(10, 0).line_to(30, 0).line_to(30, 40).line_to(0, 0).closed()
  expect lengths(path) == [40.0, 50.0, 30.0]
}

test "repeated points and rounding neither make nor hide a corner" {
  start = Outline.at(10, 0).line_to(20, 0).line_to(20, 0).line_to(30, 0).line_to(30, 0)
  path = start.line_to(30, 40).line_to(0, 0).line_to(10, 0.0001).closed()
  expect lengths(path) == [40.0, 50.0, 30.0]
  expect lengths(Outline.at(0, 0).line_to(10, 0).curve_to(10, 0, 20, 0, 30, 0)) == [30.0]
}

test "a repeated first point doesn't hide a shallow corner at the join" {
  path = Outline.at(0, 0).line_to(0, 0).line_to(24, 7).line_to(-24, 7).closed()
  expect lengths(path) == [25.0, 48.0, 25.0]
}

test "nor does a repeated point hide one between two curves" {
  first = Outline.at(0, 0).curve_to(10, 0, 20, 0, 30, 0).line_to(30, 0)
  expect lengths(first.curve_to(30, 10, 30, 30, 30, 40)) == [30.0, 40.0]
}

test "a cusp inside a curve is a corner" {
  expect lengths(Outline.at(0, 0).curve_to(100, 100, 0, 100, 100, 0)) == [91.0, 91.0]
}

test "a teardrop is one stretch, from its corner back to it" {
  tracks = tracks_of(Outline.at(0, 0).curve_to(200, 0, 0, 200, 0, 0).closed(), 25, 0.01, 3)
  expect tracks.size == 1 and not tracks[0].is_ring
}
