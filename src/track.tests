import ./plane { point }

fn is_at(p: Point, x: F64, y: F64) -> Bool { distance(p, point(x, y)) < 1e-9 }

fn elbow() -> Track { Track([point(0, 0), point(30, 0), point(30, 40)], false, 2) }

test "a track is measured along its length, and goes straight on beyond its ends" {
  expect elbow().length() == 70
  expect is_at(elbow().point(45), 30, 15) and is_at(elbow().heading(45), 0, 1)
  expect is_at(elbow().point(-5), -5, 0) and is_at(elbow().point(75), 30, 45)
}

test "a band keeps its depth around a kink, and is square away from it" {
  expect is_at(elbow().section(30).at(2), 28, 2) and is_at(elbow().section(30).at(-2), 32, -2)
  expect elbow().section(29).at(-2).y.is_near(-2, 1e-9)
  expect is_at(elbow().section(27).at(2), 27, 2)
}

test "a ring wraps around" {
  ring = Track([point(0, 0), point(3, 0), point(3, 4), point(0, 0)], true, 0)
  expect is_at(ring.point(13), 1, 0) and is_at(ring.point(-6), 3, 3)
  expect ring.kinks_between(-6, 4) == [-5.0, 0.0, 3.0]
  expect ring.kinks_between(7, 16) == [12.0, 15.0]
}

test "a ring can be measured from anywhere" {
  ring = Track([point(0, 0), point(3, 0), point(3, 4), point(0, 0)], true, 0)
  (start, along) = (each(0.0, 1.0, 3.0, 11.5), F64(each(-2..15)))
  (turned, p) = (ring.starting_at(start), ring.point(start + along))
  expect turned.length() == 12 and is_at(turned.point(along), p.x, p.y)
}

test "a miter stays short where the path doubles back" {
  expect miter(point(0, 0), point(1, 0), point(-1, 0)).across.length().is_near(4, 1e-9)
}

test "a straight reach covers more of a track that turns" {
  expect elbow().length_within(10, false).is_near(10, 1e-9)
  expect elbow().length_within(34, false).is_near(46, 1e-9)
  expect elbow().length_within(41, true).is_near(49, 1e-9)
  expect elbow().length_within(58, true).is_near(40.0 + 42.0, 1e-9)
}
