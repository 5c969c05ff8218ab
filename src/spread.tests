import ./helpers { beads, course_on, drawn, hem, threads }

test "gaps are drawn equal, wherever the bend falls" {
  first = 100.0 + 3.0 * F64(each(0..10))
  track = hem(first, each(0.5, 15.0), 520.0 - first)
  course = course_on(track)
  lengths = drawn(spread(course, beads(course, 18), threads(19, 2, 8)))
  expect lengths.all(length => length.is_near(lengths[0], 1e-3))
}

test "if the posts can't reach, the last gap is left too long" {
  track = hem(100, 15, 100)
  course = course_on(track)
  [.., short, long] = drawn(spread(course, beads(course, 6), threads(7))) else panic("there are 7")
  expect short.is_near(5, 1e-3) and long > 40.0
}
