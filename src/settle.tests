import ./helpers { beads, course_on, drawn, hem, threads }

fn settled(course: Course, count: Size) -> List<Post> {
  gaps = threads(count + 1)
  settle(course, spread(course, beads(course, count), gaps), gaps)
}

// Returns zero if the beads fit.
fn spare(course: Course, count: Size) -> F64 {
  _ = settled(course, count) catch miss { return miss.spare }
  0
}

test "a row that misses says whether it's too short or too long" {
  track = hem(100, 15, 112)
  course = course_on(track)
  expect spare(course, 7) > 0.0 and spare(course, 8) == 0 and spare(course, 9) < 0.0
}

test "a row that overruns because of a bend says by how much in all" {
  track = hem(98.7, 15, 98.7)
  course = course_on(track)
  var along = 3.2
  for _ in 0..8 { along += course.taken_from(0, along, 24) + 3.2 }
  expect spare(course, 8).is_near(track.length() - along, 1e-3)
}

test "a motif is moved off a bend if its reflection couldn't share its connectors" {
  first = 500.0 + 4.0 * F64(each(0..7))
  track = hem(first, 15, 2500.0 - first)
  posts = settled(course_on(track, true), 45)
  expect (drawn(posts, 0) + drawn(posts, 1)).all(length => 3.2 - 1e-4 <= length <= 5.0 + 1e-4)
}

test "a bend that no motif can be moved off stops any number of them" {
  track = hem(500, 14, 2000)
  (course, count) = (course_on(track, true), each(43..48))
  gaps = threads(count + 1, 3.9, 4.1)
  expect settle(course, spread(course, beads(course, count), gaps), gaps) fails Miss { .. }
}

test "the rest of the row shares that move evenly" {
  first = 510.0 + F64(each(0..6))
  track = hem(first, 13, 2530.0 - first)
  lengths = drawn(settled(course_on(track, true), 45))

  // The bend is under the 19th motif.
  for series in [lengths[..16], lengths[22..]] {
    expect series.all(length => length.is_near(series[0], 1e-3))
  }
}
