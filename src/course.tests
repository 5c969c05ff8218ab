import ./helpers { course_on, hem }

test "a motif takes the arc whose chord is its width" {
  track = hem(100, 50, 200)
  (course, arc) = (course_on(track), 100.0 * (12.0 / 50.0).asin())
  post = course.post(24, 140)
  expect (post.end(0) - post.start(0)).is_near(arc, 0.005)
  expect course.taken_from(0, post.start(0), 24).is_near(post.end(0) - post.start(0), 1e-4)
  expect course.post(24, 50).overhangs == [0.0, 0.0]
}

test "a motif's reflection has the overhang of the place where it lands" {
  track = hem(100, 50, 200)
  [own, reflected] = course_on(track, true).post(24, 140).overhangs
  expect own > 0.1 and reflected == 0
}
