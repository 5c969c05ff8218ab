fn post(center: F64, own: F64 = 0, reflected: F64 = 0) -> Post {
  Post { width: 10, center, overhangs: [own, reflected] }
}

fn error_after(gap: Gap, before: Post, center: F64) -> F64 {
  gap.error(before, post(center), Options {}).round_to(3)
}

fn three_to_five() -> Gap { Gap { span: Options {}.span(3, 4, 5) } }

test "a gap has to be within its limits on both halves" {
  errors = [13.5, 14.0, 15.0, 15.5].map(center => error_after(three_to_five(), post(0, 1), center))
  expect errors == [0.5, 0.0, 0.0, -0.5]
}

test "the halves of a part on the mirror make up for each other" {
  expect error_after(Gap { ..three_to_five(), is_halved: true }, post(0, 4), 16) == 0
}

test "rigid neighbors may hang over each other by the tolerance, but never part" {
  gap = Gap { span: Options {}.span(0, 0, 0), may_overlap: true }
  errors = [11.5, 11.99, 12.0, 12.5].map(center => {
    gap.error(post(0, 1, 1), post(center, 1, 1), Options {}).round_to(3)
  })

  expect errors == [0.49, 0.0, 0.0, -0.5]
}

test "that goes for both halves, and only where they bend" {
  gap = Gap { span: Options {}.span(0, 0, 0), may_overlap: true }
  expect gap.is_pinched(post(0, 1, 2), post(11), Options {})
  expect error_after(gap, post(0), 9.995) == 0.005
}
