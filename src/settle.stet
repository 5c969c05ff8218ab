// Moves posts until every gap is within its limits.
//
// Moving a post forward moves both its ends forward. So a gap that's too short can only be mended
// by its later post, and one that's too long by its earlier post, and if each goes no further than
// it must, they stop at the first places that will do. The same goes for moving backward.
import ./course { Course, Post }
import ./gap { Gap }
import ./spread { spread }

// A post couldn't go as far as it had to. `spare` is positive if the row didn't fill its course,
// and negative if it overran, and its size says by how much.
pub data Miss { spare: F64 }

pub fn Miss.is_short(self) -> Bool { @spare > 0.0 }

table Direction | sign: F64 {
  forward       | 1.0
  backward      | -1.0
}

pub fn holds(course: Course, posts: [Post], gaps: [Gap]) -> Bool {
  for i, gap in gaps {
    if gap.error(posts[i], posts[i + 1], course.options) != 0.0 { return false }
  }

  true
}

// Returns places near the wanted ones at which every gap holds, or fails if there are none at all.
// The first and last posts stay where they are.
pub fn settle(course: Course, wanted: [Post], gaps: [Gap]) -> List<Post> fails Miss {
  require wanted.size == gaps.size + 1

  (front, back) = (packed(course, wanted, gaps, :backward), packed(course, wanted, gaps, :forward))

  // A post creeps through a pinch, so it's best stopped as soon as the rest have no room. Without
  // symmetry there are no pinches, and letting posts run on to the end measures a miss in full.
  var stops = copy back
  if not course.options.is_symmetric {
    for i in 1..gaps.size {
      stops[i] = course.post(back[i].width, back[gaps.size].center)
    }
  }

  earliest = push(course, front, gaps, :forward, stops)
  latest = push(course, back, gaps, :backward, earliest) catch _ { copy earliest }
  nearest = nearest_between(course, wanted, gaps, earliest, latest)
  even_out(course, wanted, gaps, nearest, rounds: 4)
}

// A post that's pushed takes its neighbors' gaps to their limits. So this pins the posts that moved
// furthest, and spreads the others between them again. Each round leaves less to do around a bend,
// and every gap holds after any number of them.
// allow(may-not-terminate): `rounds` counts down to zero.
fn even_out(
  course: Course,
  wanted: [Post],
  gaps: [Gap],
  posts: [Post],
  rounds: Size,
) -> List<Post> {
  moved = moves(wanted, posts)
  var pins = List<Size>()
  for i in 1..gaps.size {
    is_peak = moved[i - 1] <= moved[i] and moved[i] > moved[i + 1]
    if is_peak and moved[i] > course.options.tolerance { pins.push(i) }
  }

  if pins.is_empty() or rounds == 0 { return copy posts }

  var evened: List<Post> = [posts[0]], from = 0
  for to in pins + [gaps.size] {
    (pinned, between) = (posts[from..=to], gaps[from..to])
    even = spread(course, pinned, between)
    near = nearest_between(course, even, between, pinned, pinned)
    evened.extend(even_out(course, even, between, near, rounds - 1)[1..])
    from = to
  }

  evened
}

// `earliest` and `latest` both hold already.
fn nearest_between(
  course: Course,
  wanted: [Post],
  gaps: [Gap],
  earliest: [Post],
  latest: [Post],
) -> List<Post> {
  later = push(course, wanted, gaps, :forward, latest) catch _ { copy latest }
  earlier = push(course, wanted, gaps, :backward, earliest) catch _ { copy earliest }
  if longest_move(wanted, later) <= longest_move(wanted, earlier) { later } else { earlier }
}

fn longest_move(from: [Post], to: [Post]) -> F64 {
  moves(from, to).max() else panic("a row has two ends")
}

fn moves(from: [Post], to: [Post]) -> List<F64> {
  List.filled_by(from.size, i => (to[i].center - from[i].center).abs())
}

// Crowds the posts toward one end, as closely as they could be on a straight line.
fn packed(course: Course, posts: [Post], gaps: [Gap], toward: Direction) -> List<Post> {
  var crowd = copy posts
  for step in 1..gaps.size {
    (at, neighbor) = match toward {
      :backward => (step, step - 1)
      :forward => (gaps.size - step, gaps.size - step + 1)
    }

    least = F64(gaps[min(at, neighbor)].span.least) * course.options.tick()
    apart = least + (crowd[at].width + crowd[neighbor].width) / 2.0
    crowd[at] = course.post(crowd[at].width, crowd[neighbor].center - toward.sign * apart)
  }

  crowd
}

// Moves posts in one direction until every gap holds. None may go beyond its place in `stops`.
fn push(
  course: Course,
  from: [Post],
  gaps: [Gap],
  direction: Direction,
  stops: [Post],
) -> List<Post> fails Miss {
  var posts = List.filled_by(from.size, i => {
    if direction.has_reached(from[i].center, stops[i]) { stops[i] } else { from[i] }
  })

  // Sweeping there and back passes a push along the whole row, whichever way it spreads.
  while not holds(course, posts, gaps) {
    for at in 0..gaps.size {
      if not mend(course, edit posts, gaps[at], at, direction, stops) { continue }

      // If the posts behind can't follow through a pinch, there's no use in going on to the next.
      for behind in reverse 0..at {
        if gaps[behind].error(posts[behind], posts[behind + 1], course.options) == 0.0 { break }
        _ = mend(course, edit posts, gaps[behind], behind, direction, stops)
      }
    }

    for at in reverse 0..gaps.size { _ = mend(course, edit posts, gaps[at], at, direction, stops) }
  }

  posts
}

// Moves a gap's two posts until it holds, and returns whether that took them through a pinch.
fn mend(
  course: Course,
  edit posts: List<Post>,
  gap: Gap,
  at: Size,
  direction: Direction,
  stops: [Post],
) -> Bool fails Miss {
  var crept = 0.0
  loop {
    error = gap.error(posts[at], posts[at + 1], course.options)
    if error == 0.0 { return crept > 0.0 }

    mover = if error * direction.sign > 0.0 { at + 1 } else { at }
    Post { width, center, .. } = posts[mover]
    if direction.has_reached(center, stops[mover]) {
      fail Miss { spare: if mover == 0 { error.abs() } else { -error.abs() } }
    }

    // A post's end moves at most twice as fast as its center, so half of the error isn't too far.
    var step = error.abs() / 2.0
    if gap.is_pinched(posts[at], posts[at + 1], course.options) {
      // A shallow pinch can be long, so the steps through one grow.
      step = max(step, max(course.options.tolerance, crept / 1000.0))
      crept += step
    }

    next = center + direction.sign * step
    is_stopped = direction.has_reached(next, stops[mover])
    posts[mover] = if is_stopped { stops[mover] } else { course.post(width, next) }
  }
}

fn Direction.has_reached(self, center: F64, stop: Post) -> Bool {
  (center - stop.center) * @sign >= 0.0
}
