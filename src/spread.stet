// Spreads posts along a course, so that the gaps share the stretching evenly as they're drawn.
import ./course { Course, Half, Post }
import ./fit { Span, Ticks, share, total }
import ./gap { Gap, slack_ticks }

// Moves all the posts but the first and the last. If the course's two halves bend differently, each
// goes midway between the places that would suit them. The gaps may end up beyond their limits.
pub fn spread(course: Course, posts: [Post], gaps: [Gap]) -> List<Post> {
  require posts.size == gaps.size + 1

  spans = gaps.map(gap => gap.span)
  count = if course.options.is_symmetric { 2 } else { 1 }
  halves = List.filled_by(count, half => even_centers(course, half, posts, spans))
  List.filled_by(posts.size, i => {
    if i == 0 or i == gaps.size { return posts[i] }
    course.post(posts[i].width, halves.sum(centers => centers[i]) / F64(count))
  })
}

// A smooth course takes a few guesses. After this many, halving the range is surer.
const max_guesses = 12

// What the posts take depends on where they land, and that depends on the gaps. So this searches
// for the length of all the gaps that's just what the posts then leave.
fn even_centers(course: Course, half: Half, posts: [Post], spans: [Span]) -> List<F64> {
  (whole, tick) = (total(spans), course.options.tick())
  inner = posts[1..spans.size]
  (from, to) = (posts[0].end(half), posts[spans.size].start(half))

  var taken = inner.map(post => post.width), left = (to - from - taken.sum()) / tick
  var low = F64(whole.least), high = min(F64(whole.most), left.ceil())
  var length = left, last: (F64, F64)? = none, guesses = 0
  while low <= high {
    length = min(max(length.round(), low), high)
    taken = walk(course, half, from, inner, share(spans, nearest_ticks(whole, length)))
    left = (to - from - taken.sum()) / tick
    spare = left - length
    if spare.abs() <= F64(slack_ticks) { break }
    if spare > 0.0 { low = length + 1.0 } else { high = length - 1.0 }

    slope = if last is some((tried, missed)) { (missed - spare) / (length - tried) } else { 1.0 }
    last = (length, spare)
    guesses += 1
    length = if guesses < max_guesses and slope > 0.0 {
      length + spare / slope
    } else {
      (low + high) / 2.0
    }
  }

  var centers: List<F64> = [posts[0].center], along = from
  for i, gap in share(spans, nearest_ticks(whole, left))[..inner.size] {
    along += F64(gap) * tick
    centers.push(along + taken[i] / 2.0)
    along += taken[i]
  }

  centers
}

// Lays gaps and posts by turns, and returns how much of the path each post takes.
fn walk(course: Course, half: Half, from: F64, posts: [Post], gaps: [Ticks]) -> List<F64> {
  var taken = List<F64>(), along = from
  for i, post in posts {
    along += F64(gaps[i]) * course.options.tick()
    taken.push(course.taken_from(half, along, post.width))
    along += taken[i]
  }

  taken
}

fn nearest_ticks(span: Span, length: F64) -> Ticks {
  nearest = min(max(length.round(), F64(span.least)), F64(span.most))
  nearest.to_int(0, 1 << 51) else panic("lengths have been checked")
}
