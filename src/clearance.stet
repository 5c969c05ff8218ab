// Finds the room that two sides keep at a corner, so that they don't overlap inside its turn.
import ./arm { Fork, last_before }
import ./plane { direction, turn_between }
import ./turn { Turn }

// A flattened cusp turns by a little less than 180 degrees.
const cusp_turn = 170.0

// Arms that cross by no more than this part of the border's depth count as touching.
const hair = 0.05

// A turn of up to this many degrees is only rounding. It's below the least `corner_angle`.
const no_turn = 1e-4

// Returns how far from a corner two bands stop overlapping on the inside of its turn. For straight
// arms, that's depth * tan(turn / 2). But curves may close in or draw apart, so this searches.
pub fn clearance(fork: Fork, turn: Turn) -> F64 {
  Turn { degrees, crossing } = turn
  inside = inside_of(fork, turn)

  // Arms that cross overlap until they've done so, even if the border then faces away.
  is_crossed = crossing is some(found) and found.width > hair * fork.depth.greatest()
  if inside == 0 and not is_crossed { return 0 }

  // At a cusp the arms may lie on each other, so they also have to part as far as straight ones
  // would.
  gap = if degrees.abs() > cusp_turn { 2.0 * inside * direction(degrees / 2.0).y } else { 0.0 }

  // Once it's past the end of the shorter arm, the longer one has nothing to overlap.
  limit = fork.shorter_length() + inside.abs()

  var low = crossing?.away else 0.0
  var high = low + fork.tolerance
  while high < limit and not are_apart(fork, high, gap, inside) {
    low = high
    high = min(2.0 * high, limit)
  }

  last_before(low, high, away => are_apart(fork, away, gap, inside))
}

// Returns the y to which the border reaches on the inside of a corner. A marked corner may have no
// turn of its own, and then the inside is that of the curve which it's on.
pub fn inside_of(fork: Fork, turn: Turn) -> F64 {
  away = fork.tolerance
  bend = if turn.degrees.abs() > no_turn {
    turn.degrees
  } else {
    turn_between(fork.before.section(away).across, fork.after.section(away).across)
  }

  if bend > 0.0 { fork.depth.high } else { fork.depth.low }
}

// Says whether two arms are at least `gap` apart at some distance, and their edges at `inside` have
// passed each other.
fn are_apart(fork: Fork, away: F64, gap: F64, inside: F64) -> Bool {
  (before, after) = (fork.before.section(away), fork.after.section(away))
  between = after.center - before.center
  between.length() >= gap and between.dot(after.at(inside) - before.at(inside)) >= 0.0
}
