// Measures the turn at a corner, which says which side of the border is inside it.
//
// At a cusp or a notch, flattening, rounding or a shaky hand may have swapped the two arms'
// headings. So those only give the change of direction. Which way round the path makes that change
// is found where the arms part for good, and the turn can then be over 180 degrees.
import ./arm { Fork, last_before }
import ./plane { Point, turn_between }

pub data Turn { degrees: F64, crossing: Crossing? = none }

// A notch's arms may cross each other `away` from the corner, after being as much as `width` apart.
// `beyond` is the turn between them once they have.
pub data Crossing { away: F64, width: F64, beyond: F64 }

// How far from the corner two arms are first seen to be apart, and the turn between them there.
type Parting { away: F64, degrees: F64 }

// Arms that cross by more than this part of the border's depth make a loop, and not a notch.
const widest_crossing = 0.25

pub fn turn_of(fork: Fork) -> Turn {
  degrees = turn_between(fork.before.heading(), fork.after.heading())
  parting = parting_of(fork, degrees) else {
    // Arms that lie on each other only overlap as far as the border's shallower side reaches.
    return Turn { degrees: turning_as(-(fork.depth.low + fork.depth.high), degrees) }
  }

  crossing = last_crossing(fork, parting.away)
  Turn { degrees: turning_as(crossing?.beyond else parting.degrees, degrees), crossing }
}

// Returns the turn between two lines that cut across the arms. Where a notch's arms have yet to
// cross, those seem to turn the other way, so this takes them round the way that the corner goes.
pub fn Turn.between(self, arriving: Point, leaving: Point) -> F64 {
  own = turn_between(arriving, leaving)
  if @degrees.abs() > 180.0 and own.abs() > 90.0 { turning_as(@degrees, own) } else { own }
}

// `degrees` is the turn between the arms' headings. Returns none if they never part.
fn parting_of(fork: Fork, degrees: F64) -> Parting? {
  // These part at once. They may still cross later, if this is a notch whose tip is a little round.
  if degrees.abs() <= 90.0 { return Parting { away: fork.tolerance, degrees } }

  limit = fork.shorter_length() + fork.depth.greatest()
  var away = fork.tolerance
  while fork.gap_at(away) < fork.tolerance {
    if away >= limit { return none }
    away *= 2.0
  }

  Parting { away, degrees: fork.turn_at(away) }
}

// Follows two arms on from where they first part, until they're too far apart to be a notch's.
fn last_crossing(fork: Fork, start: F64) -> Crossing? {
  if fork.before.track.is_straight() and fork.after.track.is_straight() { return none }

  // The two ends of one leg meet halfway along it.
  limit = fork.shorter_length() / (if fork.is_loop { 2.0 } else { 1.0 })
  (most, at_start) = (widest_crossing * fork.depth.greatest(), fork.turn_at(start))
  var last: Crossing? = none, away = start, widest = fork.gap_at(start)
  while away < limit and widest <= most {
    next = min(2.0 * away, limit)
    (gap, degrees) = (fork.gap_at(next), fork.turn_at(next))
    if gap >= fork.tolerance and degrees * (last?.beyond else at_start) < 0.0 {
      found = last_before(away, next, at => fork.turn_at(at) * degrees > 0.0)

      // The turn also changes sides if the arms open out flat, or one curls back.
      is_flat = fork.turn_at(found).abs() <= 90.0
      if is_flat or fork.gap_at(found) > widest { break }
      last = Crossing { away: found, width: widest, beyond: degrees }
    }

    away = next
    widest = max(widest, gap)
  }

  last
}

// Returns the same change of direction, going round the way that another turn does.
fn turning_as(other: F64, degrees: F64) -> F64 {
  if other * degrees >= 0.0 {
    degrees
  } else if degrees > 0.0 {
    degrees - 360.0
  } else {
    degrees + 360.0
  }
}
