// Stretches as they're seen from their ends, and measured by distance away from there.
import ./leg { Leg }
import ./pattern { Depth }
import ./plane { Point, distance, turn_between }
import ./track { Section, Track }

pub data Arm { track: read Track, is_arriving: Bool }

// The two arms of a corner, and the border that has to go round it. If it `is_loop`, they're the
// two ends of one leg.
pub data Fork { before: Arm, after: Arm, is_loop: Bool, depth: Depth, tolerance: F64 }

// Returns how much of the arm a rigid piece covers if it reaches this far in a straight line.
pub fn Arm.cover(self, reach: F64) -> F64 { @track.length_within(reach, @is_arriving) }

pub fn Arm.along(self, away: F64) -> F64 {
  if @is_arriving { @track.length() - away } else { away }
}

pub fn Arm.section(self, away: F64) -> Section { @track.section(@along(away)) }

pub fn Arm.point(self, away: F64) -> Point { @section(away).center }

pub fn Arm.heading(self) -> Point { @track.heading(@along(0)) }

// Returns the fork at which one of a path's legs starts.
pub fn Fork.new(legs: [Leg], at: Size, depth: Depth, tolerance: F64) -> Fork {
  before = Arm { track: legs[(at + legs.size - 1) % legs.size].track, is_arriving: true }
  after = Arm { track: legs[at].track, is_arriving: false }
  Fork { before, after, is_loop: legs.size == 1, depth, tolerance }
}

pub fn Fork.shorter_length(self) -> F64 { min(@before.track.length(), @after.track.length()) }

// Returns how far apart the arms are, at the same distance along each.
pub fn Fork.gap_at(self, away: F64) -> F64 { distance(@before.point(away), @after.point(away)) }

// Returns the turn between straight lines from the corner to those two points.
pub fn Fork.turn_at(self, away: F64) -> F64 {
  turn_between(@before.point(0) - @before.point(away), @after.point(away) - @after.point(0))
}

// Returns the last distance in a range before something becomes true.
pub fn last_before(from: F64, to: F64, has_happened: fn(F64) -> Bool) -> F64 {
  var (low, high) = (from, to)

  // An F64 has 53 bits to find.
  for _ in 0..53 {
    middle = (low + high) / 2.0
    if has_happened(middle) { high = middle } else { low = middle }
  }

  low
}
