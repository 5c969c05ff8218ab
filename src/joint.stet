// Works out what happens where stretches end: at the corners, and at the tips of an open path.
import ./options { Options }
import ./plane { Point, direction, distance, turn_between }
import ./track { Section, Track, miter }

// How one end of a stretch is finished. Its motifs and connectors stay `clear` of the joint by some
// distance, which is left plain, and its last piece is drawn to `edge`.
pub data End { clear: F64 = 0, edge: Section }

// `before` is the end of the stretch that arrives, and `after` the start of the one that leaves.
pub data Joint { before: End, after: End }

// A track as it's seen from one of its ends.
type Arm { track: read Track, is_arriving: Bool }

// Returns the joint at the start of each track, and if the path is open, one more at its end.
pub fn joints_of(tracks: [Track], is_closed: Bool, depth: F64, options: Options) -> List<Joint> {
  count = tracks.size
  List.filled_by(if is_closed { count } else { count + 1 }, i => {
    before = Arm { track: tracks[(i + count - 1) % count], is_arriving: true }
    after = Arm { track: tracks[i % count], is_arriving: false }
    if i == count { return square_joint(before) }
    if after.track.is_ring or (i == 0 and not is_closed) { return square_joint(after) }
    mitered_joint(before, after, depth, options)
  })
}

fn Arm.along(self, away: F64) -> F64 {
  if @is_arriving { @track.length() - away } else { away }
}

fn Arm.section(self, away: F64) -> Section { @track.section(@along(away)) }

fn Arm.point(self, away: F64) -> Point { @section(away).center }

fn Arm.heading(self) -> Point { @track.heading(@along(0)) }

fn square_joint(arm: Arm) -> Joint {
  end = End { edge: arm.section(0) }
  Joint { before: end, after: end }
}

fn mitered_joint(before: Arm, after: Arm, depth: F64, options: Options) -> Joint {
  edge = miter(after.point(0), before.heading(), after.heading())
  end = End { clear: clearance(before, after, depth, options), edge }
  Joint { before: end, after: end }
}

// Returns how far from a corner two bands stop overlapping. For straight arms, that's
// depth * tan(turn / 2). But at a cusp that's infinite, though the curves soon part, so this
// searches for where the arms are as far apart as straight ones would be there.
fn clearance(before: Arm, after: Arm, depth: F64, options: Options) -> F64 {
  half_turn = turn_between(before.heading(), after.heading()).abs() / 2.0
  gap = 2.0 * depth * direction(half_turn).y

  // Once it's past the end of the shorter arm, the longer one has nothing to overlap.
  limit = min(before.track.length(), after.track.length()) + depth

  var low = 0.0, high = options.tolerance
  while high < limit and not are_apart(before, after, high, gap) {
    low = high
    high = min(2.0 * high, limit)
  }

  // An F64 has 53 bits to find.
  for _ in 0..53 {
    middle = (low + high) / 2.0
    if are_apart(before, after, middle, gap) { high = middle } else { low = middle }
  }

  low
}

fn are_apart(before: Arm, after: Arm, away: F64, gap: F64) -> Bool {
  distance(before.point(away), after.point(away)) >= gap
}
