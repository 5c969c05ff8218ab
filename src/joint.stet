// Works out what happens where stretches end: at the corners, and at the tips of an open path.
import ./border { Piece, Problem }
import ./draw { Slot, place, placed_outlines, placed_section }
import ./options { Options }
import ./pattern { Pattern, Tile }
import ./plane { Point, direction, distance, point, turn_between }
import ./track { Section, Track, miter }

// How one end of a stretch is finished, by distance from the joint. A cap or a corner piece has
// `covered` the first part. Motifs and connectors stay `clear` of at least that, and anything in
// between is plain. The stretch's last piece is drawn to `edge`.
pub data End { covered: F64 = 0, clear: F64 = 0, edge: Section }

// `before` is the end of the stretch that arrives, and `after` the start of the one that leaves. At
// a tip, they're the same.
pub data Joint { before: End, after: End, piece: Piece? = none, problem: Problem? = none }

// All that the joints depend on.
pub data Frame {
  tracks: [Track],
  is_closed: Bool,
  pattern: read Pattern,
  depth: F64,
  options: Options,
}

// A stretch as it's seen from one of its ends. A piece there may cover as much as `room`.
type Arm { track: read Track, stretch: Size, is_arriving: Bool, room: F64 }

// Returns the joint at the start of each track, and if the path is open, one more at its end.
//
// Each joint first chooses as if it had its stretches to itself, and then again with the room that
// its neighbors' first choices leave. It never takes more the second time, so no two overlap.
pub fn Frame.joints(self) -> List<Joint> {
  count = if @is_closed { @tracks.size } else { @tracks.size + 1 }
  wishes = List.filled_by(count, i => @joint(i, 0, 0))
  List.filled_by(count, i => {
    (previous, next) = ((i + count - 1) % count, (i + 1) % count)
    @joint(i, wishes[previous].after.covered, wishes[next].before.covered)
  })
}

fn Frame.joint(self, at: Size, taken_before: F64, taken_after: F64) -> Joint {
  count = @tracks.size
  before = @arm((at + count - 1) % count, true, taken_before)
  after = @arm(at % count, false, taken_after)
  if after.track.is_ring { return square_joint(after) }
  if at == count { return tip_joint(before, @pattern.end_cap) }
  if at == 0 and not @is_closed { return tip_joint(after, @pattern.start_cap) }
  mitered_joint(before, after, @depth, @options)
}

// However much the other end wants, each is entitled to half. The extra tick is for rounding.
fn Frame.arm(self, stretch: Size, is_arriving: Bool, taken: F64) -> Arm {
  length = @tracks[stretch].length()
  room = max(length - taken, length / 2.0) + @options.tick()
  Arm { track: @tracks[stretch], stretch, is_arriving, room }
}

// Returns how much of the arm a rigid piece covers if it reaches this far in a straight line, or
// none if there isn't room for it.
fn Arm.cover(self, reach: F64) -> F64? {
  covered = @track.length_within(reach, @is_arriving)
  if covered <= @room { covered } else { none }
}

fn Arm.along(self, away: F64) -> F64 {
  if @is_arriving { @track.length() - away } else { away }
}

fn Arm.section(self, away: F64) -> Section { @track.section(@along(away)) }

fn Arm.point(self, away: F64) -> Point { @section(away).center }

fn Arm.heading(self) -> Point { @track.heading(@along(0)) }

fn square_joint(arm: Arm) -> Joint {
  end = End { edge: arm.section(0) }
  Joint { before: end, after: end }
}

fn tip_joint(arm: Arm, wanted: Tile?) -> Joint {
  cap = wanted else return square_joint(arm)
  covered = arm.cover(cap.width)
    else return Joint { ..square_joint(arm), problem: :no_room_for_cap }

  (tip, neck) = (arm.along(0), arm.along(covered))
  slot = Slot { from: min(tip, neck), to: max(tip, neck), is_mirrored: not arm.is_arriving }
  placement = place(arm.track, slot, cap.width)
  piece = Piece {
    name: cap.name,
    role: :cap,
    outlines: placed_outlines(placement, cap.outlines),
    placement,
    stretch: arm.stretch,
    from: slot.from,
    to: slot.to,
  }

  end = End { covered, clear: covered, edge: placed_section(placement, point(0, 0), point(0, 1)) }
  Joint { before: end, after: end, piece }
}

fn mitered_joint(before: Arm, after: Arm, depth: F64, options: Options) -> Joint {
  edge = miter(after.point(0), before.heading(), after.heading())
  end = End { clear: clearance(before, after, depth, options), edge }
  Joint { before: end, after: end }
}

// Returns how far from a corner two bands stop overlapping. For straight arms, that's
// depth * tan(turn / 2). But at a cusp that's infinite, though the curves soon part, so this
// searches for where the arms are as far apart as straight ones would be there.
fn clearance(before: Arm, after: Arm, depth: F64, options: Options) -> F64 {
  half_turn = turn_between(before.heading(), after.heading()).abs() / 2.0
  gap = 2.0 * depth * direction(half_turn).y

  // Once it's past the end of the shorter arm, the longer one has nothing to overlap.
  limit = min(before.track.length(), after.track.length()) + depth

  var low = 0.0, high = options.tolerance
  while high < limit and not are_apart(before, after, high, gap) {
    low = high
    high = min(2.0 * high, limit)
  }

  // An F64 has 53 bits to find.
  for _ in 0..53 {
    middle = (low + high) / 2.0
    if are_apart(before, after, middle, gap) { high = middle } else { low = middle }
  }

  low
}

fn are_apart(before: Arm, after: Arm, away: F64, gap: F64) -> Bool {
  distance(before.point(away), after.point(away)) >= gap
}
