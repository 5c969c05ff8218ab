// Works out what happens where stretches end: at corners, tips and the edges of openings.
import ./border { Problem }
import ./draw { Slot, place, placed_section }
import ./fitting { Fitting }
import ./leg { Leg, Stop }
import ./options { Options }
import ./pattern { Corner, Depth, Pattern, Tile }
import ./plane { Placement, Point, angle_of, angle_slack, direction, distance, point, turn_between }
import ./track { Section, Track, miter_of_turn }

// How one end of a stretch is finished, by distance from the joint. A rigid piece there has
// `covered` the first part. Motifs and connectors stay `clear` of at least that, and anything in
// between is plain. The stretch's last piece is drawn to `edge`. At a miter or a ramp, that edge
// `is_askew`, so the last piece has to be plain, even if there's no length for it.
//
// Where two stretches meet, the one that leaves has the `fitting` and the `problem`.
pub data End {
  covered: F64 = 0,
  clear: F64 = 0,
  edge: Section,
  is_askew: Bool = false,
  fitting: Fitting? = none,
  problem: Problem? = none,
}

pub data Ends { start: End, end: End }

// `before` is the end of the stretch that arrives, and `after` the start of the one that leaves.
type Joint { before: End, after: End }

// All that the joints depend on.
pub data Joinery {
  legs: [Leg],
  is_closed: Bool,
  pattern: read Pattern,
  depth: Depth,
  options: Options,
}

// A stretch as it's seen from one of its ends. A piece there may cover as much as `room`.
type Arm { track: read Track, is_arriving: Bool, room: F64 }

// A way to put a piece on a corner. `mismatch` is how many degrees their turns differ by.
type CornerUse { corner: read Corner, placement: Placement, mismatch: F64 }

// How the path turns at a corner. A notch's arms may cross each other before they part for good.
// They then do so at `crossing` from the corner, after being as much as `crossed_by` apart.
type Turn { degrees: F64, crossing: F64 = 0, crossed_by: F64 = 0 }

// This gives a slope of under 20 degrees.
const ramp_per_miss = 3.0

// A flattened cusp turns by a little less than 180 degrees.
const cusp_turn = 170.0

// These are parts of the border's depth. Arms that cross by no more than the first count as
// touching, and those that cross by more than the second make a loop, and not a notch.
const hair = 0.05
const widest_crossing = 0.25

// A turn of up to this many degrees is only rounding. It's below the least `corner_angle`.
const no_turn = 1e-4

// Returns the length that the plain piece at a miter or a ramp has to come square in.
pub fn End.slant_room(self) -> F64 {
  if @is_askew { @clear - @covered } else { 0.0 }
}

// Returns the two ends of each leg.
//
// Each joint first chooses as if it had its stretches to itself, and then again with the room that
// its neighbors' first choices leave. It never takes more the second time, so no two overlap.
pub fn Joinery.ends(self) -> List<Ends> {
  wishes = @ends_given(List.filled(@legs.size, (0.0, 0.0)))
  @ends_given(wishes.map(ends => (ends.start.covered, ends.end.covered)))
}

// `taken` says how much of each leg is wanted by its start, and by its end.
fn Joinery.ends_given(self, taken: [(F64, F64)]) -> List<Ends> {
  leaving = List.filled_by(@legs.size, i => @arm(i, false, taken[i].1))
  arriving = List.filled_by(@legs.size, i => @arm(i, true, taken[i].0))
  var ends = List.filled_by(@legs.size, i => Ends {
    start: capped_end(leaving[i], cap_at(@legs[i].start, @pattern.start_cap)),
    end: capped_end(arriving[i], cap_at(@legs[i].end, @pattern.end_cap)),
  })

  // With every other piece reversed, even lopsided ones mirror each other across a side.
  var is_odd = not @is_closed
  for i, leg in @legs {
    if leg.start is not :corner { continue }
    previous = (i + @legs.size - 1) % @legs.size
    joint = @corner_joint(arriving[previous], leaving[i], @options.is_symmetric and is_odd)
    ends[previous].end = joint.before
    ends[i].start = joint.after
    is_odd = not is_odd
  }

  ends
}

fn cap_at(stop: Stop, for_tip: Tile?) -> Tile? {
  match stop {
    :tip => for_tip
    :opening(cap) => cap
    :join | :corner | :medallion => none
  }
}

fn Joinery.corner_joint(self, before: Arm, after: Arm, is_reversed: Bool) -> Joint {
  turn = @turn(before, after)
  mitered = @mitered_joint(before, after, turn)
  if @pattern.corners.is_empty() { return mitered }

  suitable = @pattern.corners.flat_map(corner => suitable_uses(corner, before, after, turn.degrees))
  if suitable.is_empty() { return mitered.reported(:no_corner_for_turn) }

  roomy =
    suitable.filter(use => before.has_room(use.corner.reach) and after.has_room(use.corner.reach))
  best = roomy.min_by(use => use.rank()) else return mitered.reported(:no_room_for_corner)

  placement = if is_reversed { best.reversed_placement() } else { best.placement }
  arrival = @end_at(best, before, mitered.before)
  departure = @end_at(best, after, mitered.after)
  Corner { name, outlines, .. } = best.corner
  fitting = Fitting(name, :corner, outlines, placement, arrival.covered, departure.covered)
  Joint { before: arrival, after: End { ..departure, fitting } }
}

fn Joint.reported(self, problem: Problem) -> Joint {
  Joint { before: @before, after: End { ..@after, problem } }
}

fn Joinery.end_at(self, use: CornerUse, arm: Arm, mitered: End) -> End {
  reach = use.corner.reach
  covered = arm.cover(reach)
  section = arm.section(covered)

  // Any piece may be too small to keep the two sides apart.
  clear = max(covered, mitered.clear)

  // A piece for any turn has no edges to meet.
  drawn = use.corner.turn else return End { covered, clear, edge: section }

  heading = direction(if arm.is_arriving { 0.0 } else { drawn })
  center = heading * (if arm.is_arriving { -reach } else { reach })
  across = heading.perpendicular() * (if use.placement.is_flipped { -1.0 } else { 1.0 })
  edge = placed_section(use.placement, center, across)

  // If the piece ends off the path, then a connector that reached for it could be overstretched. So
  // a plain ramp leads back.
  depth = @depth.greatest()
  miss =
    max(distance(edge.at(depth), section.at(depth)), distance(edge.at(-depth), section.at(-depth)))
  ramp = if miss > @options.tolerance { ramp_per_miss * miss } else { 0.0 }
  End { covered, clear: max(clear, covered + ramp), edge, is_askew: ramp > 0.0 }
}

// However much the other end wants, each is entitled to half. The extra tick is for rounding.
fn Joinery.arm(self, leg: Size, is_arriving: Bool, taken: F64) -> Arm {
  length = @legs[leg].track.length()
  room = max(length - taken, length / 2.0) + @options.tick()
  Arm { track: @legs[leg].track, is_arriving, room }
}

// Returns how much of the arm a rigid piece covers if it reaches this far in a straight line.
fn Arm.cover(self, reach: F64) -> F64 { @track.length_within(reach, @is_arriving) }

fn Arm.has_room(self, reach: F64) -> Bool { @cover(reach) <= @room }

fn Arm.along(self, away: F64) -> F64 {
  if @is_arriving { @track.length() - away } else { away }
}

fn Arm.section(self, away: F64) -> Section { @track.section(@along(away)) }

fn Arm.point(self, away: F64) -> Point { @section(away).center }

fn Arm.heading(self) -> Point { @track.heading(@along(0)) }

fn capped_end(arm: Arm, wanted: Tile?) -> End {
  square = End { edge: arm.section(0) }
  cap = wanted else return square
  if not arm.has_room(cap.width) { return End { ..square, problem: :no_room_for_cap } }

  covered = arm.cover(cap.width)
  (tip, neck) = (arm.along(0), arm.along(covered))
  slot = Slot { from: min(tip, neck), to: max(tip, neck), is_mirrored: not arm.is_arriving }
  placement = place(arm.track, slot, cap.width)
  (before, after) = if arm.is_arriving { (covered, 0.0) } else { (0.0, covered) }
  fitting = Fitting(cap.name, :cap, cap.outlines, placement, before, after)
  End {
    covered,
    clear: covered,
    edge: placed_section(placement, point(0, 0), point(0, 1)),
    fitting,
  }
}

// The turn is measured between the points where the piece's arms would end, so that it allows for
// curved sides. Any mismatch is split evenly between the two.
fn suitable_uses(corner: Corner, before: Arm, after: Arm, turn: F64) -> List<CornerUse> {
  origin = after.point(0)
  arriving = origin - before.point(before.cover(corner.reach))
  leaving = after.point(after.cover(corner.reach)) - origin

  drawn = corner.turn else {
    // Where a notch's arms have yet to cross, they seem to turn the other way.
    var own = turn_between(arriving, leaving)
    if turn.abs() > 180.0 and own.abs() > 90.0 { own = turning_as(turn, own) }
    degrees = angle_of(arriving) + own / 2.0
    return [CornerUse { corner, placement: Placement { origin, degrees }, mismatch: 0 }]
  }

  var uses = List<CornerUse>()
  for is_flipped in [false, true] {
    if is_flipped and not corner.may_flip { continue }
    expected = arriving.rotate(direction(if is_flipped { -drawn } else { drawn }))
    mismatch = turn_between(expected, leaving)
    if mismatch.abs() > corner.leeway + angle_slack { continue }
    placement = Placement { origin, degrees: angle_of(arriving) + mismatch / 2.0, is_flipped }
    uses.push(CornerUse { corner, placement, mismatch })
  }

  uses
}

// A piece that was drawn for the turn comes first, then the nearest, and then one that isn't
// flipped.
fn CornerUse.rank(self) -> (Bool, F64, Bool) {
  (@corner.turn is none, (@mismatch.abs() / angle_slack).round(), @placement.is_flipped)
}

// Reflects the piece in the line that bisects it, which swaps its two arms.
fn CornerUse.reversed_placement(self) -> Placement {
  Placement { origin, degrees, is_flipped } = @placement
  drawn = @corner.turn else 0.0
  turn = if is_flipped { -drawn } else { drawn }
  Placement { origin, degrees: degrees + turn - 180.0, is_flipped: not is_flipped }
}

fn Joinery.mitered_joint(self, before: Arm, after: Arm, turn: Turn) -> Joint {
  end = End {
    clear: @clearance(before, after, turn),
    edge: miter_of_turn(after.point(0), before.heading(), turn.degrees),
    is_askew: @depth.greatest() > 0.0,
  }

  Joint { before: end, after: end }
}

// At a cusp, flattening, rounding or a shaky hand may have swapped the two headings, so the inside
// is found where the arms part. The turn can then be over 180 degrees.
fn Joinery.turn(self, before: Arm, after: Arm) -> Turn {
  degrees = turn_between(before.heading(), after.heading())
  if degrees.abs() <= 90.0 {
    // A notch whose tip is a little round may only make part of its turn at the corner itself.
    parting = @parting(before, after, @options.tolerance)
    if parting.crossing == 0 { return Turn { degrees } }
    return Turn { ..parting, degrees: turning_as(parting.degrees, degrees) }
  }

  limit = min(before.track.length(), after.track.length()) + @depth.greatest()
  var away = @options.tolerance
  while away < limit and gap_at(before, after, away) < @options.tolerance { away *= 2.0 }

  // Arms that lie on each other only overlap as far as the border's shallower side reaches.
  if gap_at(before, after, away) < @options.tolerance {
    return Turn { degrees: turning_as(-(@depth.low + @depth.high), degrees) }
  }

  parting = @parting(before, after, away)
  Turn { ..parting, degrees: turning_as(parting.degrees, degrees) }
}

// Follows two arms on from where they first part, until they're too far apart to be a notch's.
// The turn is the one that they make after their last crossing.
fn Joinery.parting(self, before: Arm, after: Arm, start: F64) -> Turn {
  var turn = Turn { degrees: turn_at(before, after, start) }
  if before.track.is_straight() and after.track.is_straight() { return turn }

  // The two ends of one stretch meet halfway along it.
  limit =
    min(before.track.length(), after.track.length()) / (if @legs.size == 1 { 2.0 } else { 1.0 })
  most = widest_crossing * @depth.greatest()
  var away = start, widest = gap_at(before, after, away)
  while away < limit and widest <= most {
    next = min(2.0 * away, limit)
    (gap, degrees) = (gap_at(before, after, next), turn_at(before, after, next))
    if gap >= @options.tolerance and degrees * turn.degrees < 0.0 {
      crossing = last_before(away, next, at => turn_at(before, after, at) * degrees > 0.0)

      // The turn also changes sides if the arms open out flat, or one curls back.
      is_flat = turn_at(before, after, crossing).abs() <= 90.0
      if is_flat or gap_at(before, after, crossing) > widest { break }
      turn = Turn { degrees, crossing, crossed_by: widest }
    }

    away = next
    widest = max(widest, gap)
  }

  turn
}

// Returns the same change of direction, going round the way that another turn does.
fn turning_as(other: F64, degrees: F64) -> F64 {
  if other * degrees >= 0.0 {
    degrees
  } else if degrees > 0.0 {
    degrees - 360.0
  } else {
    degrees + 360.0
  }
}

fn turn_at(before: Arm, after: Arm, away: F64) -> F64 {
  turn_between(before.point(0) - before.point(away), after.point(away) - after.point(0))
}

fn gap_at(before: Arm, after: Arm, away: F64) -> F64 {
  distance(before.point(away), after.point(away))
}

// Returns how far the sides keep back from the corner at which a leg starts, whatever piece it has,
// and the border's depth inside that turn.
pub fn Joinery.room_at(self, leg: Size) -> (F64, F64) {
  (before, after) = (@arm((leg + @legs.size - 1) % @legs.size, true, 0), @arm(leg, false, 0))
  turn = @turn(before, after)
  (@clearance(before, after, turn), @inside(before, after, turn.degrees).abs())
}

// Returns how far the border reaches on the inside of a corner. A marked corner may have no turn of
// its own, and then the inside is that of the curve which it's on.
fn Joinery.inside(self, before: Arm, after: Arm, turn: F64) -> F64 {
  away = @options.tolerance
  bend = if turn.abs() > no_turn {
    turn
  } else {
    turn_between(before.section(away).across, after.section(away).across)
  }

  if bend > 0.0 { @depth.high } else { @depth.low }
}

// Returns how far from a corner two bands stop overlapping on the inside of its turn. For straight
// arms, that's depth * tan(turn / 2). But curves may close in or draw apart, so this searches.
fn Joinery.clearance(self, before: Arm, after: Arm, turn: Turn) -> F64 {
  Turn { degrees, crossing, crossed_by } = turn
  inside = @inside(before, after, degrees)

  // Arms that cross overlap until they've done so, even if the border then faces away.
  if inside == 0 and crossed_by <= hair * @depth.greatest() { return 0 }

  // At a cusp the arms may lie on each other, so they also have to part as far as straight ones
  // would.
  gap = if degrees.abs() > cusp_turn { 2.0 * inside * direction(degrees / 2.0).y } else { 0.0 }

  // Once it's past the end of the shorter arm, the longer one has nothing to overlap.
  limit = min(before.track.length(), after.track.length()) + inside.abs()

  var low = crossing, high = crossing + @options.tolerance
  while high < limit and not are_apart(before.section(high), after.section(high), gap, inside) {
    low = high
    high = min(2.0 * high, limit)
  }

  last_before(low, high, at => are_apart(before.section(at), after.section(at), gap, inside))
}

// Returns the last distance in a range before something becomes true.
fn last_before(from: F64, to: F64, has_happened: fn(F64) -> Bool) -> F64 {
  var (low, high) = (from, to)

  // An F64 has 53 bits to find.
  for _ in 0..53 {
    middle = (low + high) / 2.0
    if has_happened(middle) { high = middle } else { low = middle }
  }

  low
}

// Says whether two arms are at least `gap` apart, and their edges at `inside` have passed each
// other.
fn are_apart(before: Section, after: Section, gap: F64, inside: F64) -> Bool {
  between = after.center - before.center
  between.length() >= gap and between.dot(after.at(inside) - before.at(inside)) >= 0.0
}
