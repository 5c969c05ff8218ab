// Finishes the ends of legs, by choosing the caps at tips and openings, and the pieces at corners.
import ./arm { Arm, Fork }
import ./border { Problem }
import ./clearance { clearance }
import ./draw { Slot, place, placed_section }
import ./fitting { Fitting }
import ./leg { Leg, Stop }
import ./options { Options }
import ./pattern { Corner, Depth, Pattern, Tile }
import ./plane { Placement, angle_of, angle_slack, direction, distance, point, turn_between }
import ./track { Section, miter_of_turn }
import ./turn { Turn, turn_of }

// How one end of a stretch is finished, by distance from the joint. A rigid piece there has
// `covered` the first part. Motifs and connectors stay `clear` of at least that, and anything in
// between is plain. The stretch's last piece is drawn to `edge`. At a miter or a ramp, that edge
// `is_askew`, so the last piece has to be plain, even if there's no length for it.
//
// Where two stretches meet, the one that leaves has the `fitting` and the `problem`.
pub data End {
  covered: F64 = 0,
  clear: F64 = 0,
  edge: Section,
  is_askew: Bool = false,
  fitting: Fitting? = none,
  problem: Problem? = none,
}

pub data Ends { start: End, end: End }

// `before` is the end of the stretch that arrives, and `after` the start of the one that leaves.
type Joint { before: End, after: End }

// All that the joints depend on.
pub data Joinery {
  legs: [Leg],
  is_closed: Bool,
  pattern: read Pattern,
  depth: Depth,
  options: Options,
}

// A way to put a piece on a corner. `mismatch` is how many degrees their turns differ by.
type CornerUse { corner: read Corner, placement: Placement, mismatch: F64 }

// This gives a slope of under 20 degrees.
const ramp_per_miss = 3.0

// Returns the length that the plain piece at a miter or a ramp has to come square in.
pub fn End.slant_room(self) -> F64 {
  if @is_askew { @clear - @covered } else { 0.0 }
}

// Returns the two ends of each leg.
//
// Each joint first chooses as if it had its stretches to itself, and then again with the room that
// its neighbors' first choices leave. It never takes more the second time, so no two overlap.
pub fn Joinery.ends(self) -> List<Ends> {
  wishes = @ends_given(List.filled(@legs.size, (0.0, 0.0)))
  @ends_given(wishes.map(ends => (ends.start.covered, ends.end.covered)))
}

// `taken` says how much of each leg is wanted by its start, and by its end.
fn Joinery.ends_given(self, taken: [(F64, F64)]) -> List<Ends> {
  at_start = List.filled_by(@legs.size, i => @allowance(i, taken[i].1))
  at_end = List.filled_by(@legs.size, i => @allowance(i, taken[i].0))
  var ends = List.filled_by(@legs.size, i => {
    Leg { track, start, end, .. } = @legs[i]
    (leaving, arriving) = (Arm { track, is_arriving: false }, Arm { track, is_arriving: true })
    Ends {
      start: capped_end(leaving, cap_at(start, @pattern.start_cap), at_start[i]),
      end: capped_end(arriving, cap_at(end, @pattern.end_cap), at_end[i]),
    }
  })

  // With every other piece reversed, even lopsided ones mirror each other across a side.
  var is_odd = not @is_closed
  for i, leg in @legs {
    if leg.start is not :corner { continue }
    previous = (i + @legs.size - 1) % @legs.size
    fork = Fork(@legs, i, @depth, @options.tolerance)
    joint = @corner_joint(fork, (at_end[previous], at_start[i]), @options.is_symmetric and is_odd)
    ends[previous].end = joint.before
    ends[i].start = joint.after
    is_odd = not is_odd
  }

  ends
}

// Returns how much of a leg a piece may cover, if the other end has `taken` some. However much that
// is, each is entitled to half. The extra tick is for rounding.
fn Joinery.allowance(self, leg: Size, taken: F64) -> F64 {
  length = @legs[leg].track.length()
  max(length - taken, length / 2.0) + @options.tick()
}

fn cap_at(stop: Stop, for_tip: Tile?) -> Tile? {
  match stop {
    :tip => for_tip
    :opening(cap) => cap
    :join | :corner | :medallion => none
  }
}

// `allowed` is how much of each arm a piece may cover.
fn Joinery.corner_joint(self, fork: Fork, allowed: (F64, F64), is_reversed: Bool) -> Joint {
  Fork { before, after, .. } = fork
  turn = turn_of(fork)
  mitered = mitered_joint(fork, turn)
  if @pattern.corners.is_empty() { return mitered }

  suitable = @pattern.corners.flat_map(corner => suitable_uses(corner, fork, turn))
  if suitable.is_empty() { return mitered.reported(:no_corner_for_turn) }

  roomy = suitable.filter(use => {
    before.cover(use.corner.reach) <= allowed.0 and after.cover(use.corner.reach) <= allowed.1
  })

  best = roomy.min_by(use => use.rank()) else return mitered.reported(:no_room_for_corner)

  placement = if is_reversed { best.reversed_placement() } else { best.placement }
  arrival = @end_at(best, before, mitered.before)
  departure = @end_at(best, after, mitered.after)
  Corner { name, outlines, .. } = best.corner
  fitting = Fitting(name, :corner, outlines, placement, arrival.covered, departure.covered)
  Joint { before: arrival, after: End { ..departure, fitting } }
}

fn Joint.reported(self, problem: Problem) -> Joint {
  Joint { before: @before, after: End { ..@after, problem } }
}

fn Joinery.end_at(self, use: CornerUse, arm: Arm, mitered: End) -> End {
  reach = use.corner.reach
  covered = arm.cover(reach)
  section = arm.section(covered)

  // Any piece may be too small to keep the two sides apart.
  clear = max(covered, mitered.clear)

  // A piece for any turn has no edges to meet.
  drawn = use.corner.turn else return End { covered, clear, edge: section }

  heading = direction(if arm.is_arriving { 0.0 } else { drawn })
  center = heading * (if arm.is_arriving { -reach } else { reach })
  across = heading.perpendicular() * (if use.placement.is_flipped { -1.0 } else { 1.0 })
  edge = placed_section(use.placement, center, across)

  // If the piece ends off the path, then a connector that reached for it could be overstretched. So
  // a plain ramp leads back.
  depth = @depth.greatest()
  miss =
    max(distance(edge.at(depth), section.at(depth)), distance(edge.at(-depth), section.at(-depth)))
  ramp = if miss > @options.tolerance { ramp_per_miss * miss } else { 0.0 }
  End { covered, clear: max(clear, covered + ramp), edge, is_askew: ramp > 0.0 }
}

fn capped_end(arm: Arm, wanted: Tile?, allowed: F64) -> End {
  square = End { edge: arm.section(0) }
  cap = wanted else return square
  covered = arm.cover(cap.width)
  has_room = covered <= allowed
  if not has_room { return End { ..square, problem: :no_room_for_cap } }

  (tip, neck) = (arm.along(0), arm.along(covered))
  slot = Slot { from: min(tip, neck), to: max(tip, neck), is_mirrored: not arm.is_arriving }
  placement = place(arm.track, slot, cap.width)
  (before, after) = if arm.is_arriving { (covered, 0.0) } else { (0.0, covered) }
  fitting = Fitting(cap.name, :cap, cap.outlines, placement, before, after)
  End {
    covered,
    clear: covered,
    edge: placed_section(placement, point(0, 0), point(0, 1)),
    fitting,
  }
}

// The turn is measured between the points where the piece's arms would end, so that it allows for
// curved sides. Any mismatch is split evenly between the two.
fn suitable_uses(corner: Corner, fork: Fork, turn: Turn) -> List<CornerUse> {
  from corner

  Fork { before, after, .. } = fork
  origin = after.point(0)
  arriving = origin - before.point(before.cover(corner.reach))
  leaving = after.point(after.cover(corner.reach)) - origin

  drawn = corner.turn else {
    degrees = angle_of(arriving) + turn.between(arriving, leaving) / 2.0
    return [CornerUse { corner, placement: Placement { origin, degrees }, mismatch: 0 }]
  }

  var uses = List<CornerUse>()
  for is_flipped in [false, true] {
    if is_flipped and not corner.may_flip { continue }
    expected = arriving.rotate(direction(if is_flipped { -drawn } else { drawn }))
    mismatch = turn_between(expected, leaving)
    if mismatch.abs() > corner.leeway + angle_slack { continue }
    placement = Placement { origin, degrees: angle_of(arriving) + mismatch / 2.0, is_flipped }
    uses.push(CornerUse { corner, placement, mismatch })
  }

  uses
}

// A piece that was drawn for the turn comes first, then the nearest, and then one that isn't
// flipped.
fn CornerUse.rank(self) -> (Bool, F64, Bool) {
  (@corner.turn is none, (@mismatch.abs() / angle_slack).round(), @placement.is_flipped)
}

// Reflects the piece in the line that bisects it, which swaps its two arms.
fn CornerUse.reversed_placement(self) -> Placement {
  Placement { origin, degrees, is_flipped } = @placement
  drawn = @corner.turn else 0.0
  turn = if is_flipped { -drawn } else { drawn }
  Placement { origin, degrees: degrees + turn - 180.0, is_flipped: not is_flipped }
}

fn mitered_joint(fork: Fork, turn: Turn) -> Joint {
  end = End {
    clear: clearance(fork, turn),
    edge: miter_of_turn(fork.after.point(0), fork.before.heading(), turn.degrees),
    is_askew: fork.depth.greatest() > 0.0,
  }

  Joint { before: end, after: end }
}
