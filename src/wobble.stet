// Tells the shape of a traced path from its wobble.
//
// A large edge's directions can be trusted, but a small one may point anywhere. So beside a small
// edge, a turn is judged by where the path goes from there.
import ./outline { Edge }
import ./plane { Point, distance, distance_from_origin, is_turn_of }
import ./vertex { Verdict, cusp_radius }

// A part of the path is straight if it keeps within this many tolerances of the line between its
// ends. Those wobble too, so the wobble has to be well under half of this.
const straightness = 0.5

// Wobble can hardly tilt a line that's this many tolerances long, so no flank is followed further.
const long_flank = 12

// Over this many tolerances each way, a bend whose radius is three turns by just under 25 degrees.
const close_up = 1.2

// Small edges only get a dot every this many tolerances, so a flank has few, however dense it is.
const dot_spacing = 0.5

// A scribble could go on for any number of dots without getting anywhere.
const max_dots = 4 * long_flank

// It takes this many swerves to make a zigzag. One is only where a bend leads into the next.
const zigzag = 2

// A point that's fewer tolerances than this out of line doesn't swerve. It may only be rounding.
const least_bulge = 0.01

// An end of an edge. If the edge is large, this has the direction in which it arrives or leaves.
type Dot { point: Point, arriving: Point?, leaving: Point? }

// A path's joints, thinned out. Each dot also stands for the joints just after it.
type Sketch { dots: List<Dot>, is_closed: Bool, tolerance: F64 }

// The path just before or after a joint. From the joint's dot, `step` leads backward or forward.
type Flank { sketch: read Sketch, joint: Point, dot: Size, step: Int }

// Says whether an edge is so short and so flat that it could be wobble.
pub fn is_small(edge: Edge, tolerance: F64) -> Bool {
  (from, to) = (edge.from, edge.segment.end())
  if distance(from, to) >= F64(long_flank) * tolerance { return false }
  :curve(a, b, _) = edge.segment else return true
  are_within(tolerance, [a, b], from, to)
}

// Judges the joint at the start of each edge. A tip, or a joint between two large edges, is left to
// its directions.
pub fn judge_joints(
  edges: [Edge],
  is_closed: Bool,
  corner_angle: F64,
  tolerance: F64,
) -> List<Verdict> {
  are_small = edges.map(edge => is_small(edge, tolerance))
  if not are_small.has(true) { return List.filled(edges.size, Verdict.by_directions) }

  var sketch = Sketch { dots: [], is_closed, tolerance }, dots = List<Size>()
  for i, edge in edges {
    directions = if are_small[i] { none } else { edge.directions(tolerance) }
    sketch.add(Dot { point: edge.from, arriving: none, leaving: directions?.0 })
    dots.push(sketch.dots.size - 1)
    sketch.add(Dot { point: edge.segment.end(), arriving: directions?.1, leaving: none })
  }

  List.filled_by(edges.size, i => {
    previous = (i + edges.size - 1) % edges.size
    is_beside_small = are_small[i] or are_small[previous]
    if not is_beside_small or i == 0 and not is_closed { return Verdict.by_directions }

    before = Flank { sketch, joint: edges[i].from, dot: dots[i], step: -1 }
    after = Flank { ..before, step: 1 }
    could_be_corner = turns_at_a_glance(before, after, corner_angle)
      and not is_smooth(edges[previous], edges[i], corner_angle, tolerance)
    if could_be_corner { judge(before, after, corner_angle) } else { :no_corner }
  })
}

// The ends of a large edge always get dots of their own.
fn Sketch.add(edit self, dot: Dot) {
  is_crowded = @dots.last() is some(last)
    and last.arriving is none
    and last.leaving is none
    and dot.leaving is none
    and distance(last.point, dot.point) < dot_spacing * @tolerance
  if not is_crowded { @dots.push(dot) }
}

// Most joints are nowhere near a corner, which a glance is enough to show.
fn turns_at_a_glance(before: Flank, after: Flank, corner_angle: F64) -> Bool {
  glance = 2.0 * before.sketch.tolerance
  is_turn_of(corner_angle / 2.0, before.chord(glance), after.chord(glance))
}

// A small curve that bends gently says for itself that it has no corner. But an edge that's shorter
// than the tolerance has no direction to compare with.
fn is_smooth(before: Edge, after: Edge, corner_angle: F64, tolerance: F64) -> Bool {
  is_gentle = [(before, 1.0), (after, 0.0)].any(((edge, t)) => {
    edge.segment is :curve(_, _, _) and not edge.may_bend_within(cusp_radius * tolerance, t)
  })

  (arriving, leaving) = (before.directions(tolerance).1, after.directions(tolerance).0)
  is_gentle
    and min(arriving.length(), leaving.length()) >= tolerance
    and not is_turn_of(corner_angle, arriving, leaving)
}

// A corner turns by the angle between its two straight flanks, which wobble doesn't. It also does
// so close up, which a bend doesn't.
fn judge(before: Flank, after: Flank, corner_angle: F64) -> Verdict {
  // A speck between two large edges is ignored, and their own turn is exact.
  if before.large_edge() is some(arriving) and after.large_edge() is some(leaving) {
    return if is_turn_of(corner_angle, arriving, leaving) { :corner } else { :no_corner }
  }

  // The last third of a flank isn't used, since its end may be just round the next corner.
  tolerance = before.sketch.tolerance
  (behind, ahead) = (before.straight_part(), after.straight_part())
  (back, forth) = (reach_of(behind, tolerance) / 3.0, reach_of(ahead, tolerance) / 3.0)
  if min(back, forth) == 0.0
      or not is_turn_of(corner_angle, before.chord(2.0 * back), after.chord(2.0 * forth)) {
    return :no_corner
  }

  // Wobble doesn't allow as close a look. But over a third of its straight flanks, a tight bend
  // still turns by less than a corner does.
  is_rough = swerves_along(behind.reversed() + ahead[1..], tolerance).has(1)
  near = if is_rough { min(back, forth) } else { close_up * tolerance }
  if not is_turn_of(corner_angle, before.chord(near), after.chord(near)) { return :no_corner }
  if is_rough { :rough_corner } else { :corner }
}

// Lists the offsets from the joint to itself, and then to each point that the flank runs straight
// to.
fn Flank.straight_part(self) -> List<Point> {
  tolerance = @sketch.tolerance
  var passed: List<Point> = [Point.zero()]
  @follow(offset => {
    if not are_within(straightness * tolerance, passed, Point.zero(), offset) { return false }
    passed.push(offset)
    offset.length() < F64(long_flank) * tolerance
  })

  passed
}

fn reach_of(offsets: [Point], tolerance: F64) -> F64 {
  min(offsets[offsets.size - 1].length(), F64(long_flank) * tolerance)
}

// Returns the path's direction between the joint and where the flank first gets a distance away, or
// else ends.
fn Flank.chord(self, radius: F64) -> Point {
  var reached = Point.zero()
  @follow(offset => {
    (near, far) = (reached.length(), offset.length())
    reached = if far > radius {
      reached.mix(offset, (radius - near) / (far - near))
    } else {
      offset
    }

    far <= radius
  })

  reached * F64(@step)
}

// Gives `goes_on` the offset from the joint to each dot beyond its own, until it returns false. A
// large edge is taken to go straight on.
fn Flank.follow(self, goes_on: fn(Point) -> Bool) {
  for steps in 0..max_dots {
    dot = @dot_after(steps) else return
    offset = dot.point - @joint
    if steps > 0 and not goes_on(offset) { return }

    heading = @heading_from(dot) else continue
    _ = goes_on(
      offset + heading.normalize_or_zero() * (F64(@step * long_flank) * @sketch.tolerance)
    )
    return
  }
}

// Returns the direction of a large edge that this flank reaches within the tolerance.
fn Flank.large_edge(self) -> Point? {
  for steps in 0..max_dots {
    dot = try @dot_after(steps)
    if distance(@joint, dot.point) >= @sketch.tolerance { break }
    if @heading_from(dot) is some(heading) { return heading }
  }

  none
}

fn Flank.dot_after(self, steps: Int) -> read Dot? {
  at = @dot + @step * steps
  @sketch.dots.get(if @sketch.is_closed { at.floor_mod(@sketch.dots.size) } else { at })
}

fn Flank.heading_from(self, dot: Dot) -> Point? {
  if @step > 0 { dot.leaving } else { dot.arriving }
}

// Lists which of a path's points to keep, so that each straight part that zigzags is one line. The
// points are at least the tolerance apart, and so are those that are kept.
pub fn steady_points(points: [Point], tolerance: F64, may_drop: fn(Size) -> Bool) -> List<Size> {
  (swerves, last) = (swerves_along(points, tolerance), points.size - 1)
  var kept: List<Size> = [0], from = 0
  while from < last {
    limit = min(from + long_flank, last)
    var to = from + 1
    while to < limit
        and swerves[limit] - swerves[from] >= zigzag
        and may_drop(to)
        and is_one_line(points[from..=to + 1], tolerance) {
      to += 1
    }

    from = if swerves[to - 1] - swerves[from] >= zigzag { to } else { from + 1 }
    kept.push(from)
  }

  kept
}

fn is_one_line(points: [Point], tolerance: F64) -> Bool {
  (from, to) = (points[0], points[points.size - 1])
  tolerance <= distance(from, to) <= F64(long_flank) * tolerance
    and are_within(straightness * tolerance, points, from, to)
}

// Counts how often a path has gone from turning one way to turning the other, up to each point.
fn swerves_along(points: [Point], tolerance: F64) -> List<Int> {
  var count = 0, last_bulge = 0.0
  List.filled_by(points.size, i => {
    (before, after) = (points[max(i - 1, 0)], points[min(i + 1, points.size - 1)])
    bulge = (after - before).normalize_or_zero().cross(points[i] - before)
    if bulge.abs() > least_bulge * tolerance {
      if bulge * last_bulge < 0.0 { count += 1 }
      last_bulge = bulge
    }

    count
  })
}

// Says whether some points are all within a margin of the line from one point to another.
fn are_within(margin: F64, points: [Point], from: Point, to: Point) -> Bool {
  points.all(p => distance_from_origin(from - p, to - p) <= margin)
}
