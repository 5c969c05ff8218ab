// Finds where marks land, which is on the nearest point of the path.
import ./options { Options }
import ./outline { Outline }
import ./plane { Point }
import ./split { split }
import ./trail { Trail }

// A mark that's far from a curve magnifies the error in flattening it. So it lands on a copy of the
// path that's this many times finer, and goes from there to the trail.
const fineness = 100.0

// Distances that differ by less than this many tolerances are a tie, since even an arc isn't exact.
const tie = 0.1

// A mark can be anywhere that's finite, so offsets to it are scaled by this, and can't overflow.
const shrink = 0.25

// A point to land on a trail. Places whose distances from it differ by `slack` are equally near.
type Search { trail: read Trail, mark: Point, slack: F64, tick: F64 }

// Returns the distance along the trail at which each point lands. The trail is the path's own.
pub fn land(points: [Point], path: Outline, trail: Trail, options: Options) -> List<F64> {
  if points.is_empty() { return [] }

  (tolerance, tick) = (options.tolerance, options.tick())
  fine = split(path, options.corner_angle, tolerance / fineness) else panic("the path isn't empty")
  points.map(mark => {
    on_path = fine.point(Search { trail: fine, mark, slack: tie * tolerance, tick }.nearest())
    Search { trail, mark: on_path, slack: tolerance, tick }.nearest()
  })
}

fn Search.nearest(self) -> F64 {
  lines = @lines_in_reach()
  closest = lines.map(line => @projection(line)).min_by(along => @remoteness_at(along))
    else panic("the nearest line is in reach")

  // Details that are too small to follow can hide a foot.
  limit = @remoteness_at(closest) + @slack
  lines.filter_map(line => @foot(line)).first_where(along => @remoteness_at(along) <= limit)
    else closest
}

// Lists the waypoints at which a line begins that may be among the nearest. They're judged in
// blocks, since no point of a block is nearer than its first by more than its length.
fn Search.lines_in_reach(self) -> List<Size> {
  waypoints = @trail.waypoints
  count = waypoints.size - 1
  size = count.isqrt()
  firsts = List.filled_by(count.ceil_div(size), block => @remoteness(waypoints[block * size].point))
  limit = (firsts.min() else panic("there's a line")) + @slack

  var lines = List<Size>()
  for block, first in firsts {
    (from, to) = (block * size, min((block + 1) * size, count))
    if first - (waypoints[to].along - waypoints[from].along) > limit { continue }
    for line in from..to { lines.push(line) }
  }

  lines
}

// Returns the nearest place on one straight line of the trail.
fn Search.projection(self, line: Size) -> F64 {
  (start, end) = (@trail.waypoints[line], @trail.waypoints[line + 1])
  ahead = @lead(start.point, end.point - start.point) / shrink
  min(start.along + max(ahead, 0.0), end.along)
}

// Returns the place on a line at which the true path stops getting nearer, if there is one. Its end
// is left to the next line, if any.
fn Search.foot(self, line: Size) -> F64? {
  (start, end) = (@trail.waypoints[line], @trail.waypoints[line + 1])
  (leaving, arriving) = (@lead(start.point, start.leaving), @lead(end.point, end.arriving))
  rounding = @tick * shrink
  if leaving <= rounding {
    is_tip = line == 0 and not @trail.is_closed
    return if is_tip or @lead(start.point, start.arriving) >= -rounding {
      start.along
    } else {
      none
    }
  }

  if arriving < -rounding {
    return min(
      start.along + (end.along - start.along) * (leaving / (leaving - arriving)),
      end.along,
    )
  }

  if end.along == @trail.length() and not @trail.is_closed { end.along } else { none }
}

fn Search.offset(self, p: Point) -> Point { @mark * shrink - p * shrink }

// This is positive if going on from a point in some direction brings the mark nearer.
fn Search.lead(self, p: Point, heading: Point) -> F64 {
  @offset(p).dot(heading.normalize_or_zero())
}

fn Search.remoteness_at(self, along: F64) -> F64 { @remoteness(@trail.point(along)) }

// Returns how much further from the mark a point is than the trail's start. Subtracting the two
// distances would lose that to rounding, if the mark is far enough away.
fn Search.remoteness(self, p: Point) -> F64 {
  start = @trail.waypoints[0].point
  if p == start { return 0 }

  (a, b) = (@offset(p), @offset(start))
  (start - p).dot((a + b) / (a.x.hypot(a.y) + b.x.hypot(b.y)))
}
