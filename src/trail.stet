// A trail is the whole flattened path, measured by distance from its start. Tracks are cut from it.
import ./plane { Point }

// A point of the flattened path, with the directions that the true path has on either side of it.
pub data Waypoint { point: Point, along: F64, arriving: Point, leaving: Point }

// A closed trail's last waypoint is its first again, and its distances wrap around. `corners` are
// the path's own sharp turns in order, and don't include the tips or any that are marked.
pub data Trail { waypoints: List<Waypoint>, corners: List<F64>, is_closed: Bool, tick: F64 }
  where waypoints.size >= 2

pub fn Trail.length(self) -> F64 { @waypoints[@waypoints.size - 1].along }

pub fn Trail.wrapped(self, along: F64) -> F64 {
  if @is_closed { along.floor_mod(@length()) } else { along }
}

// Within a tick of a waypoint, this is the waypoint itself, so rounding never moves a corner.
pub fn Trail.point(self, along: F64) -> Point {
  within = @wrapped(along)
  next = @count_up_to(within + @tick)
  before = @waypoints[next - 1]
  if within <= before.along + @tick { return before.point }

  after = @waypoints[next]
  before.point.mix(after.point, (within - before.along) / (after.along - before.along))
}

// Lists the points from one distance to another, which may be up to a lap further on.
pub fn Trail.points_between(self, from: F64, to: F64) -> List<Point> {
  // A waypoint that `point` may have taken for an end mustn't be listed twice.
  (first, last) = (@wrapped(from) + 2.0 * @tick, @wrapped(from) + (to - from) - 2.0 * @tick)
  var points: List<Point> = [@point(from)]
  for lap in [0.0, @length()] {
    for i in max(@count_up_to(first - lap), 1)..@count_up_to(last - lap) {
      points.push(@waypoints[i].point)
    }
  }

  points.push(@point(to))
  points
}

// Lists the trail's own corners together with some that are marked, in order.
pub fn Trail.corners_with(self, marked: [F64], tolerance: F64) -> List<F64> {
  var corners = copy @corners
  for near in marked { @add_corner(edit corners, near, tolerance) }
  corners
}

// A new corner goes to a waypoint that's within the tolerance, so that it takes in any kink there.
// Like any other corner or a tip, it stands for the points within twice that.
fn Trail.add_corner(self, edit corners: List<F64>, near: F64, tolerance: F64) {
  next = @count_up_to(near)
  waypoint = @waypoints[next - 1..].first_items(2).min_by(waypoint => (waypoint.along - near).abs())
    else panic("the first waypoint is at zero")
  along = @wrapped(if (waypoint.along - near).abs() < tolerance { waypoint.along } else { near })

  at = corners.partition_point(corner => corner < along)
  (before_first, after_last) = if @is_closed {
    (corners.last().map(last => last - @length()), corners.first().map(first => first + @length()))
  } else {
    (0.0, @length())
  }

  for neighbor in [corners.get(at - 1) else before_first, corners.get(at) else after_last] {
    if neighbor is some(other) and (other - along).abs() < 2.0 * tolerance { return }
  }

  corners.insert(at, along)
}

fn Trail.count_up_to(self, along: F64) -> Size {
  @waypoints.partition_point(waypoint => waypoint.along <= along)
}

// Given where some parts of the trail begin, in order, this returns the last that begins at or
// before a place, and how far beyond its beginning that is. On an open trail, a place before them
// all goes to the first.
pub fn Trail.locate(self, starts: [F64], along: F64) -> (Size, F64) {
  require not starts.is_empty()

  ahead = @wrapped(along - starts[0])
  at = max(starts.partition_point(start => @wrapped(start - starts[0]) <= ahead) - 1, 0)
  (at, ahead - @wrapped(starts[at] - starts[0]))
}
