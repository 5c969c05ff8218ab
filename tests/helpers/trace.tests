// Measures distances along a part of the path, without the library's help.
import ornament { Point }
import ./geometry { is_near, length_of }

// A ring's distances wrap around, and any other trace goes straight on beyond its ends.
pub data Trace { points: List<Point>, is_ring: Bool }

pub fn Trace.length(self) -> F64 { length_of(@points) }

pub fn Trace.point(self, along: F64) -> Point {
  var left = if @is_ring { along.floor_mod(@length()) } else { along }, at = 0
  loop {
    step = (@points[at + 1] - @points[at]).length()
    if left <= step or at == @points.size - 2 {
      return @points[at].mix(@points[at + 1], left / step)
    }

    left -= step
    at += 1
  }
}

pub fn Trace.chord(self, from: F64, to: F64) -> F64 { (@point(to) - @point(from)).length() }

// Returns how far along a point lies, which has to be on the trace. If the trace passes through it
// more than once, that's the distance which is closest to `near`.
pub fn Trace.locate(self, p: Point, near: F64) -> F64 {
  var found = @distances_to(p)
  if @is_ring {
    lap = @length()
    found = found.map(at => at + lap * ((near - at) / lap).round())
  }

  found.min_by(at => (at - near).abs()) else panic("{p} is off the path")
}

pub fn Trace.passes_through(self, p: Point) -> Bool { not @distances_to(p).is_empty() }

fn Trace.distances_to(self, p: Point) -> List<F64> {
  var found = List<F64>(), along = 0.0
  for i in 1..@points.size {
    (from, to) = (@points[i - 1], @points[i])
    heading = (to - from).normalize_or_zero()
    var ahead = (p - from).dot(heading)
    if @is_ring or i > 1 { ahead = max(ahead, 0.0) }
    if @is_ring or i < @points.size - 1 { ahead = min(ahead, (to - from).length()) }
    if is_near(p, from + heading * ahead) { found.push(along + ahead) }
    along += (to - from).length()
  }

  found
}
