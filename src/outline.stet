// Outlines of lines and curves. The path to decorate, the artwork and the results are all outlines.
import ./plane { Point, direction, distance, point }

// A curve is a cubic Bézier, given by its two control points and then its end.
pub type Segment = line(Point) | curve(Point, Point, Point)

// A closed outline returns to its start by a straight line, if it isn't there already.
pub data Outline { start: Point, segments: List<Segment> = [], is_closed: Bool = false }

internal data Edge { from: Point, segment: Segment }

// A curve that stands for this much of a circle is off by under 5 millionths of the radius.
const degrees_per_curve = 45.0

pub fn Outline.at(x: F64, y: F64) -> Outline { Outline { start: point(x, y) } }

pub fn Outline.line_to(take self, x: F64, y: F64) -> Outline { @followed_by(:line(point(x, y))) }

// Adds a cubic Bézier curve. The arguments are in the order of SVG's C command.
pub fn Outline.curve_to(take self, x1: F64, y1: F64, x2: F64, y2: F64, x: F64, y: F64) -> Outline {
  @followed_by(:curve(point(x1, y1), point(x2, y2), point(x, y)))
}

// Adds an arc about the center (x, y). A positive angle turns from the x axis toward the y axis.
pub fn Outline.arc_about(take self, x: F64, y: F64, degrees: F64) -> Outline {
  require degrees.abs() <= 360.0

  center = point(x, y)
  radius = @end() - center
  count = (degrees.abs() / degrees_per_curve).ceil().to_int() else panic("the angle is finite")

  var outline = self
  for i in 0..count {
    step = degrees / F64(count)
    handle = (step.to_radians() / 4.0).tan() * 4.0 / 3.0
    from = radius.rotate(direction(step * F64(i)))
    to = radius.rotate(direction(step * F64(i + 1)))
    leaving = center + from + from.perpendicular() * handle
    arriving = center + to - to.perpendicular() * handle
    outline.segments.push(:curve(leaving, arriving, center + to))
  }

  outline
}

pub fn Outline.closed(take self) -> Outline { Outline { ..self, is_closed: true } }

fn Outline.followed_by(take self, segment: Segment) -> Outline {
  var outline = self
  outline.segments.push(segment)
  outline
}

// Joins points with straight lines. For a polygon, call `closed` on the result.
pub fn Outline.through(points: [Point]) -> Outline {
  require not points.is_empty()

  Outline { start: points[0], segments: points[1..].map(to => Segment.line(to)) }
}

// Every corner turns by +90 degrees, so a tile's +y side faces inward.
pub fn Outline.rectangle(x: F64, y: F64, width: F64, height: F64) -> Outline {
  (far_x, far_y) = (x + width, y + height)
  Outline.at(x, y).line_to(far_x, y).line_to(far_x, far_y).line_to(x, far_y).closed()
}

// Starts where y is least, and runs the same way round as a rectangle.
pub fn Outline.ellipse(x: F64, y: F64, x_radius: F64, y_radius: F64) -> Outline {
  unit = Outline.at(0, -1).arc_about(0, 0, 360).closed()
  unit.map(p => point(x + p.x * x_radius, y + p.y * y_radius))
}

pub fn Outline.circle(x: F64, y: F64, radius: F64) -> Outline {
  Outline.ellipse(x, y, radius, radius)
}

// Returns where the last segment ends.
pub fn Outline.end(self) -> Point {
  last = @segments.last() else return @start
  last.end()
}

pub fn Segment.end(self) -> Point {
  match self {
    :line(to) | :curve(_, _, to) => to
  }
}

// Lists every point in order, including the curves' control points.
pub fn Outline.points(self) -> List<Point> {
  var points: List<Point> = [@start]
  for segment in @segments {
    match segment {
      :line(to) => points.push(to)
      :curve(a, b, to) => points.extend([a, b, to])
    }
  }

  points
}

// Moves every point, including the curves' control points.
pub fn Outline.map(self, move: fn(Point) -> Point) -> Outline {
  segments = @segments.map(segment => match segment {
    :line(to) => Segment.line(move(to))
    :curve(a, b, to) => Segment.curve(move(a), move(b), move(to))
  })

  Outline { start: move(@start), segments, is_closed: @is_closed }
}

// Lists the segments with their starts, and then the closing line, if one is needed.
internal fn Outline.edges(self) -> List<Edge> {
  var edges = List<Edge>(), from = @start
  for segment in @segments {
    edges.push(Edge { from, segment })
    from = segment.end()
  }

  if @is_closed and from != @start { edges.push(Edge { from, segment: :line(@start) }) }
  edges
}

// Returns points all along the outline, and back to its start if it's closed. The lines between
// them stay within the tolerance of it.
internal fn Outline.flatten(self, tolerance: F64) -> List<Point> {
  var points: List<Point> = [@start]
  for edge in @edges() { points.extend(edge.flatten(tolerance)[1..]) }
  points
}

// Returns points from one end of the edge to the other, such that the lines between them stay
// within the tolerance of it. The steps are even, so a mirrored curve gets mirrored points.
internal fn Edge.flatten(self, tolerance: F64) -> List<Point> {
  :curve(a, b, to) = @segment else return [@from, @segment.end()]

  // This is Wang's bound on the number of steps.
  bend = max((@from - a * 2.0 + b).length(), (a - b * 2.0 + to).length())
  count = steps_within(0.75 * bend, tolerance)
  List.filled_by(count + 1, i => {
    t = F64(i) / F64(count)
    u = 1.0 - t
    @from * (u * u * u) + a * (3.0 * u * u * t) + b * (3.0 * u * t * t) + to * (t * t * t)
  })
}

// Returns the directions in which the edge begins and ends.
internal fn Edge.directions(self, tolerance: F64) -> (Point, Point) {
  to = @segment.end()
  :curve(a, b, _) = @segment else return (to - @from, to - @from)

  // A control point that sits on its end of the curve gives no direction.
  ahead = [a, b].first_where(p => distance(@from, p) >= tolerance) else to
  behind = [a, b].last_where(p => distance(p, to) >= tolerance) else @from
  (ahead - @from, to - behind)
}

// Says whether the edge may be bending more tightly than a radius, at `t` from 0 to 1. A curve's
// radius is at least the square of its speed over its acceleration, which also vanishes near a
// cusp.
internal fn Edge.may_bend_within(self, radius: F64, t: F64) -> Bool {
  :curve(a, b, to) = @segment else return false
  (early, late) = ((a - @from).mix(b - a, t), (b - a).mix(to - b, t))
  (velocity, acceleration) = (early.mix(late, t) * 3.0, (late - early) * 6.0)
  velocity.length_squared() <= radius * acceleration.length()
}

// Says how many lines it takes to follow a curve that strays this far from a single line.
pub fn steps_within(stray: F64, tolerance: F64) -> Int {
  steps = (stray / tolerance).sqrt().ceil().to_int() else panic("coordinates have been checked")
  max(steps, 1)
}

// Writes the outline as the `d` attribute of an SVG path, rounded to some decimal places.
pub fn Outline.svg_path(self, places: Int = 3) -> Text {
  require 0 <= places <= 15

  var text = "M{pair(@start, places)}"
  for segment in @segments {
    text.add(match segment {
      :line(to) => " L{pair(to, places)}"
      :curve(a, b, to) => " C{pair(a, places)} {pair(b, places)} {pair(to, places)}"
    })
  }

  if @is_closed { text.add(" Z") }
  text
}

// Adding zero turns -0 into 0.
fn pair(p: Point, places: Int) -> Text {
  require 0 <= places <= 15

  "{p.x.round_to(places) + 0.0},{p.y.round_to(places) + 0.0}"
}
