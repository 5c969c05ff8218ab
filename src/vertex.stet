// The points of a flattened path, and the rule for which of them are corners.
import ./plane { Point, is_turn_of }

// If a flattened curve turns by this many degrees at once, and within this many tolerances, then it
// has a cusp, or a bend that's too tight to tell from one. Flattening alone can turn a gentler bend
// by as much.
const cusp_angle = 45.0
pub const cusp_radius = 3.0

// What's known of the true path's turn at a vertex.
pub type Verdict =
  // The path is clean there, so the vertex's own two directions say whether it's a corner.
  | by_directions
  // Beside a small edge they may be wobble, so wobble.stet gives one of these three instead. A
  // rough corner's sides zigzag.
  | no_corner
  | corner
  | rough_corner
  // The vertex is one of two that have a cusp between them.
  | beside_cusp

// The directions are those that the true path has on either side of the point. It `is_near_cusp` if
// the path may bend there with a radius under `cusp_radius`.
pub data Vertex {
  point: Point,
  arriving: Point,
  leaving: Point,
  verdict: Verdict,
  is_near_cusp: Bool,
}

// The path is split at a corner or a cusp.
pub type Shape = smooth | corner | cusp

// `before` and `after` are the vertex's neighbors, since a cusp only shows in the lines to them.
pub fn Vertex.shape(self, before: Point, after: Point, corner_angle: F64) -> Shape {
  if @is_corner(corner_angle) {
    :corner
  } else if @is_near_cusp
      and is_turn_of(max(corner_angle, cusp_angle), @point - before, after - @point) {
    :cusp
  } else {
    :smooth
  }
}

pub fn Vertex.is_corner(self, corner_angle: F64) -> Bool {
  match @verdict {
    :by_directions => is_turn_of(corner_angle, @arriving, @leaving)
    :no_corner => false
    :corner | :rough_corner | :beside_cusp => true
  }
}

// Says whether the corner's real tip could be anywhere within `cusp_radius`, and so may seem to be
// in two places.
pub fn Vertex.has_blurred_tip(self) -> Bool { @verdict is :rough_corner | :beside_cusp }

// Returns the vertex that stands for this one and the next, at one of their points.
pub fn Vertex.merged_with(self, next: Vertex, point: Point) -> Vertex {
  Vertex {
    point,
    arriving: @arriving,
    leaving: next.leaving,
    verdict: prevailing(@verdict, next.verdict),
    is_near_cusp: @is_near_cusp or next.is_near_cusp,
  }
}

// Wobble at either vertex spoils the directions, and no corner or blur is ever merged away.
fn prevailing(first: Verdict, second: Verdict) -> Verdict {
  match (first, second) {
    (:by_directions, other) | (other, :by_directions) => other
    (:no_corner, other) | (other, :no_corner) => other
    (:corner, other) | (other, :corner) => other
    (:rough_corner | :beside_cusp, _) => first
  }
}
