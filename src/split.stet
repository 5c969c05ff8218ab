// Splits a path into stretches at its sharp turns.
import ./outline { Edge, Outline }
import ./plane { Point, distance, turn_between }
import ./track { Track }

// A point of the flattened path, with the directions that the true path has on either side of it.
type Vertex { point: Point, arriving: Point, leaving: Point }

// If a flattened curve turns by this many degrees at once, then it has a cusp, or a bend that's too
// tight to tell from one.
const cusp_angle = 45.0

// Angles that differ by less than this are the same, so rounding can't set equal corners apart.
pub const angle_slack = 1e-6

// Returns the stretches in order, or none at all if the path has no length. Those of a closed path
// begin at its first corner.
pub fn split(path: Outline, corner_angle: F64, tolerance: F64, depth: F64) -> List<Track> {
  vertices = vertices_of(path, tolerance)
  count = vertices.size
  if count < 2 { return [] }

  var cuts = List<Int>()
  for i, vertex in vertices {
    is_tip = not path.is_closed and (i == 0 or i == count - 1)
    (before, after) = (vertices[(i + count - 1) % count], vertices[(i + 1) % count])
    if is_tip or vertex.is_sharp(before.point, after.point, corner_angle) { cuts.push(i) }
  }

  is_ring = cuts.is_empty()
  if is_ring { cuts.push(0) }
  if path.is_closed { cuts.push(cuts[0] + count) }

  List.filled_by(cuts.size - 1, i => {
    points = List.filled_by(cuts[i + 1] - cuts[i] + 1, j => vertices[(cuts[i] + j) % count].point)
    Track(points, is_ring, depth)
  })
}

fn Vertex.is_sharp(self, before: Point, after: Point, corner_angle: F64) -> Bool {
  true_turn = turn_between(@arriving, @leaving).abs() + angle_slack
  flattened_turn = turn_between(@point - before, after - @point).abs() + angle_slack
  true_turn >= corner_angle or flattened_turn >= max(corner_angle, cusp_angle)
}

// Points within the tolerance of the one before are merged with it, so that neither a repeated
// point nor a closing line that's left over from rounding makes a corner.
fn vertices_of(path: Outline, tolerance: F64) -> List<Vertex> {
  var vertices = List<Vertex>()
  for edge in path.edges() {
    for vertex in vertices_along(edge, tolerance) {
      if edit vertices.last() is some(last) and distance(last.point, vertex.point) < tolerance {
        last.leaving = vertex.leaving
      } else {
        vertices.push(vertex)
      }
    }
  }

  while path.is_closed and vertices.size > 1 {
    last = vertices[vertices.size - 1]
    if distance(last.point, vertices[0].point) >= tolerance { break }
    vertices[0].arriving = last.arriving
    vertices.truncate(vertices.size - 1)
  }

  vertices
}

fn vertices_along(edge: Edge, tolerance: F64) -> List<Vertex> {
  controls = Outline { start: edge.from, segments: [edge.segment] }.points()
  (from, to) = (edge.from, edge.segment.end())

  // A control point that sits on its end of the curve gives no direction.
  ahead = controls.first_where(p => distance(from, p) >= tolerance) else to
  behind = controls.last_where(p => distance(p, to) >= tolerance) else from

  points = edge.flatten(tolerance)
  List.filled_by(points.size, i => {
    heading = if i == 0 {
      ahead - from
    } else if i == points.size - 1 {
      to - behind
    } else {
      points[i + 1] - points[i - 1]
    }

    Vertex { point: points[i], arriving: heading, leaving: heading }
  })
}
