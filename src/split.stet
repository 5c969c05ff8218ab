// Flattens a path, and finds the sharp turns that split it.
//
// Each vertex gets its verdict as the path is flattened. Those that are too close together are then
// merged, and those that are only wobble are dropped. The shapes of the rest give the corners.
import ./merge { Merger }
import ./options { Options }
import ./outline { Edge, Outline }
import ./plane { distance }
import ./trail { Trail, Waypoint }
import ./vertex { Verdict, Vertex, cusp_radius }
import ./wobble { is_small, judge_joints, steady_points }

// Returns none if the path has no length.
pub fn split(path: Outline, corner_angle: F64, tolerance: F64) -> Trail? {
  merged = Merger { path, corner_angle, tolerance }.merge(flatten(path, corner_angle, tolerance))
  vertices = without_wobble(merged, tolerance)
  count = vertices.size
  if count < 2 { return none }

  var waypoints = List<Waypoint>(), corners = List<F64>(), along = 0.0
  for i, vertex in vertices {
    is_tip = not path.is_closed and (i == 0 or i == count - 1)
    (before, after) = (vertices[(i + count - 1) % count], vertices[(i + 1) % count])
    if not is_tip and vertex.shape(before.point, after.point, corner_angle) != :smooth {
      corners.push(along)
    }

    Vertex { point, arriving, leaving, .. } = vertex
    waypoints.push(Waypoint { point, along, arriving, leaving })
    along += distance(point, after.point)
  }

  if path.is_closed { waypoints.push(Waypoint { ..waypoints[0], along }) }
  Trail { waypoints, corners, is_closed: path.is_closed, tick: Options { tolerance }.tick() }
}

// Lists the vertices of every edge, so there are two wherever edges meet.
fn flatten(path: Outline, corner_angle: F64, tolerance: F64) -> List<Vertex> {
  edges = path.edges()
  verdicts = judge_joints(edges, path.is_closed, corner_angle, tolerance)
  var vertices = List<Vertex>()
  vertices.reserve(2 * edges.size)
  for i, edge in edges {
    add_vertices(edit vertices, edge, (verdicts[i], verdicts[(i + 1) % edges.size]), tolerance)
  }

  vertices
}

// `ends` are the verdicts on the edge's two joints.
fn add_vertices(edit vertices: List<Vertex>, edge: Edge, ends: (Verdict, Verdict), tolerance: F64) {
  (points, (leaving, arriving)) = (edge.flatten(tolerance), edge.directions(tolerance))
  is_large = not is_small(edge, tolerance)
  between: Verdict = if is_large { :by_directions } else { :no_corner }
  for i, point in points {
    (heading, verdict) = if i == 0 {
      (leaving, ends.0)
    } else if i == points.size - 1 {
      (arriving, ends.1)
    } else {
      (points[i + 1] - points[i - 1], between)
    }

    t = F64(i) / F64(points.size - 1)
    is_near_cusp = is_large and edge.may_bend_within(cusp_radius * tolerance, t)
    vertices.push(Vertex { point, arriving: heading, leaving: heading, verdict, is_near_cusp })
  }
}

// Wobble would add to the path's length, and tilt the border this way and that.
fn without_wobble(take vertices: List<Vertex>, tolerance: F64) -> List<Vertex> {
  if not vertices.any(vertex => vertex.verdict == :no_corner) { return vertices }

  kept = steady_points(vertices.map(vertex => vertex.point), tolerance, i => {
    vertices[i].verdict == :no_corner and not vertices[i].is_near_cusp
  })

  var steady = kept.map(i => vertices[i])
  for i in 1..kept.size {
    if kept[i] == kept[i - 1] + 1 { continue }
    heading = steady[i].point - steady[i - 1].point
    steady[i - 1].leaving = heading
    steady[i].arriving = heading
  }

  steady
}
