// Flattens a path, and finds the sharp turns that split it.
import ./options { Options }
import ./outline { Edge, Outline }
import ./plane { Point, distance, turn_between }
import ./trail { Trail, Waypoint }

// A point of the flattened path, with the directions that the true path has on either side of it.
// It's tight if the true path may bend there with a radius under `cusp_radius`.
type Vertex { point: Point, arriving: Point, leaving: Point, is_tight: Bool }

// A vertex, and the other points nearby that it stands for.
type Cluster { vertex: Vertex, others: List<Point> = [] }

// If a flattened curve turns by this many degrees at once, and within this many tolerances, then it
// has a cusp, or a bend that's too tight to tell from one. Flattening alone can turn a gentler bend
// by as much.
const cusp_angle = 45.0
const cusp_radius = 3.0

// Angles that differ by less than this are the same, so rounding can't set equal corners apart.
pub const angle_slack = 1e-6

// Returns none if the path has no length.
pub fn split(path: Outline, corner_angle: F64, tolerance: F64) -> Trail? {
  vertices = vertices_of(path, corner_angle, tolerance)
  count = vertices.size
  if count < 2 { return none }

  var waypoints = List<Waypoint>(), corners = List<F64>(), along = 0.0
  for i, vertex in vertices {
    is_tip = not path.is_closed and (i == 0 or i == count - 1)
    (before, after) = (vertices[(i + count - 1) % count], vertices[(i + 1) % count])
    if not is_tip and vertex.is_sharp(before.point, after.point, corner_angle) {
      corners.push(along)
    }

    Vertex { point, arriving, leaving, .. } = vertex
    waypoints.push(Waypoint { point, along, arriving, leaving })
    along += distance(point, after.point)
  }

  if path.is_closed { waypoints.push(Waypoint { ..waypoints[0], along }) }
  Trail { waypoints, corners, is_closed: path.is_closed, tick: Options { tolerance }.tick() }
}

fn Vertex.is_sharp(self, before: Point, after: Point, corner_angle: F64) -> Bool {
  flattened_turn = turn_between(@point - before, after - @point).abs() + angle_slack
  @turns_by(corner_angle) or @is_tight and flattened_turn >= max(corner_angle, cusp_angle)
}

fn Vertex.turns_by(self, degrees: F64) -> Bool {
  turn_between(@arriving, @leaving).abs() + angle_slack >= degrees
}

// Points within the tolerance of the one before are merged with it, so that neither a repeated
// point nor a closing line that's left over from rounding makes a corner. A corner takes in twice
// as much, since that's how wide a bend is if its radius is the tolerance.
fn Vertex.absorbs(self, next: Vertex, corner_angle: F64, tolerance: F64) -> Bool {
  apart = distance(@point, next.point)
  apart < tolerance
    or apart < 2.0 * tolerance and (@turns_by(corner_angle) or next.turns_by(corner_angle))
}

// Returns vertices that are each at least the tolerance from the next.
fn vertices_of(path: Outline, corner_angle: F64, tolerance: F64) -> List<Vertex> {
  var vertices = path.edges().flat_map(edge => vertices_along(edge, tolerance))
  loop {
    clusters = clusters_of(vertices, path.is_closed, corner_angle, tolerance)
    count = clusters.size
    if count == vertices.size { return vertices }

    // A corner goes to its very tip, which may bring it close to a neighbor for the next round.
    vertices = clusters.map(cluster => cluster.vertex)
    for i, cluster in clusters {
      (before, after) = (vertices[(i + count - 1) % count].point, vertices[(i + 1) % count].point)
      is_inside = path.is_closed or 0 < i < count - 1
      if is_inside and cluster.vertex.turns_by(corner_angle) {
        vertices[i].point = cluster.tip(before, after)
      } else if not is_inside and i > 0 and distance(before, path.end()) >= tolerance {
        vertices[i].point = path.end()
      }
    }
  }
}

fn clusters_of(
  vertices: [Vertex],
  is_closed: Bool,
  corner_angle: F64,
  tolerance: F64,
) -> List<Cluster> {
  var clusters = List<Cluster>()
  for vertex in vertices {
    if edit clusters.last() is some(last) and last.vertex.absorbs(vertex, corner_angle, tolerance) {
      last.vertex.leaving = vertex.leaving
      last.vertex.is_tight = last.vertex.is_tight or vertex.is_tight
      last.others.push(vertex.point)
    } else {
      clusters.push(Cluster { vertex })
    }
  }

  while is_closed and clusters.size > 1 {
    Cluster { vertex, others } = clusters[clusters.size - 1]
    if not vertex.absorbs(clusters[0].vertex, corner_angle, tolerance) { break }
    clusters[0].vertex.arriving = vertex.arriving
    clusters[0].vertex.is_tight = clusters[0].vertex.is_tight or vertex.is_tight
    clusters[0].others.extend([vertex.point] + others)
    clusters.truncate(clusters.size - 1)
  }

  clusters
}

// Returns the point that's furthest out of the way between the cluster's two neighbors.
fn Cluster.tip(self, before: Point, after: Point) -> Point {
  ([@vertex.point] + @others).max_by(p => distance(before, p) + distance(p, after))
    else panic("there's at least one point")
}

fn vertices_along(edge: Edge, tolerance: F64) -> List<Vertex> {
  controls = Outline { start: edge.from, segments: [edge.segment] }.points()
  (from, to) = (edge.from, edge.segment.end())

  // A control point that sits on its end of the curve gives no direction.
  ahead = controls.first_where(p => distance(from, p) >= tolerance) else to
  behind = controls.last_where(p => distance(p, to) >= tolerance) else from

  points = edge.flatten(tolerance)
  List.filled_by(points.size, i => {
    heading = if i == 0 {
      ahead - from
    } else if i == points.size - 1 {
      to - behind
    } else {
      points[i + 1] - points[i - 1]
    }

    is_tight = edge.may_bend_within(cusp_radius * tolerance, F64(i) / F64(points.size - 1))
    Vertex { point: points[i], arriving: heading, leaving: heading, is_tight }
  })
}
