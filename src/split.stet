// Flattens a path, and finds the sharp turns that split it.
import ./options { Options }
import ./outline { Edge, Outline }
import ./plane { Point, distance, is_turn_of }
import ./trail { Trail, Waypoint }
import ./wobble { Verdict, is_small, judge_joints, steady_points }

// A point of the flattened path, with the directions that the true path has on either side of it.
// It's tight if the true path may bend there with a radius under `cusp_radius`.
//
// At a small edge those directions may be wobble, so it has a `verdict` that doesn't rely on them.
type Vertex { point: Point, arriving: Point, leaving: Point, is_tight: Bool, verdict: Verdict? }

// A vertex that stands for others nearby, and those of their points at which a corner could lie.
type Cluster { vertex: Vertex, tips: List<Point> = [] }

// If a flattened curve turns by this many degrees at once, and within this many tolerances, then it
// has a cusp, or a bend that's too tight to tell from one. Flattening alone can turn a gentler bend
// by as much.
const cusp_angle = 45.0
const cusp_radius = 3.0

// Returns none if the path has no length.
pub fn split(path: Outline, corner_angle: F64, tolerance: F64) -> Trail? {
  vertices = without_wobble(vertices_of(path, corner_angle, tolerance), tolerance)
  count = vertices.size
  if count < 2 { return none }

  var waypoints = List<Waypoint>(), corners = List<F64>(), along = 0.0
  for i, vertex in vertices {
    is_tip = not path.is_closed and (i == 0 or i == count - 1)
    (before, after) = (vertices[(i + count - 1) % count], vertices[(i + 1) % count])
    if not is_tip and vertex.is_sharp(before.point, after.point, corner_angle) {
      corners.push(along)
    }

    Vertex { point, arriving, leaving, .. } = vertex
    waypoints.push(Waypoint { point, along, arriving, leaving })
    along += distance(point, after.point)
  }

  if path.is_closed { waypoints.push(Waypoint { ..waypoints[0], along }) }
  Trail { waypoints, corners, is_closed: path.is_closed, tick: Options { tolerance }.tick() }
}

fn Vertex.is_sharp(self, before: Point, after: Point, corner_angle: F64) -> Bool {
  @turns_by(corner_angle)
    or @is_tight and is_turn_of(max(corner_angle, cusp_angle), @point - before, after - @point)
}

fn Vertex.turns_by(self, degrees: F64) -> Bool {
  verdict = @verdict else return is_turn_of(degrees, @arriving, @leaving)
  verdict != :no_corner
}

// Points within the tolerance of the one before are merged with it, so that neither a repeated
// point nor a closing line that's left over from rounding makes a corner. A corner takes in twice
// as much, since that's how wide a bend is if its radius is the tolerance. A rough one also takes
// in any other corner that could be its own tip.
fn Vertex.absorbs(self, next: Vertex, corner_angle: F64, tolerance: F64) -> Bool {
  apart = distance(@point, next.point)
  if apart < tolerance { return true }
  if apart < 2.0 * tolerance {
    return @turns_by(corner_angle) or next.turns_by(corner_angle)
  }

  apart < cusp_radius * tolerance
    and (@verdict == :rough_corner or next.verdict == :rough_corner)
    and @turns_by(corner_angle)
    and next.turns_by(corner_angle)
}

// Returns vertices that are each at least the tolerance from the next.
fn vertices_of(path: Outline, corner_angle: F64, tolerance: F64) -> List<Vertex> {
  var vertices = all_vertices(path, corner_angle, tolerance)
  loop {
    clusters = clusters_of(vertices, path.is_closed, corner_angle, tolerance)
    count = clusters.size
    if count == vertices.size {
      straddling = straddling_cusps(vertices, path.is_closed, corner_angle, tolerance)
      if straddling.is_empty() { return vertices }
      for i in straddling { vertices[i].verdict = :rough_corner }
      continue
    }

    // A corner goes to its very tip, which may bring it close to a neighbor for the next round.
    vertices = clusters.map(cluster => cluster.vertex)
    for i, cluster in clusters {
      (before, after) = (vertices[(i + count - 1) % count].point, vertices[(i + 1) % count].point)
      is_inside = path.is_closed or 0 < i < count - 1
      if is_inside and cluster.vertex.turns_by(corner_angle) {
        vertices[i].point = cluster.tip(before, after)
      } else if not is_inside and i > 0 and distance(before, path.end()) >= tolerance {
        vertices[i].point = path.end()
      }
    }
  }
}

// A cusp may fall between two points of a flattened curve, and both then seem to be corners. This
// lists such points, so that they can be merged.
fn straddling_cusps(
  vertices: [Vertex],
  is_closed: Bool,
  corner_angle: F64,
  tolerance: F64,
) -> List<Size> {
  count = vertices.size
  var found = List<Size>()
  for i in (if is_closed { 0 } else { 1 })..count - (if is_closed { 0 } else { 2 }) {
    next = (i + 1) % count
    (first, second) = (vertices[i], vertices[next])
    if not first.is_tight and not second.is_tight or next == i { continue }
    if distance(first.point, second.point) >= cusp_radius * tolerance { continue }

    // Two corners that the true path has are left as they are.
    if first.turns_by(corner_angle) and second.turns_by(corner_angle) { continue }
    if first.is_sharp(vertices[(i + count - 1) % count].point, second.point, corner_angle)
        and second.is_sharp(first.point, vertices[(i + 2) % count].point, corner_angle) {
      found.extend([i, next])
    }
  }

  found
}

fn clusters_of(
  vertices: [Vertex],
  is_closed: Bool,
  corner_angle: F64,
  tolerance: F64,
) -> List<Cluster> {
  var clusters = List<Cluster>()
  for vertex in vertices {
    if edit clusters.last() is some(last) and last.vertex.absorbs(vertex, corner_angle, tolerance) {
      last.vertex.leaving = vertex.leaving
      last.vertex.take_in(vertex)
    } else {
      clusters.push(Cluster { vertex })
    }

    if vertex.verdict != :no_corner { clusters[clusters.size - 1].tips.push(vertex.point) }
  }

  while is_closed and clusters.size > 1 {
    Cluster { vertex, tips } = clusters[clusters.size - 1]
    if not vertex.absorbs(clusters[0].vertex, corner_angle, tolerance) { break }
    clusters[0].vertex.arriving = vertex.arriving
    clusters[0].vertex.take_in(vertex)
    clusters[0].tips.extend(tips)
    clusters.truncate(clusters.size - 1)
  }

  clusters
}

fn Vertex.take_in(edit self, other: Vertex) {
  @is_tight = @is_tight or other.is_tight
  if other.verdict is some(verdict) and Int(verdict) >= Int(@verdict else :no_corner) {
    @verdict = verdict
  }
}

// Returns the point that's furthest out of the way between the cluster's two neighbors.
fn Cluster.tip(self, before: Point, after: Point) -> Point {
  @tips.max_by(p => distance(before, p) + distance(p, after)) else panic("a corner has a tip")
}

// Wobble would add to the path's length, and tilt the border this way and that.
fn without_wobble(take vertices: List<Vertex>, tolerance: F64) -> List<Vertex> {
  if not vertices.any(vertex => vertex.verdict == :no_corner) { return vertices }

  kept = steady_points(vertices.map(vertex => vertex.point), tolerance, i => {
    vertices[i].verdict == :no_corner and not vertices[i].is_tight
  })

  var steady = kept.map(i => vertices[i])
  for i in 1..kept.size {
    if kept[i] == kept[i - 1] + 1 { continue }
    heading = steady[i].point - steady[i - 1].point
    steady[i - 1].leaving = heading
    steady[i].arriving = heading
  }

  steady
}

// Lists the vertices of every edge, so there are two wherever edges meet.
fn all_vertices(path: Outline, corner_angle: F64, tolerance: F64) -> List<Vertex> {
  edges = path.edges()
  var verdicts = judge_joints(edges, path.is_closed, corner_angle, tolerance)
  for i, edit verdict in verdicts {
    if verdict is none or verdict == :no_corner { continue }
    previous = edges[(i + edges.size - 1) % edges.size]
    if is_smooth(previous, edges[i], corner_angle, tolerance) { verdict = :no_corner }
  }

  var vertices = List<Vertex>()
  for i, edge in edges {
    first = vertices.size
    add_vertices(edit vertices, edge, tolerance)
    vertices[first].verdict = verdicts[i]
    vertices[vertices.size - 1].verdict = verdicts[(i + 1) % edges.size]
  }

  vertices
}

// A small curve that bends gently says for itself that it has no corner. But an edge that's shorter
// than the tolerance has no direction to compare with.
fn is_smooth(before: Edge, after: Edge, corner_angle: F64, tolerance: F64) -> Bool {
  is_gentle = [(before, 1.0), (after, 0.0)].any(((edge, t)) => {
    edge.segment is :curve(_, _, _) and not edge.may_bend_within(cusp_radius * tolerance, t)
  })

  (arriving, leaving) = (before.directions(tolerance).1, after.directions(tolerance).0)
  is_gentle
    and min(arriving.length(), leaving.length()) >= tolerance
    and not is_turn_of(corner_angle, arriving, leaving)
}

fn add_vertices(edit vertices: List<Vertex>, edge: Edge, tolerance: F64) {
  (points, (leaving, arriving)) = (edge.flatten(tolerance), edge.directions(tolerance))
  verdict: Verdict? = if is_small(edge, tolerance) { :no_corner } else { none }
  for i, point in points {
    heading = if i == 0 {
      leaving
    } else if i == points.size - 1 {
      arriving
    } else {
      points[i + 1] - points[i - 1]
    }

    t = F64(i) / F64(points.size - 1)
    is_tight = verdict is none and edge.may_bend_within(cusp_radius * tolerance, t)
    vertices.push(Vertex { point, arriving: heading, leaving: heading, is_tight, verdict })
  }
}
