// Merges the vertices of a flattened path that are too close together to tell apart.
import ./outline { Outline }
import ./plane { Point, distance }
import ./vertex { Shape, Vertex, cusp_radius }

// What's the same in every round of merging.
pub data Merger { path: read Outline, corner_angle: F64, tolerance: F64 }

// A vertex that stands for others nearby, and those of their points at which a corner could lie.
type Cluster { vertex: Vertex, tips: List<Point> = [] }

// Returns vertices that are each at least the tolerance from the next. A corner goes to its very
// tip, which may bring it close to a neighbor, so this can take several rounds.
pub fn Merger.merge(self, take all: List<Vertex>) -> List<Vertex> {
  var vertices = all
  loop {
    // The last round is the one that merges nothing. Every other leaves fewer vertices.
    decreases vertices.size

    // A cusp can only be told once the points that crowd round it are gone.
    var clusters = @clusters_of(vertices)
    if clusters.size == vertices.size and @mark_cusps(edit vertices) {
      clusters = @clusters_of(vertices)
    }

    if clusters.size >= vertices.size { return vertices }
    vertices = @vertices_of(clusters)
  }
}

fn Merger.clusters_of(self, vertices: [Vertex]) -> List<Cluster> {
  var clusters = List<Cluster>()
  for vertex in vertices {
    if edit clusters.last() is some(last) and @are_one(last.vertex, vertex) {
      last.vertex = last.vertex.merged_with(vertex, last.vertex.point)
    } else {
      clusters.push(Cluster { vertex })
    }

    if vertex.verdict != :no_corner { clusters[clusters.size - 1].tips.push(vertex.point) }
  }

  while @path.is_closed and clusters.size > 1 {
    Cluster { vertex, tips } = clusters[clusters.size - 1]
    first = clusters[0].vertex
    if not @are_one(vertex, first) { break }
    clusters[0].vertex = vertex.merged_with(first, first.point)
    clusters[0].tips.extend(tips)
    clusters.truncate(clusters.size - 1)
  }

  clusters
}

// Points within the tolerance of the one before are merged with it, so that neither a repeated
// point nor a closing line that's left over from rounding makes a corner. A corner takes in twice
// as much, since that's how wide a bend is if its radius is the tolerance. A blurred one also takes
// in any other corner that could be its own tip.
fn Merger.are_one(self, first: Vertex, second: Vertex) -> Bool {
  apart = distance(first.point, second.point)
  if apart < @tolerance { return true }
  if apart < 2.0 * @tolerance {
    return first.is_corner(@corner_angle) or second.is_corner(@corner_angle)
  }

  apart < cusp_radius * @tolerance
    and (first.has_blurred_tip() or second.has_blurred_tip())
    and first.is_corner(@corner_angle)
    and second.is_corner(@corner_angle)
}

// A cusp may fall between two points of a flattened curve, and the path would then be split at
// both. This marks every such pair, and returns whether there were any.
fn Merger.mark_cusps(self, edit vertices: List<Vertex>) -> Bool {
  count = vertices.size
  (from, to) = if @path.is_closed and count > 1 { (0, count) } else { (1, count - 2) }
  var found = List<Size>()
  for i in from..to {
    next = (i + 1) % count
    (first, second) = (vertices[i], vertices[next])
    if not first.is_near_cusp and not second.is_near_cusp { continue }
    if distance(first.point, second.point) >= cusp_radius * @tolerance { continue }

    (before, after) = (vertices[(i + count - 1) % count].point, vertices[(i + 2) % count].point)
    if share_a_cusp(
      first.shape(before, second.point, @corner_angle),
      second.shape(first.point, after, @corner_angle),
    ) {
      found.extend([i, next])
    }
  }

  for i in found { vertices[i].verdict = :beside_cusp }
  not found.is_empty()
}

// Two corners that the true path has are left as they are.
table share_a_cusp(first: Shape, second: Shape) -> Bool {
  :cusp   | :cusp or :corner => true
  :corner | :cusp            => true
  _       | _                => false
}

// Each corner goes to its tip, and an open path still ends where it did.
fn Merger.vertices_of(self, clusters: [Cluster]) -> List<Vertex> {
  claim result.size == clusters.size

  count = clusters.size
  var vertices = clusters.map(cluster => cluster.vertex)
  for i, cluster in clusters {
    (before, after) = (vertices[(i + count - 1) % count].point, vertices[(i + 1) % count].point)
    is_inside = @path.is_closed or 0 < i < count - 1
    if is_inside and cluster.vertex.is_corner(@corner_angle) {
      vertices[i].point = cluster.tip(before, after)
    } else if not is_inside and i > 0 and distance(before, @path.end()) >= @tolerance {
      vertices[i].point = @path.end()
    }
  }

  vertices
}

// Returns the point that's furthest out of the way between the cluster's two neighbors.
fn Cluster.tip(self, before: Point, after: Point) -> Point {
  @tips.max_by(p => distance(before, p) + distance(p, after)) else panic("a corner has a tip")
}
