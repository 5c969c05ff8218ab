// Tells whether a tile is its own mirror image, and so can sit on the midpoint of a mirrored side.
import ./cover { Cover, Line }
import ./outline { Edge, Outline }
import ./pattern { Tile }
import ./plane { point }

// These are in tolerances. Flattening moves both an outline and its twin, so a tile that's off by
// up to 1.1 counts as symmetric, and one that's off by over 1.9 doesn't.
const flattening = 0.2
const margin = 1.5

// The mirrored outlines have to lie on the outlines, closed on closed and open on open.
pub fn is_symmetric(tile: Tile, tolerance: F64) -> Bool {
  [false, true].all(is_closed => {
    outlines = tile.outlines.filter(outline => outline.is_closed == is_closed)
    images = outlines.map(outline => outline.map(p => point(tile.width - p.x, p.y)))
    lie_on(images, outlines.flat_map(edges_of), tolerance)
  })
}

// An outline of one point may stand for a dot or a stitch.
fn edges_of(outline: Outline) -> List<Edge> {
  if outline.segments.is_empty() {
    return [Edge { from: outline.start, segment: :line(outline.start) }]
  }

  outline.edges()
}

fn lie_on(images: [Outline], edges: [Edge], tolerance: F64) -> Bool {
  // Most outlines have a twin for each edge, with the same points, which saves flattening them.
  keys = Set.of(edges.map(edge => key_of(edge, tolerance)))
  unmatched =
    images.filter(image => not edges_of(image).all(edge => keys.has(key_of(edge, tolerance))))
  if unmatched.is_empty() { return true }

  cover = Cover(edges.map(edge => lines_of(edge, tolerance)), margin * tolerance)
  cover.holds(unmatched.flat_map(edges_of).flat_map(edge => lines_of(edge, tolerance)))
}

// Edges only have the same key if their points are within 1.42 tolerances, in one order or the
// other.
fn key_of(edge: Edge, tolerance: F64) -> List<(u64, u64)> {
  // Adding zero turns -0 into 0.
  cells = Outline { start: edge.from, segments: [edge.segment] }.points().map(p => {
    (((p.x / tolerance).round() + 0.0).bits(), ((p.y / tolerance).round() + 0.0).bits())
  })

  backward = cells.reversed()
  if cells < backward { cells } else { backward }
}

fn lines_of(edge: Edge, tolerance: F64) -> List<Line> {
  points = edge.flatten(flattening * tolerance)
  List.filled_by(points.size - 1, i => Line { from: points[i], to: points[i + 1] })
}
