// Tells whether a tile is its own mirror image, and so can sit on the midpoint of a mirrored side.
import ./pattern { Tile }
import ./plane { Point, distance, point }

// An edge of the artwork, as a curve's four points.
type Stroke { points: [Point; 4], is_closed: Bool }

// Each edge needs a mirrored twin. So this is false for a symmetric shape whose two halves are cut
// into edges differently. That costs it the place in the middle, and so can leave a short side
// plain.
pub fn is_symmetric(tile: Tile, tolerance: F64) -> Bool {
  strokes = strokes_of(tile, tolerance).sorted_by(stroke => stroke.key(tile.width))
  keys = strokes.map(stroke => stroke.key(tile.width))
  for i, stroke in strokes {
    from = keys.partition_point(key => key < keys[i] - 2.0 * tolerance)
    to = keys.partition_point(key => key <= keys[i] + 2.0 * tolerance)
    if not strokes[from..to].any(twin => stroke.mirrors(twin, tile.width, tolerance)) {
      return false
    }
  }

  true
}

// Twins are as high, and as far from the middle, so their keys are within twice the tolerance.
fn Stroke.key(self, width: F64) -> F64 { @points.sum(p => (p.x - width / 2.0).abs() + p.y) / 4.0 }

fn strokes_of(tile: Tile, tolerance: F64) -> List<Stroke> {
  var strokes = List<Stroke>()
  for outline in tile.outlines {
    var edges = outline.edges()

    // A closing line that's left over from rounding isn't part of the drawing.
    if distance(outline.start, outline.end()) <= tolerance { edges.truncate(outline.segments.size) }

    for edge in edges {
      points = match edge.segment {
        :line(to) => [edge.from, edge.from, to, to]
        :curve(a, b, to) => [edge.from, a, b, to]
      }

      strokes.push(Stroke { points, is_closed: outline.is_closed })
    }

    // An outline of one point may stand for a dot or a stitch.
    if edges.is_empty() {
      strokes.push(Stroke { points: [outline.start; 4], is_closed: false })
    }
  }

  strokes
}

fn Stroke.mirrors(self, twin: Stroke, width: F64, tolerance: F64) -> Bool {
  var forward = true, backward = true
  for i, p in @points {
    image = point(width - p.x, p.y)
    forward = forward and distance(image, twin.points[i]) <= tolerance
    backward = backward and distance(image, twin.points[3 - i]) <= tolerance
  }

  @is_closed == twin.is_closed and (forward or backward)
}
