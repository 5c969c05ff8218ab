// Places on a path that shape its border, as sharp turns do.
import ./pattern { Tile }
import ./plane { Point, point }

// A mark lands on the point of the path that's nearest to `at`, or in a tie, on the first of them.
pub data Mark { at: Point, kind: MarkKind }

pub type MarkKind = corner | medallion(Tile) | opening(F64, Tile?) | count(Int)

// Makes a corner, however smooth the path is.
pub fn Mark.corner(x: F64, y: F64) -> Mark { Mark { at: point(x, y), kind: :corner } }

// Centers a rigid tile on the mark, outside the sequence.
pub fn Mark.medallion(x: F64, y: F64, tile: Tile) -> Mark {
  Mark { at: point(x, y), kind: :medallion(tile) }
}

// Leaves a length of the path bare, half on each side of the mark. Draw its cap as for a tip.
pub fn Mark.opening(x: F64, y: F64, length: F64, cap: Tile? = none) -> Mark {
  Mark { at: point(x, y), kind: :opening(length, cap) }
}

// Asks for just this many motifs on the stretch where the mark lands.
pub fn Mark.count(x: F64, y: F64, motifs: Int) -> Mark {
  Mark { at: point(x, y), kind: :count(motifs) }
}
