// A finished border, as the caller gets it.
import ./outline { Outline }
import ./pattern { Role }
import ./plane { Placement, Point }

// All three lists are in order along the path.
pub data Border { pieces: List<Piece>, stretches: List<Stretch>, reports: List<Report> }

// One use of a tile.
pub data Piece {
  name: Text,
  role: Role,
  // The artwork, in the path's coordinates and in the order that it was given.
  outlines: List<Outline>,
  // For a rigid piece, the movement that took its artwork there.
  placement: Placement?,
  // The index of its stretch, and the distances along that stretch that it covers. A corner piece
  // or a medallion belongs to the stretch that leaves it, so its `from` is negative.
  stretch: Size,
  from: F64,
  to: F64,
}

// A part of the path from one corner, tip or mark to the next. It has no motifs only if it's plain.
pub data Stretch { start: Point, end: Point, length: F64, motif_count: Size }

// Says where the border isn't as the pattern asked, and why.
pub data Report { stretch: Size, at: Point, problem: Problem }

pub table Problem       | description: Str {
  wrong_length          | "left plain, as no whole number of motifs fits within the allowed stretching"
  too_curved            | "left plain, as it bends too tightly for the rigid motifs"
  breaks_sequence       | "left plain, as no number of motifs that fits would keep the sequence"
  no_room_for_cap       | "has no cap, as the stretch is too short for it"
  no_room_for_corner    | "is mitered, as a stretch beside the corner is too short for its piece"
  no_corner_for_turn    | "is mitered, as no corner piece suits the turn"
  no_room_for_medallion | "has no medallion, as something is in its way or the bend is too tight"
  wrong_count           | "left plain, as it can't hold the number of motifs that was asked for"
}

pub Report is Shown {
  fn text(self) -> Text {
    "stretch {@stretch}, at ({@at.x.round_to(3)}, {@at.y.round_to(3)}): {@problem.description}"
  }
}
