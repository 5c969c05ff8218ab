// The rigid pieces that lie where stretches end: caps, corner pieces and medallions.
import ./border { Piece }
import ./draw { placed_outlines }
import ./outline { Outline }
import ./pattern { Role }
import ./plane { Placement }

// A rigid piece on a joint, which covers the path from `before` it to `after` it.
pub type Fitting {
  name: Text,
  role: Role,
  outlines: List<Outline>,
  placement: Placement,
  before: F64,
  after: F64,
}

pub fn Fitting.new(
  name: Str,
  role: Role,
  artwork: [Outline],
  placement: Placement,
  before: F64,
  after: F64,
) -> Fitting {
  Fitting { name, role, outlines: placed_outlines(placement, artwork), placement, before, after }
}

// The joint is at this distance along the stretch.
pub fn Fitting.piece(self, stretch: Size, along: F64) -> Piece {
  Fitting { name, role, outlines, placement, before, after } = self
  Piece { name, role, outlines, placement, stretch, from: along - before, to: along + after }
}
