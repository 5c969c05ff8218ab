// Repeats motifs along lines and frames, choosing corner pieces, whole repeat counts and small
// stretches so that borders meet cleanly.

pub module

import ./src/border
import ./src/layout
import ./src/mark
import ./src/options
import ./src/outline
import ./src/pattern
import ./src/plane
import ./src/validate

// Paths and artwork.
pub type Point = plane.Point
pub type Outline = outline.Outline
pub type Segment = outline.Segment

// What to draw.
pub type Pattern = pattern.Pattern
pub type Step = pattern.Step
pub type Motif = pattern.Motif
pub type Elastic = pattern.Elastic
pub type Tile = pattern.Tile
pub type Corner = pattern.Corner
pub type Options = options.Options
pub type Mark = mark.Mark
pub type MarkKind = mark.MarkKind

// What comes back.
pub type Border = border.Border
pub type Piece = border.Piece
pub type Role = pattern.Role
pub type Placement = plane.Placement
pub type Stretch = border.Stretch
pub type Report = border.Report
pub type Problem = border.Problem
pub type InvalidInput = validate.InvalidInput

// Lays a pattern along a path. A stretch that can't be fitted isn't a failure: it gets the
// pattern's plain fallback, and is listed in the border's `reports`. So is a medallion that has no
// room. `marks` add corners, medallions and openings to the path, or say how many motifs a stretch
// holds.
pub fn decorate(
  path: Outline,
  pattern: Pattern,
  options: Options = Options {},
  marks: [Mark] = [],
) -> Border fails InvalidInput {
  layout.lay_out(path, pattern, options, marks)
}
