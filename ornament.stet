// Repeats motifs along lines and frames, choosing corner pieces, whole repeat counts and small
// stretches so that borders meet cleanly.

pub module

import ./src/outline
import ./src/plane

// Paths and artwork.
pub type Point = plane.Point
pub type Outline = outline.Outline
pub type Segment = outline.Segment
