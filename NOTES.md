# Notes

## Open questions about the spec
- **Does a stretch hold whole motifs, or whole runs of the sequence?** Taken as whole motifs. With
  A B C, one side may end on A, and then the next begins with B.
- **How does a mirrored border continue its sequence?** A B C can't both run on and read the same
  backward. Symmetry wins: the sequence runs from both ends of each side toward its midpoint, so it's
  reflected at the join just as at every other corner.
- **What if each side of a frame fits, but the sequence can't close?** The sequence wins: a side gets
  the plain fallback, and is reported.

## Rules that must always hold
1. No motif is cut: every stretch holds a whole number of them.
2. The border has no gaps or overlaps: each piece begins where the one before it ends.
3. The motifs come in my order, around every corner and across the join of a closed border.
4. A rigid motif, cap or corner piece keeps its exact size and shape.
5. Nothing is stretched or squeezed further than I allowed.
6. A stretch is left plain only if it can't be fitted, and then I'm told.
7. If I ask for symmetry, each side's second half is the mirror image of its first.
