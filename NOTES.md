# Notes

## Open questions about the spec
None.

## Rules that must always hold
1. No motif is cut. Every stretch holds a whole number of them, and a decorated stretch that has a
   count holds exactly that many.
2. The border has no gaps or overlaps: along the path, each piece begins where the one before it ends,
   to within the tolerance. The exception is an opening, no length of which is covered by any piece,
   even the fallback.
3. The motifs come in the pattern's order, around every corner, across every mark and across the join
   of a closed border.
4. A rigid motif, cap, corner piece or medallion keeps its exact size and shape.
5. As drawn, nothing is stretched or squeezed further than the pattern allows.
6. A stretch is left plain only if it can't be fitted, and then it's reported. The one exception is a
   bend that's too tight for a rigid motif to bridge, which README.md defines.
7. With symmetry, each side's second half is the mirror image of its first. A side's only medallion or
   opening takes the mirror's place if it's on the midpoint, and the two stretches are then both
   decorated or both plain. Otherwise each stretch is a side of its own.
8. No more is left plain at a corner than it takes for the two sides to stop overlapping on the inside
   of the turn, or than a ramp or symmetry calls for. At a spike, a side never keeps back by more than
   the shorter side's length plus the depth inside the turn, so a tiny spur can't leave a long side plain.
9. At a corner between two straight sides, no motif or connector of one overlaps one of the other,
   unless the artwork sticks out past its own tile's ends.
10. Outside the room kept at a corner, the fallback follows the path as it was drawn.
11. A symmetric tile counts as symmetric however its outlines are cut into edges.
12. Every medallion is centered on its mark, or else it's reported. The border is then as if it hadn't
    been given.
13. Detail that's well under the tolerance changes no corner. README.md says how much is safe.

## Other rules that a user would notice
The sequence
- A decorated stretch holds at least one motif, with a connector at each end if the pattern has one
  there. It needn't hold whole laps of the sequence: with A B C, one side may end on A, and then the
  next begins with B.
- The numbers of motifs are chosen to leave the least length plain, then to have overlaps on the fewest
  stretches, and then to stretch least. So that a frame's sequence closes without symmetry, two equal
  sides may get different numbers, or a side that would fit may be left plain. A count never gives way
  for that, so the plain side may be one that has no count.
- After a plain stretch the sequence resumes where it stopped, unless skipping ahead saves another
  stretch or closes the border.
- An open border starts with the first motif. A closed one starts with a later motif only if that
  leaves less plain, overlaps less or skips less.
- A ring, which is a closed path with no corners and no marks but counts, starts with the first motif
  at its own start, and with symmetry it's mirrored through that point. Without symmetry, if nothing
  fits that way, its stretch starts at the first point further on where something does, with its count
  if it has one.

Curves
- Stretching is measured on the path itself, and shared evenly as it's drawn. Artwork on the outside of
  a curve is longer.
- A border's ends are square to the flattened path. On a tight curve that's a degree or two off the
  true one, and a finer tolerance lessens it.
- Rigid motifs with no connector between them only overlap if no number of them would meet end to end.
  On a curve they may then overlap by the tolerance, as two medallions may, and a motif may be drawn
  past the end of its stretch by half of it, even at an opening. If it would take more, the stretch is
  plain. A ring doesn't start further on just to avoid an overlap.
- A piece's `from` and `to` are where it's drawn, but are trimmed to meet a rigid piece that it overlaps,
  or the end of its stretch. If mirror twins are drawn differently, they're the average.

Finding corners
- Points that are closer than the tolerance count as one. A corner takes in those within twice that,
  and lies at the outermost of them.
- A cusp inside a curve is one corner, and so is a turn back whose radius is under the tolerance.
- Beside an edge that's shorter than 12 times the tolerance, a turn that's close to the corner angle
  may go either way even without wobble. Between longer edges, it's exact.

Corner pieces, caps and the room at corners
- A corner gets the piece with the nearest turn, then one that needn't be flipped, then the first
  listed. A piece for any turn comes last.
- A corner without a piece is mitered. That's only reported if the pattern has corner pieces. A miter
  sticks out by at most 4 times the border's depth, and its inside is no longer than the room kept.
- If a corner piece's arm ends off the path, a short plain ramp leads back to it. Only the fallback is
  drawn to a ramp or a miter, as a piece of no length if there's none for it.
- Where the fallback meets a rigid piece that leans on a curve, it only slants for as far as that
  piece's edge leans over.
- If the pieces at a stretch's two ends would overlap, any that takes more than half gives way, even if
  the other is then left off too. A plain stretch keeps its caps and corner pieces.
- Both sides of a corner keep back equally far. If they're curved, that's until their inner edges have
  passed each other. At a cusp, which turns by over 170°, their paths also have to be about twice the
  inside depth apart. So do those of a notch whose sides cross.
- A path that doubles back on itself exactly has the border's shallower side as the inside of its turn.

Marks
- Places whose distances from a mark differ by under a tenth of the tolerance are a tie.
- A corner mark within twice the tolerance of a corner, a tip or an earlier corner mark changes nothing.
- A marked corner keeps room for the inside of the curve that it's on, if that's tighter than the border
  is deep.
- An opening takes in a corner, a tip or another opening that's closer to its edge than the tolerance.
  Where openings become one, each edge gets the cap of the opening that reaches it. If several do, it's
  the first listed that has one.
- If an opening ends within the room kept at a corner, the stretch beyond it keeps the rest of that
  room. If the corner vanishes in a narrow opening, its sides still keep back in plain, as far as it takes
  to keep clear of each other. For a spike in rule 8, a side ends at an opening that reaches beyond the room.
- A medallion is never flipped, and never makes a cap or a corner piece give way. Like a motif, it
  can't be narrower than the tolerance.
- If a medallion touches its neighbor, the stretch between them has no room, and is reported as plain.
- A medallion that's left out where two stretches meet is reported with the one that leaves. In the
  very middle of an opening, it's reported with the first of the two.
- A count that's no further into an opening than the tolerance is on its edge, or on the nearer of two.
  One under 1 is invalid even where it wouldn't be used. A stretch that can't hold its count is reported
  as `:wrong_count` in place of `:wrong_length`, and so is a ring without symmetry whose count isn't
  whole laps of the sequence.

Symmetry
- The sequence runs from both ends of each side toward its midpoint, so it's reflected at every corner
  and at the join.
- If a side's two halves bend differently, each motif's center is as far along the path from one end as
  its twin's is from the other, and the connectors have to be within their limits on both halves. So the
  connectors beside a bend are shorter than their twins, a motif may be moved off the bend, and a
  stretch can fit without symmetry and be plain with it.
- A tile is its own mirror image if, at the widest that it could be drawn, its mirrored outlines lie on
  its outlines, closed on closed and open on open. One that's within the tolerance of that counts, and
  one that's off anywhere by more than twice the tolerance doesn't.
- A connector or a fallback that isn't its own mirror image is doubled on a midpoint. With several
  motifs, one in the middle is preferred to the same one twice running, unless it would make motifs
  overlap or the stretch has an even count.
- If a side's two ends take different lengths, the shorter is padded with plain. Nothing is padded to
  match a medallion or an opening.
- A side runs between the corners that openings leave. If its only opening is within the tolerance of
  its midpoint, it's moved onto it. So is the only medallion of a side that has no opening, if it fits
  there. Openings that have become one count as one.
- Caps and corner pieces are only mirror images if both ends of the side have the same one. Every other
  corner piece is reversed for that, which leaves one side out if a frame has an odd number. Corners
  that have vanished aren't counted.
