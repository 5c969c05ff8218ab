# Notes

## Open questions about the spec
None.

## Rules that must always hold
These hold with marks too.

1. No motif is cut: every stretch holds a whole number of them.
2. The border has no gaps or overlaps: along the path, each piece begins where the one before it ends,
   to within the tolerance, unless an opening lies between them.
3. The motifs come in my order, around every corner, across every mark and across the join of a closed
   border.
4. A rigid motif, cap, corner piece or medallion keeps its exact size and shape.
5. As drawn, nothing is stretched or squeezed further than I allowed.
6. A stretch is left plain only if it can't be fitted, and then I'm told. The one exception is a bend
   that's too tight for a rigid motif to bridge, which README.md defines.
7. If I ask for symmetry, each side's second half is the mirror image of its first. A side's only
   medallion or opening takes the mirror's place if it's on the midpoint, and the two stretches are
   then both decorated or both plain. Otherwise each stretch is a side of its own.
8. No more is left plain at a corner than it takes for the two sides to stop overlapping on the inside
   of the turn, or than a ramp or symmetry calls for.
9. At a corner between two straight sides, no motif or connector of one overlaps one of the other,
   unless the artwork sticks out past its own tile's ends.
10. A symmetric tile counts as symmetric however its outlines are cut into edges.
11. At a spike, a side never keeps back by more than the shorter side's length plus the depth inside
    the turn, so a tiny spur can't leave a long side plain.
12. No piece, even the fallback, covers any length of an opening.
13. Every medallion is centered on its mark, undistorted, or else I'm told. The border is then as if I
    hadn't given it.
14. A decorated stretch that has a count holds exactly that many motifs.
15. Detail that's well under the tolerance changes no corner. README.md says how much is safe.
16. Outside the room kept at a corner, the fallback follows the path as I drew it.

## Other rules that a user would notice
Counting
- A stretch holds whole motifs, and not whole runs of the sequence. With A B C, one side may end on A,
  and then the next begins with B.
- A count never gives way to keep a border decorated. If it stops a frame's sequence from closing, the
  least length is left plain as usual, and that may be a side that has no count.
- If each side of a frame fits, but the sequence can't close, a side is left plain and reported.
- A decorated stretch has at least one motif, with a connector at each end if the pattern has one there.
- Where no mark gives them, counts are chosen to leave the least length plain, then to have overlaps
  on the fewest stretches, and then to stretch least. Without symmetry, two equal sides may get
  different counts so that the sequence closes.
- After a plain stretch the sequence resumes where it stopped, unless skipping ahead saves another
  stretch or closes the border.
- An open border starts with the first motif. A closed one starts with the first stretch that begins
  at or after the path's start, with a later motif only if that leaves less plain, overlaps less or
  skips less.
- A closed path with no corners, and no marks but counts, starts with the first motif at its own start.
  Without symmetry, if nothing fits that way, its stretch starts at the first point further on where
  something does. If it has a count, only that many motifs are tried.

Curves
- Stretching is measured on the path itself. Artwork on the outside of a curve is longer.
- A border's ends are square to the flattened path. On a tight curve that's a degree or two off the
  true one, and a finer tolerance lessens it.
- A rigid motif rests both ends on the path, so it takes more of the path than its width. A fit is
  judged by the pieces as they're drawn, where they land.
- Stretching is shared evenly as it's drawn. On a symmetric side whose halves bend differently, the
  connectors beside a bend are shorter than their twins, and a motif may be moved off the bend.
- A piece's `from` and `to` are where it's drawn. If twins are drawn differently, they're the average,
  and if rigid pieces overlap, they're trimmed to meet.
- Two rigid pieces with no connector between them meet end to end. If no count fits that way, they
  may overlap on a curve by the tolerance, and a motif may pass the end of its stretch by half of it. A
  ring doesn't start further on just to avoid that. If they'd overlap by more, the stretch is plain
  and reported, and no option allows it.
- A cusp inside a curve is one corner, and so is a turn back whose radius is under the tolerance. So may
  be a bend whose radius is under three times the tolerance.
- Points that are closer than the tolerance count as one. A corner takes in those within twice that,
  and lies at the outermost of them.
- Beside an edge that's shorter than 12 times the tolerance, a turn that's close to the corner angle
  may go either way even without wobble. Between longer edges, it's exact.

Corners and caps
- A corner gets the piece with the nearest turn, then one that needn't be flipped, then the first
  listed. A piece for any turn comes last.
- A corner without a piece is mitered. That's only reported if the pattern has corner pieces. A miter
  sticks out by at most 4 times the border's depth, and its inside is no longer than the room kept.
- Where the fallback meets a rigid piece that leans on a curve, it only slants for as far as that
  piece's edge leans over.
- Both sides of a corner keep back equally far. If they're curved, that's until their inner edges have
  passed each other. At a cusp, which turns by over 170°, their paths also have to be about twice the
  inside depth apart. So do those of a notch whose sides cross.
- A path that doubles back on itself exactly has the border's shallower side as the inside of its turn.
- If a corner piece's arm ends off the path, a short plain ramp leads back to it. Only the fallback is
  drawn to a ramp or a miter, as a piece of no length if there's none for it.
- If the pieces at a stretch's two ends would overlap, any that takes more than half gives way.
- A plain stretch keeps its caps and corner pieces.

Marks
- Places whose distances from a mark differ by under a tenth of the tolerance are a tie.
- A corner mark within twice the tolerance of a corner, a tip or an earlier corner mark changes nothing.
- A marked corner keeps room for the inside of the curve that it's on, if that's tighter than the border
  is deep.
- An opening takes in a corner, a tip or another opening that's closer to its edge than the tolerance.
- Where openings become one, each edge gets the cap of the opening that reaches it. If several do,
  it's the first listed that has one.
- The sides of a corner that vanishes in a narrow opening still keep back in plain, as far as it takes
  to keep clear of each other.
- An opening's edge on a curve is only as exact as a tip: a rigid motif with no connector may be drawn
  past it by half the tolerance, though its `from` and `to` stop there.
- If an opening ends within the room kept at a corner, the stretch beyond it keeps the rest of that
  room. For rule 11, a side ends at an opening that reaches beyond the room.
- A medallion is never flipped, and never makes a cap or a corner piece give way. Like a motif, it
  can't be narrower than the tolerance, and on a curve two may overlap by that much.
- If a medallion touches its neighbor, the stretch between them has no room, and is reported as plain.
- A medallion that's left out where two stretches meet is reported with the one that leaves. In the
  very middle of an opening, it's reported with the first of the two.
- A count that's no further into an opening than the tolerance is on its edge, or on the nearer of two.
  A count under 1 is invalid even where it wouldn't be used.
- A stretch that can't hold its count is reported as `:wrong_count`, where one without a count would be
  `:wrong_length`. So is a closed path of one stretch, with no corner or other mark and no symmetry,
  whose count isn't whole runs of the sequence.

Symmetry
- The sequence runs from both ends of each side toward its midpoint, so it's reflected at every corner
  and at the join.
- If a side's two halves bend differently, each motif's center is as far along the path from one end as
  its twin's is from the other, and the connectors have to be within their limits on both halves. So a
  stretch can fit without symmetry and be plain with it.
- A tile is its own mirror image if, at the widest that it could be drawn, its mirrored outlines lie on
  its outlines, closed on closed and open on open. One that's within the tolerance of that counts, and
  one that's off anywhere by more than twice the tolerance doesn't.
- Only such a tile lies on a midpoint. Any other connector or fallback is doubled there. With several
  motifs, one in the middle is preferred to the same one twice running, unless it would make motifs
  overlap.
- A count is for both halves of its stretch. An even one may show a motif twice running at the mirror.
  An odd one needs a motif on the mirror, so the stretch is plain unless that one is its own mirror image.
- If a side's two ends take different lengths, the shorter is padded with plain. Nothing is padded to
  match a medallion or an opening, and a stretch that ends at one is mirrored about the middle of its
  room, unless that mark takes the mirror's place.
- A side runs between the corners that openings leave. Openings that have become one count as one, and
  a medallion that's left out doesn't count.
- If a side's only opening is within the tolerance of its midpoint, it's moved onto it. So is the only
  medallion of a side that has no opening, if it fits there.
- Caps and corner pieces are only mirror images if both ends of the side have the same one. Every other
  corner piece is reversed for that, which leaves one side out if a frame has an odd number. Corners
  that have vanished aren't counted.
- A closed path with no corners, and no marks but counts, is mirrored through its starting point.
