# Reviews

## 2027-01-09, at 694f953

I called the library from a throwaway program, on tens of thousands of random scenes: frames, stars,
hearts, ovals, cusps and loops, with all four marks, symmetry, and tolerances from 0.00001 to 2. I
checked limits, seams, order and reports. I also compared answers after turning or moving a scene,
starting a closed path elsewhere, allowing more stretching, and asking for the free count or one near
it. Nothing panicked, and those checks held. A count put on a stretch's very end missed it three times,
each beside a heart's cusp or point, where the path's two sides are within the tolerance of each other,
which README.md allows. Traced paths and long sequences, which I tried by hand, gave two bugs.

Unless it says otherwise, the motif is a rigid block 10 wide, from y = -3 to 3, with a connector of 4
that may be drawn from 2 to 8.

### Bugs

**1. Detail that's finer than the tolerance hides real corners, and makes false ones.** This happens on
a path whose points are closer together than the tolerance and slightly off the true line, as from a
traced bitmap or rounded coordinates. `Options.tolerance` says that smaller details are ignored, and
README.md that a turn of at least `corner_angle` is a corner. So each of these should get the corners
of the clean shape. All but the last have a 90° corner piece of reach 7.

- A V from (0, 0) through (100, 100) to (200, 0), drawn in steps of 1, with a tolerance of 2:
  ```stet
  var v = Outline.at(0, 0)
  for i in 0..100 { v = v.line_to(F64(i + 1), F64(i)).line_to(F64(i + 1), F64(i + 1)) }
  for i in 0..100 { v = v.line_to(F64(101 + i), F64(100 - i)).line_to(F64(101 + i), F64(99 - i)) }
  ```
  It should have two sides of 9 motifs and the corner piece, as the clean V does. It gets one stretch
  of 20, with no corner piece and no report. Tolerances of 1.5, 3 and 5 do the same.
- The rectangle of 200 by 120 at the origin, turned about the origin by 28°, with a point every 0.1
  along it, each rounded to one decimal place, and a tolerance of 0.5. It should have sides of 13, 7,
  13 and 7, as it does without the rounding. It gets one stretch of 44, with one corner piece and no
  report. Turned by 10°, it gets seven stretches, with corners in the middle of straight sides. Of the
  whole angles from 0° to 89°, 55 give the wrong number of stretches.
- A closed path through 1,000 evenly spaced points of the circle of radius 30, from (30, 0), each
  rounded to one decimal place, with a tolerance of 0.5. It should be one stretch, as it is with 720 or
  2,000 points, or without the rounding. It gets eight mitered corners and no report. With
  `Mark.count(20, 20, 12)` it should hold twelve motifs, but holds ten, and one stretch is plain.

**2. One mark makes a long inscription on a curve take over a minute.** Take `inscription(1000)` from
tests/sizes.tests, on `Outline.circle(0, 0, 2700)`. That takes 0.5 s. With
`Mark.medallion(0, -2700, Tile.line(20))`, or an opening of 20 there, it's still one stretch of the same
1,000 motifs, so it should take seconds at most. It takes about 100 s. A frame of 5,000 by 3,500 with a
medallion on its top side takes 0.2 s, and 70 s if its corners are rounded by 50. The answers are right.
README.md does say that the time grows faster with the steps on curves, but a reader wouldn't expect this.

### For the owner to decide

README.md or NOTES.md allows each of these, but they could hurt a user.

Artwork overlaps, and no report says so. In the first three, blocks reach from y = 0 to 16, and the
connector of 2 may be from 1 to 4.

- **Across a short side.** On the chamfer (0, 0), (197, 0), (200, 3), (200, 120), blocks of the two
  long sides overlap by 4. On the rectangle of 200 by 120, corner marks at (197, 0) and (200, 3) make
  them overlap by 10. Only the short stretches are reported, as plain. README.md warns of "distant"
  parts of a path, which these hardly are.
- **On a small rounded corner.** If that rectangle's corners are rounded by 5, blocks overlap by 13.
  Marking the corners cures it.
- **Caps at a narrow opening.** An opening of 6 on its corner, with such a block as the cap, puts the
  two caps on top of each other.
- **A tall medallion.** On (0, 0), (200, 0), (100, 100), one that's 20 wide and 40 tall at (175, 0)
  overlaps the next side's motifs by nearly 4.
- **A motif that leans.** On the lens of tests/blocks.tests, blocks of 26 by 16 with no connector at
  the corner overlap the other side's by 3.

Much is left plain, and reported:

- **One tight bend.** A hairpin of radius 2 between two lines of 200 leaves all 406 of it plain.
- **A count can cost another side.** On the rectangle, with A B C, the corner piece and connectors from
  3 to 5, a count of 13 on the top leaves the right side plain. Without it, all four are decorated.
- **Unequal counts beside a mark on the mirror.** On a symmetric line of 168, with a medallion of 20 on
  its midpoint, counts of 5 and 6 leave both stretches plain, though either would fit.

## 2027-01-09, at 6843b24

The last review checked where pieces lie along the path, so I looked at the artwork as it's drawn. From
a throwaway package that imports this one, I drew and measured ruled borders and deep blocks on hearts,
scallops, spikes and 4,000 random corners between curves. I compared 6,000 random curved paths with the
same path reversed, cut into more curves, moved by 5,000,000 and followed more finely. Reversing and
moving kept the number of stretches, how many were plain, and the number of motifs to within one. I also
ran 80,000 degenerate scenes, with repeated points, paths as small as the tolerance, empty tiles, corner
angles of 0.001° and 180° and the largest count. None panicked, broke a limit, left a gap or missed a
plain stretch's report. Last, I timed long sequences and patterns with no stretch on long paths.

Unless it says otherwise, the motif and connector are those of the last review, and the options are the
defaults.

### Bugs

**1. At a cusp whose sides cross by a hair, room is kept on the wrong side, so motifs lie on top of each
other with no report.** That's how a notch comes out if its two handles aren't quite in line. README.md
says that a corner's two sides keep back until they stop overlapping, and rule 8 that no more is left
plain than that takes. This heart's two sides cross by 0.06, within 3 of its notch:

```stet
heart = Outline.at(0, 0).curve_to(-2, -50, 100, -40, 90, 20).curve_to(85, 60, 30, 90, 0, 130)
  .curve_to(-30, 90, -85, 60, -90, 20).curve_to(-100, -40, 2, -50, 0, 0).closed()
```

- With blocks outside it, from y = -16 to 0, each side should keep back by about 33 at the notch, and
  hold 18. That's what happens with handles of -1 and 1, or 0 and 0, in place of -2 and 2. It keeps back
  by nothing and holds 20, and two blocks of each side overlap the other's.
- With blocks inside it, from y = 0 to 16, nothing should be plain at the notch, and each side should
  hold 19, as with those other handles. It leaves 33.5 of each side plain there, and holds 16.
- With handles of -10 and 10, blocks from y = -8 to 8 overlap too. The sides keep back by 12, where
  with 0 and 0 they need 23.

Two scallops of radius 50 do the same if they're arcs of 183°, though they're right at 182°.

**2. On a plain stretch that ends at a sharp miter, the fallback's lines stray from the path, far from
the corner.** README.md says to give the fallback the same rules as the tiles' edges, and `Options` that
a bent outline is roughly within the tolerance of the true curve. So each rule should stay as far from
the path as it was drawn. Let the fallback have three lines, at y = -8, 0 and 8. The counts below just
make the stretch plain. A motif that's too wide does that too.

- Take `Outline.at(100, 60).line_to(0, 0).line_to(120, 0).arc_about(120, 20, 90).line_to(140, 200)`,
  with `Mark.count(140, 100, 50)`. Round the bend, which is 120 from the corner, the outer and inner
  rules should be 28 and 12 from (120, 20). The outer bulges to 33. The inner is from 16.4 to 21.9 away,
  so it crosses the path and comes out on the other side.
- On the heart above, with handles of 0 and 0 and `Mark.count(90, 20, 50)`, the outer rule is up to 14.5
  from the path, and the inner one comes within 0.2 of it, both more than 35 from either corner.
- On the straight side from (0, 0) to (1000, 0), which goes on to (0, 100), with `Mark.count(500, 0, 5)`,
  the rules taper all the way along. Halfway, they're under 5 from the path.

**3. A cusp that's rounded by less than the tolerance can become two corners, and its sides then
overlap.** `Outline.at(0, 0).curve_to(197, 200, 0, 200, 200, 0)` turns back with a radius of 0.004.
NOTES.md says that a cusp inside a curve is a corner, and README.md that rounding off a corner by less
than the tolerance changes none. So it should have two stretches of 12 and no report, as it does with
198 or 193 in place of 197. It gets three: 13 motifs, a stretch 0.012 long that's reported as
`:wrong_length`, and 13 more. The two blocks beside the cusp overlap, and nothing reports that. So it is
with 196, 195 and 194.

### For the owner to decide

- **An exact fit has no tolerance on a straight line.** Blocks with no connector fill a line of 100, but
  one of 99.999 or 100.001 is plain and reported, though that's a tenth of the tolerance. Rounded
  coordinates would do this to a slanted side.
- **A cap can give way to a piece that isn't drawn.** On (0, 0), (20, 0), (20, 16), with caps of 12 and
  a 90° corner piece of reach 9, all three are left off. The first side is reported as too short for its
  cap, and then holds a motif. NOTES.md's rule on giving way allows it.
- **`may_flip: false` doesn't stop a corner piece from being mirrored.** With symmetry, two of a
  rectangle's four come back with `is_flipped`, so a monogram would read backward. NOTES.md says that
  every other piece is reversed, but README.md doesn't.
- **If a frame's sequence can't close, the time grows with the cube of its steps,** and not with the
  square, as README.md says. `inscription(1000)` on a frame of 4,000 by 2,500 takes 0.6 s. With twice
  the letters and size it takes 5 s, and with four times, 39 s.
