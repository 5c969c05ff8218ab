# Reviews

## 2027-01-09, at 694f953

I called the library from a throwaway program, on tens of thousands of random scenes: frames, stars,
hearts, ovals, cusps and loops, with all four marks, symmetry, and tolerances from 0.00001 to 2. I
checked limits, seams, order and reports. I also compared answers after turning or moving a scene,
starting a closed path elsewhere, allowing more stretching, and asking for the free count or one near
it. Nothing panicked, and those checks held. A count put on a stretch's very end missed it three times,
each beside a heart's cusp or point, where the path's two sides are within the tolerance of each other,
which README.md allows. Traced paths and long sequences, which I tried by hand, gave two bugs.

Unless it says otherwise, the motif is a rigid block 10 wide, from y = -3 to 3, with a connector of 4
that may be drawn from 2 to 8.

### Bugs

**1. Detail that's finer than the tolerance hides real corners, and makes false ones.** This happens on
a path whose points are closer together than the tolerance and slightly off the true line, as from a
traced bitmap or rounded coordinates. `Options.tolerance` says that smaller details are ignored, and
README.md that a turn of at least `corner_angle` is a corner. So each of these should get the corners
of the clean shape. All but the last have a 90° corner piece of reach 7.

- A V from (0, 0) through (100, 100) to (200, 0), drawn in steps of 1, with a tolerance of 2:
  ```stet
  var v = Outline.at(0, 0)
  for i in 0..100 { v = v.line_to(F64(i + 1), F64(i)).line_to(F64(i + 1), F64(i + 1)) }
  for i in 0..100 { v = v.line_to(F64(101 + i), F64(100 - i)).line_to(F64(101 + i), F64(99 - i)) }
  ```
  It should have two sides of 9 motifs and the corner piece, as the clean V does. It gets one stretch
  of 20, with no corner piece and no report. Tolerances of 1.5, 3 and 5 do the same.
- The rectangle of 200 by 120 at the origin, turned about the origin by 28°, with a point every 0.1
  along it, each rounded to one decimal place, and a tolerance of 0.5. It should have sides of 13, 7,
  13 and 7, as it does without the rounding. It gets one stretch of 44, with one corner piece and no
  report. Turned by 10°, it gets seven stretches, with corners in the middle of straight sides. Of the
  whole angles from 0° to 89°, 55 give the wrong number of stretches.
- A closed path through 1,000 evenly spaced points of the circle of radius 30, from (30, 0), each
  rounded to one decimal place, with a tolerance of 0.5. It should be one stretch, as it is with 720 or
  2,000 points, or without the rounding. It gets eight mitered corners and no report. With
  `Mark.count(20, 20, 12)` it should hold twelve motifs, but holds ten, and one stretch is plain.

**2. One mark makes a long inscription on a curve take over a minute.** Take `inscription(1000)` from
tests/sizes.tests, on `Outline.circle(0, 0, 2700)`. That takes 0.5 s. With
`Mark.medallion(0, -2700, Tile.line(20))`, or an opening of 20 there, it's still one stretch of the same
1,000 motifs, so it should take seconds at most. It takes about 100 s. A frame of 5,000 by 3,500 with a
medallion on its top side takes 0.2 s, and 70 s if its corners are rounded by 50. The answers are right.
README.md does say that the time grows faster with the steps on curves, but a reader wouldn't expect this.

### For the owner to decide

README.md or NOTES.md allows each of these, but they could hurt a user.

Artwork overlaps, and no report says so. In the first three, blocks reach from y = 0 to 16, and the
connector of 2 may be from 1 to 4.

- **Across a short side.** On the chamfer (0, 0), (197, 0), (200, 3), (200, 120), blocks of the two
  long sides overlap by 4. On the rectangle of 200 by 120, corner marks at (197, 0) and (200, 3) make
  them overlap by 10. Only the short stretches are reported, as plain. README.md warns of "distant"
  parts of a path, which these hardly are.
- **On a small rounded corner.** If that rectangle's corners are rounded by 5, blocks overlap by 13.
  Marking the corners cures it.
- **Caps at a narrow opening.** An opening of 6 on its corner, with such a block as the cap, puts the
  two caps on top of each other.
- **A tall medallion.** On (0, 0), (200, 0), (100, 100), one that's 20 wide and 40 tall at (175, 0)
  overlaps the next side's motifs by nearly 4.
- **A motif that leans.** On the lens of tests/blocks.tests, blocks of 26 by 16 with no connector at
  the corner overlap the other side's by 3.

Much is left plain, and reported:

- **One tight bend.** A hairpin of radius 2 between two lines of 200 leaves all 406 of it plain.
- **A count can cost another side.** On the rectangle, with A B C, the corner piece and connectors from
  3 to 5, a count of 13 on the top leaves the right side plain. Without it, all four are decorated.
- **Unequal counts beside a mark on the mirror.** On a symmetric line of 168, with a medallion of 20 on
  its midpoint, counts of 5 and 6 leave both stretches plain, though either would fit.
