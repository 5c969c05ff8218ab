# ornament

This Stet package draws a repeating border along any line or frame, for things like certificates,
embroidered hems and map symbols. You give it a path, and a pattern of motifs with stretchable connectors
between them. It splits the path into stretches at sharp turns, chooses corner pieces, gives each stretch
a whole number of motifs, and lengthens or shortens the connectors a little so that everything meets.
You get back positioned outlines, and a report for each place where the pattern couldn't be fitted.

## A first border

In an empty folder, start a program and add this package to it. Give the path of the folder that holds
this README in place of `PATH-TO-ORNAMENT`.

    stet new . tool empty
    stet add PATH-TO-ORNAMENT local/ornament

Replace src/main.stet with this program, which strings beads round a rectangle:

```stet
import local/ornament { Corner, Elastic, Options, Outline, Pattern, Step, Tile, decorate }

fn main() {
  bead = Tile { name: "bead", width: 10, outlines: [Outline.circle(5, 0, 5)] }
  thread = Elastic { tile: Tile.line(6), min_scale: 0.7, max_scale: 1.4 }
  knot = Corner { name: "knot", reach: 7, outlines: [Outline.rectangle(-7, -7, 14, 14)] }
  pattern = Pattern { steps: [Step { motif: :rigid(bead), connector: thread }], corners: [knot] }

  border = decorate(Outline.rectangle(0, 0, 200, 120), pattern, Options { is_symmetric: true })

  for report in border.reports { Log.line("{report}") }
  for piece in border.pieces {
    for outline in piece.outlines { Console.print("{piece.name}: {outline.svg_path()}") }
  }
}
```

Then run it:

    stet run

It prints a line for each outline, with its tile's name and its SVG path. The output starts like this,
though the third line is cut short here:

    knot: M-7,7 L-7,-7 L7,-7 L7,7 Z
    line: M7,0 L13.333,0
    bead: M18.333,-5 C19.659,-5 20.931,-4.473 21.869,-3.536 …

The program in demo/ draws two certificates, a hem, a weather front and more, and its patterns are a good
place to start on your own. To get its picture, run this in the package's folder:

    stet build demo/main.stet -o tmp/demo && tmp/demo > tmp/sampler.svg

## What comes back

A **side** of the path reaches from one corner or tip to the next. It's one **stretch**, unless you divide
it with marks. A stretch that the pattern can't be fitted to is left **plain**, which means that it gets
the pattern's fallback in place of motifs.

`decorate` returns a `Border`, which has three lists in order along the path.

- `pieces` have their tile's `name`, a `role` and the positioned `outlines`. A rigid piece keeps its
  curves and has a `placement`, with which you can position a symbol of your own. A bent piece is
  made of short lines.
- `stretches` have their ends, their `length` and their `motif_count`.
- `reports` say which stretches were left plain, and which caps, corner pieces or medallions were
  left off.

| A plain stretch's `problem` | What helps |
|-|-|
| `:wrong_length` | Allow more stretching, or use narrower motifs. |
| `:too_curved` | Allow more stretching, make the motifs flexible, or make the tight bend a corner. |
| `:breaks_sequence` | Allow more stretching, use a shorter sequence, or change a count. |
| `:wrong_count` | Ask for another number, or allow more stretching. |

`decorate` only fails for invalid input, such as an empty path, a width that isn't a number, a count
under 1, or openings that leave no path.

## Describing a border

### Paths and patterns

The path and all artwork are `Outline`s. Start one with `Outline.at(x, y)`, and go on with `line_to`,
`curve_to`, `arc_about` and `closed`. There are also `rectangle`, `circle`, `ellipse` and
`through(points)`.

Draw a `Tile` as if the path ran along the x axis, from 0 to its `width`. On a `rectangle` or a
`circle`, its +y side faces inward.

| In a `Pattern` | What it is |
|-|-|
| `steps` | The sequence. Each step is a motif, and the connector that leads to the next, if any. |
| `:rigid(tile)` | A motif that's only moved, turned or mirrored. |
| `:flexible(elastic)` | A motif that bends and stretches, as a connector does. |
| `Elastic` | A tile that bends. Along the path, it's from `min_scale` to `max_scale` times its width. |
| `corners` | Rigid pieces, drawn about the origin with the path arriving along the x axis. Each suits one `turn` (90° by default), give or take its `leeway` (10°), or any turn if that's none. |
| `start_cap`, `end_cap` | Rigid tiles for the tips of an open path. Draw both pointing toward +x. |
| `plain` | The fallback, a single line by default. It also fills miters, so if your tiles have rules along their edges, give it the same ones. |

| In `Options` | Default | |
|-|-|-|
| `is_symmetric` | false | Mirrors each side about its midpoint. Only a tile whose shape is its own mirror image can lie there, however its outlines are cut into edges. |
| `corner_angle` | 25 | A turn of at least this many degrees is a corner. |
| `tolerance` | 0.01 | Roughly how closely curves are followed, in your own units. A bend whose radius is under three times this may count as a corner. For a path that wobbles, see Traced paths. |

### Marks

`decorate` also takes a list of marks, which add corners, medallions and openings, or say how many motifs
a stretch holds. Each lands on the point of the path that's nearest to its own, to within the tolerance,
or in a tie, on the first along the path.

```stet
marks = [Mark.corner(0, 0), Mark.medallion(100, 120, crest), Mark.opening(100, 0, 60, finial)]
border = decorate(frame, pattern, Options { is_symmetric: true }, marks)
```

| Mark | What it does |
|-|-|
| `Mark.corner(x, y)` | Makes a corner, however smooth the path is. On a rounded corner, a piece for any turn usually suits it best. |
| `Mark.medallion(x, y, tile)` | Centers a rigid tile there, outside the sequence, with both ends on the path. Two stretches meet at the mark, and it belongs to the one that leaves. Its height doesn't count toward the border's depth. |
| `Mark.opening(x, y, length, cap)` | Leaves a length bare, half on each side. Corners and tips that it reaches vanish, and openings that touch become one. The cap is optional, is drawn as a tip's is, and points into the opening from each edge. |
| `Mark.count(x, y, motifs)` | Asks for just that many motifs, at least 1, on the stretch where it lands. Caps, corner pieces and medallions aren't counted. It draws nothing and splits nothing. |

The sequence carries on across every mark. On a closed path, a medallion or an opening may lie across
the start, and the first stretch is the first that begins at or after it.

Corners and openings are settled first, and then medallions, in the order listed. A medallion is left
out, and reported as `:no_room_for_medallion`, if it would pass a tip or a corner, or lie on a bend
that's too tight to bridge. So is one that would overlap an opening, a cap, a corner piece, the room
kept at a corner or an earlier medallion.

With symmetry, if a side's only medallion or opening is on its midpoint, it takes the mirror's place,
and the sequence runs toward it from both ends. Otherwise, and on a closed path without corners, each
stretch is mirrored about the middle of its own room.

### Choosing the number of motifs

A count takes the place of the number that would stretch least. This puts twelve motifs round a
circle that would otherwise have thirteen:

```stet
bead = Tile { name: "bead", width: 10, outlines: [Outline.circle(5, 0, 5)] }
thread = Elastic { tile: Tile.line(4), min_scale: 0.5, max_scale: 2 }
pattern = Pattern { steps: [Step { motif: :rigid(bead), connector: thread }] }
seal = decorate(Outline.circle(0, 0, 30), pattern, marks: [Mark.count(30, 0, 12)])
```

Where two stretches meet, to within the tolerance, a count is for the one that leaves. On a tip or an
opening's edge, it's for the stretch that begins or ends there, and inside an opening it changes
nothing. If several land on one stretch, the first listed is used.

A stretch never gets some other number. If it can't hold its count, it's left plain and reported:

- The motifs still have to fit within the stretching that you allowed.
- Without symmetry, a closed border's sequence still has to close. So round a circle, A B C can make
  12 but not 13. On a frame, the other sides make up the difference, and if they can't, a side is plain.
- With symmetry, the count is for the whole stretch, and an odd one needs a motif on the mirror that's
  its own mirror image. Beside a mark that takes the mirror's place, a count on either stretch gives
  each of the two that many. If they're given different counts, both are plain.

## Fine points

### Room at corners

At a corner, the two sides keep back until they stop overlapping on the inside of the turn. Between
straight sides, that's **depth × tan(turn / 2)**, where the depth is how far the motifs, connectors and
fallback reach from the path on that side. So a border that lies outside a turn runs right up to it,
and the fallback fills the outside of the miter, with pieces that take no length of the path.

If a corner piece's `reach` is less than that distance, the fallback fills in the rest, and that isn't
reported. To avoid it, give the piece at least that reach. At a right angle, it's just the depth.

Outside that room, every line of the fallback is as far from the path as you drew it, to about the
tolerance. Its lines only slant within the room, to meet those of the other side in the miter.

Sides that curve toward the border keep back further, and those that curve away keep back less.

At a notch, such as a heart's, the two sides may cross each other before they part. The inside of the
turn is then where they end up facing each other, so the notch keeps the room that it would if they just
touched. That depends on how wide the sliver between them is, against the border's depth on its deeper side:

- Up to a twentieth of the depth, they count as touching. Artwork that faces away from the notch runs
  right up to it, and may overlap by the sliver's width.
- Up to a quarter, both sides keep back at least until they have crossed.
- A wider crossing is a loop in the path, and not a notch. See Limits.

### Rigid motifs on curves

A rigid motif rests both ends on the path, so it takes more of a curve than its width. A fit is judged
by the pieces as they're drawn, where they land. Apart from the cases under Limits, a curved stretch is
only left plain if it can't be fitted.

On a curve, rigid motifs with no connector between them meet end to end, to within the tolerance.
That leaves nothing to stretch, so give the pattern a connector or a flexible motif if it has to fit any
length. With symmetry they have to meet on both halves, which a lopsided curve seldom allows.

### Traced paths

Scanned and exported outlines have many points, each a little off the true line. So the rule for a
corner looks past them: **a turn is measured between the straight parts of the path on either side of it.**
A part is straight if it keeps within half the tolerance of a line, and up to 12 times the tolerance of it
is used. The turn also has to be made close to the point, or it's only a bend. A straight part that
zigzags is then followed as one line.

**Wobble of up to a sixth of the tolerance is safe,** however close together the points are. So set the
tolerance to at least six times as far as a point can be from the true line. That's 0.5 for coordinates
that are rounded to one decimal place.

## Limits

**Artwork can overlap, with no report,** in these places:

- It can overlap where distant parts of a path cross or come close, since the package doesn't look for those.
- It folds over on the inside of a curve whose radius is less than the artwork's own height. That includes
  a rounded corner that's tighter than the border is deep, which is cured by marking the corner.
- It can overlap across a very short side, such as a small chamfer.
- The caps of a narrow opening on a corner can overlap each other.
- A tall medallion can overlap the artwork beside it.
- A rigid motif leans a little on a curve. So if no connector comes between it and a corner, it may clip
  the other side's.
- Artwork may overlap at a notch whose sides cross by more than a quarter of the border's depth.

**A stretch can be left plain though it nearly fits, or could have been fitted:**

- A bend can be too tight for a rigid motif to bridge. That's so if the motif, lying across the bend,
  would take more than 1.42 times its width of the path. A right angle is just within that, however
  small its radius. A hairpin that's narrower than the motif isn't. The motif is then not used anywhere on
  that stretch, even if it could have landed clear of the bend, which usually leaves the stretch plain.
- A smaller hairpin or loop, where the path runs backward underneath the motif, is bridged, but now
  and then a fit across one is missed.
- Curves are only followed to the `tolerance`, so a fit with next to nothing to spare can be missed too.
- On a straight line, rigid motifs with no connector have to fit exactly. Blocks of 10 fill a line of 100,
  but one of 100.001 is left plain, though that's within the tolerance.

**A corner piece can face the wrong way, or be left off:**

- Symmetry mirrors every other corner piece, even one that may not be flipped to turn the other way. So
  with `may_flip: false`, a monogram still reads backward on two corners of a symmetric rectangle.
- Where a notch's sides cross further out than a corner piece reaches, a piece for a set turn may be
  flipped. If it may not be flipped, it may be left off and reported.

**Corners are less exact on a path that wobbles,** even by the safe amount:

- A turn within 15° of the `corner_angle` may go either way.
- A bend whose radius is under 20 times the tolerance may count as a corner.
- Corners that are closer than three times the tolerance count as one.

Those figures are for the default `corner_angle`. A smaller one needs less wobble, and wider bends.

## Timings

A certificate takes a few milliseconds, and a million simple pieces about a second, or 10 to 20 if
the path winds all the way. The time also grows with the square of the number of steps, and faster on
curves. An inscription of 1,000 steps goes along a curve with a few marks in a second or two.

**A frame whose long sequence can't close takes far longer.** That time grows with the cube of the steps:
about half a second for 1,000, 4 seconds for 2,000 and 40 for 4,000. If it has curved stretches, 1,000
steps can take from 15 seconds to over a minute. So can any path on which a curved stretch is left
plain, or begun at a later step, for the sake of the sequence.

A long curve takes longer if the pattern has next to no stretch. Judging the symmetry of a tile with
40,000 edges takes from 0.01 to 0.3 seconds. It can take 2 if they're separate strokes in no order,
which each cross thousands of others and are cut differently from their twins.

Ten thousand marks take under a second on a path of some thousands of points. A hundred thousand can
take 12 seconds, or half a minute if the path has a million points.

## What's proved

The proofs are about which motifs and connectors are chosen for each stretch, and about how a rigid
motif is moved into place. In short, this is proved:

- On a straight side, or on any if the pattern has no rigid motifs, what's chosen for a stretch fills
  its room within the stretching that you allowed, apart from rounding. Its length is only found to be
  wrong if nothing would fit.
- Without symmetry, only whole motifs are chosen, and the sequence carries on from one decorated stretch
  to the next, even across the join of a closed border.
- If a stretch is given a count and is decorated, exactly that many motifs are chosen for it.
- A motif that's drawn as rigid keeps its shape, apart from rounding, at the sizes that are given below.

The finished border is only tested. So are finding the corners, working out each stretch's room, limits
and count, fitting rigid motifs to a curve, and turning what's chosen into pieces and reports.

### In full

A stretch's **row** is the list of motifs and connectors that's chosen for it.

**Fitting.** This covers any stretch of a pattern that has no rigid motifs, and straight stretches of
any other. Two stretches beside a mark on the mirror only count as straight if both are. Lengths are in
ticks, each a thousandth of the tolerance. A row *fits* if it can fill the stretch's room within the
stretching that you allowed, and has the right number of motifs if there's a count. Taking the room,
the limits and the count as given, it's proved that:

- The chosen row fits. Its parts' lengths add up to exactly the room, and each is within its own limits
  (to a tick, for one on a mirror).
- A stretch is only called `:wrong_length`, `:wrong_count` or `:too_curved` if no row fits, and only
  `:breaks_sequence` if one does.
- With symmetry, or on a ring (a closed path with no corners, and no marks but counts), a stretch is
  only left plain if no row fits.
- The search for rows misses no better one. It finds the row that stretches least, for each place in
  the sequence where the stretch could begin and each where it could end. A mirrored row first avoids
  showing a motif twice running at its mirrors, and then stretches least. That the border ends up with
  the least stretching is only tested.

**The sequence.** On any path, it's proved that:

- Without symmetry, a row has at least one motif, and none of its parts is cut. With it, the only part
  that's halved is one on a mirror that was found to be its own mirror image.
- Without symmetry, if two neighboring stretches are both decorated, the second takes up the sequence
  where the first stopped, even across an opening or the join of a closed border. A ring's row leads
  back to its own start.
- Without symmetry, and apart from a ring, each stretch's row is picked from a list of candidates. No
  other choice among those would keep the sequence and leave less room plain. That the candidates include
  the best is only tested. On a curve with rigid motifs, they leave out some that the sequence doesn't
  lead to.

**Counts.** On any path, it's proved that if a stretch has a count and gets a row, the row holds exactly
that many motifs, including its reflection if the stretch is mirrored. Finding which stretch a count is
for, and passing it on to the search, are only tested. So is sharing it across a mark on the mirror.

**Rigid motifs.** It's proved that a motif which is drawn as rigid is its artwork moved by the
`placement` that it reports, and that a `Placement` keeps every distance, apart from rounding. That's
for artwork within 1,000 of its own origin, placed within a million of the path's origin, where the
square of a distance changes by at most 0.0001. Other sizes only differ in their rounding, but aren't
proved. That every `:rigid` motif is drawn this way is only tested, as it is for caps, corner pieces
and medallions.

### Checked on every call

- The proof about a `Placement` needs the sine and cosine of its angle to make a unit vector. That's
  checked for each rigid piece that `decorate` draws.
- With rigid motifs on a curve, each flexible piece's length is checked between the places where its
  neighbors land, to a few ticks.

### Only tested

Besides the gaps above, no proof covers:

- Measuring the path, finding its corners, and telling whether a stretch is straight.
- Working out rooms and limits, keeping room at corners, and choosing caps and corner pieces.
- Listing your steps in order, and telling whether a tile is symmetric.
- Finding a row that fits, and spacing it, if it has rigid motifs on a curve.
- Mirroring and bending the pieces.
- Where marks land, that openings stay bare, that medallions are centered or reported, and that the two
  stretches beside a mark on the mirror match.

These tests check the package on random input. `stet test` runs them all, and `stet prove` checks the proofs.

| Tests in tests/ | What they check |
|-|-|
| rules | Pieces cover the path once, rigid ones keep their shape, flexible ones are drawn within their limits, motifs come in order, and each plain stretch is reported. |
| seams | As they're drawn, neighbors are never apart, and never overlap by more than the tolerance. An open border reaches both tips. |
| splits | Adding points exactly on a path's lines changes none of its corners, nor does rounding off a corner by less than the tolerance. A gentle bend isn't a corner, and a cusp is just one, even if it's rounded by less than the tolerance. |
| traced | Lines, frames and ovals keep their corners when they're traced with wobble, at any spacing, and a side keeps its length. |
| clearance | Straight sides keep back by just the distance above, with any corner piece or none. The rows of two straight sides never overlap, even beyond an opening, nor do flexible ones on arcs. The fallback fills each miter, and nothing else is skewed. |
| notches | Where a notch's sides cross, their motifs don't overlap, and they keep no more room than where they touch, apart from what it takes to cross. |
| fallback | Outside the room that a stretch's ends keep, the fallback's lines are as far from the path as they were drawn, round a bend too. |
| shapes | A tile within the tolerance of its mirror image takes the midpoint, however it's cut up. One that's off by over twice that doesn't. |
| mirror | A straight side's rows are mirror images, point for point, however far they're stretched, and so is the whole border of a path that is one. On any side, rigid twins are as far from its ends, and are flipped. |
| model, search | On rectangles and staircases, an exhaustive search confirms the reports, that no more is plain than has to be, and that the counts stretch least. It has squeezing, symmetry, caps, corner pieces and flexible motifs. It covers circles too, with a count or without, if no motif is rigid. |
| planted, mixed | On curves, rows are laid by hand, and a fit has to be found with only the stretching that this took. They mix rigid and flexible motifs, with unlike connectors or none. Motifs mustn't overlap where a count would let them meet. A ring is fitted if its row overruns from one start and falls short from another. A count is met even if it only just fits. |
| marked_search | With marks on rectangles and staircases, the same search and a model of the marks confirm the stretches, the reports, which medallions are left out, which stretch a count is for, and the numbers of motifs, with symmetry or without. |
| marked_rules | With marks, pieces cover each stretch once, meet, and keep their shape, limits and order. Nothing is drawn along an opening, and the rest of the path is covered. A medallion is centered, or is reported and changes nothing. Twins beside a mark match however the side bends, and mirrored marks give a mirrored border. A count is met or reported, and splits nothing. |

src/landing.tests compares where marks land on random curves with a much finer search.
On random curves, src/strand.tests also compares the count that's found with every other. It judges
each count by the library's own spacing, so it only tests the search among them.
src/choose.tests checks that leaving rows untried on a curve changes nothing that's chosen.
src/cover.tests compares the search behind a tile's symmetry with measuring to every line.
