# ornament

A Stet package that repeats motifs along any line or frame. It splits the path at sharp turns,
chooses corner pieces, gives each stretch a whole number of motifs, and stretches the connectors a
little so that everything meets. You get back positioned outlines, and a report for each place where
the pattern couldn't be fitted.

## Using it

Add it with `stet add PATH-TO-THIS-FOLDER local/ornament`.

```stet
import local/ornament { Corner, Elastic, Options, Outline, Pattern, Step, Tile, decorate }

fn main() {
  bead = Tile { name: "bead", width: 10, outlines: [Outline.circle(5, 0, 5)] }
  thread = Elastic { tile: Tile.line(6), min_scale: 0.7, max_scale: 1.4 }
  knot = Corner { name: "knot", reach: 7, outlines: [Outline.rectangle(-7, -7, 14, 14)] }
  pattern = Pattern { steps: [Step { motif: :rigid(bead), connector: thread }], corners: [knot] }

  border = decorate(Outline.rectangle(0, 0, 200, 120), pattern, Options { is_symmetric: true })

  for report in border.reports { Log.line("{report}") }
  for piece in border.pieces {
    for outline in piece.outlines { Console.print("{piece.name}: {outline.svg_path()}") }
  }
}
```

demo/ draws a certificate, a hem, a weather front and more. Its patterns are a good place to start.

    stet build demo/main.stet -o tmp/demo && tmp/demo > tmp/sampler.svg

### Paths and patterns

The path and all artwork are `Outline`s. Start one with `Outline.at(x, y)`, and go on with `line_to`,
`curve_to`, `arc_about` and `closed`. There are also `rectangle`, `circle`, `ellipse` and
`through(points)`.

Draw a `Tile` as if the path ran along the x axis, from 0 to its `width`. On a `rectangle` or a
`circle`, its +y side faces inward.

| In a `Pattern` | What it is |
|-|-|
| `steps` | The sequence. Each step is a motif, and the connector that leads to the next, if any. |
| `:rigid(tile)` | A motif that's only moved, turned or mirrored. |
| `:flexible(elastic)` | A motif that bends and stretches, as a connector does. |
| `Elastic` | A tile that bends. Along the path, it's from `min_scale` to `max_scale` times its width. |
| `corners` | Rigid pieces, drawn about the origin with the path arriving along the x axis. Each suits one `turn` (90° by default), give or take its `leeway` (10°), or any turn if that's none. |
| `start_cap`, `end_cap` | Rigid tiles for the tips of an open path. Draw both pointing toward +x. |
| `plain` | The fallback, a single line by default. It also fills miters, so if your tiles have rules along their edges, give it the same ones. |

| In `Options` | Default | |
|-|-|-|
| `is_symmetric` | false | Mirrors each side about its midpoint. |
| `corner_angle` | 25 | A turn of at least this many degrees is a corner. |
| `tolerance` | 0.01 | Roughly how closely curves are followed, in your own units. |

### What comes back

A `Border` has three lists, in order along the path.

- `pieces` have their tile's `name`, a `role` and the positioned `outlines`. A rigid piece keeps its
  curves and has a `placement`, with which you can position a symbol of your own. A bent piece is
  made of short lines.
- `stretches` have their ends, their `length` and their `motif_count`.
- `reports` say which stretches were left plain, and which caps or corner pieces were left off.

| A plain stretch's `problem` | What helps |
|-|-|
| `:wrong_length` | Allow more stretching, or use narrower motifs. |
| `:too_curved` | Allow more stretching, make the motifs flexible, or make the tight bend a corner. |
| `:breaks_sequence` | Allow more stretching, or use a shorter sequence. |

`decorate` only fails for invalid input, such as an empty path or a width that isn't a number. It
doesn't look for distant parts of a path that cross or come close, and artwork folds over on the
inside of a curve whose radius is less than the artwork's own height.

A certificate takes a few milliseconds, and a million simple pieces about a second, or 10 to 20 if
the path winds all the way. Where a curved stretch follows a corner, the time also grows with the
square of the number of steps.

### Rigid motifs on curves

A rigid motif rests both ends on the path, and a fit is judged by the pieces as they're drawn, where
they land. A curved stretch is only left plain if it can't be fitted, with one limit: **a bend can be
too tight for a rigid motif to bridge.**

- That's so if the motif, lying across the bend, would take more than 1.42 times its width of the
  path. A right angle is just within that, however small its radius. A hairpin that's narrower than
  the motif isn't. The motif is then not used anywhere on that stretch, even if it could have landed
  clear of the bend, which usually leaves the stretch plain.
- A smaller hairpin or loop, where the path runs backward underneath the motif, is bridged, but now
  and then a fit across one is missed.

Curves are only followed to the `tolerance`, so a fit with next to nothing to spare can be missed too.

## What's proved

A stretch that's straight, or whose pattern has no rigid motifs, is fitted in whole ticks, each a
thousandth of the tolerance. For those, in ticks, it's proved that:

- The lengths that are given to a stretch's motifs and connectors add up to exactly its room, and
  each is within the limits that were worked out for it (to a tick, for one on a mirror).
- Given the limits of a row's first few pieces and of one whole repeat, if any number of repeats
  would fit, then the count that's worked out does, and no other count that fits stretches less.

On any path, it's proved that without symmetry, wherever two decorated stretches meet, including at
the join of a closed border, the row that's chosen for the second begins at the place in the sequence
where the first one's ends. The row for a closed path without corners leads back to its own start.

That the chosen row fits its room is checked on every call. With rigid motifs on a curve, that check
is of each flexible piece's length between the places where its neighbors land, to a few ticks.

The rest is only tested. That covers measuring the path, working out the limits, counting and spacing
rigid motifs on curves, choosing among rows that end differently, choosing corner pieces and drawing
the outlines. Random paths and patterns
check that pieces meet, that rigid ones keep their shape, that connectors are drawn within their
limits, that motifs come in order, that symmetric sides match and that each plain stretch is
reported. On rectangles, an exhaustive search confirms that no more is left plain than has to be. On
random curves, beads are laid by hand, and a fit has to be found with only the stretching that this
took.
