// Checks on random artwork that a tile is judged by its shape, and not by how that's cut up.
import ornament { Elastic, Motif, Options, Outline, Pattern, Point, Segment, Step, Tile, decorate }
import random { Rng }
import ./helpers/geometry { between }
import ./helpers/paths { line }

const tolerance = 0.01

// A line or a curve, as its two or four points.
type Stroke = List<Point>

// Strokes that each begin where the one before ends. A loop ends where it began.
type Figure { strokes: List<Stroke>, is_loop: Bool, is_closed: Bool }

fn random_point(edit rng: Rng) -> Point {
  Point { x: between(edit rng, 0, 10), y: between(edit rng, -5, 5) }
}

fn random_figure(edit rng: Rng) -> Figure {
  (count, is_loop) = (rng.between(1, 4), rng.chance(0.6))
  ends = List.filled_by(if is_loop { count } else { count + 1 }, _ => random_point(edit rng))
  strokes = List.filled_by(count, i => {
    controls = List.filled_by(2 * rng.below(2), _ => random_point(edit rng))
    [ends[i]] + controls + [ends[(i + 1) % ends.size]]
  })

  Figure { strokes, is_loop, is_closed: is_loop and rng.chance(0.6) }
}

// Cuts a stroke in two by de Casteljau's rule.
fn halves(stroke: Stroke, t: F64) -> List<Stroke> {
  var first = Stroke(), second = Stroke(), row = copy stroke
  while not row.is_empty() {
    first.push(row[0])
    second.insert(0, row[row.size - 1])
    row = List.filled_by(row.size - 1, i => row[i].mix(row[i + 1], t))
  }

  [first, second]
}

// Draws the figure with extra points, from any of them and either way round.
fn Figure.drawn(self, edit rng: Rng) -> List<Outline> {
  var strokes = copy @strokes
  for _ in 0..rng.below(8) {
    (at, t) = (rng.below(strokes.size), if rng.chance(0.1) { 0.0 } else { rng.float() })
    strokes = strokes[..at] + halves(strokes[at], t) + strokes[at + 1..]
  }

  if rng.chance(0.5) {
    strokes = strokes.reversed().map(stroke => stroke.reversed())
  }

  start = rng.below(strokes.size)
  if @is_loop {
    return [outline_of(strokes[start..] + strokes[..start], @is_closed)]
  }

  // An open figure may be in two outlines.
  [outline_of(strokes[start..], false)]
    + (if start > 0 { [outline_of(strokes[..start], false)] } else { [] })
}

fn outline_of(strokes: [Stroke], is_closed: Bool) -> Outline {
  var segments =
    strokes.map(p => if p.size == 2 { Segment.line(p[1]) } else { Segment.curve(p[1], p[2], p[3]) })
  if is_closed and segments.last() is some(:line(_)) { segments.truncate(segments.size - 1) }
  Outline { start: strokes[0][0], segments, is_closed }
}

fn mirrored(outline: Outline, shift: Point) -> Outline {
  outline.map(p => Point { x: 10.0 - p.x, y: p.y } + shift)
}

// Returns figures and their mirror images, each of which is up to the tolerance out of place.
fn random_artwork(edit rng: Rng) -> List<Outline> {
  var outlines = List<Outline>()
  for _ in 0..rng.between(1, 4) {
    (figure, angle) = (random_figure(edit rng), between(edit rng, 0, 7))
    shift = Point { x: angle.cos(), y: angle.sin() } * (0.999 * tolerance * F64(rng.below(2)))
    outlines += figure.drawn(edit rng) + figure.drawn(edit rng).map(twin => mirrored(twin, shift))
  }

  rng.shuffle(edit outlines)
  outlines
}

type Use = rigid | flexible | connector | fallback

// Says whether some artwork is put on the middle of a line, where it's 10 wide at the most. A tile
// that stretches is drawn at half of that.
fn takes_midpoint(outlines: [Outline], use: Use) -> Bool {
  narrowed = outlines.map(outline => outline.map(p => Point { x: p.x / 2.0, y: p.y }))
  elastic = Elastic {
    tile: Tile { name: "it", width: 5, outlines: narrowed },
    min_scale: 1,
    max_scale: 2,
  }

  bead = Motif.rigid(Tile.line(100))
  (step, length) = match use {
    :rigid => (Step { motif: :rigid(Tile { name: "it", width: 10, outlines }) }, 10.0)
    :flexible => (Step { motif: :flexible(elastic) }, 8.0)
    :connector => (Step { motif: bead, connector: elastic }, 224.0)
    :fallback => (Step { motif: bead }, 10.0)
  }

  plain = if use == :fallback { elastic.tile } else { Tile.line(1) }
  options = Options { is_symmetric: true, tolerance }
  decorate(line(length), Pattern { steps: [step], plain }, options).pieces.any(piece => {
    piece.name == "it" and piece.from + 1.0 < length / 2.0 < piece.to - 1.0
  })
}

test "a tile within the tolerance of its mirror image counts, however it's cut up" (
  seed: Int,
  use: Use,
) {
  var rng = random.new(seed)
  expect takes_midpoint(random_artwork(edit rng), use)
}

type Flaw = moved | bent | gapped | longer | dotted | opened

// Returns two outlines above the other artwork, which are mirror images but for a flaw. That's just
// over twice the tolerance, unless one of them is open.
fn Flaw.outlines(self, edit rng: Rng) -> List<Outline> {
  (off, x) = (2.001 * tolerance, between(edit rng, 1, 3))
  (bar, arch) = (Outline.at(0, 9).line_to(4, 9), Outline.at(0, 9).arc_about(2, 9, -180))
  (tidy, flawed): (Outline, List<Outline>) = match self {
    :moved => (arch, [arch.map(p => Point { x: p.x, y: p.y + off })])
    :bent => (bar, [Outline.at(0, 9).line_to(x, 9.0 + off).line_to(4, 9)])
    :gapped => (bar, [Outline.at(0, 9).line_to(x - off, 9), Outline.at(x + off, 9).line_to(4, 9)])
    :longer => (bar, [bar.line_to(4.0 + off, 9)])
    :dotted => (bar, [bar, Outline.at(x, 9.0 - off)])
    :opened => (arch.closed(), [arch.line_to(0, 9)])
  }

  flawed + [mirrored(tidy, Point.zero())]
}

test "one that's off anywhere by more than twice that doesn't" (seed: Int, use: Use, flaw: Flaw) {
  var rng = random.new(seed)
  expect not takes_midpoint(random_artwork(edit rng) + flaw.outlines(edit rng), use)
}
