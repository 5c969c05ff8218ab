// Checks on random corners that the two sides keep back as far as they have to, and no further.
import ornament {
  Border, Elastic, Mark, Motif, Options, Outline, Pattern, Point, Step, Stretch, Tile, decorate,
}
import random { Rng }
import ./helpers/geometry { between, heading, is_near, overlap }
import ./helpers/paths { line, straight_on }
import ./helpers/patterns { block, elbow, rosette }
import ./helpers/readings { is_in_row, rails_meet, row_pieces }

// A box may lie across the path, against either side of it, or clear of it.
fn random_box(edit rng: Rng, width: F64, side: F64) -> Tile {
  var ys = List.filled_by(2, _ => if rng.chance(0.3) { 0.0 } else { between(edit rng, -16, 16) })
  if side != 0 { ys = ys.map(y => y.abs() * side) }
  block("box", width, min(ys[0], ys[1]), max(ys[0], ys[1]))
}

fn stretchy(tile: Tile) -> Elastic { Elastic { tile, min_scale: 0.5, max_scale: 3 } }

// `low` and `high` are the least and greatest y of the path and of any tile.
type Boxes { pattern: Pattern, low: F64, high: F64 }

fn random_boxes(edit rng: Rng) -> Boxes {
  side = F64(rng.between(-1, 1))
  tiles = [10.0, 4.0, 1.0].map(width => random_box(edit rng, width, side))
  motif = if rng.chance(0.5) { Motif.rigid(tiles[0]) } else { Motif.flexible(stretchy(tiles[0])) }
  ys = [0.0] + tiles.flat_map(tile => tile.outlines[0].points().map(p => p.y))
  Boxes {
    pattern: Pattern { steps: [Step { motif, connector: stretchy(tiles[1]) }], plain: tiles[2] },
    low: ys.min() else panic("there's one"),
    high: ys.max() else panic("there's one"),
  }
}

fn random_turn(edit rng: Rng) -> F64 {
  between(edit rng, 26, 170) * (if rng.chance(0.5) { 1.0 } else { -1.0 })
}

// Straight sides of one length, with these turns between them.
fn zigzag(length: F64, turns: [F64]) -> Outline {
  var path = line(length), degrees = 0.0
  for turn in turns {
    degrees += turn
    path = straight_on(path, degrees, length)
  }

  path
}

type Finish = miter | any_turn | drawn

test "a side keeps back by the depth inside the turn, times the tangent of half of it" (
  seed: Int,
  finish: Finish,
  is_symmetric: Bool,
) {
  var rng = random.new(seed)
  var boxes = random_boxes(edit rng)
  (length, turns) = (450.0, List.filled_by(3, _ => random_turn(edit rng)))
  reach = if finish == :miter { 0.0 } else { between(edit rng, 1, 20) }
  boxes.pattern.corners = match finish {
    :miter => []
    :any_turn => [rosette("O", reach)]
    :drawn => turns.map(turn => elbow("L", turn, reach))
  }

  at_corners = turns.map(turn => {
    inside = if turn > 0.0 { boxes.high } else { boxes.low }
    max(reach, inside * (turn / 2.0).to_radians().tan())
  })

  margins = [0.0] + at_corners + [0.0]
  border = decorate(zigzag(length, turns), boxes.pattern, Options { is_symmetric })
  expect border.reports.is_empty()
  for i in 0..=turns.size {
    padded = if is_symmetric { max(margins[i], margins[i + 1]) } else { 0.0 }
    row = row_pieces(border, i)
    expect row[0].from.is_near(max(margins[i], padded), 1e-6)
    expect row[row.size - 1].to.is_near(length - max(margins[i + 1], padded), 1e-6)
  }
}

// Lists the boxes of a side's motifs and connectors.
fn boxes_of(border: Border, stretch: Int) -> List<List<Point>> {
  row_pieces(border, stretch).map(piece => piece.outlines[0].points())
}

test "no motif or connector lies across one from the other side of a corner" (
  seed: Int,
  is_symmetric: Bool,
) {
  var rng = random.new(seed)
  var pattern = random_boxes(edit rng).pattern
  turn = between(edit rng, -180, 180)

  // A piece may be a little off, need flipping, be too big, or not suit the turn at all.
  for _ in 0..rng.below(3) {
    drawn = (turn + between(edit rng, -15, 15)).clamp(-179, 179) * [1.0, -1.0][rng.below(2)]
    reach = between(edit rng, 0.1, 30)
    pattern.corners.push(
      if rng.chance(0.8) { elbow("L", drawn, reach) } else { rosette("O", reach) }
    )
  }

  var path = zigzag(between(edit rng, 10, 150), [turn])
  path.start.x = between(edit rng, -50, 9)
  border = decorate(path, pattern, Options { is_symmetric, corner_angle: 0.001 })
  for a in boxes_of(border, 0) { expect boxes_of(border, 1).all(b => not overlap(a, b, 0.01)) }
}

test "nor does one beyond an opening, even if that takes in the corner" (
  seed: Int,
  is_symmetric: Bool,
) {
  expect_no_overlap_near_openings(seed, is_symmetric)
}

test "nor where only one side came near a gentle corner, and once leaned over the other" {
  expect_no_overlap_near_openings(772, false)
}

test "that side keeps back just until its inner edge has passed the other's end" {
  // The first side ends 8 before the corner, and the second begins at it.
  (path, pattern) = (zigzag(150, [60.0]), boxes_between(0, 12))
  border = decorate(path, pattern, marks: [Mark.opening(146, 0, 8)])
  (before, after) = (boxes_of(border, 0), boxes_of(border, 1))
  for end in [before[before.size - 1].map(p => p.x).max(), after[0].map(p => p.x).min()] {
    expect end is some(x) and x.is_near(142, 1e-6)
  }
}

fn expect_no_overlap_near_openings(seed: Int, is_symmetric: Bool) {
  var rng = random.new(seed)
  (pattern, path) = (random_boxes(edit rng).pattern, zigzag(150, [random_turn(edit rng)]))
  corner = path.points()[1]
  marks = List.filled_by(rng.between(1, 3), _ => {
    at = corner.mix([path.start, path.end()][rng.below(2)], 0.2 * rng.float().powi(2))
    Mark.opening(at.x, at.y, between(edit rng, 0.5, 12))
  })

  border = decorate(path, pattern, Options { is_symmetric }, marks)
  boxes = List.filled_by(border.stretches.size, i => boxes_of(border, i))
  for i, row in boxes {
    for a in row {
      expect boxes[..i].all(other => other.all(b => not overlap(a, b, 0.01)))
    }
  }
}

// A side of 45 that leaves the origin at an angle. It turns toward +y if its radius is positive.
type Arc { heading: Point, radius: F64 }

fn random_arc(edit rng: Rng, degrees: F64) -> Arc {
  Arc {
    heading: heading(degrees),
    radius: [60.0, -60.0][rng.below(2)] / between(edit rng, 0.01, 1),
  }
}

fn Arc.center(self) -> Point { @heading.perpendicular() * @radius }

fn Arc.follow(self, path: Outline, length: F64) -> Outline {
  path.arc_about(@center().x, @center().y, (length / @radius).to_degrees())
}

// Returns how far along the arc a point lies, and how far to its +y side.
fn Arc.locate(self, p: Point) -> Point {
  (origin, ray) = (-@center(), p - @center())
  y = (@radius.abs() - ray.length()) * @radius / @radius.abs()
  Point { x: origin.cross(ray).atan2(origin.dot(ray)) * @radius, y }
}

// Boxes are square to the flattened path, so it has to follow the arcs closely.
fn decorate_corner(arcs: [Arc; 2], pattern: Pattern) -> Border {
  start = arcs[0].follow(Outline.at(0, 0), -45).end()
  path = arcs[1].follow(arcs[0].follow(Outline { start }, 45), 45)
  decorate(path, pattern, Options { tolerance: 1e-4 })
}

test "nor do the rows of two curved sides" (seed: Int) {
  var rng = random.new(seed)
  (low, high) = (between(edit rng, -16, 0), between(edit rng, 0, 16))
  pattern = Pattern { steps: [Step { motif: :flexible(stretchy(block("box", 2, low, high))) }] }
  turn = between(edit rng, 26, 90) * [1.0, -1.0][rng.below(2)]
  arcs = [random_arc(edit rng, 0), random_arc(edit rng, turn)]
  border = decorate_corner(arcs, pattern)

  expect border.reports.is_empty()
  for i, arc in arcs {
    row = row_pieces(border, i)
    shift = if i == 0 { border.stretches[0].length } else { 0.0 }
    (from, to) = (row[0].from - shift, row[row.size - 1].to - shift)
    for p in boxes_of(border, 1 - i).flat_map(points => points.map(p => arc.locate(p))) {
      expect min(min(p.x - from, to - p.x), min(p.y - low, high - p.y)) < 0.01
    }
  }
}

test "two sides that curve alike keep back until their rows just touch" (seed: Int) {
  var rng = random.new(seed)
  depth = between(edit rng, 1, 16)
  pattern = Pattern { steps: [Step { motif: :flexible(stretchy(block("box", 2, 0, depth))) }] }
  first = random_arc(edit rng, 0)
  second = Arc { ..random_arc(edit rng, between(edit rng, 26, 90)), radius: first.radius }
  border = decorate_corner([first, second], pattern)

  (before, after) = (boxes_of(border, 0), boxes_of(border, 1))
  expect before[before.size - 1].any(p => after[0].any(q => is_near(p, q, 0.01)))
}

test "nor do they overlap at a corner that's marked on a bend which is tighter than they're deep" {
  side = each(1.0, -1.0)
  path = line(100).arc_about(100, 5.0 * side, 90.0 * side).line_to(105, 100.0 * side)
  ray = heading(F64(each(35..=55))) * 9.0
  mark = Mark.corner(100.0 + ray.y, (5.0 - ray.x) * side)
  border =
    decorate(path, boxes_between(min(16.0 * side, 0.0), max(16.0 * side, 0.0)), marks: [mark])

  expect border.reports.is_empty()
  expect boxes_of(border, 0).all(a => boxes_of(border, 1).all(b => not overlap(a, b, 0.01)))
}

test "the fallback fills each miter to its tip, and nothing else is skewed" (
  seed: Int,
  is_symmetric: Bool,
) {
  var rng = random.new(seed)
  pattern = random_boxes(edit rng).pattern

  // A sharper miter is cut short.
  turn = random_turn(edit rng) * 150.0 / 170.0
  border = decorate(zigzag(200, [turn]), pattern, Options { is_symmetric, corner_angle: 20 })
  for piece in border.pieces.filter(is_in_row) {
    Stretch { start, end, .. } = border.stretches[piece.stretch]
    (along, points) = ((end - start).normalize_or_zero(), piece.outlines[0].points())
    for p in points {
      for at in [piece.from, piece.to] {
        expect points.any(q => is_near(q, p + along * (at - (p - start).dot(along))))
      }
    }
  }

  for y in pattern.plain.outlines[0].points().map(p => p.y).filter(y => y != 0) {
    tip = Point { x: 200.0 - y * (turn / 2.0).to_radians().tan(), y }
    for stretch in 0..2 {
      plain = border.pieces.filter(piece => piece.stretch == stretch and piece.role == :plain)
      expect plain.any(piece => piece.outlines[0].points().any(p => is_near(p, tip)))
    }
  }
}

fn boxes_between(low: F64, high: F64) -> Pattern {
  step = Step {
    motif: :rigid(block("box", 10, low, high)),
    connector: stretchy(block("box", 4, low, high)),
  }

  Pattern { steps: [step], plain: block("box", 1, low, high) }
}

test "a path that doubles back on itself is only plain if the border lies on both sides" {
  angle = F64(each(0..12)) * 0.5
  path = Outline.at(0, 0).line_to(100.0 * angle.cos(), 100.0 * angle.sin()).line_to(0, 0)
  expect decorate(path, boxes_between(-2, 3)).reports.size == 2

  // The miter points away from the motifs.
  border = decorate(path, each(boxes_between(0, 3), boxes_between(-3, 0)))
  expect border.reports.is_empty()
  for piece in border.pieces.filter(piece => piece.role == :plain) {
    expect piece.from == piece.to and piece.outlines[0].points().all(p => p.length() > 99.999)
  }
}

test "the inside of a cusp is between its curves, however they were flattened" {
  (radius, degrees) = (F64(each(90..100)), each(100.0, 130.0, 180.0))
  start = Outline.at(0, 0).arc_about(0, 100, 170).end()
  horn = Outline.at(start.x, start.y).arc_about(0, 100, -170).arc_about(0, radius, degrees)
  first_motif = [boxes_between(0, 1), boxes_between(-1, 0)].map(pattern => {
    row_pieces(decorate(horn, pattern), 1).first()?.from
  })

  expect first_motif[0] == 0.0 and (first_motif[1] else F64.infinity()) > 40.0
}

test "a dot is as deep as any other artwork" {
  var pattern = boxes_between(0, 0)
  pattern.plain.outlines.push(Outline.at(0.5, 7))
  row = row_pieces(decorate(zigzag(100, [90.0]), pattern), 1)
  expect row[0].from.is_near(7, 1e-6)
}

test "a miter that takes no length is still joined to a cap that fills its side" {
  cap = Tile { name: "<", width: 10, outlines: [Outline.at(10, 2).line_to(0, 2)] }
  rail = Tile { name: "_", width: 1, outlines: [Outline.at(0, 2).line_to(1, 2)] }
  pattern = Pattern { steps: [Step { motif: :rigid(Tile.line(1e6)) }], start_cap: cap, plain: rail }
  expect rails_meet(decorate(line(10).line_to(10, -50), pattern), false)
}

test "a fallback's curves are followed round a miter that takes no length" {
  var pattern = boxes_between(0, 0)
  pattern.plain.outlines = [Outline.at(0, -16).curve_to(0, -15, 1, -14, 1, -13)]
  plain = decorate(zigzag(100, [90.0]), pattern).pieces.filter(piece => piece.role == :plain)

  // Along the curve, y is -16 + 3t, and x is the part 3t² - 2t³ of the way to the miter.
  for p in plain[0].outlines[0].points() {
    t = (p.y + 16.0) / 3.0
    expect p.x.is_near(100.0 - p.y * t * t * (3.0 - 2.0 * t), 0.05)
  }
}
