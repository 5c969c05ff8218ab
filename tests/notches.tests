// Notches, whose two sides leave their corner side by side, and may cross each other by a little.
import ornament { Border, Corner, Elastic, Outline, Pattern, Point, Step, decorate }
import random { Rng }
import ./helpers/geometry { between, heading, overlap }
import ./helpers/patterns { block, blocks, cornered, elbow, loose, rosette }
import ./helpers/readings { corner_pieces, counts, flips, problems, row_pieces }

// The notch is at the start. Its sides cross if `lean` is positive.
fn heart(lean: F64) -> Outline {
  right = Outline.at(0, 0).curve_to(-lean, -50, 100, -40, 90, 20).curve_to(85, 60, 30, 90, 0, 130)
  right.curve_to(-30, 90, -85, 60, -90, 20).curve_to(-100, -40, lean, -50, 0, 0).closed()
}

// Two arcs with a radius of 50, which meet at the origin.
fn scallops(degrees: F64) -> Outline {
  Point { x, y } = heading(degrees / 2.0) * 50.0
  Outline.at(-2.0 * y, 0).arc_about(-y, x, degrees).arc_about(y, x, degrees)
}

// Returns how far the rows keep back from the corner before and after it, given who leaves it.
fn rooms(border: Border, leaving: Int) -> [F64; 2] {
  before = row_pieces(border, 1 - leaving)
  after = row_pieces(border, leaving)
  [border.stretches[1 - leaving].length - before[before.size - 1].to, after[0].from]
}

fn motifs_of(border: Border, stretch: Int) -> List<List<Point>> {
  own = border.pieces.filter(piece => piece.stretch == stretch and piece.role == :motif)
  own.map(piece => piece.outlines[0].points())
}

fn sides_overlap(border: Border, margin: F64 = 0.01) -> Bool {
  others = motifs_of(border, 1)
  motifs_of(border, 0).any(a => others.any(b => overlap(a, b, margin)))
}

test "blocks outside a heart keep back from its notch, even if its sides cross by a hair" {
  border = decorate(heart(each(0.0, 2.0)), blocks("A", loose, -16, 0))
  expect counts(border) == [18, 18] and border.reports.is_empty() and not sides_overlap(border)
  expect rooms(border, 0).all(room => room.is_near(33, 1))
}

test "and blocks inside it run right up to the notch" {
  border = decorate(heart(each(0.0, 2.0)), blocks("A", loose, 0, 16))
  expect counts(border) == [19, 19] and border.reports.is_empty()
  expect rooms(border, 0).all(room => room < 1e-6)
}

test "blocks on both sides of it keep clear of each other at a wider crossing" {
  border = decorate(heart(10), blocks("A", loose, -8, 8))
  expect border.reports.is_empty() and not sides_overlap(border)
}

test "and blocks that face away from it keep back until its sides have crossed" {
  border = decorate(heart(10), blocks("A", loose, 0, 16))
  expect counts(border) == [18, 18] and border.reports.is_empty()
  expect rooms(border, 0).all(room => room.is_near(12, 0.5))
}

test "scallops that cross by a hair keep the room of those that touch" {
  path = scallops(each(182.0, 183.0))
  (outer, inner) =
    (decorate(path, blocks("A", loose, -16, 0)), decorate(path, blocks("A", loose, 0, 16)))
  expect counts(outer) == [8, 8] and rooms(outer, 1).all(room => room.is_near(42.5, 0.5))
  expect counts(inner) == [11, 11] and rooms(inner, 1).all(room => room < 1e-6)
  expect outer.reports.is_empty() and inner.reports.is_empty()
}

test "a curve that turns back within the tolerance has one corner, as a perfect cusp does" {
  path = Outline.at(0, 0).curve_to(F64(each(193..=200)), 200, 0, 200, 200, 0)
  border = decorate(path, blocks("A", loose))
  expect counts(border) == [12, 12] and border.reports.is_empty() and not sides_overlap(border)
}

test "its sides keep clear of each other even if they cross, and its tip is a little round" {
  path = Outline.at(0, 0).curve_to(F64(each(201..=207)), 200, 0, 200, 200, 0)
  border =
    decorate(path, each(blocks("A", loose), blocks("A", loose, -16, 0), blocks("A", loose, 0, 16)))
  expect border.stretches.size == 2 and border.reports.is_empty() and not sides_overlap(border)
}

// Two arcs that leave the origin toward -y and curve apart, so the -y side of the border lies
// between them. Each first leans over the other by `lean` degrees. A negative `side` mirrors it
// all.
type Notch { radii: [F64; 2], lean: F64, side: F64 }

// Its sides cross by anything from nothing at all up to `widest`.
fn random_notch(edit rng: Rng, widest: F64) -> Notch {
  radii = [between(edit rng, 50, 200), between(edit rng, 50, 200)]
  width = widest * rng.float().powi(3)
  lean = (1.0 - width / (radii[0] + radii[1])).acos().to_degrees()
  Notch { radii, lean, side: if rng.chance(0.5) { 1.0 } else { -1.0 } }
}

fn Notch.path(self) -> Outline {
  (left, right) = (heading(180.0 + @lean) * @radii[0], heading(-@lean) * @radii[1])
  start = Outline.at(0, 0).arc_about(left.x, left.y, -120).end()
  path = Outline { start }.arc_about(left.x, left.y, 120).arc_about(right.x, right.y, 120)
  path.map(p => Point { x: p.x * @side, y: p.y })
}

// The blocks reach as far as `inner` toward the other side, and `outer` away from it.
fn Notch.border(self, inner: F64, outer: F64) -> Border {
  pattern = if @side > 0.0 {
    blocks("A", loose, -inner, outer)
  } else {
    blocks("A", loose, -outer, inner)
  }

  decorate(@path(), pattern)
}

// Returns a distance along the sides by which they have crossed.
fn Notch.crossing(self) -> F64 { 2.0 * @lean.to_radians() * max(@radii[0], @radii[1]) }

test "where a notch's sides cross by up to a quarter of the depth, its motifs don't overlap" (
  seed: Int,
) {
  var rng = random.new(seed)
  (deep, shallow) =
    (between(edit rng, 2, 16), if rng.chance(0.5) { 0.0 } else { rng.float() * 2.0 })
  (inner, outer) = if rng.chance(0.5) { (deep, shallow) } else { (shallow, deep) }
  notch = random_notch(edit rng, deep / 4.0)
  border = notch.border(inner, outer)

  // Sides that cross by a twentieth of the depth count as touching.
  expect border.reports.is_empty()
  expect not sides_overlap(border, if inner == 0 { outer / 20.0 } else { 0.01 })

  // Nor is more room kept than where they touch, apart from what it takes to cross.
  due = rooms(Notch { ..notch, lean: 0 }.border(inner, outer), 1)[1]
  expect rooms(border, 1).all(room => room <= due + notch.crossing() + 0.1)
}

test "if that's only by a hair, a border that faces away keeps no room" (seed: Int) {
  var rng = random.new(seed)
  depth = between(edit rng, 1, 16)
  expect rooms(random_notch(edit rng, depth / 25.0).border(0, depth), 1).all(room => room < 1e-6)
}

test "and a piece for any turn is the same way up as where they touch" (seed: Int) {
  var rng = random.new(seed)
  pattern = cornered(blocks("A", loose), [rosette("O", between(edit rng, 1, 10))])
  notch = random_notch(edit rng, 0.75)
  axes = [notch, Notch { ..notch, lean: 0 }].map(own => {
    piece = decorate(own.path(), pattern).pieces.first_where(piece => piece.role == :corner)
    heading(piece?.placement?.degrees else panic("there's a corner piece"))
  })

  expect axes[0].dot(axes[1]) > 0.99
}

test "but one for a set turn is flipped or left off, if they cross beyond its reach" {
  (lean, may_flip) = (each(0.0, 10.0), each(false, true))
  piece = Corner { ..elbow("V", -170, 3), may_flip }
  border = decorate(heart(lean), cornered(blocks("A", loose, -8, 8), [piece]))
  is_left_off = lean > 0.0 and not may_flip
  expect problems(border).has((0, :no_corner_for_turn)) == is_left_off
  expect flips(corner_pieces(border)) == if is_left_off { [] } else { [lean > 0.0] }
}

test "small scallops under a deep border keep no room on the side that faces away" {
  radius = F64(each(1..12))
  path =
    Outline.at(-2.0 * radius, 0).arc_about(-radius, 0, 180).arc_about(radius, 0, each(180.0, 300.0))
  tile = block("A", 1, 0, 50)
  pattern = Pattern {
    steps: [Step { motif: :flexible(Elastic { tile, min_scale: 0.5, max_scale: 2 }) }],
  }

  expect rooms(decorate(path, pattern), 1).all(room => room < 1e-6)
}
