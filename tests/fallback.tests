// The fallback's lines keep their distance from the path, outside the room that's kept at a corner.
import ornament { Mark, Options, Outline, Pattern, Point, Tile, decorate }
import random { Rng }
import ./helpers/geometry { between, heading, is_near }
import ./helpers/paths { subdivided }
import ./helpers/patterns { blocks, elbow, loose }
import ./helpers/readings { problems, row_pieces }

const rules = [-8.0, 0.0, 8.0]

fn ruled(ys: [F64]) -> Tile {
  Tile { name: "_", width: 1, outlines: ys.map(y => Outline.at(0, y).line_to(1, y)) }
}

// Lists points all along each rule of a stretch that a count has made plain.
fn plain_rules(path: Outline, count: Mark, stretch: Int) -> List<List<Point>> {
  border = decorate(path, Pattern { ..blocks("A", loose), plain: ruled(rules) }, marks: [count])
  expect problems(border) == [(stretch, :wrong_count)]

  // They still meet those of the other side.
  at = border.pieces.find_where(piece => piece.stretch == 1) else panic("there are two stretches")
  for i, outline in border.pieces[at].outlines {
    expect is_near(outline.start, border.pieces[at - 1].outlines[i].end())
  }

  border.pieces[at - 1 + stretch].outlines.map(outline => subdivided(outline, 1).points())
}

test "rules keep their distance round a bend, on a stretch that begins at a miter" {
  start = each(Outline.at(100, 60), Outline.at(0, 100))
  path = start.line_to(0, 0).line_to(120, 0).arc_about(120, 20, 90).line_to(140, 200)
  for i, points in plain_rules(path, Mark.count(140, 100, 50), 1) {
    bend = points.filter(p => p.x >= 120.0 and p.y <= 20.0)
    expect bend.size > 15
    expect bend.all(p => (p - Point { x: 120, y: 20 }).length().is_near(20.0 - rules[i], 0.05))
  }
}

test "and along a straight side that ends at a spike" {
  path = Outline.at(0, 0).line_to(1000, 0).line_to(0, 100)
  for i, points in plain_rules(path, Mark.count(500, 0, 5), 0) {
    side = points.filter(p => p.x <= 800.0)
    expect side.size >= 800 and side.all(p => p.y.is_near(rules[i], 1e-9))
  }
}

// A side runs from the origin along the x axis, round a bend, and straight on again.
type Side { first: F64, radius: F64, degrees: F64, second: F64 }

fn random_side(edit rng: Rng) -> Side {
  Side {
    first: between(edit rng, 1, 200),
    radius: between(edit rng, 25, 100),
    degrees: between(edit rng, 10, 120),
    second: between(edit rng, 200, 300),
  }
}

fn Side.center(self) -> Point { Point { x: @first, y: @radius } }

fn Side.bend_end(self) -> Point { @center() + heading(@degrees - 90.0) * @radius }

fn Side.end(self) -> Point { @bend_end() + heading(@degrees) * @second }

fn Side.follow(self, path: Outline) -> Outline {
  path.line_to(@first, 0).arc_about(@first, @radius, @degrees).line_to(@end().x, @end().y)
}

// Returns how far along the side a point lies, and how far to its +y side.
fn Side.locate(self, p: Point) -> Point {
  (ray, axis) = (p - @center(), heading(@degrees))
  if ray.dot(axis) > 0.0 and ray.dot(heading(@degrees / 2.0)) > 0.0 {
    along = @first + @radius * @degrees.to_radians() + ray.dot(axis)
    return Point { x: along, y: axis.cross(p - @bend_end()) }
  }

  if ray.x < 0.0 { return p }
  Point { x: @first + @radius * ray.x.atan2(-ray.y), y: @radius - ray.length() }
}

// The side may begin at a miter, at a corner piece whose turn is a little off, or at a medallion
// that leans across its bend.
type Start = miter | corner_piece | medallion

test "outside the room that its ends keep, the fallback's lines are as far from the path as drawn" (
  seed: Int,
  start: Start,
  is_symmetric: Bool,
) {
  var rng = random.new(seed)
  side = random_side(edit rng)
  turns = List.filled_by(2, _ => between(edit rng, 30, 170) * [1.0, -1.0][rng.below(2)])
  far = side.end() + heading(side.degrees + turns[1]) * 300.0
  path =
    side.follow(Outline { start: heading(-turns[0]) * -300.0 }.line_to(0, 0)).line_to(far.x, far.y)

  ys = each([-8.0, 0.0, 8.0], [3.0, 8.0], [-8.0])
  var pattern = Pattern { ..blocks("A", loose, 0, 0), plain: ruled(ys) }, marks = List<Mark>()
  match start {
    :miter => {}
    :corner_piece => pattern.corners = [elbow("L", turns[0] + between(edit rng, -5, 5), 1)]
    :medallion => {
      middle = side.center() + heading(side.degrees / 2.0 - 90.0) * side.radius
      marks.push(Mark.medallion(middle.x, middle.y, Tile.line(20)))
    }
  }

  // The decorated border shows how much room is kept. With symmetry, it's padded with more.
  decorated = decorate(path, pattern, marks: marks)
  at = decorated.stretches.size - 2
  row = row_pieces(decorated, at)
  if row.is_empty() { return }

  offset = if at == 2 { decorated.stretches[1].length } else { 0.0 }
  var (from, to) = (offset + row[0].from, offset + row[row.size - 1].to)

  // The lines have to meet a medallion's edge, which leans by up to 24 degrees here. And on the
  // inside of the bend, a miter that's as long as the room lies beside more of the path than that.
  if at == 2 { from += 5.0 } else if from > side.first { from *= side.radius / (side.radius - 8.0) }

  Point { x, y } = side.end().mix(side.bend_end(), 0.5)
  if rng.chance(0.7) { marks.push(Mark.count(x, y, 999)) }
  border = decorate(path, pattern, Options { is_symmetric }, marks)
  for piece in border.pieces.filter(piece => piece.stretch == at and piece.role == :plain) {
    for i, outline in piece.outlines {
      places = subdivided(outline, 2).points().map(p => side.locate(p))
      expect places.all(p => p.x < from + 0.1 or p.x > to - 0.1 or p.y.is_near(ys[i], 0.02))
    }
  }
}
