// The fallback's lines keep their distance from the path, outside the room that's kept at a corner.
import ornament { Mark, Outline, Pattern, Point, Tile, decorate }
import ./helpers { is_near, loose_blocks, problems, subdivided }

const rules = [-8.0, 0.0, 8.0]

fn ruled(ys: [F64]) -> Tile {
  Tile { name: "_", width: 1, outlines: ys.map(y => Outline.at(0, y).line_to(1, y)) }
}

// Lists points all along each rule of a stretch that a count has made plain.
fn plain_rules(path: Outline, count: Mark, stretch: Int) -> List<List<Point>> {
  border = decorate(path, Pattern { ..loose_blocks(), plain: ruled(rules) }, marks: [count])
  expect problems(border) == [(stretch, :wrong_count)]

  // They still meet those of the other side.
  at = border.pieces.find_where(piece => piece.stretch == 1) else panic("there are two stretches")
  for i, outline in border.pieces[at].outlines {
    expect is_near(outline.start, border.pieces[at - 1].outlines[i].end())
  }

  border.pieces[at - 1 + stretch].outlines.map(outline => subdivided(outline, 1).points())
}

test "rules keep their distance round a bend, on a stretch that begins at a miter" {
  start = each(Outline.at(100, 60), Outline.at(0, 100))
  path = start.line_to(0, 0).line_to(120, 0).arc_about(120, 20, 90).line_to(140, 200)
  for i, points in plain_rules(path, Mark.count(140, 100, 50), 1) {
    bend = points.filter(p => p.x >= 120.0 and p.y <= 20.0)
    expect bend.size > 15
    expect bend.all(p => (p - Point { x: 120, y: 20 }).length().is_near(20.0 - rules[i], 0.05))
  }
}

test "and along a straight side that ends at a spike" {
  path = Outline.at(0, 0).line_to(1000, 0).line_to(0, 100)
  for i, points in plain_rules(path, Mark.count(500, 0, 5), 0) {
    side = points.filter(p => p.x <= 800.0)
    expect side.size >= 800 and side.all(p => p.y.is_near(rules[i], 1e-9))
  }
}
