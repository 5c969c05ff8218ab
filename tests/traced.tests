// Traced paths, whose many points are each a little off the true line.
import ornament { Border, Mark, Options, Outline, Pattern, Point, decorate }
import ./helpers { elbow, heading, loose_blocks, subdivided }
import ./marked { counts }

fn cornered() -> Pattern { Pattern { ..loose_blocks(), corners: [elbow("L", 90, 7)] } }

fn corner_pieces(border: Border) -> Int { border.pieces.count(piece => piece.role == :corner) }

fn rounded(p: Point) -> Point { Point { x: p.x.round_to(1), y: p.y.round_to(1) } }

test "a V that's drawn in steps keeps its corner" {
  var path = Outline.at(0, 0)
  for i in 0..200 {
    Point { x, y } = path.end()
    path = path.line_to(x + 1.0, y).line_to(x + 1.0, if i < 100 { y + 1.0 } else { y - 1.0 })
  }

  border = decorate(path, cornered(), Options { tolerance: each(2.0, 3.0) })
  expect counts(border) == [9, 9] and corner_pieces(border) == 1 and border.reports.is_empty()
}

test "a rectangle whose points are rounded keeps its four, however it's turned" {
  axis = heading(F64(each(0..90)))
  path = subdivided(Outline.rectangle(0, 0, 200, 120), 0.1).map(p => rounded(p.rotate(axis)))
  border = decorate(path, cornered(), Options { tolerance: 0.5 })
  expect counts(border) == [13, 7, 13, 7]
  expect corner_pieces(border) == 4 and border.reports.is_empty()
}

test "a circle whose points are rounded gets none" {
  path = Outline.through(List.filled_by(1000, i => rounded(heading(0.36 * F64(i)) * 30.0))).closed()
  free = decorate(path, loose_blocks(), Options { tolerance: 0.5 })
  expect counts(free) == [13] and free.reports.is_empty()

  counted = decorate(path, loose_blocks(), Options { tolerance: 0.5 }, [Mark.count(20, 20, 12)])
  expect counts(counted) == [12] and counted.reports.is_empty()
}
