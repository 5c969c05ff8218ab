// Notches, whose two sides leave their corner side by side, and may cross each other by a little.
import ornament { Border, Outline, Point, decorate }
import ./clearance { is_in_row, overlap }
import ./helpers { heading, loose_blocks }
import ./marked { counts }

// The notch is at the start. Its sides cross if `lean` is positive.
fn heart(lean: F64) -> Outline {
  right = Outline.at(0, 0).curve_to(-lean, -50, 100, -40, 90, 20).curve_to(85, 60, 30, 90, 0, 130)
  right.curve_to(-30, 90, -85, 60, -90, 20).curve_to(-100, -40, lean, -50, 0, 0).closed()
}

// Two arcs with a radius of 50, which meet at the origin.
fn scallops(degrees: F64) -> Outline {
  Point { x, y } = heading(degrees / 2.0) * 50.0
  Outline.at(-2.0 * y, 0).arc_about(-y, x, degrees).arc_about(y, x, degrees)
}

// Returns how far the rows keep back from the corner before and after it, given who leaves it.
fn rooms(border: Border, leaving: Int) -> [F64; 2] {
  before = border.pieces.filter(piece => piece.stretch == 1 - leaving and is_in_row(piece))
  after = border.pieces.filter(piece => piece.stretch == leaving and is_in_row(piece))
  [border.stretches[1 - leaving].length - before[before.size - 1].to, after[0].from]
}

fn motifs_of(border: Border, stretch: Int) -> List<List<Point>> {
  own = border.pieces.filter(piece => piece.stretch == stretch and piece.role == :motif)
  own.map(piece => piece.outlines[0].points())
}

fn sides_overlap(border: Border, margin: F64 = 0.01) -> Bool {
  others = motifs_of(border, 1)
  motifs_of(border, 0).any(a => others.any(b => overlap(a, b, margin)))
}

test "blocks outside a heart keep back from its notch, even if its sides cross by a hair" {
  border = decorate(heart(each(0.0, 2.0)), loose_blocks(-16, 0))
  expect counts(border) == [18, 18] and border.reports.is_empty() and not sides_overlap(border)
  expect rooms(border, 0).all(room => room.is_near(33, 1))
}

test "and blocks inside it run right up to the notch" {
  border = decorate(heart(each(0.0, 2.0)), loose_blocks(0, 16))
  expect counts(border) == [19, 19] and border.reports.is_empty()
  expect rooms(border, 0).all(room => room < 1e-6)
}

test "blocks on both sides of it keep clear of each other at a wider crossing" {
  border = decorate(heart(10), loose_blocks(-8, 8))
  expect border.reports.is_empty() and not sides_overlap(border)
}

test "scallops that cross by a hair keep the room of those that touch" {
  path = scallops(each(182.0, 183.0))
  (outer, inner) = (decorate(path, loose_blocks(-16, 0)), decorate(path, loose_blocks(0, 16)))
  expect counts(outer) == [8, 8] and rooms(outer, 1).all(room => room.is_near(42.5, 0.5))
  expect counts(inner) == [11, 11] and rooms(inner, 1).all(room => room < 1e-6)
  expect outer.reports.is_empty() and inner.reports.is_empty()
}
