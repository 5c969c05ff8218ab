// Ways to read a finished border.
import ornament { Border, Outline, Piece, Point, Problem }
import ./geometry { is_near, length_of }

// Joins the pieces' names, with a space between stretches.
pub fn spelled(border: Border) -> Text {
  words = List.filled_by(border.stretches.size, i => {
    border.pieces.filter(piece => piece.stretch == i).map(piece => piece.name).join("")
  })

  words.join(" ")
}

// The same without the connectors.
pub fn reading(border: Border) -> Text {
  spelled(Border { ..border, pieces: border.pieces.filter(piece => piece.role != :connector) })
}

pub fn lengths(border: Border) -> List<F64> {
  border.stretches.map(stretch => stretch.length.round_to(6))
}

pub fn counts(border: Border) -> List<Int> { border.stretches.map(stretch => stretch.motif_count) }

pub fn problems(border: Border) -> List<(Int, Problem)> {
  border.reports.map(report => (Int(report.stretch), report.problem))
}

// Says whether each piece's rail begins where the one before ends.
pub fn rails_meet(border: Border, is_closed: Bool) -> Bool {
  pieces = border.pieces
  for i in 0..pieces.size - (if is_closed { 0 } else { 1 }) {
    (before, after) = (pieces[i], pieces[(i + 1) % pieces.size])
    if not is_near(before.outlines[0].end(), after.outlines[0].start) { return false }
  }

  true
}

// Measures each connector's first outline.
pub fn drawn_connectors(border: Border) -> List<F64> {
  connectors = border.pieces.filter(piece => piece.role == :connector)
  connectors.map(piece => length_of(piece.outlines[0].points()))
}

// Lists the lengths that connectors are drawn at, without repeats.
pub fn connectors(border: Border, places: Int = 3) -> List<F64> {
  require 0 <= places <= 15

  var drawn = drawn_connectors(border).map(length => length.round_to(places))
  drawn.dedup()
  drawn
}

// Lists the lengths of the path that are plain, each after the number of its stretch.
pub fn plain_parts(border: Border) -> Text {
  plain = border.pieces.filter(piece => piece.role == :plain and piece.to > piece.from)
  plain.map(piece => "{piece.stretch}:{piece.from.round_to(6)}-{piece.to.round_to(6)}").join(" ")
}

pub fn is_in_row(piece: Piece) -> Bool { piece.role is :motif | :connector }

pub fn row_pieces(border: Border, stretch: Int) -> List<Piece> {
  border.pieces.filter(piece => piece.stretch == stretch and is_in_row(piece))
}

// Says whether reflecting each of a piece's outlines puts it on the same outline of its twin.
pub fn mirrors(piece: Piece, twin: Piece, a: Point, b: Point) -> Bool {
  if (piece.role, piece.name) != (twin.role, twin.name) { return false }
  for at, outline in piece.outlines {
    if not outline.points().all(p => is_on(reflected(p, a, b), twin.outlines[at])) { return false }
  }

  true
}

// Curves are followed to the tolerance, and a corner piece's arm can end that far off the path.
const mirror_margin = 0.02

// Reflects a point in the line that's midway between two others.
fn reflected(p: Point, a: Point, b: Point) -> Point {
  along = (b - a).normalize_or_zero()
  p - along * (2.0 * (p - a.mix(b, 0.5)).dot(along))
}

fn is_on(p: Point, outline: Outline) -> Bool {
  var points = outline.points()
  if outline.is_closed { points.push(outline.start) }
  for i in 1..points.size {
    (from, step) = (points[i - 1], points[i] - points[i - 1])
    ahead = (p - from).dot(step.normalize_or_zero()).clamp(0, step.length())
    if is_near(p, from + step.normalize_or_zero() * ahead, mirror_margin) { return true }
  }

  false
}

pub fn corner_pieces(border: Border) -> List<Piece> {
  border.pieces.filter(piece => piece.role == :corner)
}

pub fn flips(pieces: [Piece]) -> List<Bool> {
  pieces.filter_map(piece => piece.placement?.is_flipped)
}
