// Ways to read a finished border.
import ornament { Border, Problem }
import ./geometry { is_near, length_of }

// Joins the pieces' names, with a space between stretches.
pub fn spelled(border: Border) -> Text {
  words = List.filled_by(border.stretches.size, i => {
    border.pieces.filter(piece => piece.stretch == i).map(piece => piece.name).join("")
  })

  words.join(" ")
}

// Joins the names of all but the connectors, with a space between stretches.
pub fn reading(border: Border) -> Text {
  words = List.filled_by(border.stretches.size, i => {
    own = border.pieces.filter(piece => piece.stretch == i and piece.role != :connector)
    own.map(piece => piece.name).join("")
  })

  words.join(" ")
}

pub fn lengths(border: Border) -> List<F64> {
  border.stretches.map(stretch => stretch.length.round_to(6))
}

pub fn counts(border: Border) -> List<Int> { border.stretches.map(stretch => stretch.motif_count) }

pub fn problems(border: Border) -> List<(Int, Problem)> {
  border.reports.map(report => (Int(report.stretch), report.problem))
}

// Says whether each piece's rail begins where the one before ends.
pub fn rails_meet(border: Border, is_closed: Bool) -> Bool {
  pieces = border.pieces
  for i in 0..pieces.size - (if is_closed { 0 } else { 1 }) {
    (before, after) = (pieces[i], pieces[(i + 1) % pieces.size])
    if not is_near(before.outlines[0].end(), after.outlines[0].start) { return false }
  }

  true
}

// Measures each connector's first outline.
pub fn drawn_connectors(border: Border) -> List<F64> {
  connectors = border.pieces.filter(piece => piece.role == :connector)
  connectors.map(piece => length_of(piece.outlines[0].points()))
}

// Lists the lengths that connectors are drawn at, without repeats.
pub fn connectors(border: Border, places: Int = 3) -> List<F64> {
  require 0 <= places <= 15

  var drawn = drawn_connectors(border).map(length => length.round_to(places))
  drawn.dedup()
  drawn
}

// Lists the lengths of the path that are plain, each after the number of its stretch.
pub fn plain_parts(border: Border) -> Text {
  plain = border.pieces.filter(piece => piece.role == :plain and piece.to > piece.from + 1e-9)
  plain.map(piece => "{piece.stretch}:{piece.from.round_to(3)}-{piece.to.round_to(3)}").join(" ")
}
