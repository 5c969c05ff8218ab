// The owner's cases for marks all use this pattern, and read their borders in these ways.
import ornament { Border, Corner, Options, Outline, Pattern, Step, Tile }
import ./helpers { drawn_connectors, thread }

pub const symmetric = Options { is_symmetric: true }

pub fn block(name: Str, width: F64) -> Tile {
  Tile { name, width, outlines: [Outline.rectangle(0, -3, width, 6)] }
}

// A rigid block of width 10 for each letter, with connectors that can be from 3 to 5 long.
pub fn blocks(letters: Str = "ABC", corners: [Corner] = []) -> Pattern {
  steps = letters.char_list().map(letter => {
    Step { motif: :rigid(block("{letter}", 10)), connector: thread(4, 0.75, 1.25) }
  })

  Pattern { steps, corners, plain: Tile { ..Tile.line(1), name: "_" } }
}

// Joins the names of all but the connectors, with a space between stretches.
pub fn reading(border: Border) -> Text {
  words = List.filled_by(border.stretches.size, i => {
    own = border.pieces.filter(piece => piece.stretch == i and piece.role != :connector)
    own.map(piece => piece.name).join("")
  })

  words.join(" ")
}

pub fn lengths(border: Border) -> List<F64> {
  border.stretches.map(stretch => stretch.length.round_to(6))
}

pub fn counts(border: Border) -> List<Int> { border.stretches.map(stretch => stretch.motif_count) }

// Lists the lengths that connectors are drawn at, without repeats.
pub fn connectors(border: Border, places: Int = 3) -> List<F64> {
  require 0 <= places <= 15

  var drawn = drawn_connectors(border).map(length => length.round_to(places))
  drawn.dedup()
  drawn
}

// Lists the lengths of the path that are plain, each after the number of its stretch.
pub fn plain_parts(border: Border) -> Text {
  plain = border.pieces.filter(piece => piece.role == :plain and piece.to > piece.from + 1e-9)
  plain.map(piece => "{piece.stretch}:{piece.from.round_to(3)}-{piece.to.round_to(3)}").join(" ")
}
