// Tiles, corner pieces, patterns and marks to decorate with.
import ornament { Corner, Elastic, Mark, Options, Outline, Pattern, Point, Step, Tile }
import ./geometry { heading }

pub const symmetric = Options { is_symmetric: true }

// A tile's first outline is a rail beside the path, which shows whether neighbors meet.
pub fn rail(name: Str, width: F64) -> Tile {
  Tile { name, width, outlines: [Outline.at(0, 2).line_to(width, 2)] }
}

// A flag looks different whichever way it's turned or flipped.
pub fn flag(name: Str, width: F64) -> Tile {
  var tile = rail(name, width)
  tile.outlines.push(Outline.at(0, 0).line_to(width, 0).line_to(width, -2).closed())
  tile
}

pub fn elastic(tile: Tile) -> Elastic { Elastic { tile, min_scale: 0.8, max_scale: 1.4 } }

// A rigid flag of width 10 for each letter, with connectors that can be from 4 to 7 long.
pub fn flags(letters: Str) -> Pattern {
  steps = letters.char_list().map(letter => {
    Step { motif: :rigid(flag("{letter}", 10)), connector: elastic(rail("-", 5)) }
  })

  Pattern { steps, plain: rail("_", 1) }
}

// A corner piece whose first outline is the rail, mitered.
pub fn elbow(name: Str, turn: F64, reach: F64) -> Corner {
  Point { x: cos, y: sin } = heading(turn)
  rail_in = Outline.at(-reach, 2).line_to(-2.0 * (turn / 2.0).to_radians().tan(), 2)
  outline = rail_in.line_to(reach * cos - 2.0 * sin, reach * sin + 2.0 * cos)
  Corner { name, reach, outlines: [outline], turn }
}

pub fn rosette(name: Str, reach: F64) -> Corner {
  Corner { name, reach, outlines: [Outline.circle(0, 0, reach)], turn: none }
}

// A rigid bead for each letter, on a connector. Both just draw the path, so they can be measured.
pub fn beads(letters: Str, width: F64, connector: Elastic) -> Pattern {
  steps = letters.char_list().map(letter => {
    Step { motif: :rigid(Tile { ..Tile.line(width), name: "{letter}" }), connector }
  })

  Pattern { steps }
}

pub fn thread(width: F64, min_scale: F64, max_scale: F64) -> Elastic {
  Elastic { tile: Tile { ..Tile.line(width), name: "-" }, min_scale, max_scale }
}

// A tile that fills its width, from `low` to `high`.
pub fn block(name: Str, width: F64, low: F64 = -3, high: F64 = 3) -> Tile {
  Tile { name, width, outlines: [Outline.rectangle(0, low, width, high - low)] }
}

// Connectors of 4, which may be drawn from 3 to 5, and from 2 to 8.
pub const snug = thread(4, 0.75, 1.25)
pub const loose = thread(4, 0.5, 2)

// A rigid block of width 10 for each letter.
pub fn blocks(
  letters: Str = "ABC",
  connector: Elastic = snug,
  low: F64 = -3,
  high: F64 = 3,
) -> Pattern {
  steps = letters.char_list().map(letter => {
    Step { motif: :rigid(block("{letter}", 10, low, high)), connector }
  })

  Pattern { steps, plain: Tile { ..Tile.line(1), name: "_" } }
}

const right_angle: List<Corner> = [elbow("L", 90, 7)]

pub fn cornered(pattern: Pattern, corners: [Corner] = right_angle) -> Pattern {
  Pattern { ..pattern, corners }
}

// A medallion that shows whether it has been flipped.
pub fn crest(x: F64, y: F64, width: F64 = 20) -> Mark { Mark.medallion(x, y, flag("M", width)) }
