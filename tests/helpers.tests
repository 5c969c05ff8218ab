// Patterns and measurements that the other tests share.
import ornament { Border, Corner, Elastic, Outline, Pattern, Point, Problem, Step, Tile }
import random { Rng }

pub fn between(edit rng: Rng, low: F64, high: F64) -> F64 { low + (high - low) * rng.float() }

// A tile's first outline is a rail beside the path, which shows whether neighbors meet.
pub fn rail(name: Str, width: F64) -> Tile {
  Tile { name, width, outlines: [Outline.at(0, 2).line_to(width, 2)] }
}

// A flag looks different whichever way it's turned or flipped.
pub fn flag(name: Str, width: F64) -> Tile {
  var tile = rail(name, width)
  tile.outlines.push(Outline.at(0, 0).line_to(width, 0).line_to(width, -2).closed())
  tile
}

pub fn elastic(tile: Tile) -> Elastic { Elastic { tile, min_scale: 0.8, max_scale: 1.4 } }

// A rigid flag of width 10 for each letter, with connectors that can be from 4 to 7 long.
pub fn flags(letters: Str) -> Pattern {
  steps = letters.char_list().map(letter => {
    Step { motif: :rigid(flag("{letter}", 10)), connector: elastic(rail("-", 5)) }
  })

  Pattern { steps, plain: rail("_", 1) }
}

// A corner piece whose first outline is the rail, mitered.
pub fn elbow(name: Str, turn: F64, reach: F64) -> Corner {
  (cos, sin) = (turn.to_radians().cos(), turn.to_radians().sin())
  rail_in = Outline.at(-reach, 2).line_to(-2.0 * (turn / 2.0).to_radians().tan(), 2)
  outline = rail_in.line_to(reach * cos - 2.0 * sin, reach * sin + 2.0 * cos)
  Corner { name, reach, outlines: [outline], turn }
}

pub fn rosette(name: Str, reach: F64) -> Corner {
  Corner { name, reach, outlines: [Outline.circle(0, 0, reach)], turn: none }
}

pub fn line(length: F64) -> Outline { Outline.at(0, 0).line_to(length, 0) }

// Joins the pieces' names, with a space between stretches.
pub fn spelled(border: Border) -> Text {
  words = List.filled_by(border.stretches.size, i => {
    border.pieces.filter(piece => piece.stretch == i).map(piece => piece.name).join("")
  })

  words.join(" ")
}

pub fn problems(border: Border) -> List<(Int, Problem)> {
  border.reports.map(report => (Int(report.stretch), report.problem))
}

pub fn heading(degrees: F64) -> Point {
  Point { x: degrees.to_radians().cos(), y: degrees.to_radians().sin() }
}

pub fn is_near(a: Point, b: Point, tolerance: F64 = 1e-4) -> Bool { (a - b).length() <= tolerance }

pub fn is_at(p: Point, x: F64, y: F64) -> Bool { is_near(p, Point { x, y }) }

// Says whether each piece's rail begins where the one before ends.
pub fn rails_meet(border: Border, is_closed: Bool) -> Bool {
  pieces = border.pieces
  for i in 0..pieces.size - (if is_closed { 0 } else { 1 }) {
    (before, after) = (pieces[i], pieces[(i + 1) % pieces.size])
    if not is_near(before.outlines[0].end(), after.outlines[0].start) { return false }
  }

  true
}

// A rigid bead for each letter, on a connector. Both just draw the path, so they can be measured.
pub fn beads(letters: Str, width: F64, connector: Elastic) -> Pattern {
  steps = letters.char_list().map(letter => {
    Step { motif: :rigid(Tile { ..Tile.line(width), name: "{letter}" }), connector }
  })

  Pattern { steps }
}

pub fn thread(width: F64, min_scale: F64, max_scale: F64) -> Elastic {
  Elastic { tile: Tile { ..Tile.line(width), name: "-" }, min_scale, max_scale }
}

// Rigid blocks that are 10 wide and reach from `low` to `high`, on lines from 2 to 8 long.
pub fn loose_blocks(low: F64 = -3, high: F64 = 3) -> Pattern {
  block = Tile { name: "A", width: 10, outlines: [Outline.rectangle(0, low, 10, high - low)] }
  Pattern { steps: [Step { motif: :rigid(block), connector: thread(4, 0.5, 2) }] }
}

// Starts at the end of a corner, so its mirror pairs each bend with a straight part.
pub fn rounded_frame(width: F64, height: F64, radius: F64) -> Outline {
  (right, bottom) = (width - radius, height - radius)
  top = Outline.at(radius, 0).line_to(right, 0).arc_about(right, radius, 90)
  half = top.line_to(width, bottom).arc_about(right, bottom, 90)
  most = half.line_to(radius, height).arc_about(radius, bottom, 90)
  most.line_to(0, radius).arc_about(radius, radius, 90).closed()
}

// Two straight legs, with a quarter circle between them.
pub fn hem(first: F64, radius: F64, second: F64) -> Outline {
  line(first).arc_about(first, radius, 90).line_to(first + radius, radius + second)
}

pub fn length_of(points: [Point]) -> F64 {
  List.filled_by(points.size - 1, i => (points[i + 1] - points[i]).length()).sum()
}

// Measures each connector's first outline.
pub fn drawn_connectors(border: Border) -> List<F64> {
  connectors = border.pieces.filter(piece => piece.role == :connector)
  connectors.map(piece => length_of(piece.outlines[0].points()))
}

// Returns the same path of straight lines, with a point about every `step` along it.
pub fn subdivided(path: Outline, step: F64) -> Outline {
  var corners = path.points(), points: List<Point> = [path.start]
  if path.is_closed { corners.push(path.start) }
  for i in 1..corners.size {
    (from, to) = (corners[i - 1], corners[i])
    count = ((to - from).length() / step).ceil().to_int() else panic("it's finite")
    for j in 1..=count { points.push(from.mix(to, F64(j) / F64(count))) }
  }

  Outline { ..Outline.through(points), is_closed: path.is_closed }
}
