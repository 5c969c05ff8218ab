// Choosing corner pieces, and joining them to the sides.
import ornament { Corner, Options, Outline, Point, decorate }
import ./helpers/geometry { heading }
import ./helpers/paths { line, rounded_frame, straight_on, subdivided }
import ./helpers/patterns { cornered, elbow, flags, rosette }
import ./helpers/readings { problems, rails_meet, spelled }

// Two lines of 100, with a turn between them.
fn bend(degrees: F64) -> Outline { straight_on(line(100), degrees, 100) }

fn chosen(path: Outline, corners: [Corner]) -> Text {
  pieces = decorate(path, cornered(flags("A"), corners)).pieces
  pieces.filter(piece => piece.role == :corner).map(piece => piece.name).join("")
}

test "a frame gets a piece at each corner" {
  border = decorate(Outline.rectangle(0, 0, 45, 30), cornered(flags("A"), [elbow("L", 90, 5)]))
  expect spelled(border) == "L-A-A- L-A- L-A-A- L-A-"
  expect border.reports.is_empty() and rails_meet(border, true)
  expect border.pieces[6].outlines[0].svg_path() == "M40,2 L43,2 L43,5"
}

test "the nearest turn is chosen, and a rosette takes the rest" {
  corners = [rosette("O", 5), elbow("L", 90, 5), elbow("V", 100, 5), elbow("R", -90, 5)]
  turns = [80.0, 94.0, 96.0, 110.0, 111.0, 45.0, -90.0, -100.0]
  expect turns.map(turn => chosen(bend(turn), corners)).join("") == "LLVVOORV"
}

test "the sides meet a piece whose turn is a little off" {
  expect rails_meet(
    decorate(bend(each(82.0, 97.0)), cornered(flags("A"), [elbow("L", 90, 10)])),
    false,
  )
}

test "pieces that fill a side, and whose turns are a little off, are still joined" {
  Point { x, y } = heading(85) * 20.0
  rhombus = line(20).line_to(20.0 + x, y).line_to(x, y).closed()
  border = decorate(rhombus, cornered(flags("A"), [elbow("L", 90, 10)]))
  expect spelled(border) == "L_ L_ L_ L_" and rails_meet(border, true)

  // Where the turns are exact, there's nothing to join.
  square = decorate(Outline.rectangle(0, 0, 20, 20), cornered(flags("A"), [elbow("L", 90, 10)]))
  expect spelled(square) == "L L L L" and rails_meet(square, true)
}

test "a piece is flipped for the opposite turn, if it may be" {
  pieces = decorate(bend(-90), cornered(flags("A"), [elbow("L", 90, 5)])).pieces
  at = pieces.find_where(piece => piece.role == :corner) else panic("there's a corner")
  expect pieces[at].outlines[0].svg_path() == "M95,-2 L98,-2 L98,-5"
  expect pieces[at + 1].outlines[0].svg_path() == "M102,-5 L102,-10"
  expect chosen(bend(-90), [Corner { ..elbow("L", 90, 5), may_flip: false }]) == ""
}

test "a turn that no piece suits is mitered and reported" {
  border = decorate(bend(60), cornered(flags("A"), [elbow("L", 90, 5)]))
  expect problems(border) == [(1, :no_corner_for_turn)] and rails_meet(border, false)
  expect border.stretches.all(stretch => stretch.motif_count == 6)
}

test "a smaller piece is chosen where the first would overlap its neighbor" {
  corners = [elbow("L", 90, 20), elbow("s", 90, 5)]
  expect chosen(Outline.rectangle(0, 0, 100, 40), corners) == "LLLL"
  expect chosen(Outline.rectangle(0, 0, 100, 39), corners) == "ssss"

  border = decorate(Outline.rectangle(0, 0, 100, 9), cornered(flags("A"), corners))
  expect border.reports.count(report => report.problem == :no_room_for_corner) == 4
  expect rails_meet(border, true)
}

test "motifs stay clear of each other at a spike, even behind a small rosette" {
  pieces = decorate(bend(160), cornered(flags("A"), [rosette("O", 3)])).pieces
  plain =
    pieces.first_where(piece => piece.stretch == 1 and piece.role == :plain) else panic("none")
  expect plain.from.is_near(3, 1e-9) and plain.to.is_near(2.0 * 80.0.to_radians().tan(), 1e-9)
}

test "a teardrop's one corner serves both ends of its one stretch" {
  teardrop = Outline.at(0, 0).curve_to(200, 0, 0, 200, 0, 0).closed()
  border = decorate(teardrop, cornered(flags("A"), [elbow("L", 90, 5)]))

  // The sides curve away from the piece's straight arms, so each gets a plain ramp.
  expect spelled(border) == "L_" + "-A".repeat(18) + "-_"
  expect border.reports.is_empty() and rails_meet(border, true)
}

test "points that are closer than the tolerance don't cost a frame its corner pieces" {
  frame = subdivided(Outline.rectangle(0, 0, 100, 70), each(0.15, 0.2, 0.3, 0.4))
  border = decorate(frame, cornered(flags("A"), [elbow("L", 90, 5)]), Options { tolerance: 0.5 })
  expect border.reports.is_empty()
  expect border.stretches.map(stretch => stretch.motif_count) == [6, 4, 6, 4]
}

test "nor does rounding that's smaller than the tolerance" {
  frame = rounded_frame(100, 75, each(0.003, 0.008, 0.012))
  expect decorate(frame, cornered(flags("A"), [elbow("L", 90, 5)])).reports.is_empty()
}
