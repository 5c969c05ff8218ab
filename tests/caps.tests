// The caps at the tips of an open path.
import ornament { Outline, Pattern, decorate }
import ./helpers/geometry { is_at, is_near }
import ./helpers/paths { line }
import ./helpers/patterns { block, blocks, cornered, elbow, flag, flags, loose }
import ./helpers/readings { counts, problems, rails_meet, spelled }

fn capped(start_width: F64, end_width: F64) -> Pattern {
  Pattern { ..flags("A"), start_cap: flag("<", start_width), end_cap: flag(">", end_width) }
}

test "caps point outward, and the motifs fill the rest" {
  border = decorate(line(55), capped(8, 12))
  expect spelled(border) == "<-A-A->" and border.reports.is_empty()
  expect border.pieces[0].outlines[1].svg_path() == "M8,0 L0,0 L0,-2 Z"
  expect border.pieces[1].outlines[0].svg_path() == "M8,2 L13,2"
  expect border.pieces[6].outlines[1].svg_path() == "M43,0 L55,0 L55,-2 Z"
}

test "on a curve, a cap's tip is the path's, and the connector meets it" {
  pieces = decorate(Outline.at(40, 0).arc_about(0, 0, 180), capped(20, 20)).pieces
  [.., connector, cap] = pieces else panic("there are pieces")
  expect is_at(cap.outlines[1].points()[1], -40, 0)
  expect is_near(connector.outlines[0].end(), cap.outlines[0].start)
  expect is_near(pieces[0].outlines[0].start, pieces[1].outlines[0].start)
}

test "a plain stretch keeps its caps" {
  expect spelled(decorate(line(30), capped(8, 12))) == "<_>"
  expect spelled(decorate(line(20), capped(8, 12))) == "<>"
}

test "a cap that fills its side is still joined to the miter" {
  border = decorate(line(52).line_to(52, 12), Pattern { ..flags("A"), end_cap: flag(">", 12) })
  expect spelled(border) == "-A-A-A-_ _>" and rails_meet(border, false)
}

test "caps never overlap, and one that's left off is reported" {
  border = decorate(line(19), capped(8, 12))
  expect spelled(border) == "<_" and problems(border) == [(0, :wrong_length), (0, :no_room_for_cap)]
  expect is_at(border.reports[1].at, 19, 0)
  expect spelled(decorate(line(5), capped(8, 12))) == "_"
}

test "a cap gives way even to a corner piece that has to give way itself" {
  pattern = cornered(blocks("A", loose), [elbow("L", 90, 9)])
  with_caps = Pattern { ..pattern, start_cap: block("<", 12), end_cap: block(">", 12) }
  border = decorate(line(20).line_to(20, 16), with_caps)
  expect counts(border) == [1, 0] and border.pieces.all(piece => piece.role is not :cap | :corner)
  expect problems(border)
    == [(0, :no_room_for_cap), (1, :no_room_for_corner), (1, :wrong_length), (1, :no_room_for_cap)]
}

test "a closed path has no caps" {
  path = each(Outline.circle(0, 0, 50), Outline.rectangle(0, 0, 80, 80))
  expect decorate(path, capped(8, 12)).pieces.all(piece => piece.role != :cap)
}
