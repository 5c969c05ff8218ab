// Corners that are marked on a smooth path.
import ornament { Mark, Options, Outline, decorate }
import ./helpers/geometry { is_at, is_near }
import ./helpers/paths { line, rounded_frame }
import ./helpers/patterns { blocks, cornered, elbow, rosette, symmetric }
import ./helpers/readings { connectors, counts, lengths, plain_parts, problems, reading }

test "a rounded frame gets a piece on the middle of each arc" {
  (frame, pattern) = (rounded_frame(200, 120, 12), cornered(blocks("A"), [rosette("O", 7)]))
  marks = [Mark.corner(0, 0), Mark.corner(200, 0), Mark.corner(200, 120), Mark.corner(0, 120)]
  border = decorate(frame, pattern, symmetric, marks)
  expect counts(border) == [7, 13, 7, 13] and connectors(border, 2) == [3.83, 3.62, 3.83, 3.62]
  expect border.reports.is_empty() and plain_parts(border) == ""

  origins = border.pieces
    .filter(piece => piece.role == :corner)
    .filter_map(piece => piece.placement?.origin)
  expect Outline.through(origins).svg_path()
    == "M196.485,3.515 L196.485,116.485 L3.515,116.485 L3.515,3.515"
  expect counts(decorate(frame, pattern, symmetric)) == [44]
}

test "the sequence carries on round a marked corner, which is reported if no piece suits it" {
  border = decorate(line(92), cornered(blocks("AB")), marks: [Mark.corner(46, 9)])
  expect reading(border) == "ABA_ _BAB" and plain_parts(border) == ""
  expect problems(border) == [(1, :no_corner_for_turn)] and is_at(border.reports[0].at, 46, 0)
}

test "a marked kink is the corner that a lower corner angle would make it" {
  (path, pattern) =
    (line(100).line_to(196, 28), cornered(blocks("ABC"), each([], [elbow("V", 16, 5)])))
  mark = each(Mark.corner(100, 0), Mark.corner(101, -9), Mark.corner(99.995, 0))
  expect decorate(path, pattern, marks: [mark])
    == decorate(path, pattern, Options { corner_angle: 10 })
}

test "on a corner or a tip, a mark changes nothing" {
  path = Outline { ..Outline.rectangle(0, 0, 104, 78), is_closed: each(false, true) }
  pattern = cornered(blocks("ABC"))
  mark = each(Mark.corner(0, 0), Mark.corner(0.015, 0), Mark.corner(110, -5), Mark.corner(-1, 79))
  expect decorate(path, pattern, marks: [mark]) == decorate(path, pattern)
}

test "nor on a corner that has been marked already, even across the start" {
  (ring, pattern) = (Outline.circle(0, 0, 50), cornered(blocks("A"), [rosette("O", 7)]))
  (first, second) = each((0.0, 0.0), (0.0, -0.015), (-0.015, 0.0))
  marks = [Mark.corner(first, -50), Mark.corner(second, -50)]
  expect decorate(ring, pattern, marks: marks) == decorate(ring, pattern, marks: marks[..1])
}

test "a ring with one marked corner is one stretch, from there back to it" {
  border = decorate(Outline.circle(0, 0, 50), cornered(blocks("ABC"), [rosette("O", 7)]), marks: [
    Mark.corner(80, 0),
  ])
  expect reading(border) == "O" + "ABC".repeat(7) and lengths(border)[0].is_near(314.14, 0.02)
  expect is_at(border.stretches[0].start, 50, 0)
    and is_near(border.stretches[0].start, border.stretches[0].end)
}

test "a mark's point has to be finite" {
  bad = each(F64.nan(), F64.infinity(), -F64.infinity())
  mark = each(Mark.corner(bad, 0), Mark.corner(0, bad))
  expect decorate(line(140), blocks(), marks: [mark]) fails :bad_mark
}
