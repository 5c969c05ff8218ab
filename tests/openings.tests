// Lengths of the path that are left bare.
import ornament { Border, Mark, Outline, Pattern, Tile, decorate }
import ./helpers/geometry { is_at }
import ./helpers/paths { line }
import ./helpers/patterns { block, blocks, cornered, flag, thread }
import ./helpers/readings { connectors, counts, lengths, plain_parts, problems, reading }

const frame = Outline.rectangle(0, 0, 104, 78)

fn capped() -> Pattern {
  Pattern { ..blocks(), start_cap: block("<", 6), end_cap: block(">", 6) }
}

fn extents(border: Border) -> Text {
  border.stretches
    .map(stretch => Outline.through([stretch.start, stretch.end]).svg_path())
    .join(" ")
}

test "an opening is bare, and its caps point into it" {
  cap = flag("|", 6)
  marks: List<Mark> = each(
    [Mark.opening(50, 0, 24, cap)],
    [Mark.opening(46, 0, 16, cap), Mark.opening(54, 0, 16, cap)],
  )

  border = decorate(line(140), blocks(), marks: marks)
  expect extents(border) == "M0,0 L38,0 M62,0 L140,0" and lengths(border) == [38.0, 78.0]
  expect reading(border) == "AB| |CABCA" and connectors(border) == [4.0, 3.667]
  expect border.reports.is_empty()

  caps = border.pieces.filter(piece => piece.role == :cap)
  expect caps.map(piece => piece.outlines[1].svg_path())
    == ["M32,0 L38,0 L38,-2 Z", "M68,0 L62,0 L62,-2 Z"]
  expect caps.map(piece => (piece.from.round_to(6), piece.to.round_to(6)))
    == [(32.0, 38.0), (0.0, 6.0)]
}

test "a corner vanishes in an opening, which may lie across the start" {
  border = decorate(frame, cornered(blocks("A")), marks: [Mark.opening(0, 0, 40)])
  expect reading(border) == "AAAAA LAAAA LAAAAAA L_" and is_at(border.stretches[0].start, 20, 0)
  expect lengths(border) == [84.0, 78.0, 104.0, 58.0] and connectors(border) == [4.5, 4.8, 4.286]
  expect plain_parts(border) == "3:7-58" and problems(border) == [(3, :wrong_length)]
  expect is_at(border.pieces[border.pieces.size - 1].outlines[0].end(), 0, 20)
}

test "so does one on its very edge" {
  border = decorate(frame, cornered(blocks("A")), marks: [Mark.opening(94, 0, each(19.99, 20.0))])
  expect border.pieces.count(piece => piece.role == :corner) == 3
  expect is_at(border.stretches[1].start, 104, 0) and border.stretches.size == 4
}

test "a tip that an opening reaches vanishes with its cap, and the pattern's caps stay at the tips" {
  expect reading(decorate(line(140), capped(), marks: [Mark.opening(50, 0, 24)])) == "<AB CABCA>"

  mark = each(Mark.opening(-9, 0, 64, block("|", 6)), Mark.opening(16, 0, 32, block("|", 6)))
  border = decorate(line(140), capped(), marks: [mark])
  expect reading(border) == "|ABCABCA>" and extents(border) == "M32,0 L140,0"
}

test "openings that touch become one, and each edge has the cap of the opening that reaches it" {
  (left, right) = (Mark.opening(44, 0, 12, block("(", 6)), Mark.opening(56, 0, 12, block(")", 6)))
  border = decorate(line(140), blocks(), marks: each([left, right], [right, left]))
  expect reading(border) == "AB( )CABCA" and lengths(border) == [38.0, 78.0]

  marks = [
    Mark.opening(50, 0, 24),
    Mark.opening(50, 0, 2, block("x", 6)),
    right,
    Mark.opening(50, 0, 24, block("|", 6)),
  ]
  expect reading(decorate(line(140), blocks(), marks: marks)) == "AB| )CABCA"
}

test "they do across the start too" {
  marks = [Mark.opening(0, 20, 20), Mark.opening(10, 0, 40), Mark.opening(35, 0, 10)]
  border = decorate(frame, cornered(blocks("A")), marks: marks)
  expect lengths(border) == [64.0, 78.0, 104.0, 48.0] and is_at(border.stretches[0].start, 40, 0)
}

test "an opening's cap gives way as a tip's does" {
  border = decorate(line(140), capped(), marks: [Mark.opening(21, 0, 14, block("|", 9))])
  expect reading(border) == "<_ |ABCABCA>"
  expect problems(border) == [(0, :wrong_length), (0, :no_room_for_cap)]
  expect is_at(border.reports[1].at, 14, 0)
}

test "a corner piece gives way to an opening" {
  border = decorate(frame, cornered(blocks("A")), marks: [Mark.opening(89, 0, 20)])
  expect problems(border).has((2, :no_room_for_corner)) and lengths(border)[..2] == [79.0, 5.0]
}

// Returns what's plain beside a corner at (100, 0), where the sides keep back by 3 * 4.
fn plain_at_spike(marks: [Mark]) -> Text {
  path = line(100).line_to(100.0 - 1500.0 / 17.0, 800.0 / 17.0)
  plain_parts(decorate(path, blocks("ABC", thread(4, 0.5, 3)), marks: marks))
}

test "the room at a corner is kept beyond an opening that ends within it" {
  expect plain_at_spike([]) == "0:88-100 1:0-12"
  expect plain_at_spike([Mark.opening(96, 0, 4)]) == "0:88-94 1:0-2 2:0-12"
}

test "but a side that ends at an opening is as short as one that ends at a tip" {
  expect plain_at_spike([Mark.opening(88, 0, 20)]) == "1:0-2 2:0-5"
}

test "a corner that has vanished only keeps room if its sides would overlap" {
  expect plain_at_spike([Mark.opening(100, 0, 8)]) == "0:88-96 1:0-8"
  expect plain_at_spike([Mark.opening(100, 0, 24)]) == ""
  expect plain_at_spike([Mark.opening(94, 0, 12)]) == ""
}

test "a marked corner that has vanished makes no difference" {
  marks = [Mark.opening(96, 0, 4), Mark.corner(96, 0)]
  expect plain_at_spike(marks) == plain_at_spike(marks[..1])
}

test "the first stretch is the first that begins at or after the start" {
  path = Outline.at(52, 0).line_to(104, 0).line_to(104, 78).line_to(0, 78).line_to(0, 0).closed()
  starts = [40.0, 42.0, 50.0, 70.0].map(x => {
    decorate(path, blocks(), marks: [Mark.opening(x, 0, 20)]).stretches[0].start.x.round_to(6)
  })

  expect starts == [104.0, 52.0, 60.0, 80.0]
}

test "the sequence closes across an opening in a ring" {
  // By itself, the stretch would hold 20.
  border = decorate(Outline.circle(0, 0, 50), blocks(), marks: [Mark.opening(0, 80, 28)])
  expect counts(border) == [21] and border.reports.is_empty()
  expect lengths(border)[0].is_near(286.14, 0.02)
}

test "an opening has to have a length, and leave some of the path" {
  length = each(0.009, 0.0, -5.0, F64.nan(), F64.infinity())
  expect decorate(line(140), blocks(), marks: [Mark.opening(50, 0, length)]) fails :bad_opening

  (ring, halves) = (Outline.circle(0, 0, 50), [Mark.opening(35, 0, 70), Mark.opening(105, 0, 70)])
  expect decorate(ring, blocks(), marks: [Mark.opening(0, -80, 400)]) fails :no_path_left
  expect decorate(line(140), blocks(), marks: halves) fails :no_path_left
  expect decorate(frame, blocks(), marks: [
    Mark.opening(9, 0, each(364.0, 1e300)),
  ]) fails :no_path_left
  expect lengths(decorate(line(140), blocks(), marks: [Mark.opening(50, 0, 0.01)]))
    == [49.995, 89.995]
}

test "its cap is checked like any other" {
  cap = Tile { ..block("|", 6), width: each(0.0, F64.nan(), 1e200) }
  expect decorate(line(140), blocks(), marks: [Mark.opening(50, 0, 24, cap)]) fails :bad_size("|")
}
