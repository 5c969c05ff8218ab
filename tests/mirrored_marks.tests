// Medallions and openings in symmetric borders.
import ornament { Border, Mark, Outline, Pattern, Piece, decorate }
import ./helpers/paths { line }
import ./helpers/patterns { block, blocks, cornered, crest, elbow, flag, symmetric }
import ./helpers/readings {
  connectors, corner_pieces, flips, lengths, plain_parts, problems, reading,
}

const frame = Outline.rectangle(0, 0, 200, 120)

fn lopsided_corners() -> Pattern {
  var corner = elbow("L", 90, 7)
  corner.outlines.push(Outline.at(-4, 1).line_to(-1, -3))
  cornered(blocks("ABC"), [corner])
}

fn drawn(pieces: [Piece]) -> List<Text> {
  pieces.flat_map(piece => piece.outlines.map(outline => outline.svg_path(6)))
}

test "off the midpoint, each stretch is mirrored about the middle of its own room" {
  border = decorate(line(140), blocks(), symmetric, [crest(56, 0)])
  expect reading(border) == "ABA MABCBA" and connectors(border) == [4.0]
  expect border.reports.is_empty() and plain_parts(border) == ""

  capped = Pattern { ..blocks(), start_cap: block("<", 20) }
  opened = decorate(line(160), capped, symmetric, [Mark.opening(76, 0, 20)])
  expect reading(opened) == "<ABA ABCBA" and connectors(opened) == [4.0]
}

test "so is a lopsided fallback" {
  border =
    decorate(line(140), Pattern { ..blocks(), plain: flag("_", 1) }, symmetric, [crest(22, 0)])
  expect plain_parts(border) == "0:0-6 0:6-12"
  expect border.pieces[..2].map(piece => piece.outlines[1].start.x.round_to(6)) == [0.0, 12.0]
}

test "a mark changes no corner piece" {
  mark = each(crest(60, 0), Mark.opening(200, 30, 20))
  marked = decorate(frame, lopsided_corners(), symmetric, [mark])
  expect drawn(corner_pieces(marked))
    == drawn(corner_pieces(decorate(frame, lopsided_corners(), symmetric)))
}

test "of the corners that an opening leaves, every other one is reversed" {
  border = decorate(frame, lopsided_corners(), symmetric, [Mark.opening(200, 0, 40)])
  expect flips(corner_pieces(border)) == [false, true, false]
}

test "a medallion or an opening on a side's midpoint takes the mirror's place" {
  (x, unmarked) = (each(100.0, 99.99, 100.006), decorate(frame, lopsided_corners(), symmetric))
  (mark, words, length) = each(
    (crest(x, 0, 38), "LABCAB MBACBA ", 100.0),
    (Mark.opening(x, 0, 38), "LABCAB BACBA ", 81.0),
  )
  border = decorate(frame, lopsided_corners(), symmetric, [mark])
  expect reading(border).starts_with(words) and lengths(border)[..2] == [length, length]
  expect border.reports.is_empty() and plain_parts(border) == ""

  side = border.pieces.filter(piece => piece.stretch < 2)
  expect connectors(Border { ..border, pieces: side }) == [4.0]
  expect flips(side.filter(piece => piece.role == :motif))
    == List.filled(5, false) + List.filled(5, true)
  expect flips(side.filter(piece => piece.role == :medallion)).all(is_flipped => not is_flipped)

  expect drawn(border.pieces.filter(piece => piece.stretch >= 2))
    == drawn(unmarked.pieces.filter(piece => piece.stretch >= 1))
  expect drawn(corner_pieces(border)) == drawn(corner_pieces(unmarked))
}

test "one that's further off doesn't, and nor does one of several" {
  expect reading(decorate(line(168), blocks(), symmetric, [crest(84, 0)])) == "ABCAB MBACBA"
  expect reading(decorate(line(168), blocks(), symmetric, [crest(84.02, 0)])) == "ABCBA MABCBA"

  other = each(crest(42, 0), Mark.opening(42, 0, 20))
  expect reading(decorate(line(168), blocks(), symmetric, [crest(84, 0), other]))
    .ends_with(" MABCBA")
}

test "one that's left out doesn't count, and openings that have become one count once" {
  expect reading(decorate(line(168), blocks(), symmetric, [crest(84, 0), crest(90, 0)]))
    == "ABCAB MBACBA"

  marks = [Mark.opening(78, 0, 8), Mark.opening(88, 0, 12)]
  expect reading(decorate(line(168), blocks(), symmetric, marks)) == "ABCAB BACBA"
}

test "the side's two ends are still padded to match" {
  border =
    decorate(line(180), Pattern { ..blocks(), start_cap: block("<", 6) }, symmetric, [crest(90, 0)])
  expect reading(border) == "<ABCAB MBACBA_" and plain_parts(border) == "1:84-90"
}

test "so are the two edges of the opening, if their caps differ" {
  marks = [Mark.opening(85, 0, 10, block("|", 6)), Mark.opening(95, 0, 10)]
  border = decorate(line(180), blocks(), symmetric, marks)
  expect reading(border) == "ABCAB| _BACBA" and plain_parts(border) == "1:0-6"
}

test "if the two stretches are plain, the second is still the first one's mirror image" {
  border =
    decorate(line(44), Pattern { ..blocks(), plain: flag("_", 1) }, symmetric, [crest(22, 0)])
  expect reading(border) == "_ M_" and problems(border) == [(0, :wrong_length), (1, :wrong_length)]
  expect [0, 2].map(at => border.pieces[at].outlines[1].start.x.round_to(6)) == [0.0, 44.0]
}

test "both are plain if a bend rules out either" {
  // The medallion is midway along the straight part and the hairpin together.
  hairpin = line(150).arc_about(150, 2, 180).line_to(140, 4)
  middle = decorate(hairpin, blocks()).stretches[0].length / 2.0
  border = decorate(hairpin, blocks(), symmetric, [crest(middle, -1)])
  expect problems(border) == [(0, :too_curved), (1, :too_curved)]
}

test "a bend or a corner inside the opening rules out nothing" {
  turn = each(line(100).arc_about(100, 2, 180), line(100).line_to(100, 4))
  border = decorate(turn.line_to(0, 4), blocks(), symmetric, [Mark.opening(110, 2, 57)])
  expect reading(border) == "ABCAB BACBA"
}

test "the two stretches may lie on either side of the start" {
  path = Outline.at(50, 0).line_to(200, 0).line_to(200, 120).line_to(0, 120).line_to(0, 0).closed()
  words = reading(decorate(path, lopsided_corners(), symmetric, [crest(100, 0, 38)]))
  expect words.starts_with("MBACBA L") and words.ends_with(" LABCAB")
}

test "on a closed path without corners, each stretch is a side of its own" {
  (ring, top) = (Outline.circle(0, 0, 30), crest(0, -80))
  expect reading(decorate(ring, blocks(), symmetric, [top, crest(0, 80)])) == "MABCBA MABCBA"
  expect reading(decorate(ring, blocks(), symmetric, [top])) == "MABCABCBACBA"
}
