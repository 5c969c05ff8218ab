// Medallions and openings in symmetric borders.
import ornament { Border, Mark, Outline, Pattern, Piece, decorate }
import ./helpers { elbow, flag, line, problems }
import ./marked { block, blocks, connectors, lengths, plain_parts, reading, symmetric }

const frame = Outline.rectangle(0, 0, 200, 120)

fn crest(x: F64, y: F64, width: F64 = 20) -> Mark { Mark.medallion(x, y, flag("M", width)) }

fn lopsided_corners() -> Pattern {
  var corner = elbow("L", 90, 7)
  corner.outlines.push(Outline.at(-4, 1).line_to(-1, -3))
  blocks("ABC", [corner])
}

fn drawn(pieces: [Piece]) -> List<Text> {
  pieces.flat_map(piece => piece.outlines.map(outline => outline.svg_path(6)))
}

fn corner_pieces(border: Border) -> List<Piece> {
  border.pieces.filter(piece => piece.role == :corner)
}

fn flips(pieces: [Piece]) -> List<Bool> { pieces.filter_map(piece => piece.placement?.is_flipped) }

test "off the midpoint, each stretch is mirrored about the middle of its own room" {
  border = decorate(line(140), blocks(), symmetric, [crest(56, 0)])
  expect reading(border) == "ABA MABCBA" and connectors(border) == [4.0]
  expect border.reports.is_empty() and plain_parts(border) == ""

  capped = Pattern { ..blocks(), start_cap: block("<", 20) }
  opened = decorate(line(160), capped, symmetric, [Mark.opening(76, 0, 20)])
  expect reading(opened) == "<ABA ABCBA" and connectors(opened) == [4.0]
}

test "so is a lopsided fallback" {
  border =
    decorate(line(140), Pattern { ..blocks(), plain: flag("_", 1) }, symmetric, [crest(22, 0)])
  expect plain_parts(border) == "0:0-6 0:6-12"
  expect border.pieces[..2].map(piece => piece.outlines[1].start.x.round_to(6)) == [0.0, 12.0]
}

test "a mark changes no corner piece" {
  mark = each(crest(60, 0), Mark.opening(200, 30, 20))
  marked = decorate(frame, lopsided_corners(), symmetric, [mark])
  expect drawn(corner_pieces(marked))
    == drawn(corner_pieces(decorate(frame, lopsided_corners(), symmetric)))
}

test "of the corners that an opening leaves, every other one is reversed" {
  border = decorate(frame, lopsided_corners(), symmetric, [Mark.opening(200, 0, 40)])
  expect flips(corner_pieces(border)) == [false, true, false]
}
