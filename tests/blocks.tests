// The room that deep borders keep at the corners of frames and other simple shapes.
import ornament { Border, Corner, Elastic, Outline, Step, decorate }
import ./helpers/geometry { length_of }
import ./helpers/paths { line }
import ./helpers/patterns { block, blocks, cornered, loose, rosette, snug, thread }
import ./helpers/readings { counts, drawn_connectors, plain_parts, problems }

// Blocks that are 16 deep, and lie inside a frame or outside it.
const inside = blocks("A", snug, 0, 16)
const outside = blocks("A", snug, -16, 0)
const frame = Outline.rectangle(0, 0, 104, 78)

fn square_piece(reach: F64) -> Corner { Corner { name: "L", reach, outlines: [] } }

// Each side has a count of blocks, and a length for its connectors.
fn expect_rows(border: Border, sides: [(Int, F64)]) {
  expect border.reports.is_empty() and border.stretches.size == sides.size
  for i, (count, length) in sides {
    expect border.stretches[i].motif_count == count
    side = Border { ..border, pieces: border.pieces.filter(piece => piece.stretch == i) }
    expect drawn_connectors(side).all(drawn => drawn.is_near(length, 1e-3))
  }
}

test "blocks inside a frame keep clear of each other behind a small corner piece" {
  border = decorate(frame, cornered(inside, [square_piece(4)]))
  expect_rows(border, [(5, 3.667), (3, 4), (5, 3.667), (3, 4)])
  expect plain_parts(border) == "0:4-16 0:88-100 1:4-16 1:62-74 2:4-16 2:88-100 3:4-16 3:62-74"
}

test "a piece that reaches as far as they're deep needs no fallback, even if it fills a side" {
  path = each(frame, Outline.rectangle(0, 0, 104, 32))
  expect decorate(path, cornered(inside, [square_piece(16)])).pieces
    .all(piece => piece.role != :plain)
}

test "blocks outside a frame begin at its corner pieces" {
  border = decorate(frame, cornered(outside, [each(square_piece(4), rosette("O", 4))]))
  expect_rows(border, [(7, 3.25), (5, 3.333), (7, 3.25), (5, 3.333)])
  expect plain_parts(border) == ""
}

test "or at the corners themselves, if there are no pieces" {
  border = decorate(frame, outside)
  expect_rows(border, [(7, 4.25), (5, 4.667), (7, 4.25), (5, 4.667)])
  expect plain_parts(border) == ""
}

test "the fallback carries a line round the outside of a miter, and no connector is skewed" {
  var pattern = outside
  edit connector = pattern.steps[0].connector else panic("there's a connector")
  connector.tile.outlines.push(Outline.at(0, -16).line_to(4, -16))
  pattern.plain.outlines.push(Outline.at(0, -16).line_to(1, -16))

  border = decorate(frame, pattern)
  expect_rows(border, [(7, 4.25), (5, 4.667), (7, 4.25), (5, 4.667)])
  expect plain_parts(border) == ""

  plain = border.pieces.filter(piece => piece.role == :plain)
  expect plain.map(piece => piece.outlines[1].svg_path()) == [
    "M-16,-16 L0,-16", "M104,-16 L120,-16", "M120,-16 L120,0", "M120,78 L120,94",
    "M120,94 L104,94", "M0,94 L-16,94", "M-16,94 L-16,78", "M-16,0 L-16,-16",
  ]

  for piece in border.pieces.filter(piece => piece.role == :connector) {
    expect length_of(piece.outlines[0].points())
      .is_near(length_of(piece.outlines[1].points()), 1e-9)
  }
}

test "blocks outside an L only keep back from the corner that turns toward them" {
  notch = Outline.at(0, 0).line_to(120, 0).line_to(120, 60).line_to(60, 60)
  border = decorate(notch.line_to(60, 120).line_to(0, 120).closed(), outside)
  expect_rows(border, [(8, 4.444), (4, 4), (3, 3.5), (3, 3.5), (4, 4), (8, 4.444)])
  expect plain_parts(border) == "2:44-60 3:0-16"
}

test "blocks inside a lens keep clear of each other, though its sides curve in" {
  lens = Outline.at(0, 0).arc_about(0, 70, 120).arc_about(60.6218, 35, 120).closed()
  var pattern = inside
  tile = block("A", 10, 0, 16)
  pattern.steps[0] = Step { motif: :flexible(Elastic { tile, min_scale: 0.8, max_scale: 1.2 }) }

  // The first side's blocks stay to one side of the line through the two corners.
  border = decorate(lens, pattern)
  axis = border.stretches[0].end.normalize_or_zero()
  expect border.reports.is_empty()
  for piece in border.pieces.filter(piece => piece.stretch == 0 and piece.role == :motif) {
    expect piece.outlines[0].points().all(p => axis.cross(p) < 0.01)
  }
}

test "beside a tiny spur, a side only keeps back by the spur's length and the depth" {
  // The turn alone would call for 21.
  border = decorate(line(194).line_to(189.2, 1.4), blocks("A", loose))
  expect counts(border) == [13, 0] and problems(border) == [(1, :wrong_length)]
  expect plain_parts(border) == "0:186-194 1:0-5"
}

test "beside a chamfer, each long side keeps back for its own turn" {
  path = line(197).line_to(200, 3).line_to(200, 120)
  border = decorate(path, blocks("A", thread(2, 0.5, 2), 0, 16))
  expect counts(border) == [16, 0, 9] and problems(border) == [(1, :wrong_length)]

  // That's 16 * tan(22.5 degrees), or about 6.63.
  expect plain_parts(border) == "0:190.372583-197 1:0-4.242641 2:0-6.627417"
}
