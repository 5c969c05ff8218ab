// Borders that go around corners, in patterns that have no corner pieces.
import ornament { Outline, decorate }
import ./helpers/geometry { is_at }
import ./helpers/paths { line }
import ./helpers/patterns { flags }
import ./helpers/readings { problems, rails_meet, spelled }

test "a corner is mitered in plain, which keeps the motifs clear of each other" {
  border = decorate(line(37).line_to(37, 37), flags("ABC"))
  expect spelled(border) == "-A-B-_ _-C-A-" and border.reports.is_empty()
  expect border.pieces[5].from.is_near(35, 1e-9) and border.pieces[6].to.is_near(2, 1e-9)
  expect is_at(border.pieces[5].outlines[0].end(), 35, 2) and rails_meet(border, false)
}

test "the outside of a miter comes to a point" {
  border = decorate(line(37).line_to(37, -37), flags("A"))
  expect is_at(border.pieces[5].outlines[0].end(), 39, 2) and rails_meet(border, false)
}

test "a frame's counts are adjusted so that its sequence closes" {
  // By itself, each long side would hold 6, which makes 16 in all.
  border = decorate(Outline.rectangle(0, 0, 95, 39), flags("ABC"))
  expect spelled(border).replace("-", "").replace("_", "").replace(" ", "") == "ABC".repeat(5)
  expect border.reports.is_empty() and rails_meet(border, true)
}

test "a frame whose sequence can't close gives up a short side, and says why" {
  border = decorate(Outline.at(0, 0).line_to(60, 0).line_to(0, 45).closed(), flags("ABCDEFG"))
  expect border.stretches.map(stretch => stretch.motif_count) == [3, 4, 0]
  expect problems(border) == [(2, :breaks_sequence)] and rails_meet(border, true)
}

test "only the sides that don't fit are plain" {
  border = decorate(Outline.rectangle(0, 0, 39, each(1.0, 10.0)), flags("ABCD"))
  expect spelled(border) == "_-A-B-_ _ _-C-D-_ _" and rails_meet(border, true)
  expect problems(border) == [(1, :wrong_length), (3, :wrong_length)]
}

test "a cusp is only plain until its curves have parted" {
  scallops = Outline.at(0, 0).arc_about(50, 0, 180).arc_about(150, 0, 180)
  border = decorate(scallops, flags("A"))
  expect border.reports.is_empty() and rails_meet(border, false)

  // Each arc is 2 from their common tangent after 50 * acos(48 / 50).
  plain = border.pieces.filter(piece => piece.role == :plain)
  expect plain.size == 2 and plain.all(piece => (piece.to - piece.from).is_near(14.19, 0.05))
}
