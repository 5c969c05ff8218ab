// Rigid beads on paths that bend, where each takes more of the path than its width.
import ornament { Border, Options, Outline, Pattern, Point, Step, Tile, decorate }
import ./helpers/geometry { is_near }
import ./helpers/paths { hem, rounded_frame, straight_on }
import ./helpers/patterns { beads, thread }
import ./helpers/readings { drawn_connectors, problems, rails_meet, spelled }

fn necklace(letters: Str = "A") -> Pattern { beads(letters, 24, thread(4, 0.8, 1.25)) }

fn are_all_near(border: Border, length: F64, margin: F64) -> Bool {
  drawn_connectors(border).all(drawn => drawn.is_near(length, margin))
}

fn is_even(border: Border) -> Bool { are_all_near(border, drawn_connectors(border)[0], 1e-3) }

test "a rounded frame is beaded all the way round, in order across the join" {
  letters = each("A", "ABC")
  border = decorate(rounded_frame(800, 560, 20), necklace(letters))
  expect spelled(border).replace("-", "") == letters.repeat(96 / letters.size)
  expect border.reports.is_empty() and rails_meet(border, true)
  expect are_all_near(border, 3.9, 0.05) and is_even(border)
}

test "an oval is beaded, with or without symmetry" {
  options = Options { is_symmetric: each(false, true) }
  border = decorate(Outline.ellipse(0, 0, 160, 50), necklace(), options)
  expect border.stretches[0].motif_count == 25 and border.reports.is_empty() and is_even(border)
}

test "a symmetric oval's halves are mirror images" {
  border = decorate(Outline.ellipse(0, 0, 160, 50), necklace(), Options { is_symmetric: true })
  motifs = border.pieces.filter(piece => piece.role == :motif)
  ends = motifs.flat_map(piece => piece.outlines[0].points())
  expect ends.size == 50 and ends.all(p => ends.any(q => is_near(Point { x: -p.x, y: p.y }, q)))
}

test "a circle holds beads that would be too few for a line of its length" {
  border = decorate(Outline.circle(0, 0, 28), necklace())
  expect spelled(border) == "A-".repeat(6) and are_all_near(border, 4.52, 0.02)
}

test "a circle that no number of beads fits is plain, and is reported" {
  border = decorate(Outline.circle(0, 0, 25), necklace())
  expect border.stretches[0].motif_count == 0 and problems(border) == [(0, :wrong_length)]
}

test "one bend doesn't leave a long hem plain" {
  border = decorate(hem(500, 15, 500), necklace())
  expect spelled(border) == "-A".repeat(36) + "-" and border.reports.is_empty()
  expect drawn_connectors(border).all(drawn => 3.2 <= drawn <= 5.0) and is_even(border)
}

test "small bends don't spoil the count" {
  border = decorate(rounded_frame(800, 560, 1), beads("A", 10, thread(6, 0.7, 1.4)))
  expect border.stretches[0].motif_count is 169 | 170
  expect are_all_near(border, 6, 0.1) and is_even(border)
}

test "rigid motifs with no connector between them meet end to end" {
  var pattern = necklace("AB")
  pattern.steps[0].connector = none
  border = decorate(Outline.ellipse(0, 0, 160, 60), pattern)
  expect spelled(border) == "AB-".repeat(14) and rails_meet(border, true) and is_even(border)
}

test "a circle on which they could only overlap is plain, and is reported" {
  // Six meet on a circle of 24. On one of 22.95, each would lie over the next by about 1.
  pattern = Pattern { steps: [Step { motif: :rigid(Tile.line(24)) }] }
  borders = [22.9, 22.95, 23.9, 24.0, 24.05].map(radius => {
    decorate(Outline.circle(0, 0, radius), pattern)
  })

  expect borders.map(border => border.stretches[0].motif_count) == [0, 0, 0, 6, 0]
  expect borders.map(border => border.reports.size) == [1, 1, 1, 0, 1]
}

test "nor do they overlap because that would stretch less" {
  // Twelve would overlap a little, with their connectors at their own width.
  var pattern = beads("AB", 24, thread(4, 0.99, 4))
  pattern.steps[0].connector = none
  border = decorate(Outline.circle(0, 0, 49.9), pattern)
  expect spelled(border) == "AB-".repeat(5) and rails_meet(border, true)
}

test "nor on a symmetric ring, where another part could be on the mirror" {
  var pattern = beads("AB", 24, thread(4, 0.99, 4))
  pattern.steps[0].connector = none
  for tenths in 500..650 {
    radius = F64(tenths) / 10.0
    pieces = decorate(Outline.circle(0, 0, radius), pattern, Options { is_symmetric: true }).pieces

    // A bead that overlaps another is trimmed to less than the arc that it spans.
    arc = 2.0 * radius * (12.0 / radius).asin()
    motifs = pieces.filter(piece => piece.role == :motif)
    expect motifs.size >= 8 and motifs.all(piece => (piece.to - piece.from).is_near(arc, 0.01))
  }
}

test "a bead never overlaps the connector across a ring's join" {
  var pattern = beads("AB", 24, thread(4, 1, 1))
  pattern.steps[0].connector = none

  // They fit a circle of 18, give or take the tolerance where two beads meet.
  coarse = List.filled_by(12, i => 16_800 + 100 * i)
  thousandths = each(coarse + List.filled_by(16, i => 17_990 + i))
  border = decorate(Outline.circle(0, 0, F64(thousandths) / 1000.0), pattern)
  expect border.reports.is_empty() == (thousandths >= 18_000) and are_all_near(border, 4, 1e-3)
}

test "a ring starts further on if beads with no connector only fit there" {
  pattern = Pattern { steps: [Step { motif: :rigid(Tile.line(F64(each(219..=234)) / 10.0)) }] }
  stretch = decorate(rounded_frame(96, 48, 2), pattern).stretches[0]
  expect stretch.motif_count == 12 and stretch.start.x > 2.0
}

test "a right angle can be bridged, but not a much sharper bend" {
  turn = each(90.0, 100.0)
  bend = Outline.at(-200, 0).line_to(0, 0).arc_about(0, 1, turn)
  path = straight_on(bend, turn, 200)
  expect problems(decorate(path, necklace())) == if turn == 90 { [] } else { [(0, :too_curved)] }
}

test "a ring starts further on if its beads only fit there" {
  // With a bead starting at the top, the connectors would have to be 4.53 long.
  border = decorate(Outline.ellipse(0, 0, 40, 18), beads("A", 24, thread(6, 0.9, 1.1)))
  expect spelled(border) == "A-".repeat(6) and border.reports.is_empty()
  expect are_all_near(border, 6, 0.601) and is_even(border) and rails_meet(border, true)

  (first, stretch) = (border.pieces[0], border.stretches[0])
  expect first.from == 0
    and is_near(first.outlines[0].start, stretch.start)
    and stretch.start.x > 1.0
}

test "that start is found even if the connectors can't stretch at all" {
  // Each of these overruns from some starts and falls short from others, so it fits in between.
  pattern = beads("A", F64(each(180..=194)) / 10.0, thread(4, 1, 1))
  border = decorate(rounded_frame(96, 48, 2), pattern)
  expect spelled(border) == "A-".repeat(12) and are_all_near(border, 4, 1e-3)
}

test "the widest connectors can be squeezed onto a curve" {
  border = decorate(Outline.circle(0, 0, 50), beads("ABC", 24, thread(1e10, 0, 1)))
  expect spelled(border) == "A-B-C-" and is_even(border)
}

test "a rounded frame has no corners, even if it's only followed to half a pixel" {
  border =
    decorate(rounded_frame(800, 560, each(2.0, 3.0, 4.0)), necklace(), Options { tolerance: 0.5 })
  expect border.stretches.size == 1 and border.reports.is_empty()
}

test "and a small circle is still one ring" {
  pattern = beads("A", 3, thread(1, 0.5, 2))
  border = decorate(Outline.circle(0, 0, each(4.0, 5.0, 7.0)), pattern, Options { tolerance: 1 })
  expect border.stretches.size == 1 and border.reports.is_empty()
}
