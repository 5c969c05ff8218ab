// Borders on paths that have no corners.
import ornament { Elastic, Outline, Pattern, Step, decorate }
import ./helpers/geometry { is_at }
import ./helpers/paths { line }
import ./helpers/patterns { block, elastic, flag, flags, rail }
import ./helpers/readings { counts, problems, rails_meet, spelled }

test "connectors take up the slack, and motifs keep their width" {
  border = decorate(line(70), flags("ABC"))
  expect spelled(border) == "-A-B-C-A-" and border.reports.is_empty()
  expect border.stretches.map(stretch => stretch.motif_count) == [4]
  expect border.pieces[2].outlines[0].svg_path() == "M16,2 L22,2"
  expect border.pieces[3].outlines[1].svg_path() == "M22,0 L32,0 L32,-2 Z"
  expect border.pieces[3].placement is some(placement) and is_at(placement.origin, 22, 0)
}

test "the limits of stretching can be reached" {
  expect spelled(decorate(line(each(18.0, 24.0)), flags("A"))) == "-A-"
}

test "a line beyond the limits is plain, and is reported" {
  length = each(3.0, 17.999, 24.001)
  border = decorate(line(length), flags("A"))
  expect spelled(border) == "_" and problems(border) == [(0, :wrong_length)]
  expect is_at(border.pieces[0].outlines[0].end(), length, 2)
}

test "a report says where and why" {
  report = decorate(line(30), flags("A")).reports[0]
  expect "{report}".starts_with("stretch 0, at (15, 0): left plain, as no whole number")
}

test "of the counts that fit, the one that stretches least is chosen" {
  expect decorate(line(312), flags("A")).stretches[0].motif_count == 20
  expect decorate(line(313), flags("A")).stretches[0].motif_count == 21
}

test "flexible motifs need no connectors" {
  pattern = Pattern { steps: [Step { motif: :flexible(elastic(flag("W", 10))) }] }
  border = decorate(line(33), pattern)
  expect spelled(border) == "WWW" and border.pieces[1].placement is none
  expect border.pieces[1].outlines[0].svg_path() == "M11,2 L22,2"
}

test "rigid motifs alone fit a length that they divide, even if the quotient is rounded" {
  count = each(3, 7, 999)
  pattern = Pattern { steps: [Step { motif: :rigid(flag("A", 100.0 / F64(count))) }] }
  expect decorate(line(100), pattern).stretches[0].motif_count == count
}

test "but that fit has to be exact, and not just within the tolerance" {
  pattern = Pattern { steps: [Step { motif: :rigid(block("A", 10)) }] }
  exact = decorate(line(100), pattern)
  expect counts(exact) == [10] and exact.reports.is_empty()

  missed = decorate(line(each(99.999, 100.001)), pattern)
  expect counts(missed) == [0] and problems(missed) == [(0, :wrong_length)]
}

test "a ring continues its sequence across the join" {
  border = decorate(Outline.circle(0, 0, 23.5), flags("ABC"))  // Ten motifs would stretch least.
  expect spelled(border) == "A-B-C-A-B-C-A-B-C-" and rails_meet(border, true)
}

test "a ring that can't hold the whole sequence is plain" {
  border = decorate(Outline.circle(0, 0, 10), flags("ABC"))
  expect spelled(border) == "_" and problems(border) == [(0, :wrong_length)]
  expect rails_meet(border, true)
}

test "on a curve, the connectors that are drawn stay within their limits" {
  // Five would fit a line of this length, but here their connectors would be only 3.7 long.
  border = decorate(Outline.circle(0, 0, 11.2), flags("A"))
  expect problems(border) == [(0, :too_curved)]

  connector = Elastic { tile: rail("-", 5), min_scale: 0.8, max_scale: 1.6 }
  looser = Pattern { steps: [Step { motif: :rigid(flag("A", 10)), connector }] }
  expect spelled(decorate(Outline.circle(0, 0, 11.2), looser)) == "A-A-A-A-"
}

test "rigid motifs don't cut across a hairpin, though flexible ones go round it" {
  hairpin = line(200).arc_about(200, -1, -180).line_to(0, -2)
  expect problems(decorate(hairpin, flags("A"))) == [(0, :too_curved)]

  flexible = Pattern { steps: [Step { motif: :flexible(elastic(rail("W", 10))) }] }
  expect decorate(hairpin, flexible).reports.is_empty()
}
