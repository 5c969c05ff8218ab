// Marks that say how many motifs a stretch holds.
import ornament { Border, Mark, Options, Outline, Pattern, decorate }
import ./helpers/geometry { is_near }
import ./helpers/paths { line }
import ./helpers/patterns { block, blocks, cornered, flag, loose, snug, symmetric }
import ./helpers/readings { connectors, counts, problems, reading }

const abc = cornered(blocks("ABC", loose))
const just_a = cornered(blocks("A", loose))
const frame = Outline.rectangle(0, 0, 200, 120)
const seal = Outline.circle(0, 0, 30)

fn on_line(marks: [Mark]) -> Border { decorate(line(140), abc, Options {}, marks) }

test "a count takes the place of the number that would stretch least" {
  border = on_line([Mark.count(70, 9, 8)])
  expect reading(border) == "ABCABCAB" and connectors(border) == [6.667]
  expect border.reports.is_empty() and counts(on_line([])) == [10]
}

test "a circle is still one stretch, from its own start" {
  border = decorate(seal, just_a, marks: [Mark.count(20, 20, 12)])
  expect counts(border) == [12] and connectors(border, 2) == [5.66]
  expect border.reports.is_empty() and is_near(border.stretches[0].start, seal.start)
  expect counts(decorate(seal, just_a)) == [13]
}

test "a count on a corner is for the side that leaves, and other sides are as they were" {
  border = decorate(frame, just_a, marks: [Mark.count(100, 0, 11), Mark.count(200, 0, 8)])
  expect counts(border) == [11, 8, 13, 7] and connectors(border) == [6.333, 2.889, 4.0, 4.5]
  expect border.reports.is_empty()
}

test "the sequence carries on after a count" {
  border = decorate(line(140).line_to(140, 109), abc, marks: [Mark.count(70, 0, 8)])
  expect reading(border) == "ABCABCAB LCABCABC" and connectors(border) == [5.889, 4.0]
  expect border.reports.is_empty()
}

test "a count is for a stretch that a later mark makes" {
  border = on_line([Mark.count(150, 0, 5), Mark.medallion(42, 9, block("M", 20))])
  expect reading(border) == "AB MCABCA" and connectors(border) == [4.0, 6.333]
  expect border.reports.is_empty()
}

test "with symmetry, a count is for both halves together" {
  border = decorate(line(140), abc, symmetric, [Mark.count(10, 0, 11)])
  expect reading(border) == "ABCABCBACBA" and connectors(border) == [2.5]
  expect border.reports.is_empty() and counts(decorate(line(140), abc, symmetric)) == [9]
}

test "a count changes nothing inside an opening, but does on its edge" {
  opening = Mark.opening(42, 0, 20)
  inside = on_line([opening, Mark.count(45, 0, 5)])
  expect reading(inside) == "AB CABCAB" and inside == on_line([opening])

  border = on_line([opening, Mark.count(52, 0, 5)])
  expect reading(border) == "AB CABCA" and connectors(border) == [4.0, 6.333]
  expect inside.reports.is_empty() and border.reports.is_empty()
}

test "of several on one stretch, the first listed is used" {
  expect on_line([Mark.count(100, 0, 8), Mark.count(20, 0, 11)]) == on_line([Mark.count(70, 9, 8)])
}

test "a number under 1 is refused, even if it wouldn't be used" {
  bad = Mark.count(70, 0, each(0, -1, Int.min_value()))
  expect on_line([bad]) fails :bad_count
  expect on_line([each(Mark.count(70, 0, 8), Mark.opening(70, 0, 20)), bad]) fails :bad_count
}

expect on_line([Mark.count(F64.nan(), 0, 8)]) fails :bad_mark

test "stretches meet to within the tolerance, even at the join" {
  (x, y, motifs, due) = each(
    (199.99, 0.0, 8, [13, 8, 13, 7]),
    (199.98, 0.0, 11, [11, 7, 13, 7]),
    (0.0, 0.0, 11, [11, 7, 13, 7]),
    (0.0, 0.01, 11, [11, 7, 13, 7]),
    (0.0, 0.02, 8, [13, 7, 13, 8]),
  )

  expect counts(decorate(frame, just_a, marks: [Mark.count(x, y, motifs)])) == due
}

test "they meet at the center of a medallion" {
  medallion = Mark.medallion(70, 0, block("M", 12))
  expect counts(on_line([medallion, Mark.count(each(69.99, 70.0, 75.0), 0, 5)])) == [4, 5]
  expect counts(on_line([medallion, Mark.count(each(-9.0, 65.0, 69.98), 0, 5)])) == [5, 4]
}

test "an opening's edges reach as far as the tolerance" {
  (x, due) =
    each((64.0, [5, 4]), (64.01, [5, 4]), (64.02, [4, 4]), (75.98, [4, 4]), (75.99, [4, 5]))
  expect counts(on_line([Mark.opening(70, 0, 12), Mark.count(x, 0, 5)])) == due
}

test "each edge of the narrowest opening has its own stretch" {
  slit = Mark.opening(70, 0, 0.01)
  expect counts(on_line([slit, Mark.count(69.995, 0, 4)])) == [4, 5]
  expect counts(on_line([slit, Mark.count(70.005, 0, 4)])) == [5, 4]
}

test "a tip or a start that has vanished is inside its opening" {
  (path, x) = each((line(140), 0.0), (line(140), 140.0), (frame, 0.0))
  opening = Mark.opening(x, 0, 20)
  expect decorate(path, abc, marks: [Mark.count(x, 0, 8), opening])
    == decorate(path, abc, marks: [opening])
}

test "caps aren't counted" {
  capped = Pattern { ..abc, start_cap: block("<", 6), end_cap: block(">", 6) }
  expect reading(decorate(line(140), capped, marks: [Mark.count(0, 0, 7)])) == "<ABCABCA>"
}

test "with symmetry, an odd count needs a motif that can lie on the mirror" {
  var pattern = abc
  pattern.steps[2].motif = :rigid(flag("C", 10))
  (motifs, words) = each((9, "ABCABACBA"), (10, "ABCABBACBA"), (11, "_"))
  border = decorate(line(140), pattern, symmetric, [Mark.count(0, 0, motifs)])
  expect reading(border) == words and problems(border).is_empty() == (words != "_")
}

test "a mirrored circle may hold an odd or an even number" {
  (motifs, words) = each((11, "ABCABCBACBA"), (12, "ABCABCACBACB"))
  expect reading(decorate(seal, abc, symmetric, [Mark.count(20, 20, motifs)])) == words
}

test "a stretch that can't hold its count is plain, and the report says so" {
  count = Mark.count(70, 0, each(1, 7, 17, Int.max_value()))
  options = Options { is_symmetric: each(false, true) }
  border = decorate(each(line(140), seal), just_a, options, [count])
  expect reading(border) == "_" and problems(border) == [(0, :wrong_count)]
}

test "a later count doesn't stand in for it" {
  expect problems(on_line([Mark.count(70, 0, 7), Mark.count(70, 0, 8)])) == [(0, :wrong_count)]
}

test "a circle's count has to be whole laps of the sequence" {
  expect reading(decorate(seal, abc, marks: [Mark.count(20, 20, 12)])) == "ABCABCABCABC"
  expect problems(decorate(seal, abc, marks: [Mark.count(20, 20, 13)])) == [(0, :wrong_count)]
}

test "a count that would only fit if the stretch were straight is too curved" {
  // This is a little over 72 round, and six blocks with their shortest connectors are 72.
  ring = Outline.circle(0, 0, 11.5)
  expect problems(decorate(ring, just_a, marks: [Mark.count(9, 9, 6)])) == [(0, :too_curved)]
  expect counts(decorate(ring, just_a)) == [5]
}

test "a frame's other sides make up for a count, so that the sequence closes" {
  motifs = each(10..=15)
  border = decorate(frame, abc, marks: [Mark.count(100, 0, motifs)])
  expect counts(border)[0] == motifs and counts(border).sum() % 3 == 0 and border.reports.is_empty()
}

test "if they can't stretch that far, a side that has no count is plain" {
  pattern = cornered(blocks("ABC", snug))
  free = decorate(frame, pattern)
  expect counts(free) == [14, 7, 14, 7] and free.reports.is_empty()

  border = decorate(frame, pattern, marks: [Mark.count(100, 0, 13)])
  expect counts(border) == [13, 0, 13, 7] and problems(border) == [(1, :breaks_sequence)]
}

test "if they all have counts that can't close it, a short one is plain" {
  marks = [
    Mark.count(0, 0, 13),
    Mark.count(200, 0, 7),
    Mark.count(200, 120, 13),
    Mark.count(0, 120, 7),
  ]
  border = decorate(frame, abc, marks: marks)
  expect counts(border) == [13, 0, 13, 7] and problems(border) == [(1, :breaks_sequence)]
}

fn beside(mirror: Mark, marks: [Mark]) -> Border {
  decorate(line(168), abc, symmetric, marks + [mirror])
}

fn mirrors() -> List<Mark> {
  [Mark.medallion(84, 0, block("", 20)), Mark.opening(84, 0, 20)]
}

test "beside a mark on the mirror, a count on either stretch is for both" {
  (mirror, left, right) = (each(mirrors()), Mark.count(10, 0, 6), Mark.count(160, 0, 6))
  for marks in [[left][..], [right][..], [left, right][..]] {
    border = beside(mirror, marks)
    expect reading(border) == "ABCABC CBACBA" and border.reports.is_empty()
  }

  expect counts(beside(mirror, [])) == [5, 5]
}

test "if their counts differ, or can't be met, both are plain" {
  (left, right) = each((5, 6), (6, 5), (9, 9))
  border = beside(each(mirrors()), [Mark.count(10, 0, left), Mark.count(160, 0, right)])
  expect reading(border) == "_ _" and problems(border) == [(0, :wrong_count), (1, :wrong_count)]
}

test "stretches that aren't twins keep their own counts" {
  marks = [Mark.count(10, 0, 5), Mark.count(160, 0, 6)]
  expect reading(beside(Mark.opening(83, 0, 20), marks)) == "ABCBA ABCCBA"
}
