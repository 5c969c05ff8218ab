// Borders that are mirrored about each side's midpoint.
import ornament { Border, Corner, Elastic, Options, Outline, Pattern, Point, Step, Tile, decorate }
import ./helpers/geometry { heading, is_near }
import ./helpers/paths { line }
import ./helpers/patterns {
  beads, blocks, cornered, elastic, elbow, flag, flags, loose, rail, rosette, snug, symmetric,
  thread,
}
import ./helpers/readings { corner_pieces, counts, flips, problems, spelled }

// Like `flags`, but each motif is its own mirror image.
fn bars(letters: Str) -> Pattern {
  var pattern = flags(letters)
  for i, letter in letters.char_list() { pattern.steps[i].motif = :rigid(rail("{letter}", 10)) }
  pattern
}

// Says whether reflecting every point of a border gives the same points.
fn is_unchanged_by(border: Border, reflect: fn(Point) -> Point) -> Bool {
  points = border.pieces.flat_map(piece => piece.outlines.flat_map(outline => outline.points()))
  points.all(p => points.any(q => is_near(reflect(p), q)))
}

fn is_mirrored_about(border: Border, x: F64) -> Bool {
  is_unchanged_by(border, p => Point { x: 2.0 * x - p.x, y: p.y })
}

test "the sequence runs from both ends to the middle" {
  border = decorate(line(125), flags("ABC"), symmetric)
  expect spelled(border) == "-A-B-C-A-A-C-B-A-" and is_mirrored_about(border, 62.5)
  expect not is_mirrored_about(decorate(line(125), flags("ABC")), 62.5)
}

test "only a symmetric motif sits on the midpoint" {
  expect spelled(decorate(line(50), bars("AB"), symmetric)) == "-A-B-A-"
  expect problems(decorate(line(50), flags("AB"), symmetric)) == [(0, :wrong_length)]
}

// A rigid motif of width 10, with connectors that can be from 3 to 5 long.
fn strung(outline: Outline) -> Pattern {
  motif = Tile { name: "A", width: 10, outlines: [outline] }
  Pattern { steps: [Step { motif: :rigid(motif), connector: snug }] }
}

// A slab with an extra point at (3, y).
fn slab(y: F64) -> Outline {
  Outline.at(0, -3).line_to(3, y).line_to(10, -3).line_to(10, 3).line_to(0, 3).closed()
}

fn circle_from(degrees: F64) -> Outline {
  ray = heading(degrees) * 5.0
  Outline.at(5.0 + ray.x, ray.y).arc_about(5, 0, 360).closed()
}

test "an extra point or an odd start doesn't keep a motif off the midpoint" {
  outline = each(slab(-3), circle_from(17))
  border = decorate(line(18), strung(outline), symmetric)
  expect spelled(border) == "-A-" and border.reports.is_empty()

  motif = border.pieces[1]
  expect motif.from.is_near(4, 1e-9) and motif.to.is_near(14, 1e-9)
  expect motif.outlines[0].svg_path() == outline.map(p => Point { x: p.x + 4.0, y: p.y }).svg_path()
}

test "so it leaves no more lines plain than one that's drawn tidily" {
  pattern = strung(each(Outline.rectangle(0, -3, 10, 6), slab(-3), circle_from(17)))
  lines = List.filled_by(184, i => line(F64(16 + i)))
  expect lines.count(path => not decorate(path, pattern, symmetric).reports.is_empty()) == 20
}

test "but a point that's out of line does" {
  expect problems(decorate(line(18), strung(slab(-2.9)), symmetric)) == [(0, :wrong_length)]
}

test "a motif in the middle is preferred to the same one twice" {
  expect spelled(decorate(line(125), bars("AB"), symmetric)) == "-A-B-A-B-A-B-A-"
  expect decorate(line(125), bars("A"), symmetric).stretches[0].motif_count == 8
}

test "a lopsided connector meets its reflection" {
  step = Step { motif: :rigid(flag("A", 10)), connector: elastic(flag("-", 5)) }
  border = decorate(line(40), Pattern { steps: [step] }, symmetric)
  expect spelled(border) == "-A--A-" and is_mirrored_about(border, 20)
}

test "a lopsided fallback is mirrored too, in miters and on a plain side" {
  pattern = Pattern { ..flags("A"), plain: flag("_", 1) }
  border = decorate(Outline.rectangle(-20, 0, 40, 10), pattern, symmetric)
  expect spelled(border) == "_-A-A-_ __ _-A-A-_ __" and is_mirrored_about(border, 0)
  expect spelled(decorate(line(10), flags("A"), symmetric)) == "_"
}

test "so is one that only looks lopsided once it's stretched" {
  var plain = rail("_", 1)
  plain.outlines.push(Outline.at(0.504, 0).line_to(0.504, 1))
  border = decorate(line(30), Pattern { ..flags("A"), plain }, symmetric)
  expect spelled(border) == "__" and is_mirrored_about(border, 15)
}

test "and so is such a connector, or a fallback that's drawn very narrow" {
  var link = rail("-", 0.1)
  link.outlines.push(Outline.at(0.054, 0).line_to(0.054, 1))
  connector = Elastic { tile: link, min_scale: 1, max_scale: 100 }
  pattern = Pattern {
    steps: [Step { motif: :rigid(flag("A", 10)), connector }],
    plain: flag("_", 1e-6),
  }

  expect is_mirrored_about(decorate(line(44), pattern, symmetric), 22)
  expect is_mirrored_about(decorate(line(10), pattern, symmetric), 5)
}

test "the mirror is at the side's midpoint, even if only one end has a cap" {
  border = decorate(line(55), Pattern { ..flags("A"), start_cap: flag("<", 10) }, symmetric)
  expect spelled(border) == "<-A-A-_"
  expect (border.pieces[3].from + border.pieces[3].to).is_near(55, 1e-9)
}

test "a whole frame is symmetric both ways, even with lopsided corner pieces" {
  var corner = each(elbow("L", 90, 5), elbow("L", -90, 5), rosette("O", 5))
  corner.outlines.push(Outline.at(-4, 1).line_to(-1, -3))
  pattern = cornered(flags("AB"), [corner])
  border = decorate(Outline.rectangle(-70, -40, 140, 80), pattern, symmetric)
  expect border.reports.is_empty() and is_mirrored_about(border, 0)
  expect is_unchanged_by(border, p => Point { x: p.x, y: -p.y })
}

test "every other corner piece is mirrored, even if it may not be flipped" {
  pattern = cornered(blocks("A", loose), [Corner { ..elbow("L", 90, 7), may_flip: false }])
  is_symmetric = each(false, true)
  border = decorate(Outline.rectangle(0, 0, 200, 120), pattern, Options { is_symmetric })
  expect counts(border) == [13, 7, 13, 7] and border.reports.is_empty()
  expect flips(corner_pieces(border)) == [false, is_symmetric, false, is_symmetric]
}

test "a ring is mirrored through its join" {
  ring = Outline.circle(0, 0, 14.5)
  expect spelled(decorate(ring, bars("AB"), symmetric)) == "A-B-A-B-A-B-"
  expect spelled(decorate(ring, flags("AB"), symmetric)) == "-A-B-A-A-B-A"
  expect is_mirrored_about(decorate(ring, each(bars("AB"), flags("AB")), symmetric), 0)
}

test "a mirrored ring keeps its start, even if that leaves it plain" {
  for tenths in 700..1000 {
    oval = Outline.ellipse(0, 0, F64(tenths) / 10.0, 30)
    border = decorate(oval, beads("A", 24, thread(6, 0.99, 1.01)), symmetric)
    expect border.stretches[0].start == oval.start
  }
}
