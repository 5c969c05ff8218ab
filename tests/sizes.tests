// Large input. These take a second or two, and time out if the work grows much faster than it has
// to.
import ornament { Mark, Options, Outline, Pattern, Point, Step, Tile, decorate }
import random
import ./helpers/geometry { heading }
import ./helpers/paths { rounded_frame }
import ./helpers/patterns { thread }

// Each letter of an inscription is a step of its own.
fn inscription(letters: Int) -> Pattern {
  steps = List.filled_by(letters, i => {
    Step { motif: :rigid(Tile.line(10.0 + F64(i % 7))), connector: thread(4, 0.7, 1.4) }
  })

  Pattern { steps }
}

test "a long inscription goes round a frame" {
  border = decorate(Outline.rectangle(0, 0, 5000, 3500), inscription(1000))
  expect border.reports.is_empty()
  expect border.stretches.sum(stretch => stretch.motif_count) == 1000
}

test "and along any other path, with or without symmetry" {
  path = each(
    Outline.at(0, 0).line_to(5000, 0).line_to(5000, 3500).line_to(0, 5000).line_to(0, 9000),
    Outline.rectangle(0, 0, 40_000, 30_000),
    Outline.circle(0, 0, 2700),
  )

  options = Options { is_symmetric: each(false, true) }
  expect decorate(path, inscription(1000), options).reports.is_empty()
}

test "and round a curve that has a medallion" {
  (path, mark) = each(
    (Outline.circle(0, 0, 2700), Mark.medallion(0, -2700, Tile.line(20))),
    (rounded_frame(5000, 3500, 50), Mark.medallion(2500, 0, Tile.line(20))),
  )

  border = decorate(path, inscription(1000), marks: [mark])
  expect border.stretches.map(stretch => stretch.motif_count) == [1000]
    and border.reports.is_empty()
}

test "or any other marks, whether the curve is open or closed" {
  path = Outline { ..Outline.at(0, -1620).arc_about(0, 0, 360), is_closed: each(false, true) }
  first = each(Mark.opening(1620, 0, 20), Mark.corner(1620, 0))
  marks = [first, Mark.medallion(-1620, 0, Tile.line(20))]
  expect decorate(path, inscription(600), marks: marks[..each(1, 2)]).reports.is_empty()
}

test "or a mark that leaves a stretch too short for any letter" {
  (path, mark) = (Outline.at(0, -1620).arc_about(0, 0, 360), Mark.corner(5, -1620))
  border = decorate(path, inscription(600), marks: [mark])
  expect border.reports.map(report => (report.stretch, report.problem)) == [(0, :wrong_length)]
}

test "and it's soon reported if it can't close round a curve that has one mark" {
  path = Outline.circle(0, 0, each(2000.0, 3500.0))
  border = decorate(path, inscription(1000), marks: [Mark.corner(9000, 0)])
  expect border.reports.map(report => report.problem) == [:breaks_sequence]
}

test "thousands of marks go along a path of many points" {
  wave = Outline.through(List.filled_by(60_001, i => Point {
    x: 5.0 * F64(i),
    y: 20.0 * (F64(i) / 20.0).sin(),
  }))

  marks = List.filled_by(2997, i => {
    x = 100.0 * F64(2997 - i)
    [Mark.corner(x, 0), Mark.medallion(x, 0, Tile.line(20)), Mark.opening(x, 0, 20)][i % 3]
  })

  border = decorate(wave, inscription(1), Options { is_symmetric: each(false, true) }, marks)
  expect border.stretches.size == 2998 and border.reports.is_empty()
}

test "each of thousands of sides gets its own count" {
  stairs = Outline.through(List.filled_by(5001, i => Point {
    x: 200.0 * F64((i + 1) / 2),
    y: 200.0 * F64(i / 2),
  }))

  corners = stairs.points()
  marks = List.filled_by(5000, i => Mark.count(corners[i].x, corners[i].y, 13 + i % 3))
  border = decorate(stairs, inscription(1), Options { is_symmetric: each(false, true) }, marks)
  expect border.stretches.map(stretch => Int(stretch.motif_count))
    == List.filled_by(5000, i => 13 + i % 3)
}

type Figure = zigzag | ladder | oval | roof | star

// As `t` goes from 0 to 1, this traces a figure that's symmetric about x = 50.
fn Figure.point(self, t: F64, is_odd: Bool) -> Point {
  (side, ray) = (if is_odd { 1.0 } else { -1.0 }, heading(360.0 * t))
  match self {
    :zigzag => Point { x: 100.0 * t, y: side }
    :ladder => Point { x: 50.0 + side * (t - 0.5), y: 200.0 * (t - 0.5).abs() }
    :oval => Point { x: 50.0 + 50.0 * ray.y, y: 30.0 * ray.x }
    :roof => Point { x: 100.0 * t, y: 50.0 - 100.0 * (t - 0.5).abs() }
    :star => Point { x: 50, y: 0 } + Point { x: ray.y, y: ray.x } * (26.0 + 24.0 * side)
  }
}

fn Figure.points(self, count: Int) -> List<Point> {
  List.filled_by(count + 1, i => @point(F64(i) / F64(count), i % 2 == 1))
}

fn takes_midpoint(outlines: [Outline]) -> Bool {
  motif = Tile { name: "A", width: 100, outlines }
  pattern = Pattern { steps: [Step { motif: :rigid(motif) }] }
  border = decorate(Outline.at(0, 0).line_to(100, 0), pattern, Options { is_symmetric: true })
  border.stretches[0].motif_count == 1
}

test "a finely traced motif is found to be symmetric, whichever way its edges run" {
  expect takes_midpoint([Outline.through(each(Figure.all).points(60_000))])
}

test "and so is one with an extra point on every third edge" {
  traced = each(Figure.all).points(30_000)
  var points: List<Point> = [traced[0]]
  for i in 1..traced.size {
    if i % 3 == 0 { points.push(traced[i - 1].mix(traced[i], 0.3)) }
    points.push(traced[i])
  }

  expect takes_midpoint([Outline.through(points)])
}

test "and one of many separate curves, whose twins start elsewhere" {
  var rng = random.new(1), outlines = List<Outline>()
  for _ in 0..2500 {
    (x, y) = (100.0 * rng.float(), 100.0 * rng.float())
    twin = Outline.at(103.0 - x, y + 4.0).arc_about(100.0 - x, y, 360).closed()
    outlines.extend([Outline.circle(x, y, 5), twin])
  }

  rng.shuffle(edit outlines)
  expect takes_midpoint(outlines)
}
