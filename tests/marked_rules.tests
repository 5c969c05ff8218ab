// Checks the rules in NOTES.md on random scenes that have marks, by where their pieces are drawn.
import ornament { Border, Mark, Piece, Point }
import random { Rng }
import ./helpers/checks {
  expect_covered_once, expect_in_order, expect_undistorted, expect_within_limits,
}
import ./helpers/geometry { between, is_near }
import ./helpers/paths { even_path }
import ./helpers/readings { mirrors }
import ./helpers/scenes { Kind, Scene, lopsided, neighbors, number, random_scene, traces }
import ./helpers/trace { Trace }

// A rigid piece's ends are only placed to a few ticks.
const slack = 2e-4

// The mark is the scene's next.
fn Scene.random_mark(self, edit rng: Rng, at: Point) -> Mark {
  size = between(edit rng, 1, 30)
  match rng.below(6) {
    0 => Mark.corner(at.x, at.y)
    1 => Mark.opening(at.x, at.y, size / 2.0)
    2 => Mark.opening(
      at.x,
      at.y,
      size / 2.0,
      lopsided("{@marks.size + 2}", between(edit rng, 1, 12)),
    )
    else => Mark.medallion(at.x, at.y, lopsided("{@marks.size}", size))
  }
}

// Many of the marks are on the middle of a side, or at or near one of its ends. The path is long
// enough that their openings leave some of it.
fn marked_scene(kind: Kind, seed: Int) -> Scene {
  var scene = random_scene(kind, seed), rng = random.stream(seed, 2)
  sides = traces(scene)
  total = sides.sum(side => side.length())
  for _ in 0..rng.between(1, 4) {
    side = sides[rng.below(sides.size)]
    part = [0.0, 0.5, 0.5, rng.float(), rng.float(), rng.float().powi(4)][rng.below(6)]
    mark = scene.random_mark(edit rng, side.point(part * side.length()))
    if mark.kind is :opening(length, _) and 5.0 * length > total { continue }
    scene.marks.push(mark)
  }

  scene
}

test "the pieces cover each stretch once, and their outlines meet" (kind: Kind, seed: Int) {
  expect_covered_once(marked_scene(kind, seed))
}

test "rigid pieces keep their shape, and the others their limits" (kind: Kind, seed: Int) {
  scene = marked_scene(kind, seed)
  expect_undistorted(scene)
  expect_within_limits(scene)
}

test "the motifs follow in order across every mark" (kind: Kind, seed: Int) {
  expect_in_order(marked_scene(kind, seed))
}

fn spine_ends(piece: Piece) -> [Point; 2] { [piece.outlines[1].start, piece.outlines[1].end()] }

test "neighbors meet to within the tolerance, unless an opening parts them" (
  kind: Kind,
  seed: Int,
) {
  scene = marked_scene(kind, seed)
  Border { pieces, stretches, .. } = scene.border()
  for (i, j) in neighbors(pieces.size, scene.path.is_closed) {
    (a, b) = (pieces[i], pieces[j])
    is_next = a.stretch != b.stretch or j == 0
    if is_next and not is_near(stretches[a.stretch].end, stretches[b.stretch].start) {
      expect scene.marks.any(mark => mark.kind is :opening(_, _))
      continue
    }

    // A corner piece's arm gets no ramp if it ends within the tolerance of the path.
    margin = slack
      + scene.options.tolerance * (if a.role == :corner or b.role == :corner { 2.0 } else { 1.0 })
    expect spine_ends(a).any(p => spine_ends(b).any(q => is_near(p, q, margin)))
  }
}

test "marks from anywhere, with odd options, still give a border that's near the path" (
  kind: Kind,
  seed: Int,
) {
  var scene = random_scene(kind, seed), rng = random.stream(seed, 1)
  scene.options.corner_angle = [0.001, 5.0, 100.0, 180.0][rng.below(4)]
  scene.options.tolerance = [0.005, 0.1, 0.5][rng.below(3)]
  for _ in 0..rng.between(1, 12) {
    [x, y] = List.filled_by(2, _ => 30.0 * F64(rng.between(-6, 6))) else panic("there are two")
    scene.marks.push(scene.random_mark(edit rng, Point { x, y }))
  }

  border = scene.border() catch :no_path_left { return }
  expect border.pieces.all(piece => piece.from <= piece.to)
  for outline in border.pieces.flat_map(piece => piece.outlines) {
    expect outline.points().all(p => p.x.abs() <= 221.0 and p.y.abs() <= 221.0)
  }
}

fn is_medallion(mark: Mark) -> Bool { mark.kind is :medallion(_) }

test "a medallion that's left out is reported, and the border is as it is without it" (
  kind: Kind,
  seed: Int,
) {
  scene = marked_scene(kind, seed)
  border = scene.border()
  set = border.pieces.filter(piece => piece.role == :medallion).map(number)
  var kept = List<Mark>(), left_out = List<Mark>()
  for i, mark in scene.marks {
    if is_medallion(mark) and not set.has(i) { left_out.push(mark) } else { kept.push(mark) }
  }

  told = border.reports.filter(report => report.problem == :no_room_for_medallion)
  expect told.size == left_out.size and set.size == kept.count(is_medallion)
  expect left_out.all(mark => told.any(report => is_near(report.at, mark.at, 0.03)))

  reports = border.reports.filter(report => report.problem != :no_room_for_medallion)
  expect Border { ..border, reports } == Scene { ..scene, marks: kept }.border()
}

// A smooth scene's path doesn't cross itself, so each of its points has one distance along it.
fn whole_trace(scene: Scene) -> Trace {
  sides = traces(scene)
  Trace {
    points: [sides[0].points[0]] + sides.flat_map(side => copy side.points[1..]),
    is_ring: scene.path.is_closed,
  }
}

test "a medallion rests both ends on the path, equally far from its mark" (seed: Int) {
  scene = marked_scene(:smooth, seed)
  trace = whole_trace(scene)
  for piece in scene.border().pieces.filter(piece => piece.role == :medallion) {
    center = trace.locate(scene.marks[number(piece)].at, 0)
    [start, end] = spine_ends(piece)
    (from, to) = (trace.locate(start, center), trace.locate(end, center))
    expect from < to and ((from + to) / 2.0).is_near(center, scene.options.tolerance)
    expect to - from <= 1.42 * (end - start).length()
  }
}

test "nothing is drawn along an opening, and all the rest of the path is in a stretch" (seed: Int) {
  scene = marked_scene(:smooth, seed)
  (trace, border, tolerance) = (whole_trace(scene), scene.border(), scene.options.tolerance)
  openings = scene.marks.filter_map(mark => {
    if mark.kind is :opening(length, _) { (trace.locate(mark.at, 0), length / 2.0) } else { none }
  })

  for piece in border.pieces {
    for p in piece.outlines[1].points() {
      // A corner piece's straight arm may leave the path, and so may the ramp that leads back.
      if piece.role is :corner | :plain and not trace.passes_through(p) { continue }
      expect openings.all(
        ((center, half)) => (trace.locate(p, center) - center).abs() >= half - tolerance
      )
    }
  }

  starts = border.stretches.map(stretch => trace.locate(stretch.start, 0))
  for step in 0..200 {
    along = trace.length() * (F64(step) + 0.5) / 200.0
    depths = openings.map(
      ((center, half)) => half - (trace.locate(trace.point(along), center) - center).abs()
    )
    if depths.any(depth => depth.abs() <= 2.0 * tolerance) { continue }

    var covering = 0
    for i, start in starts {
      ahead = if trace.is_ring { (along - start).floor_mod(trace.length()) } else { along - start }
      if 0.0 <= ahead < border.stretches[i].length { covering += 1 }
    }

    expect covering == if depths.any(depth => depth > 0.0) { 0 } else { 1 }
  }
}

test "a count is met or reported, splits nothing, and keeps the other rules" (seed: Int) {
  var scene = marked_scene(:smooth, seed), rng = random.stream(seed, 3)
  if rng.chance(0.4) { scene.marks.clear() }
  (trace, free) = (whole_trace(scene), scene.border().stretches)
  at = rng.below(free.size)

  // The middle of a very short stretch is also where it meets the next.
  if free[at].length < 4.0 * scene.options.tolerance { return }
  middle = trace.point(trace.locate(free[at].start, 0) + free[at].length / 2.0)
  motifs = max(free[at].motif_count + rng.between(-1, 1), 1)
  scene.marks.push(Mark.count(middle.x, middle.y, motifs))

  stretches = scene.border().stretches
  expect stretches.map(stretch => stretch.length) == free.map(stretch => stretch.length)
  expect stretches[at].motif_count == motifs
    or stretches[at].motif_count == 0 and motifs != free[at].motif_count
  expect_covered_once(scene)
  expect_undistorted(scene)
  expect_within_limits(scene)
  expect_in_order(scene)
}

test "however a side bends, the twins beside a mark on its midpoint are as far from its ends" (
  seed: Int,
) {
  var scene = random_scene(:smooth, seed), rng = random.stream(seed, 2)
  scene.options.is_symmetric = true
  side = traces(scene)[0]
  mark = scene.random_mark(edit rng, side.point(side.length() / 2.0))
  if side.is_ring or mark.kind is :corner { return }

  scene.marks = [mark]
  border = scene.border()
  if border.reports.any(report => report.problem == :no_room_for_medallion) { return }
  first = border.stretches.find_where(stretch => is_near(stretch.start, side.points[0]))
    else panic("a stretch begins where the side does")
  rows = [first, first + 1].map(
    i => border.pieces.filter(piece => piece.stretch == i and piece.role == :motif)
  )
  expect rows[0].map(number) == rows[1].reversed().map(number)

  for at, own in rows[0] {
    twin = rows[1][rows[1].size - 1 - at]
    placement = twin.placement else continue
    ends = spine_ends(own).map(p => side.locate(p, 0))
      + spine_ends(twin).map(p => side.locate(p, side.length()))
    expect placement.is_flipped and ends.sum().is_near(2.0 * side.length(), 1e-3)
  }
}

test "if a path and its marks are their own mirror image, so is the border" (
  kind: Kind,
  seed: Int,
) {
  var scene = random_scene(kind, seed), rng = random.stream(seed, 1)
  scene.path = even_path(edit rng)
  scene.options.is_symmetric = true
  scene.pattern.end_cap = scene.pattern.start_cap

  // One mark may be where the path crosses the y axis, and two more on either side of that.
  (trace, left, right) = (whole_trace(scene), Point { x: -1, y: 0 }, Point { x: 1, y: 0 })
  points = trace.points
  if rng.chance(0.7)
      and neighbors(points.size, false)
          .first_where(((i, j)) => points[i].x < 0.0 and points[j].x >= 0.0)
        is some((i, j)) {
    mark = scene.random_mark(
      edit rng,
      points[i].mix(points[j], points[i].x / (points[i].x - points[j].x)),
    )
    if mark.kind is not :corner { scene.marks.push(mark) }
  }

  if rng.chance(0.5) {
    mark = scene.random_mark(edit rng, trace.point(rng.float() * trace.length()))
    scene.marks.extend([mark, Mark { ..mark, at: Point { x: -mark.at.x, y: mark.at.y } }])
  }

  // Of two medallions that overlap, only the first is set. None is ever flipped.
  border = scene.border() catch :no_path_left { return }
  if border.reports.any(report => report.problem == :no_room_for_medallion) { return }
  pieces = border.pieces.filter(piece => piece.role != :medallion)
  expect pieces.all(piece => pieces.any(twin => mirrors(piece, twin, left, right)))
}
