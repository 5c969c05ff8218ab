// Checks the rules in NOTES.md on random paths and patterns, using only what a caller gets back.
import ornament { Border, Corner, Elastic, Options, Outline, Pattern, Piece, Step, Tile, decorate }
import random { Rng }
import ./helpers { elbow, flag, is_near }

type Scene { path: Outline, pattern: Pattern, options: Options }

fn between(edit rng: Rng, low: F64, high: F64) -> F64 { low + (high - low) * rng.float() }

// Points on a coarse grid often repeat, line up and double back.
fn coordinate(edit rng: Rng, is_on_grid: Bool) -> F64 {
  if is_on_grid { 60.0 * F64(rng.below(4)) } else { between(edit rng, -150, 150) }
}

fn random_path(edit rng: Rng) -> Outline {
  is_on_grid = rng.chance(0.4)
  if rng.chance(0.15) {
    return Outline.ellipse(0, 0, between(edit rng, 1, 90), between(edit rng, 1, 90))
  }

  var path = Outline.at(0, 0).line_to(60, 0)
  for _ in 0..rng.below(5) {
    n = List.filled_by(6, _ => coordinate(edit rng, is_on_grid))
    curved = path.curve_to(n[0], n[1], n[2], n[3], n[4], n[5])
    path = if rng.chance(0.3) { curved } else { path.line_to(n[0], n[1]) }
  }

  if rng.chance(0.6) { path.closed() } else { path }
}

// The second outline is the path itself, which shows how far the tile was really stretched.
fn random_elastic(edit rng: Rng, name: Str) -> Elastic {
  width = between(edit rng, 3, 12)
  var tile = flag(name, width)
  tile.outlines.insert(1, Outline.at(0, 0).line_to(width, 0))
  if rng.chance(0.5) { tile.outlines.truncate(2) }
  Elastic { tile, min_scale: between(edit rng, 0.4, 1), max_scale: between(edit rng, 1, 2) }
}

fn random_scene(seed: Int) -> Scene {
  var rng = random.new(seed), pattern = Pattern { steps: [], plain: flag("_", 1) }
  for i in 0..=rng.below(4) {
    var step = Step { motif: :rigid(flag("{i}", between(edit rng, 2, 20))) }
    if rng.chance(0.3) { step.motif = :flexible(random_elastic(edit rng, "{i}")) }
    if rng.chance(0.8) { step.connector = random_elastic(edit rng, "{i}") }
    pattern.steps.push(step)
  }

  if rng.chance(0.5) { pattern.start_cap = flag("0", between(edit rng, 1, 40)) }
  if rng.chance(0.5) { pattern.end_cap = flag("1", between(edit rng, 1, 40)) }
  for i in 0..rng.below(8) {
    corner = elbow("{i}", 45.0 * F64(rng.below(7) - 3), between(edit rng, 5, 40))
    pattern.corners.push(Corner { ..corner, leeway: 20, may_flip: false })
  }

  Scene { path: random_path(edit rng), pattern, options: Options { is_symmetric: rng.chance(0.4) } }
}

// Every tile is named by its position in the pattern.
fn number(piece: Piece) -> Int { piece.name.to_int() else panic("{piece.name} has no number") }

fn Scene.elastic_of(self, piece: Piece) -> Elastic? {
  if piece.role == :connector { return @pattern.steps[number(piece)].connector }
  if piece.role == :motif and @pattern.steps[number(piece)].motif is :flexible(elastic) {
    return elastic
  }

  none
}

fn Scene.rigid_artwork_of(self, piece: Piece) -> List<Outline>? {
  match piece.role {
    :motif => if @pattern.steps[number(piece)].motif is :rigid(tile) { tile.outlines } else { none }
    :cap => [@pattern.start_cap, @pattern.end_cap][number(piece)]?.outlines
    :corner => @pattern.corners[number(piece)].outlines
    :connector | :plain => none
  }
}

// Lists each item with the one after it.
fn neighbors(count: Int, is_closed: Bool) -> List<(Int, Int)> {
  List.filled_by(if is_closed { count } else { max(count - 1, 0) }, i => (i, (i + 1) % count))
}

test "the pieces cover the path once, and their outlines meet" (seed: Int) {
  scene = random_scene(seed)
  Border { pieces, stretches, .. } = decorate(scene.path, scene.pattern, scene.options)
  length = stretches.sum(stretch => stretch.length)
  expect pieces.all(piece => piece.from <= piece.to)
  expect pieces.sum(piece => piece.to - piece.from).is_near(length, 1e-4)

  for (i, j) in neighbors(pieces.size, scene.path.is_closed) {
    (a, b) = (pieces[i], pieces[j])
    passed = if a.stretch != b.stretch or j == 0 { stretches[a.stretch].length } else { 0.0 }
    expect (a.to - passed).is_near(b.from, 1e-4)

    // Two rigid pieces can't be drawn to each other.
    if a.placement is not none and b.placement is not none { continue }
    ends = [b.outlines[0].start, b.outlines[0].end()]
    expect ends.any(p => is_near(p, a.outlines[0].start) or is_near(p, a.outlines[0].end()))
  }
}

test "a rigid piece keeps every distance within it" (seed: Int) {
  scene = random_scene(seed)
  for piece in decorate(scene.path, scene.pattern, scene.options).pieces {
    artwork = scene.rigid_artwork_of(piece) else continue
    drawn = artwork.flat_map(outline => outline.points())
    placed = piece.outlines.flat_map(outline => outline.points())
    expect placed.size == drawn.size
    for i in 0..drawn.size {
      for j in 0..i {
        expect (placed[i] - placed[j]).length().is_near((drawn[i] - drawn[j]).length(), 1e-9)
      }
    }
  }
}

test "nothing is stretched or squeezed beyond its limits" (seed: Int) { expect_within_limits(seed) }

// These broke the limits across a ring's join, beside a corner piece, at hairpins and on a mirror.
test "nor in the scenes where it once was" {
  expect_within_limits(each(11, 23, 70, 5417, 15656, 9432))
}

fn expect_within_limits(seed: Int) {
  scene = random_scene(seed)
  for piece in decorate(scene.path, scene.pattern, scene.options).pieces {
    Elastic { tile, min_scale, max_scale } = scene.elastic_of(piece) else continue
    expect min_scale - 1e-4 <= (piece.to - piece.from) / tile.width <= max_scale + 1e-4

    points = piece.outlines[1].points()
    drawn = neighbors(points.size, false).sum(((i, j)) => (points[j] - points[i]).length())
    slack = 1e-3
    expect min_scale * tile.width - slack <= drawn <= max_scale * tile.width + slack
  }
}

test "whole motifs follow in order, and a stretch without any is reported" (seed: Int) {
  scene = random_scene(seed)
  border = decorate(scene.path, scene.pattern)

  // A plain stretch is listed as none.
  var motifs = List<Int?>()
  for i, stretch in border.stretches {
    own = border.pieces.filter(piece => piece.stretch == i and piece.role == :motif)
    expect own.size == stretch.motif_count
    expect own.all(piece => 0.0 <= piece.from and piece.to <= stretch.length)
    for piece in own { motifs.push(number(piece)) }
    if own.is_empty() { motifs.push(none) }

    reports = border.reports.count(report => {
      report.stretch == i and report.problem is :wrong_length | :too_curved | :breaks_sequence
    })

    expect reports == if own.is_empty() { 1 } else { 0 }
  }

  for (i, j) in neighbors(motifs.size, scene.path.is_closed) {
    if motifs[i] is some(a) and motifs[j] is some(b) {
      expect b == (a + 1) % scene.pattern.steps.size
    }
  }
}

test "a symmetric stretch is the same from either end" (seed: Int) {
  scene = random_scene(seed)
  border = decorate(scene.path, scene.pattern, Options { is_symmetric: true })
  row = border.pieces.filter(piece => piece.role is :motif | :connector)
  for piece in row {
    // A piece across a ring's join is its own twin.
    mirror = if piece.from < 0.0 { 0.0 } else { border.stretches[piece.stretch].length }
    expect row.any(twin => {
      (twin.stretch, twin.role, twin.name) == (piece.stretch, piece.role, piece.name)
        and (twin.from + piece.to).is_near(mirror, 1e-9)
        and (twin.to + piece.from).is_near(mirror, 1e-9)
    })
  }
}

test "odd options still give a border whose points are all near the path" (seed: Int) {
  scene = random_scene(seed)
  var rng = random.stream(seed, 1)
  corner_angle = [0.001, 5.0, 100.0, 180.0][rng.below(4)]
  tolerance = [0.005, 0.3, 1.0][rng.below(3)]
  border = decorate(scene.path, scene.pattern, Options { ..scene.options, corner_angle, tolerance })

  // The path stays within 180 of each axis, and no artwork reaches more than 41 from it.
  for outline in border.pieces.flat_map(piece => piece.outlines) {
    expect outline.points().all(p => p.x.abs() <= 221.0 and p.y.abs() <= 221.0)
  }
}
