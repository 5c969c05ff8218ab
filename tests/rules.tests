// Checks the rules in NOTES.md on random paths and patterns, using only what a caller gets back.
import ornament { Border, Elastic, Options, decorate }
import random
import ./helpers/geometry { is_near }
import ./helpers/scenes { Kind, Scene, neighbors, number, random_scene }

test "the pieces cover the path once, and their outlines meet" (kind: Kind, seed: Int) {
  expect_covered_once(random_scene(kind, seed))
}

pub fn expect_covered_once(scene: Scene) {
  has_openings = scene.marks.any(mark => mark.kind is :opening(_, _))
  Border { pieces, stretches, .. } = scene.border()
  length = stretches.sum(stretch => stretch.length)
  expect pieces.all(piece => piece.from <= piece.to)
  expect pieces.sum(piece => piece.to - piece.from).is_near(length, 1e-4)

  for (i, j) in neighbors(pieces.size, scene.path.is_closed) {
    (a, b) = (pieces[i], pieces[j])
    passed = if a.stretch != b.stretch or j == 0 { stretches[a.stretch].length } else { 0.0 }
    expect (a.to - passed).is_near(b.from, 1e-4)

    // Where two stretches have no piece in common, an opening may part them.
    if has_openings and passed > 0.0 and b.role is not :corner | :medallion { continue }

    // Two rigid pieces can't be drawn to each other.
    if a.placement is not none and b.placement is not none { continue }
    ends = [b.outlines[0].start, b.outlines[0].end()]
    expect ends.any(p => is_near(p, a.outlines[0].start) or is_near(p, a.outlines[0].end()))
  }
}

test "a rigid piece keeps every distance within it" (kind: Kind, seed: Int) {
  expect_undistorted(random_scene(kind, seed))
}

pub fn expect_undistorted(scene: Scene) {
  for piece in scene.border().pieces {
    artwork = scene.rigid_artwork_of(piece) else continue
    drawn = artwork.flat_map(outline => outline.points())
    placed = piece.outlines.flat_map(outline => outline.points())
    expect placed.size == drawn.size
    expect piece.placement is some(placement) and placed == drawn.map(p => placement.apply(p))
    for i in 0..drawn.size {
      for j in 0..i {
        expect (placed[i] - placed[j]).length().is_near((drawn[i] - drawn[j]).length(), 1e-9)
      }
    }
  }
}

test "nothing is stretched or squeezed beyond its limits" (kind: Kind, seed: Int) {
  expect_within_limits(random_scene(kind, seed))
}

// These broke the limits across a ring's join, beside a corner piece, at hairpins and on a mirror.
test "nor in the scenes where it once was" {
  expect_within_limits(random_scene(:wild, each(11, 23, 70, 5417, 15656, 9432)))
}

pub fn expect_within_limits(scene: Scene) {
  for piece in scene.border().pieces {
    Elastic { tile, min_scale, max_scale } = scene.elastic_of(piece) else continue
    expect min_scale - 1e-4 <= (piece.to - piece.from) / tile.width <= max_scale + 1e-4

    points = piece.outlines[1].points()
    drawn = neighbors(points.size, false).sum(((i, j)) => (points[j] - points[i]).length())
    slack = 1e-3
    expect min_scale * tile.width - slack <= drawn <= max_scale * tile.width + slack
  }
}

test "whole motifs follow in order, and a stretch without any is reported" (kind: Kind, seed: Int) {
  expect_in_order(random_scene(kind, seed))
}

pub fn expect_in_order(scene: Scene) {
  border = decorate(
    scene.path,
    scene.pattern,
    Options { ..scene.options, is_symmetric: false },
    scene.marks,
  )

  // A plain stretch is listed as none.
  var motifs = List<Int?>()
  for i, stretch in border.stretches {
    own = border.pieces.filter(piece => piece.stretch == i and piece.role == :motif)
    expect own.size == stretch.motif_count
    expect own.all(piece => 0.0 <= piece.from and piece.to <= stretch.length)
    for piece in own { motifs.push(number(piece)) }
    if own.is_empty() { motifs.push(none) }

    reports = border.reports.count(report => {
      report.stretch == i
        and (report.problem is :wrong_length | :too_curved | :breaks_sequence
          or report.problem is :wrong_count and scene.marks.any(mark => mark.kind is :count(_)))
    })

    expect reports == if own.is_empty() { 1 } else { 0 }
  }

  for (i, j) in neighbors(motifs.size, scene.path.is_closed) {
    if motifs[i] is some(a) and motifs[j] is some(b) {
      expect b == (a + 1) % scene.pattern.steps.size
    }
  }
}

test "a symmetric stretch is the same from either end" (kind: Kind, seed: Int) {
  expect_same_from_either_end(random_scene(kind, seed))
}

test "even if the connector on a ring's join has shrunk to nothing" {
  expect_same_from_either_end(random_scene(:odd, 7525))
}

fn expect_same_from_either_end(scene: Scene) {
  border = decorate(scene.path, scene.pattern, Options { ..scene.options, is_symmetric: true })
  row = border.pieces.filter(piece => piece.role is :motif | :connector)
  for piece in row {
    // A piece across a ring's join is its own twin.
    is_on_join = piece.from < 0.0 or piece.to == 0 and scene.is_ring()
    mirror = if is_on_join { 0.0 } else { border.stretches[piece.stretch].length }
    expect row.any(twin => {
      (twin.stretch, twin.role, twin.name) == (piece.stretch, piece.role, piece.name)
        and (twin.from + piece.to).is_near(mirror, 1e-9)
        and (twin.to + piece.from).is_near(mirror, 1e-9)
    })
  }
}

test "odd options still give a border whose points are all near the path" (kind: Kind, seed: Int) {
  scene = random_scene(kind, seed)
  var rng = random.stream(seed, 1)
  corner_angle = [0.001, 5.0, 100.0, 180.0][rng.below(4)]
  tolerance = [0.005, 0.3, 1.0][rng.below(3)]
  border = decorate(scene.path, scene.pattern, Options { ..scene.options, corner_angle, tolerance })

  // The path stays within 180 of each axis, and no artwork reaches more than 41 from it.
  for outline in border.pieces.flat_map(piece => piece.outlines) {
    expect outline.points().all(p => p.x.abs() <= 221.0 and p.y.abs() <= 221.0)
  }
}
