// Checks the rules in NOTES.md on random paths and patterns, using only what a caller gets back.
import ornament { Options, decorate }
import random
import ./helpers/checks {
  expect_covered_once, expect_in_order, expect_undistorted, expect_within_limits,
}
import ./helpers/readings { is_in_row }
import ./helpers/scenes { Kind, Scene, random_scene }

test "the pieces cover the path once, and their outlines meet" (kind: Kind, seed: Int) {
  expect_covered_once(random_scene(kind, seed))
}

test "a rigid piece keeps every distance within it" (kind: Kind, seed: Int) {
  expect_undistorted(random_scene(kind, seed))
}

test "nothing is stretched or squeezed beyond its limits" (kind: Kind, seed: Int) {
  expect_within_limits(random_scene(kind, seed))
}

// These broke the limits across a ring's join, beside a corner piece, at hairpins and on a mirror.
test "nor in the scenes where it once was" {
  expect_within_limits(random_scene(:wild, each(11, 23, 70, 5417, 15656, 9432)))
}

test "whole motifs follow in order, and a stretch without any is reported" (kind: Kind, seed: Int) {
  expect_in_order(random_scene(kind, seed))
}

test "a symmetric stretch is the same from either end" (kind: Kind, seed: Int) {
  expect_same_from_either_end(random_scene(kind, seed))
}

test "even if the connector on a ring's join has shrunk to nothing" {
  expect_same_from_either_end(random_scene(:odd, 7525))
}

fn expect_same_from_either_end(scene: Scene) {
  border = decorate(scene.path, scene.pattern, Options { ..scene.options, is_symmetric: true })
  row = border.pieces.filter(is_in_row)
  for piece in row {
    // A piece across a ring's join is its own twin.
    is_on_join = piece.from < 0.0 or piece.to == 0 and scene.is_ring()
    mirror = if is_on_join { 0.0 } else { border.stretches[piece.stretch].length }
    expect row.any(twin => {
      (twin.stretch, twin.role, twin.name) == (piece.stretch, piece.role, piece.name)
        and (twin.from + piece.to).is_near(mirror, 1e-9)
        and (twin.to + piece.from).is_near(mirror, 1e-9)
    })
  }
}

test "odd options still give a border whose points are all near the path" (kind: Kind, seed: Int) {
  scene = random_scene(kind, seed)
  var rng = random.stream(seed, 1)
  corner_angle = [0.001, 5.0, 100.0, 180.0][rng.below(4)]
  tolerance = [0.005, 0.3, 1.0][rng.below(3)]
  border = decorate(scene.path, scene.pattern, Options { ..scene.options, corner_angle, tolerance })

  // The path stays within 180 of each axis, and no artwork reaches more than 41 from it.
  for outline in border.pieces.flat_map(piece => piece.outlines) {
    expect outline.points().all(p => p.x.abs() <= 221.0 and p.y.abs() <= 221.0)
  }
}
