// Checks on random scenes that each piece is drawn from where the one before it ends.
import ornament { Border, Options, Outline, Pattern, Step, Tile }
import ./helpers/geometry { is_near }
import ./helpers/paths { line }
import ./helpers/scenes { Kind, Scene, landing, neighbors, random_scene, traces }

// A rigid motif's ends are only placed to a few ticks.
const slack = 2e-4

test "neighbors are never drawn apart, and never overlap by more than the tolerance" (
  kind: Kind,
  seed: Int,
) {
  expect_neighbors_to_meet(random_scene(kind, seed))
}

test "nor where motifs just meet on the true curve, and need that tolerance" {
  bead = Tile { name: "0", width: 24, outlines: [line(24), line(24)] }
  pattern = Pattern { steps: [Step { motif: :rigid(bead) }] }
  options = Options { is_symmetric: each(false, true) }
  scene = Scene { path: Outline.circle(0, 0, 24), pattern, options }
  expect scene.border().reports.is_empty()
  expect_neighbors_to_meet(scene)
}

fn expect_neighbors_to_meet(scene: Scene) {
  (border, paths) = (scene.border(), traces(scene))
  Border { pieces, stretches, .. } = border
  landings = pieces.map(piece => landing(scene, border, paths[piece.stretch], piece))
  for (i, j) in neighbors(pieces.size, scene.path.is_closed) {
    (a, b) = (landings[i], landings[j])

    // A corner piece's arm gets no ramp if it ends within the tolerance of the path.
    has_corner = pieces[i].role == :corner or pieces[j].role == :corner
    margin = if has_corner { slack + scene.options.tolerance } else { slack }
    expect is_near(a.end, b.start, margin + scene.options.tolerance)
    if is_near(a.end, b.start, margin) { continue }

    // Even that much is only for what a curve adds to a motif, half of which is at each end.
    is_next_stretch = pieces[i].stretch != pieces[j].stretch or j == 0
    passed = if is_next_stretch { stretches[pieces[i].stretch].length } else { 0.0 }
    expect 0.0 < a.to - passed - b.from <= (a.added + b.added) / 2.0 + slack
    expect is_next_stretch or pieces[i].placement is not none and pieces[j].placement is not none
  }
}

test "an open border reaches both tips of its path" (kind: Kind, seed: Int) {
  var scene = random_scene(kind, seed)
  scene.path.is_closed = false
  (border, paths) = (scene.border(), traces(scene))
  (first, last) = (border.pieces[0], border.pieces[border.pieces.size - 1])
  (a, z) =
    (landing(scene, border, paths[0], first), landing(scene, border, paths[last.stretch], last))

  // Points that are closer than the tolerance count as one.
  tip = border.stretches[last.stretch].end
  expect is_near(tip, scene.path.end(), scene.options.tolerance)

  margin = slack + scene.options.tolerance / 2.0
  expect is_near(a.start, scene.path.start, margin) and is_near(z.end, tip, margin)

  beyond = z.to - border.stretches[last.stretch].length
  expect is_near(a.start, scene.path.start, slack) or 0.0 < -a.from <= a.added / 2.0 + slack
  expect is_near(z.end, tip, slack) or 0.0 < beyond <= z.added / 2.0 + slack
}
