// Checks on random scenes that symmetric borders are drawn as mirror images, point for point.
import ornament { Elastic, Motif, Options, Outline, Pattern, Point, Step, Tile, decorate }
import random { Rng }
import ./helpers/geometry { between }
import ./helpers/paths { even_path, line }
import ./helpers/readings { mirrors, row_pieces }
import ./helpers/scenes { Kind, Scene, landing, random_scene, traces }

fn symmetric_scene(kind: Kind, seed: Int) -> Scene {
  var scene = random_scene(kind, seed)
  scene.options.is_symmetric = true
  scene
}

test "on any straight side, the motifs and connectors are drawn as mirror images" (seed: Int) {
  border = symmetric_scene(:wild, seed).border()
  for i, stretch in border.stretches {
    if stretch.length > (stretch.end - stretch.start).length() + 1e-9 { continue }
    row = row_pieces(border, i)
    for at, piece in row {
      expect mirrors(piece, row[row.size - 1 - at], stretch.start, stretch.end)
    }
  }
}

// A tile of any width, with a mark that's anywhere from a hair to a long way off its middle.
fn marked(edit rng: Rng, name: Str) -> Tile {
  width = 10.0.pow(between(edit rng, -1, 1))
  x = width * (0.5 + 10.0.pow(between(edit rng, -7, -0.5)))
  Tile { name, width, outlines: [line(width), Outline.at(x, 0).line_to(x, 1)] }
}

fn stretchy(edit rng: Rng, name: Str) -> Elastic {
  tile = marked(edit rng, name)
  Elastic { tile, min_scale: 1, max_scale: between(edit rng, 10, 40) / tile.width }
}

test "that goes for every piece, however slightly lopsided it is and however far it's stretched" (
  seed: Int,
) {
  var rng = random.new(seed)
  motif = if rng.chance(0.5) {
    Motif.rigid(marked(edit rng, "A"))
  } else {
    Motif.flexible(stretchy(edit rng, "A"))
  }

  step = Step { motif, connector: stretchy(edit rng, "-") }

  // A motif that's this wide leaves the line to the fallback, whose own width may be tiny.
  wide = Step { motif: :rigid(Tile.line(1e6)) }
  narrowing = 10.0.pow(between(edit rng, -6, 0))
  Tile { width, outlines, .. } = marked(edit rng, "_")
  narrowed = outlines.map(outline => outline.map(p => Point { x: p.x * narrowing, y: p.y }))
  plain = Tile { name: "_", width: width * narrowing, outlines: narrowed }

  path = line(between(edit rng, 10, 40))
  pattern = Pattern { steps: [if rng.chance(0.7) { step } else { wide }], plain }
  pieces = decorate(path, pattern, Options { is_symmetric: true }).pieces
  for at, piece in pieces {
    expect mirrors(piece, pieces[pieces.size - 1 - at], path.start, path.end())
  }
}

test "however a side bends, rigid twins are drawn as far from its ends, and face each other" (
  kind: Kind,
  seed: Int,
) {
  scene = symmetric_scene(kind, seed)
  border = scene.border()
  if scene.is_ring() { expect border.stretches[0].start == scene.path.start }

  for i, trace in traces(scene) {
    rigid = border.pieces.filter(piece => {
      piece.stretch == i and piece.role == :motif and piece.placement is not none
    })

    // A motif across a ring's join is its own twin.
    row = rigid.filter(piece => piece.from >= 0.0)
    landings = row.map(piece => landing(scene, border, trace, piece))
    for at, own in landings {
      twin = landings[row.size - 1 - at]
      expect (own.from + own.to + twin.from + twin.to).is_near(2.0 * trace.length(), 1e-3)

      // A tile that was turned round and not flipped would have its rail on the other side.
      (rail, spine) = (row[at].outlines[0].start, row[at].outlines[1].start)
      expect own.from < own.to and (own.end - own.start).cross(rail - spine) > 0.0
    }
  }
}

test "if a path is its own mirror image, so is every outline of its border" (
  kind: Kind,
  seed: Int,
) {
  var scene = symmetric_scene(kind, seed), rng = random.stream(seed, 1)
  scene.path = even_path(edit rng)
  scene.pattern.end_cap = scene.pattern.start_cap

  pieces = scene.border().pieces
  (left, right) = (Point { x: -1, y: 0 }, Point { x: 1, y: 0 })
  expect pieces.all(piece => pieces.any(twin => mirrors(piece, twin, left, right)))
}
