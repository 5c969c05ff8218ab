import random { Rng }
import ./options { Options }
import ./outline { Outline }
import ./pattern { Elastic, Pattern, Step, Tile }
import ./spacing
import ./helpers { between, tracks_of }

fn random_path(edit rng: Rng) -> Outline {
  if rng.chance(0.3) {
    return Outline.ellipse(0, 0, between(edit rng, 20, 200), between(edit rng, 20, 200))
  }

  n = List.filled_by(6, _ => between(edit rng, -400, 400))
  Outline.at(0, 0).curve_to(n[0], n[1], n[2], n[3], n[4], n[5])
}

fn random_step(edit rng: Rng) -> Step {
  connector = Elastic {
    tile: Tile.line(between(edit rng, 1, 12)),
    min_scale: between(edit rng, 0, 1),
    max_scale: between(edit rng, 1, 2),
  }

  motif = Tile.line(between(edit rng, 5, 30))
  Step { motif: :rigid(motif), connector: if rng.chance(0.8) { connector } else { none } }
}

test "the search for a curve's count does as well as trying every count" (
  seed: Int,
  is_symmetric: Bool,
) {
  var rng = random.new(seed)
  track = tracks_of(random_path(edit rng), 25, 0.01, 0)[0]
  parts = Pattern { steps: List.filled_by(1 + rng.below(2), _ => random_step(edit rng)) }.parts()
  course = Course { track, from: 0, to: track.length(), options: Options { is_symmetric } }
  space = spacing.space(parts, course)
  curve = space.curve else return
  row = if track.is_ring and not is_symmetric {
    space.one_lap()
  } else {
    Row { period: parts.size, first: 0, size: 3, halves_last: is_symmetric }
  }

  var misfits = List<i128>(), longer = copy row
  while total(longer.spans(space.cycle)).least <= space.room {
    {
      misfits.push(curve.fitted(space.cycle, longer).spare(course).abs())
    } catch _ {}

    longer = longer.with_laps(1)
  }

  (_, misfit) = curve.count_laps(space.cycle, row) catch _ {
    expect misfits.is_empty()
    return
  }

  expect misfits.min() == misfit
}
