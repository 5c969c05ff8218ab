import random { Rng }
import ./draft { drafts_of }
import ./helpers { between }
import ./mark { Mark }
import ./options { Options }
import ./outline { Outline }
import ./pattern { Elastic, Pattern, Step, Tile }
import ./plan { runs_along }

// Widths repeat, so that rows tie, and some motifs have no connector, so that they may overlap.
fn random_pattern(edit rng: Rng) -> Pattern {
  give = between(edit rng, 0.05, 0.6)
  thread = Elastic { tile: Tile.line(4), min_scale: 1.0 - give, max_scale: 1.0 + give }
  steps = List.filled_by(rng.between(1, 6), _ => Step {
    motif: :rigid(Tile.line(5.0 * F64(rng.between(1, 3)))),
    connector: if rng.chance(0.8) { thread } else { none },
  })

  Pattern { steps }
}

test "leaving rows untried on a curve changes nothing that's chosen" (seed: Int, is_closed: Bool) {
  var rng = random.new(seed)
  (pattern, radius) = (random_pattern(edit rng), between(edit rng, 15, 80))
  arc = Outline.at(radius, 0).arc_about(0, 0, if rng.chance(0.5) { 360.0 } else { 200.0 })
  marks = List.filled_by(rng.between(1, 4), _ => {
    Mark.corner(between(edit rng, -99, 99), between(edit rng, -99, 99))
  })

  runs = runs_along(Outline { ..arc, is_closed }, pattern, Options {}, marks)
  job = Job(pattern, Options {}, runs)
  drafts = drafts_of(runs, is_closed, job.options)
  all_rows = List.filled_by(drafts.size, i => {
    space = job.space(drafts[i])
    wanted: Wanted = if i == 0 and not is_closed { :from_first_motif } else { :all }
    Link { room: space.room, fits: space.running_fits(wanted) }
  })

  expect choose_rows(job, drafts, is_closed) == chain(all_rows, job.parts.size, is_closed)
}
