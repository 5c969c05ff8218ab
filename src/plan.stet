// Decides where the stretches are, and how their ends are finished, before any row is fitted.
import ./count { Count, assign_counts }
import ./joint { Joinery }
import ./landing { land }
import ./leg { Opening, legs_of }
import ./mark { Mark }
import ./medallion { Medallion, Setter }
import ./options { Options }
import ./outline { Outline }
import ./pattern { Pattern }
import ./run { Run, begin_at_start, keep_apart, runs_of }
import ./split { split }
import ./validate { InvalidInput }

// Corners and openings are settled first, and medallions then take what room is left. Counts go to
// the runs that result.
pub fn runs_along(path: Outline, pattern: Pattern, options: Options, marks: [Mark]) -> List<Run> {
  (tolerance, is_closed) = (options.tolerance, path.is_closed)
  var trail = split(path, options.corner_angle, tolerance) else fail InvalidInput.empty_path
  validate.check_length(trail.length(), tolerance)

  sharp_corners = trail.corners
  landings = land(marks.map(mark => mark.at), path, trail, options)
  var openings = List<Opening>(), medallions = List<Medallion>(), counts = List<Count>()
  for i, mark in marks {
    match mark.kind {
      :corner => trail.add_corner(landings[i], tolerance)
      :medallion(tile) => medallions.push(Medallion { center: landings[i], tile })
      :opening(length, cap) => openings.push(Opening { center: landings[i], length, cap })
      :count(motifs) => counts.push(Count { along: landings[i], motifs })
    }
  }

  depth = pattern.depth(tolerance)
  legs = legs_of(trail, openings, depth.greatest(), options)
  if legs.is_empty() { fail InvalidInput.no_path_left }

  ends = Joinery { legs, is_closed, pattern, depth, options }.ends()
  var runs = runs_of(legs, ends)
  if not openings.is_empty() {
    // A corner that was only marked leaves no trace if it has vanished.
    trail.corners = sharp_corners
    for run in runs {
      if run.leg.start is :corner { trail.add_corner(run.leg.from, tolerance) }
    }

    uncut = legs_of(trail, [], depth.greatest(), options)
    keep_apart(edit runs, Joinery { legs: uncut, is_closed, pattern, depth, options }, trail)
  }

  setter = Setter { trail, depth: depth.greatest(), options }
  left_out = setter.divide_runs(medallions, edit runs)
  begin_at_start(edit runs, trail, tolerance)
  setter.assign_left_out(edit runs, left_out)
  assign_counts(edit runs, counts, trail, options)
  runs
}
