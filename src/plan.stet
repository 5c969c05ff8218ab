// Decides where the stretches are, and how their ends are finished, before any row is fitted.
import ./count { Count, assign_counts }
import ./joint { Joinery }
import ./landing { land }
import ./leg { Opening, legs_of }
import ./mark { Mark }
import ./medallion { Medallion, Setter }
import ./opening_room { keep_apart }
import ./options { Options }
import ./outline { Outline }
import ./pattern { Pattern }
import ./run { Run, begin_at_start, runs_of }
import ./split { split }
import ./trail { Trail }
import ./validate { InvalidInput }

// The marks of each kind in the order that they were listed, by distance along the trail.
type Landed {
  corners: List<F64> = [],
  openings: List<Opening> = [],
  medallions: List<Medallion> = [],
  counts: List<Count> = [],
}

// Corners and openings are settled first, and medallions then take what room is left. Counts go to
// the runs that result.
pub fn runs_along(path: Outline, pattern: Pattern, options: Options, marks: [Mark]) -> List<Run> {
  (tolerance, is_closed) = (options.tolerance, path.is_closed)
  trail = split(path, options.corner_angle, tolerance) else fail InvalidInput.empty_path
  validate.check_length(trail.length(), tolerance)

  (landed, depth) = (land_marks(marks, path, trail, options), pattern.depth(tolerance))
  corners = trail.corners_with(landed.corners, tolerance)
  legs = legs_of(trail, corners, landed.openings, depth.greatest(), options)
  if legs.is_empty() { fail InvalidInput.no_path_left }

  ends = Joinery { legs, is_closed, pattern, depth, options }.ends()
  var runs = runs_of(legs, ends)
  if not landed.openings.is_empty() { keep_apart(edit runs, trail, depth, options) }

  setter = Setter { trail, depth: depth.greatest(), options }
  left_out = setter.divide_runs(landed.medallions, edit runs)
  begin_at_start(edit runs, trail, tolerance)
  setter.assign_left_out(edit runs, left_out)
  assign_counts(edit runs, landed.counts, trail, options)
  runs
}

fn land_marks(marks: [Mark], path: Outline, trail: Trail, options: Options) -> Landed {
  var landed = Landed {}
  for i, along in land(marks.map(mark => mark.at), path, trail, options) {
    match marks[i].kind {
      :corner => landed.corners.push(along)
      :opening(length, cap) => landed.openings.push(Opening { center: along, length, cap })
      :medallion(tile) => landed.medallions.push(Medallion { center: along, tile })
      :count(motifs) => landed.counts.push(Count { along, motifs })
    }
  }

  landed
}
