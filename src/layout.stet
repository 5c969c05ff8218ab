// Takes a path and a pattern through every stage. Each stage makes one of these from the last:
//
// - The trail is the whole path, flattened, with its sharp turns found (split.stet).
// - A leg is the part of the trail from one corner, tip or mark to the next (leg.stet).
// - Its track is that part's shape, measured from its own start (track.stet).
// - A run is a leg whose ends are finished, with their caps, corner pieces or medallions, and the
//   room that they keep (plan.stet).
// - Its course is the part of its track that's left for motifs and connectors. A draft holds a run,
//   its course, and the kind of row that it needs (draft.stet).
// - A row is the series of motifs and connectors that's chosen to fill a course (choose.stet).
// - A strip has a spot on the track for each of those, and for the fallback (arrange.stet).
// - The border's pieces are those spots, drawn so that they meet (sew.stet).
//
// So each stretch that the caller gets was in turn one leg, one run, one draft and one strip. A
// side reaches from one corner or tip to the next, and has several stretches if marks divide it.
import ./arrange { arrange }
import ./border { Border, Stretch }
import ./choose { choose_rows }
import ./draft { Draft, drafts_of }
import ./explain { why_plain }
import ./job { Job }
import ./leg { Leg }
import ./mark { Mark }
import ./options { Options }
import ./outline { Outline }
import ./pattern { Pattern }
import ./plan { runs_along }
import ./ring
import ./row { Row }
import ./run { Run }
import ./sew { Strip }
import ./validate

pub fn lay_out(path: Outline, pattern: Pattern, options: Options, marks: [Mark]) -> Border {
  validate.check_options(options)
  validate.check_path(path, options.tolerance)
  validate.check_pattern(pattern, options.tolerance)
  for mark in marks { validate.check_mark(mark, options.tolerance) }

  runs = runs_along(path, pattern, options, marks)
  best_border(Job(pattern, options, runs), runs, path.is_closed)
}

fn best_border(job: Job, runs: [Run], is_closed: Bool) -> Border {
  drafts = drafts_of(runs, is_closed, job.options)
  border = border_of(job, drafts, is_closed)

  // A ring may start anywhere, unless its start is on a mirror.
  if drafts[0].kind is not :ring or border.stretches[0].motif_count > 0 { return border }
  track = ring.restarted(job.space(drafts[0])) else return border
  restarted = [Run { ..runs[0], leg: Leg { ..runs[0].leg, track } }]
  border_of(job, drafts_of(restarted, is_closed, job.options), is_closed)
}

fn border_of(job: Job, drafts: [Draft], is_closed: Bool) -> Border {
  var border = Border { pieces: [], stretches: [], reports: [] }
  for i, row in choose_rows(job, drafts, is_closed) {
    add_stretch(job, edit border, drafts[i], row)
  }

  border
}

fn add_stretch(job: Job, edit border: Border, draft: Draft, choice: Row?) {
  Run { leg, start, end, .. } = draft.run
  (track, stretch, length) = (leg.track, border.stretches.size, leg.track.length())
  problem = if choice is none { why_plain(job, draft) } else { none }
  border.reports.append(draft.run.reports(stretch, problem))

  spots = arrange(job, draft, choice)
  motif_count = spots.count(spot => spot.role == :motif)
  strip = Strip {
    track,
    spots,
    start: start.edge,
    end: end.edge,
    rooms: (start.slant_room(), end.slant_room()),
  }

  if start.fitting is some(fitting) { border.pieces.push(fitting.piece(stretch, 0)) }
  border.pieces.append(strip.sew(stretch, job.options.tolerance))
  if end.fitting is some(fitting) { border.pieces.push(fitting.piece(stretch, length)) }
  border.stretches.push(Stretch {
    start: track.point(0),
    end: track.point(length),
    length,
    motif_count,
  })
}
