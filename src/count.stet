// Gives each count to the run on which it landed.
import ./options { Options }
import ./run { Run }
import ./trail { Trail }

pub data Count { along: F64, motifs: Int }

// A run keeps the first count that's listed for it.
pub fn assign_counts(edit runs: List<Run>, counts: [Count], trail: Trail, options: Options) {
  starts = runs.map(run => run.leg.from)
  for count in counts {
    at = run_at(count.along, runs, starts, trail, options) else continue
    if runs[at].count is none { runs[at].count = count.motifs }
  }
}

// Returns none inside an opening.
fn run_at(place: F64, runs: [Run], starts: [F64], trail: Trail, options: Options) -> Size? {
  reach = options.tolerance + options.tick()
  (at, along) = trail.locate(starts, place)
  outside = max(-along, along - runs[at].leg.track.length())

  // Where two runs meet, it's the one that leaves. An opening may be so narrow that both its edges
  // are in reach, and then it's the nearer.
  if at + 1 < runs.size or trail.is_closed {
    next = (at + 1) % runs.size
    short = trail.wrapped(starts[next] - place + reach) - reach
    is_parted = runs[at].leg.end is :opening(_)
    if short <= reach and (not is_parted or short <= outside) { return next }
  }

  if outside <= reach { at } else { none }
}
