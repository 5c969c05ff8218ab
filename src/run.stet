// A run is a stretch that's ready for its row: a leg whose ends have been finished.
import ./joint { End, Ends }
import ./leg { Leg }
import ./trail { Trail }

pub data Run { leg: Leg, start: End, end: End }

pub fn runs_of(take legs: List<Leg>, ends: [Ends]) -> List<Run> {
  var runs = List<Run>()
  for i, leg in take legs {
    runs.push(Run { leg, start: ends[i].start, end: ends[i].end })
  }

  runs
}

// Puts first the run that begins at or next after the trail's start.
pub fn from_start(take runs: List<Run>, trail: Trail, tolerance: F64) -> List<Run> {
  first = runs.find_min_by(run => trail.wrapped(run.leg.from + tolerance / 2.0))
    else panic("there's a run")
  var earlier = runs
  var later = earlier.split_off(first)
  later.append(earlier)
  later
}
