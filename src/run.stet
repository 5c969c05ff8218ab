// A run is a stretch that's ready for its row: a leg whose ends have been finished.
import ./border { Problem, Report }
import ./joint { End, Ends }
import ./leg { Leg }
import ./plane { Point }
import ./trail { Trail }

// `count` is the number of motifs that a mark asks it to hold.
pub data Run { leg: Leg, start: End, end: End, left_out: List<LeftOut> = [], count: Int? = none }

// Where a medallion landed, and how far along its run that is. In an opening, it's beyond an end.
pub data LeftOut { along: F64, at: Point }

// Lists the run's reports in order along the path, given why it's plain, if it is.
pub fn Run.reports(self, stretch: Size, why_plain: Problem?) -> List<Report> {
  length = @leg.track.length()
  var found = List<(F64, Report)>()
  for (along, wrong) in [(0.0, @start.problem), (length / 2.0, why_plain), (length, @end.problem)] {
    problem = wrong else continue
    found.push((along, Report { stretch, at: @leg.track.point(along), problem }))
  }

  for medallion in @left_out {
    found.push(
      (medallion.along, Report { stretch, at: medallion.at, problem: :no_room_for_medallion })
    )
  }

  found.sorted_by(((along, _)) => along).map(((_, report)) => report)
}

pub fn runs_of(take legs: List<Leg>, ends: [Ends]) -> List<Run> {
  var runs = List<Run>()
  runs.reserve(legs.size)
  for i, leg in take legs {
    runs.push(Run { leg, start: ends[i].start, end: ends[i].end })
  }

  runs
}

// Puts first the run that begins at or next after the trail's start.
pub fn begin_at_start(edit runs: List<Run>, trail: Trail, tolerance: F64) {
  first = runs.find_min_by(run => trail.wrapped(run.leg.from + tolerance / 2.0))
    else panic("there's a run")
  if first == 0 { return }

  runs[..first].reverse()
  runs[first..].reverse()
  runs.reverse()
}
