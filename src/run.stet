// A run is a stretch that's ready for its row: a leg whose ends have been finished.
import ./arm { Fork }
import ./border { Problem, Report }
import ./clearance { clearance, inside_of }
import ./joint { End, Ends, Joinery }
import ./leg { Leg }
import ./plane { Point }
import ./trail { Trail }
import ./turn { turn_of }

// `count` is the number of motifs that a mark asks it to hold.
pub data Run { leg: Leg, start: End, end: End, left_out: List<LeftOut> = [], count: Int? = none }

// Where a medallion landed, and how far along its run that is. In an opening, it's beyond an end.
pub data LeftOut { along: F64, at: Point }

// Lists the run's reports in order along the path, given why it's plain, if it is.
pub fn Run.reports(self, stretch: Size, why_plain: Problem?) -> List<Report> {
  length = @leg.track.length()
  var found = List<(F64, Report)>()
  for (along, wrong) in [(0.0, @start.problem), (length / 2.0, why_plain), (length, @end.problem)] {
    problem = wrong else continue
    found.push((along, Report { stretch, at: @leg.track.point(along), problem }))
  }

  for medallion in @left_out {
    found.push(
      (medallion.along, Report { stretch, at: medallion.at, problem: :no_room_for_medallion })
    )
  }

  found.sorted_by(((along, _)) => along).map(((_, report)) => report)
}

pub fn runs_of(take legs: List<Leg>, ends: [Ends]) -> List<Run> {
  var runs = List<Run>()
  runs.reserve(legs.size)
  for i, leg in take legs {
    runs.push(Run { leg, start: ends[i].start, end: ends[i].end })
  }

  runs
}

// How near to a corner a run comes, and how far from it the run reaches.
type Extent { run: Size, near: F64, far: F64 }

// The room that a corner needs may reach beyond an opening, or the corner may have vanished in a
// narrow one. The runs on its two sides then still have to keep clear of each other. `whole` is the
// path without any openings.
pub fn keep_apart(edit runs: List<Run>, whole: Joinery, trail: Trail) {
  starts = whole.legs.map(side => side.from)
  var leaving = List.filled(starts.size, List<Extent>()), arriving = copy leaving
  for i, run in runs {
    half = run.leg.track.length() / 2.0
    (side, middle) = trail.locate(starts, run.leg.from + half)
    rest = whole.legs[side].track.length() - middle
    leaving[side].push(Extent { run: i, near: middle - half, far: middle + half })
    arriving[(side + 1) % starts.size].push(Extent { run: i, near: rest - half, far: rest + half })
  }

  for at, side in whole.legs {
    if side.start is not :corner { continue }
    fork = Fork(whole.legs, at, whole.depth, whole.options.tolerance)
    turn = turn_of(fork)
    (room, depth) = (clearance(fork, turn), inside_of(fork, turn).abs())
    kept_before = room_facing(leaving[at], room, depth, trail.tick)
    kept_after = room_facing(arriving[at], room, depth, trail.tick)
    before = arriving[at].filter(extent => extent.near + trail.tick < kept_before)
    after = leaving[at].filter(extent => extent.near + trail.tick < kept_after)

    // As at any spike, the longer side has nothing to overlap once it's past the shorter one.
    limit = min(furthest(before), furthest(after)) + depth
    for extent in before {
      keep_clear(edit runs[extent.run].end, min(kept_before, limit) - extent.near)
    }

    for extent in after {
      keep_clear(edit runs[extent.run].start, min(kept_after, limit) - extent.near)
    }
  }
}

// Returns how far one side has to keep back from a corner, given the runs on its other side. `room`
// is how far both would, if they both reached it.
fn room_facing(others: [Extent], room: F64, depth: F64, tick: F64) -> F64 {
  near = others.map(extent => extent.near).min() else return 0
  if near + tick < room { return room }
  if near + tick >= depth { return 0 }

  // At a turn of under 90 degrees, a side's inner edge begins further back along the other than
  // `room`. It's clear after (depth * sin(turn) - near) / cos(turn), and room / depth is
  // tan(turn / 2).
  squared = (room / depth).powi(2)
  min((2.0 * room - near * (1.0 + squared)) / (1.0 - squared), room)
}

fn furthest(extents: [Extent]) -> F64 {
  extents.map(extent => extent.far).max() else F64.infinity()
}

fn keep_clear(edit end: End, clear: F64) { end.clear = max(end.clear, clear) }

// Puts first the run that begins at or next after the trail's start.
pub fn begin_at_start(edit runs: List<Run>, trail: Trail, tolerance: F64) {
  first = runs.find_min_by(run => trail.wrapped(run.leg.from + tolerance / 2.0))
    else panic("there's a run")
  if first == 0 { return }

  runs[..first].reverse()
  runs[first..].reverse()
  runs.reverse()
}
