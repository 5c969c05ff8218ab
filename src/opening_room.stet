// Keeps room at the corners that are beside an opening, or in one.
//
// The room that a corner needs may reach beyond an opening, or the corner may have vanished in a
// narrow one. The runs on its two sides then still have to keep clear of each other.
import ./arm { Fork }
import ./clearance { clearance, inside_of }
import ./joint { End }
import ./leg { Leg, legs_of }
import ./options { Options }
import ./pattern { Depth }
import ./run { Run }
import ./trail { Trail }
import ./turn { turn_of }

// How near to a corner a run comes, and how far from it the run reaches.
type Extent { run: Size, near: F64, far: F64 }

// Makes the runs' ends keep back further, where a corner beyond an opening calls for it.
pub fn keep_apart(edit runs: List<Run>, trail: Trail, border_depth: Depth, options: Options) {
  uncut = uncut_legs(runs, trail, border_depth, options)
  starts = uncut.map(side => side.from)
  var leaving = List.filled(starts.size, List<Extent>()), arriving = copy leaving
  for i, run in runs {
    half = run.leg.track.length() / 2.0
    (side, middle) = trail.locate(starts, run.leg.from + half)
    rest = uncut[side].track.length() - middle
    leaving[side].push(Extent { run: i, near: middle - half, far: middle + half })
    arriving[(side + 1) % starts.size].push(Extent { run: i, near: rest - half, far: rest + half })
  }

  for at, side in uncut {
    if side.start is not :corner { continue }
    fork = Fork(uncut, at, border_depth, options.tolerance)
    turn = turn_of(fork)
    (room, depth) = (clearance(fork, turn), inside_of(fork, turn).abs())
    kept_before = room_facing(leaving[at], room, depth, trail.tick)
    kept_after = room_facing(arriving[at], room, depth, trail.tick)
    before = arriving[at].filter(extent => extent.near + trail.tick < kept_before)
    after = leaving[at].filter(extent => extent.near + trail.tick < kept_after)

    // As at any spike, the longer side has nothing to overlap once it's past the shorter one.
    limit = min(furthest(before), furthest(after)) + depth
    for extent in before {
      keep_clear(edit runs[extent.run].end, min(kept_before, limit) - extent.near)
    }

    for extent in after {
      keep_clear(edit runs[extent.run].start, min(kept_after, limit) - extent.near)
    }
  }
}

// Returns the legs that there would be with no openings. A sharp corner still bends the path if it
// has vanished in one, but a corner that was only marked leaves no trace.
fn uncut_legs(runs: [Run], trail: Trail, depth: Depth, options: Options) -> List<Leg> {
  kept = runs.filter_map(run => if run.leg.start is :corner { run.leg.from } else { none })
  legs_of(trail, trail.corners_with(kept, options.tolerance), [], depth.greatest(), options)
}

// Returns how far one side has to keep back from a corner, given the runs on its other side. `room`
// is how far both would, if they both reached it.
fn room_facing(others: [Extent], room: F64, depth: F64, tick: F64) -> F64 {
  near = others.map(extent => extent.near).min() else return 0
  if near + tick < room { return room }
  if near + tick >= depth { return 0 }

  // At a turn of under 90 degrees, a side's inner edge begins further back along the other than
  // `room`. It's clear after (depth * sin(turn) - near) / cos(turn), and room / depth is
  // tan(turn / 2).
  squared = (room / depth).powi(2)
  min((2.0 * room - near * (1.0 + squared)) / (1.0 - squared), room)
}

fn furthest(extents: [Extent]) -> F64 {
  extents.map(extent => extent.far).max() else F64.infinity()
}

fn keep_clear(edit end: End, clear: F64) { end.clear = max(end.clear, clear) }
