// Finds where a ring's row can start, since that decides where its rigid motifs meet the bends.
import ./course { Course }
import ./fit { total }
import ./row { Space }
import ./settle { Miss }
import ./strand { Curve }
import ./track { Track }

// A ring that just misses from every start would otherwise be tried from thousands.
const max_starts = 256.0

// Returns the ring as measured from the first point at which a row fits, if there is one.
pub fn restarted(space: Space) -> Track? {
  curve = try space.curve
  Course { track, options, .. } = curve.course

  // Any row that fits has its first motif somewhere within a lap of the start.
  lap = min(F64(total(space.cycle).most) * options.tick(), track.length())
  var start = 0.0, last: (F64, Miss)? = none
  while start < lap {
    miss = miss_from(space, curve, start) else return track.starting_at(start)
    if last is some((tried, missed)) and missed.is_short() != miss.is_short() {
      if start_between(space, curve, tried, start, missed.is_short()) is some(found) {
        return track.starting_at(found)
      }
    }

    // One end of the row has to move on by this much, and takes the other with it.
    last = (start, miss)
    start += max(miss.spare.abs(), lap / max_starts)
  }

  none
}

// A row that falls short from one start and overruns from another fits somewhere between, unless
// those were misses by different counts.
fn start_between(space: Space, curve: Curve, from: F64, to: F64, is_short_first: Bool) -> F64? {
  var (low, high) = (from, to)
  while high - low > curve.course.options.tick() {
    middle = (low + high) / 2.0
    miss = miss_from(space, curve, middle) else return middle
    if miss.is_short() == is_short_first { low = middle } else { high = middle }
  }

  none
}

// Returns none if a row fits from this start.
fn miss_from(space: Space, curve: Curve, start: F64) -> Miss? {
  track = curve.course.track.starting_at(start)
  moved = Curve { ..curve.overlapping(), course: Course { ..curve.course, track } }
  row = space.one_lap()
  _ = moved.count_laps(space.cycle, row, space.laps_for(row)) catch miss { return miss }
  none
}
