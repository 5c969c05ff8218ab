// Finds where a ring's row can start, since that decides where its rigid motifs meet the bends.
import ./course { Course }
import ./fit { total }
import ./row { Space }
import ./strand { Curve }
import ./track { Track }

// A ring that just misses from every start would otherwise be tried from thousands.
const max_starts = 256.0

// Returns the ring as measured from the first point at which a row fits, if there is one.
pub fn restarted(space: Space) -> Track? {
  Curve { course, parts, .. } = try space.curve

  // Any row that fits has its first motif somewhere within a lap of the start.
  lap = min(F64(total(space.cycle).most) * course.options.tick(), course.track.length())
  var start = 0.0
  while start < lap {
    track = course.track.starting_at(start)
    curve = Curve { course: Course { ..course, track }, parts, may_overlap: true }
    _ = curve.count_laps(space.cycle, space.one_lap()) catch miss {
      // One end of the row has to move on by this much, and takes the other with it.
      start += max(miss.spare.abs(), lap / max_starts)
      continue
    }

    return track
  }

  none
}
