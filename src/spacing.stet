// Says how much of a stretch each part of a pattern may take.
import ./course { Course, max_overhang, widen }
import ./fit { Span, Ticks, no_span }
import ./pattern { Part }
import ./row { Space }
import ./strand { Curve }

pub fn space(parts: [Part?], course: Course) -> Space {
  overhangs = parts.map(part => worst_overhang(part?.rigid_width() else 0.0, course))
  curve = if overhangs.any(overhang => overhang > 0.0) { Curve { course, parts } } else { none }
  Space {
    cycle: cycle(parts, overhangs, course),
    room: course.room(),
    curve,
    quota: course.quota(),
  }
}

// Returns the space that there would be if the course didn't bend.
pub fn straightened(parts: [Part?], course: Course) -> Space {
  Space {
    cycle: cycle(parts, parts.map(_ => 0.0), course),
    room: course.room(),
    quota: course.quota(),
  }
}

// Returns the most that a rigid motif can hang over at one end, anywhere on the course.
fn worst_overhang(width: F64, course: Course) -> F64 {
  Course { track, from, to, options, .. } = course
  widen(width, options, extra => {
    taken = width + 2.0 * extra
    own = track.shortest_chord(taken, from - extra, to + extra)
    twin = course.twin else return own
    min(own, twin.shortest_chord(taken, course.reflect(to + extra), course.reflect(from - extra)))
  })
}

fn cycle(parts: [Part?], overhangs: [F64], course: Course) -> List<Span> {
  List.filled_by(parts.size, at => {
    Part { tile, min_scale, max_scale, .. } = parts[at] else return no_span
    width = tile.width
    if overhangs[at] > max_overhang * width { return too_long_for(course.room()) }
    course.options.span(width * min_scale, width, width * max_scale + 2.0 * overhangs[at])
  })
}

// This rules out every row that has the part, or half of it.
fn too_long_for(room: Ticks) -> Span {
  length = 2 * (room + 1)
  Span { least: length, natural: length, most: length }
}
