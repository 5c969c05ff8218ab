// Says how much of a track each part of a pattern may take.
//
// On a curve, a rigid motif is wider than the chord of its slot, so it hangs over at both ends. A
// neighbor that bends is drawn that much shorter than its own slot.
import ./fit { Span, Ticks, no_span }
import ./options { Options }
import ./pattern { Part }
import ./row { Space }
import ./track { Track }

// Returns the most that each part can hang over at one end, anywhere from `from` to `to`.
pub fn overhangs(parts: [Part?], track: Track, from: F64, to: F64, options: Options) -> List<F64> {
  parts.map(present => {
    part = present else return 0.0
    if not part.is_rigid { return 0.0 }

    // Less than a tick is only rounding, which even a straight track has.
    width = part.tile.width
    max((width - track.shortest_chord(width, from, to)) / 2.0 - options.tick(), 0.0)
  })
}

// A part that bends needs enough to stay within its limits once its neighbors have hung over it.
pub fn space(parts: [Part?], overhangs: [F64], room: Ticks, options: Options) -> Space {
  cycle = List.filled_by(parts.size, at => {
    part = parts[at] else return no_span
    lost = overhangs[neighbor(parts, at, -1)] + overhangs[neighbor(parts, at, 1)]
    width = part.tile.width
    least = width * part.min_scale + (if part.is_rigid { 0.0 } else { lost })
    most = width * part.max_scale
    if least > most { return too_long_for(room) }
    options.span(least, max(width, least), most)
  })

  Space { cycle, room }
}

// Only a connector can be absent, so the part beyond it is there.
fn neighbor(parts: [Part?], at: Size, step: Int) -> Size {
  next = (at + step).floor_mod(parts.size)
  if parts[next] is none { (next + step).floor_mod(parts.size) } else { next }
}

// This rules out every row that has the part, or half of it.
fn too_long_for(room: Ticks) -> Span {
  length = 2 * (room + 1)
  Span { least: length, natural: length, most: length }
}
