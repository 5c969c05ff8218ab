// Says how much of a track each part of a pattern may take.
//
// On a curve, a rigid motif is wider than the chord of its slot, so it has to hang over both ends
// of the slot to rest on the path. A neighbor that bends is drawn that much shorter than its own.
import ./course { max_overhang, widen }
import ./draw { Slot }
import ./fit { Span, Ticks, no_span }
import ./options { Options }
import ./pattern { Part }
import ./plane { distance }
import ./row { Space }
import ./track { Track }

// Returns the most that each part can hang over at one end, anywhere from `from` to `to`.
pub fn overhangs(parts: [Part?], track: Track, from: F64, to: F64, options: Options) -> List<F64> {
  parts.map(present => {
    part = present else return 0.0
    width = part.rigid_width()
    widen(
      width,
      options,
      extra => track.shortest_chord(width + 2.0 * extra, from - extra, to + extra),
    )
  })
}

// Returns how far a part hangs over each end of one slot.
pub fn overhang_in(slot: Slot, part: Part, track: Track, options: Options) -> F64 {
  widen(
    part.rigid_width(),
    options,
    extra => distance(track.point(slot.from - extra), track.point(slot.to + extra)),
  )
}

// A part that bends needs enough to stay within its limits once its neighbors have hung over it.
pub fn space(parts: [Part?], overhangs: [F64], room: Ticks, options: Options) -> Space {
  cycle = List.filled_by(parts.size, at => {
    part = parts[at] else return no_span
    (before, after) = (overhangs[neighbor(parts, at, -1)], overhangs[neighbor(parts, at, 1)])

    // A part that lies on a mirror has the same neighbor on both sides.
    lost = if options.is_symmetric { 2.0 * max(before, after) } else { before + after }
    width = part.tile.width
    least = width * part.min_scale + (if part.is_rigid { 0.0 } else { lost })
    most = width * part.max_scale
    if least > most or overhangs[at] > max_overhang * width { return too_long_for(room) }
    options.span(least, max(width, least), most)
  })

  Space { cycle, room }
}

// Only a connector can be absent, so the part beyond it is there.
fn neighbor(parts: [Part?], at: Size, step: Int) -> Size {
  next = (at + step).floor_mod(parts.size)
  if parts[next] is none { (next + step).floor_mod(parts.size) } else { next }
}

// This rules out every row that has the part, or half of it.
fn too_long_for(room: Ticks) -> Span {
  length = 2 * (room + 1)
  Span { least: length, natural: length, most: length }
}
