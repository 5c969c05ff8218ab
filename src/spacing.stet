// Says how much of a track each part of a pattern may take.
//
// On a curve, a rigid motif is wider than the chord of its slot, so it has to hang over both ends
// of the slot to rest on the path. A neighbor that bends is drawn that much shorter than its own.
import ./draw { Slot }
import ./fit { Span, Ticks, no_span }
import ./options { Options }
import ./pattern { Part }
import ./plane { distance }
import ./row { Space }
import ./track { Track }

// Across a right angle, a motif hangs over by 0.207 of its width. Much beyond that, it would lie
// across the path and not along it.
const max_overhang = 0.21

// Returns the most that each part can hang over at one end, anywhere from `from` to `to`.
pub fn overhangs(parts: [Part?], track: Track, from: F64, to: F64, options: Options) -> List<F64> {
  parts.map(present => {
    part = present else return 0.0
    width = part.tile.width
    widen(
      part,
      options,
      extra => track.shortest_chord(width + 2.0 * extra, from - extra, to + extra),
    )
  })
}

// Returns how far a part hangs over each end of one slot.
pub fn overhang_in(slot: Slot, part: Part, track: Track, options: Options) -> F64 {
  widen(
    part,
    options,
    extra => distance(track.point(slot.from - extra), track.point(slot.to + extra)),
  )
}

// Finds how much to add at each end of a slot for its chord to be as wide as the part. A chord
// never grows faster than its slot, so this approaches the answer from below.
fn widen(part: Part, options: Options, chord_with: fn(F64) -> F64) -> F64 {
  var extra = 0.0
  while part.is_rigid and extra <= max_overhang * part.tile.width {
    // A couple of ticks are only rounding, which even a straight track has.
    lack = part.tile.width - chord_with(extra)
    if lack <= 2.0 * options.tick() { break }
    extra += lack / 2.0
  }

  extra
}

// A part that bends needs enough to stay within its limits once its neighbors have hung over it.
pub fn space(parts: [Part?], overhangs: [F64], room: Ticks, options: Options) -> Space {
  cycle = List.filled_by(parts.size, at => {
    part = parts[at] else return no_span
    (before, after) = (overhangs[neighbor(parts, at, -1)], overhangs[neighbor(parts, at, 1)])

    // A part that lies on a mirror has the same neighbor on both sides.
    lost = if options.is_symmetric { 2.0 * max(before, after) } else { before + after }
    width = part.tile.width
    least = width * part.min_scale + (if part.is_rigid { 0.0 } else { lost })
    most = width * part.max_scale
    if least > most or overhangs[at] > max_overhang * width { return too_long_for(room) }
    options.span(least, max(width, least), most)
  })

  Space { cycle, room }
}

// Only a connector can be absent, so the part beyond it is there.
fn neighbor(parts: [Part?], at: Size, step: Int) -> Size {
  next = (at + step).floor_mod(parts.size)
  if parts[next] is none { (next + step).floor_mod(parts.size) } else { next }
}

// This rules out every row that has the part, or half of it.
fn too_long_for(room: Ticks) -> Span {
  length = 2 * (room + 1)
  Span { least: length, natural: length, most: length }
}
