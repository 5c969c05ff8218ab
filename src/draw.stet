// Puts one tile on a track, either by moving it as a whole or by bending it.
import ./outline { Outline, steps_within }
import ./pattern { Depth, Tile }
import ./plane { Placement, Point, angle_of, direction, distance, is_unit, point }
import ./track { Section, Track }

// The part of a track that a tile gets. A mirrored tile runs from `to` back to `from`.
pub data Slot { from: F64, to: F64, is_mirrored: Bool = false }

// Centers a rigid tile on the chord of a slot.
pub fn place(track: Track, slot: Slot, width: F64) -> Placement {
  (start, end) = (track.point(slot.from), track.point(slot.to))

  // A slot that goes all the way round a loop has no chord.
  forward = (end - start).normalize() else track.heading((slot.from + slot.to) / 2.0)
  x_axis = if slot.is_mirrored { -forward } else { forward }
  origin = start.mix(end, 0.5) - x_axis * (width / 2.0)
  Placement { origin, degrees: angle_of(x_axis), is_flipped: slot.is_mirrored }
}

pub fn placed_outlines(placement: Placement, outlines: [Outline]) -> List<Outline> {
  require is_unit(direction(placement.degrees))

  claim result.size == outlines.size
  claim every i, outline in outlines { is_placed(result[i], outline, placement) }

  axis = direction(placement.degrees)
  outlines.map(outline => outline.map(p => placement.apply_along(axis, p)))
}

// Says whether an outline has the same lines and curves as some artwork, with every point placed.
pub spec fn is_placed(outline: Outline, artwork: Outline, placement: Placement) -> Bool {
  identical(outline.start, placement.apply(artwork.start))
    and outline.is_closed == artwork.is_closed
    and outline.segments.size == artwork.segments.size
    and every i, segment in artwork.segments {
      match segment {
        :line(to) => outline.segments[i] is :line(end) and identical(end, placement.apply(to))
        :curve(a, b, to) => outline.segments[i] is :curve(c, d, end)
          and identical((c, d, end), (placement.apply(a), placement.apply(b), placement.apply(to)))
      }
    }
}

// Returns where a placement puts a line across its artwork.
pub fn placed_section(placement: Placement, center: Point, across: Point) -> Section {
  placed = placement.apply(center)
  Section { center: placed, across: placement.apply(center + across) - placed }
}

// A slot for a tile that bends.
pub type Band { track: read Track, slot: Slot, start: Seam, end: Seam }

// One end of a band, relative to the track's own section there. The two sides of the track each
// have their own section. Its slant fades out over the part `fade` of the slot.
type Seam { low: Section, high: Section, fade: F64 = 1 }

// The tile's ends are drawn to `start` and `end`, which needn't be square to the track. That's how
// it meets a rigid neighbor on a curve, or a miter.
pub fn Band.new(track: Track, slot: Slot, start: Section, end: Section) -> Band {
  Band {
    track,
    slot,
    start: Seam(relative_to(track.section(slot.from), start)),
    end: Seam(relative_to(track.section(slot.to), end)),
  }
}

// Returns a band that's square to the track, apart from near its ends. `rooms` are the lengths that
// a miter or a ramp has at each.
pub fn Band.squared_up(take self, depth: Depth, rooms: (F64, F64), tolerance: F64) -> Band {
  length = @slot.to - @slot.from
  start = @start.confined(depth, rooms.0, length, -1, tolerance)
  end = @end.confined(depth, rooms.1, length, 1, tolerance)
  Band { ..self, start, end }
}

fn Seam.new(section: Section) -> Seam { Seam { low: section, high: section } }

fn Seam.at(self, y: F64) -> Point {
  if y < 0.0 { @low.at(y) } else { @high.at(y) }
}

// `inward` is the sign of a relative y that leads into the band.
fn Seam.confined(self, depth: Depth, room: F64, length: F64, inward: F64, tolerance: F64) -> Seam {
  if [depth.low, depth.high].all(y => distance(@at(y), point(y, 0)) <= tolerance / 2.0) {
    return self
  }

  // With no room of its own, a seam takes just as much as it leans over.
  (low_lean, high_lean) = (@at(depth.low).y * inward, @at(depth.high).y * inward)
  taken = if room > 0.0 { room } else { max(low_lean, high_lean) }
  Seam {
    low: cut_short(@low, low_lean, taken),
    high: cut_short(@high, high_lean, taken),
    fade: min(max(taken, tolerance) / length, 1.0),
  }
}

// If a corner's sides curve apart, the inside of its miter would reach beyond the room that they
// keep.
fn cut_short(section: Section, lean: F64, room: F64) -> Section {
  if lean > max(room, 0.0) {
    Section { ..section, across: section.across * (room / lean) }
  } else {
    section
  }
}

// Returns the tile's outlines, stretched and bent to fill the band. They're made of straight lines.
pub fn Band.bend(self, tile: Tile, tolerance: F64) -> List<Outline> {
  tile.outlines.map(outline => {
    // Curves are flattened at their stretched size. A slot may have no length at all, and still be
    // wide on the outside of a miter.
    var width = max(@slot.to - @slot.from, tolerance)
    for p in outline.points() { width = max(width, distance(@start.at(p.y), @end.at(p.y))) }

    stretched = outline.map(p => point(p.x / tile.width * width, p.y))
    var from = @unit_point(stretched.start, width)
    var points: List<Point> = [@bent(from)]

    // Half of the tolerance is for flattening the artwork, and half for bending the lines.
    for edge in stretched.edges() {
      for p in edge.flatten(tolerance / 2.0)[1..] {
        to = @unit_point(p, width)
        @add_line(edit points, from, to, tolerance / 2.0)
        from = to
      }
    }

    Outline { ..Outline.through(points), is_closed: outline.is_closed }
  })
}

// Converts a tile's point to one whose x runs from 0 at the band's start to 1 at its end.
fn Band.unit_point(self, p: Point, width: F64) -> Point {
  point(if @slot.is_mirrored { 1.0 - p.x / width } else { p.x / width }, p.y)
}

fn Band.along(self, unit: Point) -> F64 { @slot.from + (@slot.to - @slot.from) * unit.x }

// Adds a bent line, apart from its first point. It gets a point at each of the track's kinks, and
// wherever a seam's slant has faded out.
fn Band.add_line(self, edit points: List<Point>, from: Point, to: Point, tolerance: F64) {
  (start, end) = (@along(from), @along(to))
  var kinks = @track.kinks_between(min(start, end), max(start, end))
  for x in [@start.fade, 1.0 - @end.fade] {
    along = @along(point(x, 0))
    if 0.0 < x < 1.0 and min(start, end) < along < max(start, end) {
      kinks.insert(kinks.partition_point(kink => kink < along), along)
    }
  }

  if end < start { kinks.reverse() }

  var last = from
  for kink in kinks {
    next = from.mix(to, (kink - start) / (end - start))
    @add_smooth_line(edit points, last, next, tolerance)
    last = next
  }

  @add_smooth_line(edit points, last, to, tolerance)
}

fn Band.add_smooth_line(self, edit points: List<Point>, from: Point, to: Point, tolerance: F64) {
  (start, end) = (points[points.size - 1], @bent(to))
  steps = steps_within(distance(@bent(from.mix(to, 0.5)), start.mix(end, 0.5)), tolerance)
  for i in 1..steps { points.push(@bent(from.mix(to, F64(i) / F64(steps)))) }
  points.push(end)
}

// Blends the point's offsets at the two ends with the one that's square to the track. The offsets
// turn with the track, so this works however far the band curves.
fn Band.bent(self, unit: Point) -> Point {
  // Artwork that sticks out of its tile keeps the offset of the nearer end.
  (x, square) = (unit.x.clamp(0, 1), point(unit.y, 0))
  offset = square
    + (@start.at(unit.y) - square) * max(1.0 - x / @start.fade, 0.0)
    + (@end.at(unit.y) - square) * max(1.0 - (1.0 - x) / @end.fade, 0.0)

  section = @track.section(@along(unit))
  section.center + offset.rotate(section.across)
}

// Converts a section to coordinates in which the base's center is (0, 0) and its `across` is (1,
// 0).
fn relative_to(base: Section, section: Section) -> Section {
  inverse = point(base.across.x, -base.across.y) / base.across.length_squared()
  Section {
    center: (section.center - base.center).rotate(inverse),
    across: section.across.rotate(inverse),
  }
}
