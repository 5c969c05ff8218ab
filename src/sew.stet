// Draws the pieces of one stretch, so that each meets the next.
import ./border { Piece }
import ./draw { Band, Slot, is_placed, place, placed_outlines, placed_section }
import ./pattern { Role, Tile }
import ./plane { Placement, point }
import ./track { Section, Track }

// A tile that has been given its place, but isn't drawn yet.
pub data Spot {
  tile: read Tile,
  role: Role,
  is_rigid: Bool,
  slot: Slot,
  overhang: Overhang = Overhang {},
}

// How far a rigid tile reaches beyond each end of its slot. That's only other than zero where it
// overlaps a neighbor, or its slot mirrors one that bends differently.
pub data Overhang { before: F64 = 0, after: F64 = 0 }

// The spots of one stretch in order, and the sections that the first and last have to meet, unless
// they meet each other in a ring. `rooms` are the lengths that a miter or a ramp may take at each
// end.
pub data Strip {
  track: read Track,
  spots: List<Spot>,
  start: Section,
  end: Section,
  rooms: (F64, F64),
}

pub fn Strip.sew(self, stretch: Size, tolerance: F64) -> List<Piece> {
  // A rigid tile is never bent: its piece is its artwork, moved by the placement that it reports.
  claim result.size == @spots.size
  claim every i, spot in @spots {
    if spot.is_rigid {
      result[i].placement is some(placement)
        and result[i].outlines.size == spot.tile.outlines.size
        and every at, artwork in spot.tile.outlines {
          is_placed(result[i].outlines[at], artwork, placement)
        }
    }
  }

  List.filled_by(@spots.size, i => {
    Spot { tile, role, slot, .. } = @spots[i]
    placement = @spots[i].placement(@track)
    outlines = if placement is some(rigid) {
      placed_outlines(rigid, tile.outlines)
    } else {
      @band(i, tolerance).bend(tile, tolerance)
    }

    Piece { name: tile.name, role, outlines, placement, stretch, from: slot.from, to: slot.to }
  })
}

fn Strip.band(self, at: Size, tolerance: F64) -> Band {
  from = @spots[at].slot.from + (@spot(at - 1)?.overhang.after else 0.0)
  to = @spots[at].slot.to - (@spot(at + 1)?.overhang.before else 0.0)

  // A short plain piece may be hidden altogether.
  slot = Slot { ..@spots[at].slot, from, to: max(from, to) }
  band = Band(@track, slot, @seam(at), @seam(at + 1))
  if @spots[at].role != :plain { return band }

  // A plain piece may be any length, so what it does to meet its neighbors has to stay near them.
  rooms = (if at == 0 { @rooms.0 } else { 0.0 }, if at == @spots.size - 1 { @rooms.1 } else { 0.0 })
  band.squared_up(@spots[at].tile.depth(tolerance), rooms, tolerance)
}

fn Strip.spot(self, at: Int) -> read Spot? {
  @spots.get(if @track.is_ring { at.floor_mod(@spots.size) } else { at })
}

// Returns the section on which a spot meets the one before. A rigid piece can't give way, so if
// there's one on either side, that's its edge.
fn Strip.seam(self, at: Size) -> Section {
  if @rigid_edge(at - 1, true) is some(edge) { return edge }
  if @rigid_edge(at, false) is some(edge) { return edge }

  // A ring's first spot may lie across the join.
  if @track.is_ring { return @track.section(@spots[at % @spots.size].slot.from) }
  if at == 0 { return @start }
  if at == @spots.size { return @end }
  @track.section(@spots[at].slot.from)
}

fn Strip.rigid_edge(self, at: Int, is_end: Bool) -> Section? {
  spot = try @spot(at)
  x = if is_end != spot.slot.is_mirrored { spot.tile.width } else { 0.0 }
  placed_section(try spot.placement(@track), point(x, 0), point(0, 1))
}

fn Spot.placement(self, track: Track) -> Placement? {
  if not @is_rigid { return none }
  place(
    track,
    Slot { ..@slot, from: @slot.from - @overhang.before, to: @slot.to + @overhang.after },
    @tile.width,
  )
}
