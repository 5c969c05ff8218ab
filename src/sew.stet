// Draws the pieces of one stretch, so that each meets the next.
import ./border { Piece }
import ./draw { Band, Slot, place, placed_outlines, placed_section }
import ./pattern { Role, Tile }
import ./plane { Placement, point }
import ./track { Section, Track }

// A tile that has been given its place, but isn't drawn yet.
pub data Spot { tile: read Tile, role: Role, is_rigid: Bool, slot: Slot }

// The spots of one stretch in order, and the sections that the first and last have to meet.
pub data Strip { track: read Track, spots: List<Spot>, start: Section, end: Section }

pub fn Strip.sew(self, stretch: Size, tolerance: F64) -> List<Piece> {
  List.filled_by(@spots.size, i => {
    Spot { tile, role, slot, .. } = @spots[i]
    placement = @spots[i].placement(@track)
    outlines = if placement is some(rigid) {
      placed_outlines(rigid, tile.outlines)
    } else {
      Band { track: @track, slot, start: @seam(i), end: @seam(i + 1) }.bend(tile, tolerance)
    }

    Piece { name: tile.name, role, outlines, placement, stretch, from: slot.from, to: slot.to }
  })
}

// Returns the section on which a spot meets the one before. A rigid piece can't give way, so if
// there's one on either side, that's its edge.
fn Strip.seam(self, at: Size) -> Section {
  if @rigid_edge(at - 1, true) is some(edge) { return edge }
  if @rigid_edge(at, false) is some(edge) { return edge }
  if at == 0 { return @start }
  if at == @spots.size { return @end }
  @track.section(@spots[at].slot.from)
}

fn Strip.rigid_edge(self, at: Int, is_end: Bool) -> Section? {
  spot = try @spots.get(if @track.is_ring { at.floor_mod(@spots.size) } else { at })
  x = if is_end != spot.slot.is_mirrored { spot.tile.width } else { 0.0 }
  placed_section(try spot.placement(@track), point(x, 0), point(0, 1))
}

fn Spot.placement(self, track: Track) -> Placement? {
  if @is_rigid { place(track, @slot, @tile.width) } else { none }
}
