// Cuts a trail into legs, each of which runs from one stop to the next.
import ./track { Track }
import ./trail { Trail }

// What a leg ends at. Only a ring has a join.
pub type Stop = join | tip | corner

// `from` is how far along the trail the leg begins.
pub data Leg { track: Track, from: F64, start: Stop, end: Stop }

// Returns the legs in order. Those of a closed trail begin at its first corner.
pub fn legs_of(trail: Trail, depth: F64) -> List<Leg> {
  var stops = trail.corners.map(along => (along, Stop.corner))
  is_ring = trail.is_closed and stops.is_empty()
  if is_ring { stops.push((0, :join)) }
  if not trail.is_closed { stops.insert(0, (0, :tip)) }
  stops.push((stops[0].0 + trail.length(), stops[0].1))

  List.filled_by(stops.size - 1, i => {
    ((from, start), (to, end)) = (stops[i], stops[i + 1])
    Leg { track: Track(trail.points_between(from, to), is_ring, depth), from, start, end }
  })
}
