// Sets medallions on runs whose corners and caps are settled, and divides the runs there.
import ./course { max_overhang, widen }
import ./draw { Slot, place, placed_section }
import ./fitting { Fitting }
import ./gap { slack_ticks }
import ./joint { End }
import ./leg { Leg, Stop, is_midway }
import ./options { Options }
import ./pattern { Tile }
import ./plane { Placement, distance, point }
import ./run { LeftOut, Run }
import ./track { Track }
import ./trail { Trail }

pub data Medallion { center: F64, tile: read Tile }

// What's the same for every medallion. `depth` is how far the border reaches to either side.
pub data Setter { trail: read Trail, depth: F64, options: Options }

// A medallion's place on a run. It may overlap another by their two `give`s, and `from` and `to`
// are then trimmed to meet.
type Seat { tile: read Tile, placement: Placement, center: F64, from: F64, to: F64, give: F64 }

// A place on the trail at which one run may end, and another begin.
type Junction { along: F64, stop: Stop, arrival: End, departure: End }

// Divides the runs at each medallion that has room, and returns where the others landed.
pub fn Setter.divide_runs(self, medallions: [Medallion], edit runs: List<Run>) -> List<F64> {
  if medallions.is_empty() { return [] }

  starts = runs.map(run => run.leg.from)
  var seats = List.filled(runs.size, List<Seat>()), left_out = List<F64>()
  for medallion in medallions {
    (at, center) = @trail.locate(starts, medallion.center)
    if @seat(medallion.tile, center, runs[at], seats[at]) is some(seat) {
      seats[at].insert(count_before(seats[at], center), seat)
    } else {
      left_out.push(medallion.center)
    }
  }

  for at, run in replace(edit runs, []) {
    if seats[at].is_empty() { runs.push(run) } else { runs.append(@divide(run, seats[at])) }
  }

  left_out
}

fn count_before(seats: [Seat], center: F64) -> Size {
  seats.partition_point(seat => seat.center < center)
}

// Returns none if the medallion has to be left out. `others` are on the run already, in order.
fn Setter.seat(self, tile: Tile, center: F64, run: Run, others: [Seat]) -> Seat? {
  from tile

  (track, half) = (run.leg.track, tile.width / 2.0)
  overhang = widen(tile.width, @options, extra => {
    distance(track.point(center - half - extra), track.point(center + half + extra))
  })

  if overhang > max_overhang * tile.width { return none }

  // As with motifs, two that meet on a true curve may overlap on the flattened one.
  give = min(overhang, @options.tolerance / 2.0)
  (before, after) = neighbors(others, center, track)
  (low, high) = if track.is_ring {
    (before?.to else -F64.infinity(), after?.from else F64.infinity())
  } else {
    (before?.to else run.start.clear, after?.from else (track.length() - run.end.clear))
  }

  slot = Slot { from: center - half - overhang, to: center + half + overhang }
  for (overlap, neighbor) in [(low - slot.from, before), (slot.to - high, after)] {
    leeway = if neighbor is some(other) { give + other.give } else { 0.0 }
    if overlap > leeway + F64(slack_ticks) * @options.tick() { return none }
  }

  placement = place(track, slot, tile.width)
  Seat { tile, placement, center, from: max(slot.from, low), to: min(slot.to, high), give }
}

// On a ring, the seat on one side of a place may be across the join.
fn neighbors(seats: [Seat], center: F64, track: Track) -> (Seat?, Seat?) {
  at = count_before(seats, center)
  if not track.is_ring or seats.is_empty() { return (seats.get(at - 1), seats.get(at)) }

  (
    seats.get(at - 1) else seats[seats.size - 1].moved(-track.length()),
    seats.get(at) else seats[0].moved(track.length()),
  )
}

fn Seat.moved(self, by: F64) -> Seat {
  Seat { ..self, center: @center + by, from: @from + by, to: @to + by }
}

fn Setter.divide(self, run: Run, seats: [Seat]) -> List<Run> {
  Run { leg, start, end, .. } = run
  inner = if @centered(run, seats) is some(seat) {
    [seat.junction(leg.from)]
  } else {
    seats.map(seat => seat.junction(leg.from))
  }

  junctions = if leg.track.is_ring {
    inner + [Junction { ..inner[0], along: inner[0].along + @trail.length() }]
  } else {
    [Junction { along: leg.from, stop: leg.start, arrival: start, departure: start }]
      + inner
      + [Junction { along: leg.to, stop: leg.end, arrival: end, departure: end }]
  }

  List.filled_by(junctions.size - 1, i => {
    (first, last) = (junctions[i], junctions[i + 1])
    track = Track(@trail.points_between(first.along, last.along), false, @depth)
    Run {
      leg: Leg { track, from: first.along, to: last.along, start: first.stop, end: last.stop },
      start: first.departure,
      end: last.arrival,
    }
  })
}

// If a side's only medallion is nearly on its mirror, it's moved there, so that its two runs match.
fn Setter.centered(self, run: Run, seats: [Seat]) -> Seat? {
  [seat] = seats else return none
  Leg { track, start, end, .. } = run.leg
  if not @options.is_symmetric or track.is_ring or start.is_mark() or end.is_mark() { return none }
  if not is_midway(seat.center, track.length() - seat.center, @options) { return none }
  @seat(seat.tile, track.length() / 2.0, run, [])
}

// The seat's run begins at `offset` along the trail.
fn Seat.junction(self, offset: F64) -> Junction {
  (before, after) = (@center - @from, @to - @center)
  fitting = Fitting(@tile.name, :medallion, @tile.outlines, @placement, before, after)
  arrival = @end_at(0, before)
  departure = End { ..@end_at(@tile.width, after), fitting }
  Junction { along: offset + @center, stop: :medallion, arrival, departure }
}

fn Seat.end_at(self, x: F64, covered: F64) -> End {
  End { covered, clear: covered, edge: placed_section(@placement, point(x, 0), point(0, 1)) }
}

// Gives each medallion that was left out to the run that's nearest along the trail.
pub fn Setter.assign_left_out(self, edit runs: List<Run>, left_out: [F64]) {
  (starts, tolerance) = (runs.map(run => run.leg.from), @options.tolerance)
  for center in left_out {
    // Where two runs meet, this finds the one that leaves.
    (at, ahead) = @trail.locate(starts, center + tolerance)
    (along, next) = (ahead - tolerance, (at + 1) % runs.size)
    beyond = along - runs[at].leg.track.length()
    short = @trail.wrapped(starts[next] - center)

    // In the very middle of an opening, the first of the two wins.
    is_next_nearer = if next > 0 {
      short < beyond - @options.tick()
    } else {
      @trail.is_closed and short <= beyond + @options.tick()
    }

    (nearest, offset) = if is_next_nearer { (next, -short) } else { (at, along) }
    runs[nearest].left_out.push(LeftOut { along: offset, at: @trail.point(center) })
  }
}
