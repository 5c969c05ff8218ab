// Cuts a trail into legs, each of which runs from one stop to the next.
import ./options { Options }
import ./pattern { Tile }
import ./track { Track }
import ./trail { Trail }

// What a leg ends at. Only a ring has a join. An opening may have a cap for that edge.
pub type Stop = join | tip | corner | opening(Tile?) | medallion

// Says whether it lies inside a side, where a corner or a tip would end one.
pub fn Stop.is_mark(self) -> Bool { self is :opening(_) | :medallion }

// `from` and `to` are distances along the trail.
pub data Leg { track: Track, from: F64, to: F64, start: Stop, end: Stop }

pub data Opening { center: F64, length: F64, cap: Tile? }

// A part of the trail that belongs to no leg. Only an opening's has any length.
type Cut { stop: Stop, from: Rim, to: Rim }

// One end of a cut, and the index of the opening whose cap goes there.
type Rim { along: F64, capped_by: Size? = none }

// Returns the legs in order, or none at all if the openings leave no path. On a closed trail, the
// corners that are left come in order from its start.
pub fn legs_of(
  trail: Trail,
  corners: [F64],
  openings: [Opening],
  depth: F64,
  options: Options,
) -> List<Leg> {
  var cuts = merged(cuts_of(trail, corners, openings), trail, options.tolerance)
  if cuts.is_empty() { return [] }
  if options.is_symmetric { center_openings(edit cuts, trail, options) }
  if trail.is_closed { cuts.push(cuts[0].moved(trail.length())) }

  List.filled_by(cuts.size - 1, i => {
    (before, after) = (cuts[i], cuts[i + 1])
    points = trail.points_between(before.to.along, after.from.along)
    Leg {
      track: Track(points, before.stop is :join, depth),
      from: before.to.along,
      to: after.from.along,
      start: before.stop_at(before.to, openings),
      end: after.stop_at(after.from, openings),
    }
  })
}

fn cuts_of(trail: Trail, corners: [F64], openings: [Opening]) -> List<Cut> {
  var cuts = corners.map(along => cut_at(along, :corner))
  if not trail.is_closed { cuts.extend([cut_at(0, :tip), cut_at(trail.length(), :tip)]) }
  for i, opening in openings {
    from = Rim {
      along: trail.wrapped(opening.center - opening.length / 2.0),
      capped_by: if opening.cap is none { none } else { i },
    }

    cuts.push(Cut { stop: :opening(none), from, to: from.moved(opening.length) })
  }

  if cuts.is_empty() { cuts.push(cut_at(0, :join)) }
  cuts.sort_by(cut => cut.from.along)
  cuts
}

fn cut_at(along: F64, stop: Stop) -> Cut { Cut { stop, from: Rim { along }, to: Rim { along } } }

// Lets each opening take in the corners, tips and other openings that it reaches. One that reaches
// itself round a closed trail leaves nothing.
fn merged(sorted: [Cut], trail: Trail, tolerance: F64) -> List<Cut> {
  var cuts = List<Cut>()
  for cut in sorted {
    if edit cuts.last() is some(last) and last.reaches(cut, tolerance) {
      last.take_in(cut, tolerance)
    } else {
      cuts.push(cut)
    }
  }

  if not trail.is_closed { return cuts }

  // The last cut may run on across the start.
  last = cuts.size - 1
  for first in 0..cuts.size {
    next = cuts[first].moved(trail.length())
    if not cuts[last].reaches(next, tolerance) { return copy cuts[first..] }
    cuts[last].take_in(next, tolerance)
  }

  []
}

// Says whether a mark with these lengths before and after it is on the midpoint of its side.
pub fn is_midway(before: F64, after: F64, options: Options) -> Bool {
  (after - before).abs() / 2.0 <= options.tolerance + options.tick()
}

// If a side's only opening is nearly on its midpoint, it's moved there, so that its two legs match.
fn center_openings(edit cuts: List<Cut>, trail: Trail, options: Options) {
  last = cuts.size - 1
  for i in 0..cuts.size {
    if not cuts[i].stop.is_mark() or not trail.is_closed and (i == 0 or i == last) { continue }
    previous = cuts.get(i - 1) else cuts[last].moved(-trail.length())
    next = cuts.get(i + 1) else cuts[0].moved(trail.length())
    (before, after) = (cuts[i].from.along - previous.to.along, next.from.along - cuts[i].to.along)
    if not previous.stop.is_mark()
        and not next.stop.is_mark()
        and is_midway(before, after, options) {
      cuts[i] = cuts[i].moved((after - before) / 2.0)
    }
  }
}

fn Cut.reaches(self, next: Cut, tolerance: F64) -> Bool {
  (@stop is :opening(_) or next.stop is :opening(_)) and next.from.along - @to.along < tolerance
}

fn Cut.take_in(edit self, next: Cut, tolerance: F64) {
  @stop = :opening(none)
  @from = rim_at(min(@from.along, next.from.along), [@from, next.from], tolerance)
  @to = rim_at(max(@to.along, next.to.along), [@to, next.to], tolerance)
}

// Of the rims that lie there, the first that's listed with a cap gives it.
fn rim_at(along: F64, rims: [Rim], tolerance: F64) -> Rim {
  there = rims.filter(rim => (rim.along - along).abs() < tolerance)
  Rim { along, capped_by: there.filter_map(rim => rim.capped_by).min() }
}

fn Cut.stop_at(self, rim: Rim, openings: [Opening]) -> Stop {
  if rim.capped_by is some(at) { :opening(openings[at].cap) } else { @stop }
}

fn Cut.moved(self, by: F64) -> Cut {
  Cut { stop: @stop, from: @from.moved(by), to: @to.moved(by) }
}

fn Rim.moved(self, by: F64) -> Rim { Rim { ..self, along: @along + by } }
