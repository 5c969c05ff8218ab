// A track is the shape of one stretch of the path, measured by distance from its start.
import ./plane { Point, direction, distance, distance_from_origin, turn_between }

// A line across the border, on which a tile's y axis lands. `across` is longer than 1 at a miter.
pub data Section { center: Point, across: Point }

pub fn Section.at(self, y: F64) -> Point { @center + @across * y }

// A miter sticks out at most this many times the border's depth, which is SVG's default too. At a
// sharper turn, the border narrows toward the tip.
const miter_limit = 4.0

// Returns the section on which two straight bands meet. Their directions are unit vectors.
pub fn miter(center: Point, arriving: Point, leaving: Point) -> Section {
  miter_of_turn(center, arriving, turn_between(arriving, leaving))
}

// The same for a turn in degrees, which also says which way round a path doubles back.
pub fn miter_of_turn(center: Point, arriving: Point, turn: F64) -> Section {
  half_turn = direction(turn / 2.0)
  across = arriving.perpendicular().rotate(half_turn)
  Section { center, across: across / max(half_turn.x, 1.0 / miter_limit) }
}

// Between two stations, sections blend from one to the other.
type Station { along: F64, section: Section }

// A ring is a closed path without corners. Its distances wrap around, while any other track goes
// straight on beyond its ends.
pub type Track { stations: List<Station>, pub readonly is_ring: Bool } where stations.size >= 2

// Neighboring points have to differ, and a ring's last point is its first. `depth` is how far the
// border reaches to either side.
pub fn Track.new(points: [Point], is_ring: Bool, depth: F64) -> Track {
  require points.size >= 2

  last = points.size - 1
  headings = List.filled_by(last, i => {
    (points[i + 1] - points[i]).normalize() else panic("neighboring points differ")
  })

  (before_start, after_end) = if is_ring { (last - 1, 0) } else { (0, last - 1) }
  start = miter(points[0], headings[before_start], headings[0])
  var stations: List<Station> = [Station { along: 0, section: start }], along = 0.0
  for i, heading in headings {
    length = distance(points[i], points[i + 1])

    // Square up soon after a kink, so that its miter doesn't slant all the artwork on a long line.
    if 0.0 < 3.0 * depth < length {
      for offset in [depth, length - depth] {
        section = Section { center: points[i] + heading * offset, across: heading.perpendicular() }
        stations.push(Station { along: along + offset, section })
      }
    }

    along += length
    leaving = headings[if i + 1 < last { i + 1 } else { after_end }]
    stations.push(Station { along, section: miter(points[i + 1], heading, leaving) })
  }

  Track { stations, is_ring }
}

// Returns the same ring, measured from another of its points.
pub fn Track.starting_at(self, start: F64) -> Track {
  require @is_ring, 0.0 <= start < @length()

  (section, length) = (@section(start), @length())
  next = @stations.partition_point(station => station.along <= start)
  ahead = @stations[next..].map(station => Station { ..station, along: station.along - start })
  behind = @stations[1..next].map(station => {
    Station { ..station, along: length - (start - station.along) }
  })

  stations = [Station { along: 0, section }] + ahead + behind + [Station { along: length, section }]
  Track { stations, is_ring: true }
}

pub fn Track.length(self) -> F64 { @stations[@stations.size - 1].along }

// This only allows for rounding.
pub fn Track.is_straight(self) -> Bool {
  (first, last) = (@stations[0], @stations[@stations.size - 1])
  distance(first.section.center, last.section.center) >= last.along * (1.0 - 1e-12)
}

pub fn Track.point(self, along: F64) -> Point { @section(along).center }

// Returns the unit vector that points along the track.
pub fn Track.heading(self, along: F64) -> Point {
  -@section(along).across.perpendicular().normalize_or_zero()
}

pub fn Track.section(self, along: F64) -> Section {
  if @is_ring { return @section_within(along.floor_mod(@length())) }

  nearest = min(max(along, 0.0), @length())
  section = @section_within(nearest)
  Section { ..section, center: section.center - section.across.perpendicular() * (along - nearest) }
}

fn Track.section_within(self, along: F64) -> Section {
  next = @stations.partition_point(station => station.along <= along)
  before = @stations[next - 1]
  after = @stations.get(next) else return before.section

  t = (along - before.along) / (after.along - before.along)
  Section {
    center: before.section.center.mix(after.section.center, t),
    across: before.section.across.mix(after.section.across, t),
  }
}

// Returns how far the track runs from one of its ends before it first gets `radius` away. If it
// never does, that includes some of the straight line beyond its other end.
pub fn Track.length_within(self, radius: F64, from_end: Bool) -> F64 {
  last = @stations.size - 1
  origin = @stations[if from_end { last } else { 0 }]
  var inside = origin, heading = if from_end { -@heading(0) } else { @heading(@length()) }
  for i in 1..=last {
    next = @stations[if from_end { last - i } else { i }]
    if distance(origin.section.center, next.section.center) >= radius {
      heading = (next.section.center - inside.section.center).normalize_or_zero()
      break
    }

    inside = next
  }

  // Find where the line from the last station inside the circle crosses it.
  offset = inside.section.center - origin.section.center
  ahead = offset.dot(heading)
  spare = (radius - offset.length()) * (radius + offset.length())
  (inside.along - origin.along).abs() + (ahead * ahead + spare).sqrt() - ahead
}

// Returns the shortest straight distance between two points that are `width` apart along the track,
// of all such pairs from `from` to `to`.
pub fn Track.shortest_chord(self, width: F64, from: F64, to: F64) -> F64 {
  last = if @is_ring { to } else { to - width }
  if last < from { return width }

  // Until one of its ends passes a kink, the chord changes along a straight line.
  ends = @kinks_between(from + width, last + width)
  var starts = @kinks_between(from, last) + ends.map(end => end - width)
  starts.push(last)
  starts.sort()

  var shortest = width, chord = @point(from + width) - @point(from)
  for start in starts {
    next = @point(start + width) - @point(start)
    shortest = min(shortest, distance_from_origin(chord, next))
    chord = next
  }

  shortest
}

// Lists the distances at which the track may change direction, strictly between two others.
pub fn Track.kinks_between(self, from: F64, to: F64) -> List<F64> {
  var kinks = List<F64>()
  laps = if @is_ring { 1 } else { 0 }
  for lap in -laps..=laps {
    lap_start = F64(lap) * @length()

    // A ring's last station is the next lap's first.
    stations = @stations[..@stations.size - laps]
    first = stations.partition_point(station => lap_start + station.along <= from)
    for station in stations[first..] {
      if lap_start + station.along >= to { break }
      kinks.push(lap_start + station.along)
    }
  }

  kinks
}
