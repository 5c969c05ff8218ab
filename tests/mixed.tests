// Plants fits as planted.tests does, but with flexible motifs, unlike connectors and missing ones.
import ornament { Border, Elastic, Options, Pattern, Step, Tile, decorate }
import random { Rng }
import ./helpers/beds { Bed, random_bed }
import ./helpers/geometry { between, length_of, root }
import ./helpers/readings { is_in_row, rails_meet }
import ./helpers/trace { Trace }

// A pattern's parts are its motifs and connectors by turns. A flexible one has a weight, which says
// how long it is beside the others.
type Part = rigid(F64) | flexible(F64) | missing

fn Part.length(self, scale: F64) -> F64 {
  match self {
    :rigid(width) => width
    :flexible(weight) => weight * scale
    :missing => 0
  }
}

// At least one motif is rigid, and at least one part is flexible.
fn random_parts(edit rng: Rng) -> List<Part> {
  loop {
    var parts = List<Part>()
    for _ in 0..=rng.below(3) {
      (width, weight) = (between(edit rng, 10, 24), between(edit rng, 6, 12))
      parts.push(if rng.chance(0.35) { :flexible(width) } else { :rigid(width) })
      parts.push(if rng.chance(0.35) { :missing } else { :flexible(weight) })
    }

    if parts.any(part => part is :rigid(_)) and parts.any(part => part is :flexible(_)) {
      return parts
    }
  }
}

// Returns a number of laps of the sequence that leaves the flexible parts some length.
fn lap_count(bed: Bed, parts: [Part]) -> Int {
  lap = parts.sum(part => part.length(1) + if part is :rigid(_) { 3.0 } else { 0.0 })
  (bed.room.length() / lap).floor().to_int() else panic("it's finite")
}

// Lays some laps end to end, and returns where they finish.
fn end_of_laps(room: Trace, parts: [Part], laps: Int, scale: F64, start: F64) -> F64 {
  var along = start
  for i in 0..laps * parts.size {
    part = parts[i % parts.size]
    along = if part is :rigid(width) {
      root(along, along + 1.5 * width, end => room.chord(along, end) - width)
    } else {
      along + part.length(scale)
    }
  }

  along
}

// Returns the scale at which they just fill the room.
fn filling_scale(bed: Bed, parts: [Part], laps: Int, start: F64 = 0) -> F64 {
  room = bed.room
  root(0, 20, scale => {
    first = if room.is_ring { start } else { parts[parts.size - 1].length(scale) }
    end_of_laps(room, parts, laps, scale, first) - start - room.length()
  })
}

type Limits { least: F64, natural: F64, most: F64 }

fn just_around(least: F64, most: F64, edit rng: Rng) -> Limits {
  Limits { least: least - 0.02, natural: between(edit rng, least, most), most: most + 0.02 }
}

// Each tile just draws the path, and is named by its position among the parts.
fn elastic(at: Int, limits: Limits) -> Elastic {
  Limits { least, natural, most } = limits
  tile = Tile { ..Tile.line(natural), name: "{at}" }
  Elastic { tile, min_scale: least / natural, max_scale: most / natural }
}

fn expect_fit(bed: Bed, parts: [Part], limits: [Limits], options: Options = Options {}) -> Border {
  steps = List.filled_by(parts.size / 2, i => {
    (at, next) = (2 * i, 2 * i + 1)
    Step {
      motif: if parts[at] is :rigid(width) {
        :rigid(Tile.line(width))
      } else {
        :flexible(elastic(at, limits[at]))
      },
      connector: if parts[next] is :missing { none } else { elastic(next, limits[next]) },
    }
  })

  border = decorate(bed.path, Pattern { ..bed.trim, steps }, options)
  expect border.reports.is_empty()
  for piece in border.pieces {
    Limits { least, most, .. } = limits[piece.name.to_int() else continue]
    expect least - 1e-3 <= length_of(piece.outlines[0].points()) <= most + 1e-3
  }

  border
}

fn meets_end_to_end(bed: Bed, border: Border) -> Bool {
  pieces = border.pieces.filter(is_in_row)
  ends = [pieces[0].outlines[0].start, pieces[pieces.size - 1].outlines[0].end()]
  reach = ends.map(end => bed.room.locate(end, bed.room.length() / 2.0))
  rails_meet(Border { ..border, pieces }, bed.room.is_ring)
    and reach.all(along => -1e-4 <= along <= bed.room.length() + 1e-4)
}

test "any mix of parts that fits end to end is found" (seed: Int) {
  var rng = random.new(seed)
  (bed, parts) = (random_bed(edit rng), random_parts(edit rng))
  start = if bed.room.is_ring and rng.chance(0.5) { between(edit rng, 0, 100) } else { 0.0 }
  scale = filling_scale(bed, parts, lap_count(bed, parts), start)
  limits = parts.map(part => just_around(part.length(scale), part.length(scale), edit rng))
  border = expect_fit(bed, parts, limits)

  // A ring doesn't start further on just to avoid an overlap.
  expect start > 0.0 or meets_end_to_end(bed, border)
}

test "motifs don't overlap to stretch less, if fewer of them would meet end to end" (seed: Int) {
  var rng = random.new(seed)
  (bed, parts) = (random_bed(edit rng), random_parts(edit rng))
  laps = lap_count(bed, parts)
  if laps < 2 { return }

  // At their own widths, the parts are a little too long for all the laps.
  (tight, loose) = (filling_scale(bed, parts, laps), filling_scale(bed, parts, laps - 1))
  limits = parts.map(part => {
    natural = part.length(tight) + 0.01
    Limits { least: natural, natural, most: part.length(loose) + 0.02 }
  })

  expect meets_end_to_end(bed, expect_fit(bed, parts, limits))
}

test "any mix of parts that fits half of an oval end to end is found with symmetry" (seed: Int) {
  var rng = random.new(seed), bed = random_bed(edit rng)
  while not bed.room.is_ring or bed.path.start.x != 0 { bed = random_bed(edit rng) }
  (room, parts) = (bed.room, random_parts(edit rng))

  // The mirror passes through the last connector, at both ends of the half.
  laps = max(lap_count(bed, parts) / 2, 1)
  scale = root(0, 20, tried => {
    end_of_laps(room, parts, laps, tried, parts[parts.size - 1].length(tried) / 2.0)
      - parts[parts.size - 1].length(tried) / 2.0
      - room.length() / 2.0
  })

  limits = parts.map(part => just_around(part.length(scale), part.length(scale), edit rng))
  _ = expect_fit(bed, parts, limits, Options { is_symmetric: true })
}

test "any mix of parts that fits in mirrored places is found" (seed: Int) {
  var rng = random.new(seed)
  (bed, parts) = (random_bed(edit rng), random_parts(edit rng))
  room = bed.room

  // The row runs from the last connector to any part in the middle, and then back. On a ring, its
  // two ends are the halves of one connector.
  middle = max(lap_count(bed, parts) * parts.size / 2 - rng.below(2), 2)
  order = List.filled_by(2 * middle + 1, i => (min(i, 2 * middle - i) - 1).floor_mod(parts.size))
  row = order.map(at => parts[at])
  (from, to) = (max(-bed.skew, 0.0), room.length() - max(bed.skew, 0.0))
  scale = root(0, 20, tried => {
    row.sum(part => part.length(tried))
      - (if room.is_ring { row[0].length(tried) } else { 0.0 })
      - (to - from)
  })

  // A rigid motif takes its overhang from both neighbors.
  var along = from - (if room.is_ring { row[0].length(scale) / 2.0 } else { 0.0 })
  var lengths = row.map(part => part.length(scale))
  for i, part in row {
    center = along + part.length(scale) / 2.0
    along += part.length(scale)
    :rigid(width) = part else continue
    half = root(0, 0.75 * width, half => room.chord(center - half, center + half) - width)
    for side in [-1, 1] {
      // It reaches past a missing connector, to the next part. If that can't give way, it's no fit.
      next = if row[i + side] is :missing { i + 2 * side } else { i + side }
      if row.get(next) is some(:flexible(_)) {
        lengths[next] -= half - width / 2.0
      } else if half - width / 2.0 > 0.004 {
        return
      }
    }
  }

  if room.is_ring {
    joined = lengths[0] + lengths[2 * middle] - row[0].length(scale)
    lengths[0] = joined
    lengths[2 * middle] = joined
  }

  limits = List.filled_by(parts.size, at => {
    own = List.filled_by(row.size, i => i).filter(i => order[i] == at).map(i => lengths[i])
    just_around(own.min() else 10.0, own.max() else 10.0, edit rng)
  })

  _ = expect_fit(bed, parts, limits, Options { is_symmetric: true })
}
