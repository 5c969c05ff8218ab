// Random puzzles, and a slow search for their best rows that's written from NOTES.md. Every size is
// a whole number and every turn a right angle, so that many fits are exact, and the search needs no
// rounding.
import ornament {
  Border, Corner, Elastic, Mark, Options, Outline, Pattern, Problem, Step, Tile, decorate,
}
import random { Rng }
import ./paths { line }
import ./readings { row_pieces }

// A missing connector has no length.
pub data Part { least: F64, natural: F64, most: F64, is_lopsided: Bool = false }

// The parts are connectors and motifs by turns, from the connector that leads to the first motif. A
// cap or a reach of zero stands for no such piece.
pub data Puzzle {
  parts: List<Part>,
  depth: F64,
  caps: [F64; 2],
  reach: F64,
  sides: List<F64>,
  is_closed: Bool,
}

pub fn whole(edit rng: Rng, low: Int, high: Int) -> F64 { F64(rng.between(low, high)) }

pub fn random_parts(edit rng: Rng, rigid_chance: F64) -> List<Part> {
  List.filled_by(2 * rng.between(1, 3), at => {
    (natural, is_lopsided, is_motif) = (rng.between(1, 9), rng.chance(0.4), at % 2 == 1)
    if not is_motif and rng.chance(0.2) { return Part { least: 0, natural: 0, most: 0 } }
    least = whole(edit rng, max(natural - 2, if is_motif { 1 } else { 0 }), natural)
    part = Part {
      least,
      natural: F64(natural),
      most: whole(edit rng, natural, natural + 2),
      is_lopsided,
    }

    if is_motif and rng.chance(rigid_chance) {
      Part { ..part, least: part.natural, most: part.natural }
    } else {
      part
    }
  })
}

pub fn random_puzzle(seed: Int) -> Puzzle {
  var rng = random.new(seed)
  (parts, is_closed) = (random_parts(edit rng, 0.6), rng.chance(0.5))
  sizes = List.filled_by(4, _ => if rng.chance(0.5) { whole(edit rng, 1, 12) } else { 0.0 })
  lengths =
    List.filled_by(if is_closed { 2 } else { rng.between(1, 4) }, _ => whole(edit rng, 1, 60))
  sides = if is_closed { lengths + lengths } else { lengths }
  Puzzle {
    parts,
    depth: min(sizes[0], 2.0),
    caps: [sizes[1], sizes[2]],
    reach: sizes[3],
    sides,
    is_closed,
  }
}

// Each tile is named by its position among the parts.
pub fn steps_of(parts: [Part]) -> List<Step> {
  elastics = List.filled_by(parts.size, at => {
    Part { least, natural, most, is_lopsided } = parts[at]
    tile = Tile {
      name: "{at}",
      width: natural,
      outlines: [line(if is_lopsided { natural / 2.0 } else { natural })],
    }

    Elastic { tile, min_scale: least / natural, max_scale: most / natural }
  })

  List.filled_by(parts.size / 2, i => {
    (at, next) = (2 * i + 1, (2 * i + 2) % parts.size)
    Step {
      motif: if parts[at].least == parts[at].most {
        :rigid(elastics[at].tile)
      } else {
        :flexible(elastics[at])
      },
      connector: if parts[next].most == 0 { none } else { elastics[next] },
    }
  })
}

// An open path is a staircase, so it turns both ways.
pub fn Puzzle.path(self) -> Outline {
  var path = Outline.at(0, 0)
  for i, side in @sides {
    end = path.end()
    path = if i % 2 == 0 {
      path.line_to(end.x + side, end.y)
    } else {
      path.line_to(end.x, end.y + side)
    }
  }

  if @is_closed { Outline.rectangle(0, 0, @sides[0], @sides[1]) } else { path }
}

pub fn Puzzle.border(self, options: Options, marks: [Mark] = []) -> Border {
  plain = Tile { name: "_", width: 1, outlines: [Outline.at(0, @depth).line_to(1, @depth)] }
  var pattern = Pattern { steps: steps_of(@parts), plain }
  if @caps[0] > 0.0 { pattern.start_cap = Tile.line(@caps[0]) }
  if @caps[1] > 0.0 { pattern.end_cap = Tile.line(@caps[1]) }
  if @reach > 0.0 {
    pattern.corners.push(Corner { name: "L", reach: @reach, outlines: [] })
  }

  decorate(@path(), pattern, options, marks)
}

pub fn series_of(parts: [Part], first: Int, count: Int) -> List<Part> {
  List.filled_by(count, i => parts[(first + i) % parts.size])
}

// Returns how far a row has to be stretched or squeezed to fill a room, if it can be.
pub fn misfit(row: [Part], room: F64) -> F64? {
  if not (row.sum(part => part.least) <= room <= row.sum(part => part.most)) { return none }
  (row.sum(part => part.natural) - room).abs()
}

// The same for the row that a stretch was given, or none if it's plain.
pub fn drawn_misfit(parts: [Part], border: Border, stretch: Int, room: F64) -> F64? {
  pieces = row_pieces(border, stretch)
  if pieces.is_empty() { return none }

  expect pieces.sum(piece => piece.to - piece.from).is_near(room, 1e-6)
  row = pieces.map(piece => parts[piece.name.to_int() else panic("parts are numbered")])
  misfit(row, room) else panic("stretch {stretch} has a row that doesn't fit")
}

pub fn meets(asked: Int?, motifs: Int) -> Bool { asked is none or asked == motifs }

// Returns the least misfit of any row that runs from one connector to another, and has the number
// of motifs that's `asked` for, if any is.
pub fn running_misfit(parts: [Part], first: Int, last: Int, room: F64, asked: Int?) -> F64? {
  var misfits = List<F64>(), count = (last - first - 2).floor_mod(parts.size) + 3
  while series_of(parts, first, count).sum(part => part.least) <= room {
    if misfit(series_of(parts, first, count), room) is some(found) and meets(asked, count / 2) {
      misfits.push(found)
    }

    count += parts.size
  }

  misfits.min()
}

// The length that's plain, the skips in the sequence, and the stretching.
type Cost = (F64, Int, F64)

// Tries every connector at the end of every side.
fn least_cost(parts: [Part], rooms: [F64], asked: [Int?], first: Int, finish: Int?) -> Cost? {
  room = rooms.first() else return if finish is none or finish == first { (0, 0, 0) } else { none }

  var costs = List<Cost>()
  for next in 0..parts.size by 2 {
    (plain, skips, strain) = least_cost(parts, rooms[1..], asked[1..], next, finish) else continue
    costs.push((plain + room, skips + (if next == first { 0 } else { 1 }), strain))
    if running_misfit(parts, first, next, room, asked[0]) is some(off) {
      costs.push((plain, skips, strain + off * off / room))
    }
  }

  costs.min_by(cost => cost)
}

// Returns the problem that's due for each stretch.
pub fn expect_best_counts(
  puzzle: Puzzle,
  rooms: [F64],
  asked: [Int?],
  border: Border,
) -> List<Problem?> {
  parts = puzzle.parts
  connectors = List.filled_by(parts.size / 2, i => 2 * i)

  // A closed border doesn't start with a later motif just to stretch less.
  best = if puzzle.is_closed {
    loops = connectors.filter_map(first => least_cost(parts, rooms, asked, first, first))
    loops.min_by(((plain, skips, _)) => (plain, skips))
  } else {
    least_cost(parts, rooms, asked, 0, none)
  }

  misfits = List.filled_by(rooms.size, i => drawn_misfit(parts, border, i, rooms[i]))
  var plain = 0.0, strain = 0.0
  for i, room in rooms {
    if misfits[i] is some(off) { strain += off * off / room } else { plain += room }
  }

  expect best is some((least, _, gentlest)) and plain == least and strain.is_near(gentlest, 1e-9)
  List.filled_by(rooms.size, i => {
    if misfits[i] is not none { return none }
    could_fit = connectors.any(
      a => connectors.any(b => running_misfit(parts, a, b, rooms[i], asked[i]) is not none)
    )
    if could_fit { Problem.breaks_sequence } else { misfit_problem(asked[i]) }
  })
}

pub fn misfit_problem(asked: Int?) -> Problem {
  if asked is none { :wrong_length } else { :wrong_count }
}

// Returns the misfit of the best row that reads the same both ways. A line's begins with the first
// connector, and a ring's is mirrored at its join too, through that connector or the first motif.
pub fn mirrored_misfit(parts: [Part], room: F64, is_ring: Bool, asked: Int? = none) -> F64? {
  var found = List<(Int, F64)>()
  for first in 0..(if is_ring { 2 } else { 1 }) {
    for count in 2..=2 * ((room.ceil().to_int() else 0) + 2) {
      half = series_of(parts, first, count)
      var row = half + half.reversed(), stutters = 0, is_allowed = true
      var motifs = 2 * List.filled_by(count, i => (first + i) % 2).sum()
      for (at, part) in [(count, first + count - 1), (0, first)].first_items(
        if is_ring { 2 } else { 1 }
      ) {
        if part % 2 == 0 and parts.size > 2 { stutters += 1 }
        if not row[at].is_lopsided {
          _ = row.remove(at)
          motifs -= part % 2
        } else if part % 2 == 1 {
          is_allowed = false
        }
      }

      if is_allowed and meets(asked, motifs) and misfit(row, room) is some(off) {
        found.push((stutters, off))
      }
    }
  }

  found.min_by(rank => rank)?.1
}
