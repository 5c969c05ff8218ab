// Compares whole borders with a slow search that's written from NOTES.md. Every size is a whole
// number and every turn a right angle, so that many fits are exact, and the search needs no
// rounding.
import ornament {
  Border, Corner, Elastic, Mark, Options, Outline, Pattern, Problem, Step, Tile, decorate,
}
import random { Rng }
import ./helpers/paths { line }
import ./helpers/readings { problems }

// A missing connector has no length.
pub data Part { least: F64, natural: F64, most: F64, is_lopsided: Bool = false }

// The parts are connectors and motifs by turns, from the connector that leads to the first motif. A
// cap or a reach of zero stands for no such piece.
pub data Puzzle {
  parts: List<Part>,
  depth: F64,
  caps: [F64; 2],
  reach: F64,
  sides: List<F64>,
  is_closed: Bool,
}

pub fn whole(edit rng: Rng, low: Int, high: Int) -> F64 { F64(rng.between(low, high)) }

fn random_parts(edit rng: Rng, rigid_chance: F64) -> List<Part> {
  List.filled_by(2 * rng.between(1, 3), at => {
    (natural, is_lopsided, is_motif) = (rng.between(1, 9), rng.chance(0.4), at % 2 == 1)
    if not is_motif and rng.chance(0.2) { return Part { least: 0, natural: 0, most: 0 } }
    least = whole(edit rng, max(natural - 2, if is_motif { 1 } else { 0 }), natural)
    part = Part {
      least,
      natural: F64(natural),
      most: whole(edit rng, natural, natural + 2),
      is_lopsided,
    }

    if is_motif and rng.chance(rigid_chance) {
      Part { ..part, least: part.natural, most: part.natural }
    } else {
      part
    }
  })
}

pub fn random_puzzle(seed: Int) -> Puzzle {
  var rng = random.new(seed)
  (parts, is_closed) = (random_parts(edit rng, 0.6), rng.chance(0.5))
  sizes = List.filled_by(4, _ => if rng.chance(0.5) { whole(edit rng, 1, 12) } else { 0.0 })
  lengths =
    List.filled_by(if is_closed { 2 } else { rng.between(1, 4) }, _ => whole(edit rng, 1, 60))
  sides = if is_closed { lengths + lengths } else { lengths }
  Puzzle {
    parts,
    depth: min(sizes[0], 2.0),
    caps: [sizes[1], sizes[2]],
    reach: sizes[3],
    sides,
    is_closed,
  }
}

// Each tile is named by its position among the parts.
fn steps_of(parts: [Part]) -> List<Step> {
  elastics = List.filled_by(parts.size, at => {
    Part { least, natural, most, is_lopsided } = parts[at]
    tile = Tile {
      name: "{at}",
      width: natural,
      outlines: [line(if is_lopsided { natural / 2.0 } else { natural })],
    }

    Elastic { tile, min_scale: least / natural, max_scale: most / natural }
  })

  List.filled_by(parts.size / 2, i => {
    (at, next) = (2 * i + 1, (2 * i + 2) % parts.size)
    Step {
      motif: if parts[at].least == parts[at].most {
        :rigid(elastics[at].tile)
      } else {
        :flexible(elastics[at])
      },
      connector: if parts[next].most == 0 { none } else { elastics[next] },
    }
  })
}

// An open path is a staircase, so it turns both ways.
pub fn Puzzle.path(self) -> Outline {
  var path = Outline.at(0, 0)
  for i, side in @sides {
    end = path.end()
    path = if i % 2 == 0 {
      path.line_to(end.x + side, end.y)
    } else {
      path.line_to(end.x, end.y + side)
    }
  }

  if @is_closed { Outline.rectangle(0, 0, @sides[0], @sides[1]) } else { path }
}

pub fn Puzzle.border(self, options: Options, marks: [Mark] = []) -> Border {
  plain = Tile { name: "_", width: 1, outlines: [Outline.at(0, @depth).line_to(1, @depth)] }
  var pattern = Pattern { steps: steps_of(@parts), plain }
  if @caps[0] > 0.0 { pattern.start_cap = Tile.line(@caps[0]) }
  if @caps[1] > 0.0 { pattern.end_cap = Tile.line(@caps[1]) }
  if @reach > 0.0 {
    pattern.corners.push(Corner { name: "L", reach: @reach, outlines: [] })
  }

  decorate(@path(), pattern, options, marks)
}

// Joint `at` is where the side with that number starts.
fn Puzzle.is_tip(self, at: Int) -> Bool { not @is_closed and (at == 0 or at == @sides.size) }

fn Puzzle.piece_size(self, at: Int) -> F64 {
  if @is_tip(at) { @caps[min(at, 1)] } else { @reach }
}

// Lists the length of each side that meets at a joint, with the joint at its other end.
fn Puzzle.arms(self, at: Int) -> List<(F64, Int)> {
  arms =
    [(at - 1, at - 1), (at, at + 1)].filter(((side, _)) => @is_closed or 0 <= side < @sides.size)
  arms.map(((side, far)) => (@sides[side.floor_mod(@sides.size)], far))
}

// A piece gives way if it would overlap another, and takes more than half of their side.
fn Puzzle.has_room(self, at: Int) -> Bool {
  size = @piece_size(at)
  @arms(at).all(((length, far)) => {
    is_rival = @arms(far).all(((other, _)) => @piece_size(far) <= other)
    2.0 * size <= length or size + (if is_rival { @piece_size(far) } else { 0.0 }) <= length
  })
}

// At a right angle, the sides keep back by the border's depth if the path turns toward it. A frame
// always does, and a staircase at every other corner.
fn Puzzle.margin(self, at: Int) -> F64 {
  is_inside = @is_closed or not @is_tip(at) and at % 2 == 1
  max(if @has_room(at) { @piece_size(at) } else { 0.0 }, if is_inside { @depth } else { 0.0 })
}

fn Puzzle.rooms(self, is_symmetric: Bool) -> List<F64> {
  List.filled_by(@sides.size, i => {
    (start, end) = (@margin(i), @margin(i + 1))
    max(@sides[i] - (if is_symmetric { 2.0 * max(start, end) } else { start + end }), 0.0)
  })
}

// Lists the reports that are due, given what's wrong with each side.
fn Puzzle.problems(self, of_side: fn(Int) -> Problem?) -> List<(Int, Problem)> {
  var due = List<(Int, Problem)>()
  for at in 0..@sides.size + (if @is_closed { 0 } else { 1 }) {
    if not @has_room(at) {
      due.push(
        (min(at, @sides.size - 1), if @is_tip(at) { :no_room_for_cap } else { :no_room_for_corner })
      )
    }

    if at < @sides.size and of_side(at) is some(problem) { due.push((at, problem)) }
  }

  due
}

fn run_of(parts: [Part], first: Int, count: Int) -> List<Part> {
  List.filled_by(count, i => parts[(first + i) % parts.size])
}

// Returns how far a row has to be stretched or squeezed to fill a room, if it can be.
fn misfit(row: [Part], room: F64) -> F64? {
  if not (row.sum(part => part.least) <= room <= row.sum(part => part.most)) { return none }
  (row.sum(part => part.natural) - room).abs()
}

// The same for the row that a stretch was given, or none if it's plain.
pub fn drawn_misfit(parts: [Part], border: Border, stretch: Int, room: F64) -> F64? {
  pieces =
    border.pieces.filter(piece => piece.stretch == stretch and piece.role is :motif | :connector)
  if pieces.is_empty() { return none }

  expect pieces.sum(piece => piece.to - piece.from).is_near(room, 1e-6)
  row = pieces.map(piece => parts[piece.name.to_int() else panic("parts are numbered")])
  misfit(row, room) else panic("stretch {stretch} has a row that doesn't fit")
}

fn meets(asked: Int?, motifs: Int) -> Bool { asked is none or asked == motifs }

// Returns the least misfit of any row that runs from one connector to another, and has the number
// of motifs that's `asked` for, if any is.
pub fn running_misfit(parts: [Part], first: Int, last: Int, room: F64, asked: Int?) -> F64? {
  var misfits = List<F64>(), count = (last - first - 2).floor_mod(parts.size) + 3
  while run_of(parts, first, count).sum(part => part.least) <= room {
    if misfit(run_of(parts, first, count), room) is some(found) and meets(asked, count / 2) {
      misfits.push(found)
    }

    count += parts.size
  }

  misfits.min()
}

// The length that's plain, the skips in the sequence, and the stretching.
type Cost = (F64, Int, F64)

// Tries every connector at the end of every side.
fn least_cost(parts: [Part], rooms: [F64], asked: [Int?], first: Int, finish: Int?) -> Cost? {
  room = rooms.first() else return if finish is none or finish == first { (0, 0, 0) } else { none }

  var costs = List<Cost>()
  for next in 0..parts.size by 2 {
    (plain, skips, strain) = least_cost(parts, rooms[1..], asked[1..], next, finish) else continue
    costs.push((plain + room, skips + (if next == first { 0 } else { 1 }), strain))
    if running_misfit(parts, first, next, room, asked[0]) is some(off) {
      costs.push((plain, skips, strain + off * off / room))
    }
  }

  costs.min_by(cost => cost)
}

test "the counts leave the least plain, and then stretch least" (seed: Int) {
  puzzle = random_puzzle(seed)
  (border, asked) = (puzzle.border(Options {}), List<Int?>.filled(puzzle.sides.size, none))
  why_plain = expect_best_counts(puzzle, puzzle.rooms(false), asked, border)
  expect problems(border) == puzzle.problems(i => why_plain[i])
}

// Returns the problem that's due for each stretch.
pub fn expect_best_counts(
  puzzle: Puzzle,
  rooms: [F64],
  asked: [Int?],
  border: Border,
) -> List<Problem?> {
  parts = puzzle.parts
  connectors = List.filled_by(parts.size / 2, i => 2 * i)

  // A closed border doesn't start with a later motif just to stretch less.
  best = if puzzle.is_closed {
    loops = connectors.filter_map(first => least_cost(parts, rooms, asked, first, first))
    loops.min_by(((plain, skips, _)) => (plain, skips))
  } else {
    least_cost(parts, rooms, asked, 0, none)
  }

  misfits = List.filled_by(rooms.size, i => drawn_misfit(parts, border, i, rooms[i]))
  var plain = 0.0, strain = 0.0
  for i, room in rooms {
    if misfits[i] is some(off) { strain += off * off / room } else { plain += room }
  }

  expect best is some((least, _, gentlest)) and plain == least and strain.is_near(gentlest, 1e-9)
  List.filled_by(rooms.size, i => {
    if misfits[i] is not none { return none }
    could_fit = connectors.any(
      a => connectors.any(b => running_misfit(parts, a, b, rooms[i], asked[i]) is not none)
    )
    if could_fit { Problem.breaks_sequence } else { misfit_problem(asked[i]) }
  })
}

pub fn misfit_problem(asked: Int?) -> Problem {
  if asked is none { :wrong_length } else { :wrong_count }
}

// Returns the misfit of the best row that reads the same both ways. A line's begins with the first
// connector, and a ring's is mirrored at its join too, through that connector or the first motif.
pub fn mirrored_misfit(parts: [Part], room: F64, is_ring: Bool, asked: Int? = none) -> F64? {
  var found = List<(Int, F64)>()
  for first in 0..(if is_ring { 2 } else { 1 }) {
    for count in 2..=2 * ((room.ceil().to_int() else 0) + 2) {
      half = run_of(parts, first, count)
      var row = half + half.reversed(), stutters = 0, is_allowed = true
      var motifs = 2 * List.filled_by(count, i => (first + i) % 2).sum()
      for (at, part) in [(count, first + count - 1), (0, first)].first_items(
        if is_ring { 2 } else { 1 }
      ) {
        if part % 2 == 0 and parts.size > 2 { stutters += 1 }
        if not row[at].is_lopsided {
          _ = row.remove(at)
          motifs -= part % 2
        } else if part % 2 == 1 {
          is_allowed = false
        }
      }

      if is_allowed and meets(asked, motifs) and misfit(row, room) is some(off) {
        found.push((stutters, off))
      }
    }
  }

  found.min_by(rank => rank)?.1
}

test "a symmetric side gets its best mirrored row, if it has any" (seed: Int) {
  puzzle = random_puzzle(seed)
  (rooms, border) = (puzzle.rooms(true), puzzle.border(Options { is_symmetric: true }))
  best = rooms.map(room => mirrored_misfit(puzzle.parts, room, false))
  for i, room in rooms {
    expect drawn_misfit(puzzle.parts, border, i, room) == best[i]
  }

  expect problems(border)
    == puzzle.problems(i => if best[i] is none { Problem.wrong_length } else { none })
}

test "a ring of flexible motifs gets its best row, if it has any" (seed: Int, is_symmetric: Bool) {
  expect_best_ring(seed, is_symmetric, none)
}

test "or its best with the count that it's given" (seed: Int, is_symmetric: Bool) {
  for asked in 1..=12 { expect_best_ring(seed, is_symmetric, asked) }
}

fn expect_best_ring(seed: Int, is_symmetric: Bool, asked: Int?) {
  var rng = random.new(seed)
  parts = random_parts(edit rng, 0)
    .map(part => if part.most == 0 { part } else { Part { ..part, most: part.most + 1.0 } })
  circle = Outline.circle(0, 0, whole(edit rng, 1, 12))
  marks: List<Mark> = if asked is some(motifs) { [Mark.count(1, 1, motifs)] } else { [] }
  border = decorate(circle, Pattern { steps: steps_of(parts) }, Options { is_symmetric }, marks)

  room = border.stretches[0].length
  best = if is_symmetric {
    mirrored_misfit(parts, room, true, asked)
  } else {
    List
      .filled_by(80, laps => run_of(parts, 0, (laps + 1) * parts.size))
      .filter(row => meets(asked, row.size / 2))
      .filter_map(row => misfit(row, room))
      .min()
  }

  expect drawn_misfit(parts, border, 0, room) == best
  expect best is none or meets(asked, border.stretches[0].motif_count)
}
