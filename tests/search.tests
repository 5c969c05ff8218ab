// Compares whole borders with the slow search in helpers/puzzles.tests.
import ornament { Mark, Options, Outline, Pattern, Problem, decorate }
import random
import ./helpers/puzzles {
  Part, Puzzle, drawn_misfit, expect_best_counts, meets, mirrored_misfit, misfit, random_parts,
  random_puzzle, series_of, steps_of, whole,
}
import ./helpers/readings { problems }

// Joint `at` is where the side with that number starts.
fn Puzzle.is_tip(self, at: Int) -> Bool { not @is_closed and (at == 0 or at == @sides.size) }

fn Puzzle.piece_size(self, at: Int) -> F64 {
  if @is_tip(at) { @caps[min(at, 1)] } else { @reach }
}

// Lists the length of each side that meets at a joint, with the joint at its other end.
fn Puzzle.arms(self, at: Int) -> List<(F64, Int)> {
  arms =
    [(at - 1, at - 1), (at, at + 1)].filter(((side, _)) => @is_closed or 0 <= side < @sides.size)
  arms.map(((side, far)) => (@sides[side.floor_mod(@sides.size)], far))
}

// A piece gives way if it would overlap another, and takes more than half of their side.
fn Puzzle.has_room(self, at: Int) -> Bool {
  size = @piece_size(at)
  @arms(at).all(((length, far)) => {
    is_rival = @arms(far).all(((other, _)) => @piece_size(far) <= other)
    2.0 * size <= length or size + (if is_rival { @piece_size(far) } else { 0.0 }) <= length
  })
}

// At a right angle, the sides keep back by the border's depth if the path turns toward it. A frame
// always does, and a staircase at every other corner.
fn Puzzle.margin(self, at: Int) -> F64 {
  is_inside = @is_closed or not @is_tip(at) and at % 2 == 1
  max(if @has_room(at) { @piece_size(at) } else { 0.0 }, if is_inside { @depth } else { 0.0 })
}

fn Puzzle.rooms(self, is_symmetric: Bool) -> List<F64> {
  List.filled_by(@sides.size, i => {
    (start, end) = (@margin(i), @margin(i + 1))
    max(@sides[i] - (if is_symmetric { 2.0 * max(start, end) } else { start + end }), 0.0)
  })
}

// Lists the reports that are due, given what's wrong with each side.
fn Puzzle.problems(self, of_side: fn(Int) -> Problem?) -> List<(Int, Problem)> {
  var due = List<(Int, Problem)>()
  for at in 0..@sides.size + (if @is_closed { 0 } else { 1 }) {
    if not @has_room(at) {
      due.push(
        (min(at, @sides.size - 1), if @is_tip(at) { :no_room_for_cap } else { :no_room_for_corner })
      )
    }

    if at < @sides.size and of_side(at) is some(problem) { due.push((at, problem)) }
  }

  due
}

test "the counts leave the least plain, and then stretch least" (seed: Int) {
  puzzle = random_puzzle(seed)
  (border, asked) = (puzzle.border(Options {}), List<Int?>.filled(puzzle.sides.size, none))
  why_plain = expect_best_counts(puzzle, puzzle.rooms(false), asked, border)
  expect problems(border) == puzzle.problems(i => why_plain[i])
}

test "a symmetric side gets its best mirrored row, if it has any" (seed: Int) {
  puzzle = random_puzzle(seed)
  (rooms, border) = (puzzle.rooms(true), puzzle.border(Options { is_symmetric: true }))
  best = rooms.map(room => mirrored_misfit(puzzle.parts, room, false))
  for i, room in rooms {
    expect drawn_misfit(puzzle.parts, border, i, room) == best[i]
  }

  expect problems(border)
    == puzzle.problems(i => if best[i] is none { Problem.wrong_length } else { none })
}

test "a ring of flexible motifs gets its best row, if it has any" (seed: Int, is_symmetric: Bool) {
  expect_best_ring(seed, is_symmetric, none)
}

test "or its best with the count that it's given" (seed: Int, is_symmetric: Bool) {
  for asked in 1..=12 { expect_best_ring(seed, is_symmetric, asked) }
}

fn expect_best_ring(seed: Int, is_symmetric: Bool, asked: Int?) {
  var rng = random.new(seed)
  parts = random_parts(edit rng, 0)
    .map(part => if part.most == 0 { part } else { Part { ..part, most: part.most + 1.0 } })
  circle = Outline.circle(0, 0, whole(edit rng, 1, 12))
  marks: List<Mark> = if asked is some(motifs) { [Mark.count(1, 1, motifs)] } else { [] }
  border = decorate(circle, Pattern { steps: steps_of(parts) }, Options { is_symmetric }, marks)

  room = border.stretches[0].length
  best = if is_symmetric {
    mirrored_misfit(parts, room, true, asked)
  } else {
    List
      .filled_by(80, laps => series_of(parts, 0, (laps + 1) * parts.size))
      .filter(row => meets(asked, row.size / 2))
      .filter_map(row => misfit(row, room))
      .min()
  }

  expect drawn_misfit(parts, border, 0, room) == best
  expect best is none or meets(asked, border.stretches[0].motif_count)
}
