// Adds marks to the slow search. They all fall on whole distances, so it can follow the rules in
// README.md and NOTES.md one unit of the path at a time.
import ornament { Border, Mark, Options, Point, Problem, Tile }
import random
import ./helpers/geometry { is_near }
import ./helpers/puzzles {
  Puzzle, drawn_misfit, expect_best_counts, mirrored_misfit, misfit_problem, random_puzzle,
  running_misfit,
}
import ./helpers/readings { problems }
import ./helpers/trace { Trace }

type Kind = corner | medallion | opening

// A medallion or an opening takes `half` on each side of its mark.
type Wish { kind: Kind, at: Int, half: Int }

type Count { at: Int, motifs: Int }

// Every opening has the same cap, or none if that's zero.
type Plot { puzzle: Puzzle, wishes: List<Wish>, cap: F64, counts: List<Count> = [] }

type Stop = tip | corner | edge | medallion

// `margin` is how far the row keeps back.
type End { at: Int, stop: Stop, margin: F64 = 0, problem: Problem? = none }

// On a closed path, it starts within the first lap, and may end in the second.
type Reach { start: End, end: End }

fn units(length: F64) -> Int { length.to_int() else panic("it's finite") }

fn random_plot(seed: Int) -> Plot {
  var rng = random.stream(seed, 1)
  var plot = Plot { puzzle: random_puzzle(seed), wishes: [], cap: F64(max(rng.between(-6, 9), 0)) }

  // Many marks are on the middle of a side, or beside a corner.
  for _ in 0..rng.between(1, 4) {
    side = rng.below(plot.puzzle.sides.size)
    (from, length) = (units(plot.puzzle.sides[..side].sum()), units(plot.puzzle.sides[side]))
    at = from
      + [0, length / 2, length / 2, rng.between(0, length), rng.between(0, length)][rng.below(5)]
    kind = [Kind.corner, Kind.medallion, Kind.medallion, Kind.opening][rng.below(4)]
    plot.wishes.push(Wish { kind, at: plot.wrapped(at), half: rng.between(1, 6) })
  }

  plot
}

// Many counts are on or beside the end of a stretch, and ask for about as many as would fit it.
fn counted_plot(seed: Int) -> Plot {
  var plot = random_plot(seed), rng = random.stream(seed, 2)
  if rng.chance(0.5) { plot.wishes.truncate(rng.below(2)) }

  parts = plot.puzzle.parts
  pitch = parts.sum(part => part.natural) / F64(parts.size / 2)
  for reach in plot.stretches().0 {
    (from, to) = (reach.start.at, reach.end.at)
    for _ in 0..rng.below(3) {
      near = [from - 1, from, to, to + 1, rng.between(from, to)][min(rng.below(8), 4)]
      motifs = max(units((reach.room() / pitch).round()) + [-1, 0, 0, 1][rng.below(4)], 1)
      plot.counts.push(Count { at: plot.wrapped(near).clamp(0, plot.length()), motifs })
    }
  }

  rng.shuffle(edit plot.counts)
  plot
}

fn Plot.length(self) -> Int { units(@puzzle.sides.sum()) }

fn Plot.wrapped(self, at: Int) -> Int {
  if @puzzle.is_closed { at.floor_mod(@length()) } else { at }
}

fn Plot.point(self, at: Int) -> Point {
  Trace {
    points: @puzzle.path().points() + (if @puzzle.is_closed { [Point { x: 0, y: 0 }] } else { [] }),
    is_ring: @puzzle.is_closed,
  }.point(F64(at))
}

fn Plot.border(self, is_symmetric: Bool) -> Border {
  marks = @wishes.map(wish => {
    (at, length) = (@point(wish.at), F64(2 * wish.half))
    match wish.kind {
      :corner => Mark.corner(at.x, at.y)
      :medallion => Mark.medallion(at.x, at.y, Tile.line(length))
      :opening => Mark.opening(at.x, at.y, length, if @cap > 0.0 { Tile.line(@cap) } else { none })
    }
  })

  counts = @counts.map(count => Mark { at: @point(count.at), kind: :count(count.motifs) })
  @puzzle.border(Options { is_symmetric }, counts + marks)
}

// Says whether the unit of the path that begins at a distance is in an opening.
fn Plot.is_bare(self, unit: Int) -> Bool {
  @wishes.any(
    wish => wish.kind == :opening and 0 <= @wrapped(unit - wish.at + wish.half) < 2 * wish.half
  )
}

// Returns the number of the side that begins at a distance, if the path turns there.
fn Plot.turn_at(self, at: Int) -> Int? {
  sides = List.filled_by(@puzzle.sides.size, i => i)
  sides.first_where(
    i => (i > 0 or @puzzle.is_closed) and units(@puzzle.sides[..i].sum()) == @wrapped(at)
  )
}

fn Plot.stop_at(self, at: Int) -> Stop? {
  is_tip = not @puzzle.is_closed and (at == 0 or at == @length())
  is_marked = @wishes.any(wish => wish.kind == :corner and wish.at == @wrapped(at))
  if @is_bare(at - 1) or @is_bare(at) { return :edge }
  if is_tip { :tip } else if is_marked or @turn_at(at) is not none { :corner } else { none }
}

// Lists the stretches as they are before any medallion, and with no margins.
fn Plot.legs(self) -> List<Reach> {
  var legs = List<Reach>()
  for from in 0..@length() {
    first = @stop_at(from) else continue
    if @is_bare(from) { continue }
    var to = from + 1
    while @stop_at(to) is none { to += 1 }
    last = @stop_at(to) else panic("it's a stop")
    legs.push(Reach { start: End { at: from, stop: first }, end: End { at: to, stop: last } })
  }

  legs
}

fn Reach.length(self) -> F64 { F64(@end.at - @start.at) }

// No corner piece suits a marked corner, where the path goes straight on.
fn Plot.piece_size(self, end: End) -> F64 {
  match end.stop {
    :tip => @puzzle.caps[min(end.at, 1)]
    :corner => if @turn_at(end.at) is none { 0.0 } else { @puzzle.reach }
    :edge | :medallion => @cap
  }
}

// Lists the length of each leg that ends at a stop, with its other end.
fn Plot.arms(self, end: End) -> List<(F64, End)> {
  var arms = List<(F64, End)>()
  for leg in @legs() {
    if leg.start.at == @wrapped(end.at) { arms.push((leg.length(), leg.end)) }
    if @wrapped(leg.end.at) == @wrapped(end.at) { arms.push((leg.length(), leg.start)) }
  }

  arms
}

// A piece gives way if it would overlap another, and takes more than half of their leg.
fn Plot.has_room(self, end: End) -> Bool {
  size = @piece_size(end)
  @arms(end).all(((length, far)) => {
    is_rival = @arms(far).all(((other, _)) => @piece_size(far) <= other)
    2.0 * size <= length or size + (if is_rival { @piece_size(far) } else { 0.0 }) <= length
  })
}

fn Plot.depth_at(self, at: Int) -> F64 {
  if @turn_at(at) is some(side) and (@puzzle.is_closed or side % 2 == 1) {
    @puzzle.depth
  } else {
    0.0
  }
}

// `outward` is the direction in which the leg ends.
fn Plot.finished(self, end: End, outward: Int) -> End {
  var margin = if @has_room(end) { @piece_size(end) } else { 0.0 }
  if end.stop == :corner { margin = max(margin, @depth_at(end.at)) }

  // The border is at most 2 deep, so two sides only overlap across a corner's opening of 2.
  (middle, far) = (end.at + outward, end.at + 2 * outward)
  is_narrow = end.stop == :edge and @arms(End { at: far, stop: :edge }).size > 0
  if is_narrow and @turn_at(end.at) is none and @turn_at(far) is none {
    margin = max(margin, @depth_at(middle) - 1.0)
  }

  problem: Problem? = match end.stop {
    :corner if outward > 0 or @puzzle.reach == 0 => none
    :corner if @turn_at(end.at) is none => :no_corner_for_turn
    :corner => if @has_room(end) { none } else { :no_room_for_corner }
    else => if @has_room(end) { none } else { :no_room_for_cap }
  }

  End { ..end, margin, problem }
}

// Returns the stretches in order, and the places of the medallions that are left out.
fn Plot.stretches(self) -> (List<Reach>, List<Int>) {
  var all =
    @legs().map(leg => Reach { start: @finished(leg.start, -1), end: @finished(leg.end, 1) })
  var left_out = List<Int>()
  for wish in @wishes.filter(wish => wish.kind == :medallion) {
    half = F64(wish.half)
    host = all.find_where(reach => {
      along = F64(@wrapped(wish.at - reach.start.at))
      reach.start.margin + half <= along <= reach.length() - reach.end.margin - half
    }) else {
      left_out.push(wish.at)
      continue
    }

    Reach { start, end } = all.remove(host)
    met = End { at: start.at + @wrapped(wish.at - start.at), stop: :medallion, margin: half }
    all.push(Reach { start, end: met })
    all.push(Reach {
      start: End { ..met, at: wish.at },
      end: End { ..end, at: end.at - met.at + wish.at },
    })
  }

  (all.sorted_by(reach => reach.start.at), left_out)
}

// Returns how far a place is from a stretch along the path. One that only ends there is a little
// further than one that leaves.
fn Plot.remoteness(self, at: Int, reach: Reach) -> F64 {
  laps = if @puzzle.is_closed { [0, @length(), -@length()] } else { [0, 0, 0] }
  laps
      .map(lap => {
        if at + lap == reach.end.at {
          0.5
        } else {
          F64(max(max(reach.start.at - at - lap, at + lap - reach.end.at), 0))
        }
      })
      .min()
    else panic("there are three")
}

// Returns the first count that's on a stretch. One on its end is only for it if no other leaves.
fn Plot.asked(self, reach: Reach) -> Int? {
  own = @counts.first_where(count => {
    0.0 <= F64(@wrapped(count.at - reach.start.at)) < reach.length()
      or count.at == @wrapped(reach.end.at) and reach.end.stop is :tip | :edge
  })

  own?.motifs
}

fn Plot.expect_stretches_and_reports(self, border: Border, why_plain: [Problem?]) {
  (stretches, left_out) = @stretches()
  expect border.stretches.size == stretches.size

  var due = List<(Int, Problem)>()
  for i, reach in stretches {
    expect is_near(border.stretches[i].start, @point(reach.start.at))
    expect border.stretches[i].length.is_near(reach.length(), 1e-9)
    if @asked(reach) is some(motifs) and why_plain[i] is none {
      expect border.pieces.count(piece => piece.stretch == i and piece.role == :motif) == motifs
    }

    for problem in [reach.start.problem, why_plain[i], reach.end.problem] {
      if problem is some(found) { due.push((i, found)) }
    }
  }

  expect problems(border).filter(((_, problem)) => problem != :no_room_for_medallion) == due

  reports = border.reports.filter(report => report.problem == :no_room_for_medallion)
  expect reports.size == left_out.size
  for at in left_out {
    nearest = stretches.find_min_by(reach => @remoteness(at, reach))
    expect reports.any(report => nearest == report.stretch and is_near(report.at, @point(at)))
  }
}

fn Reach.room(self) -> F64 { max(@length() - @start.margin - @end.margin, 0.0) }

test "marks give the stretches and reports that are due, and the best counts" (seed: Int) {
  expect_best_border(random_plot(seed))
}

test "and so they do with counts" (seed: Int) { expect_best_border(counted_plot(seed)) }

test "or are refused, if they leave no path" {
  plot = random_plot(each(0..20))
  wish = Wish { kind: :opening, at: plot.length() / 2, half: plot.length() - plot.length() / 2 }
  expect_best_border(Plot { ..plot, wishes: plot.wishes + [wish] })
}

fn expect_best_border(plot: Plot) {
  if plot.legs().is_empty() {
    expect plot.border(false) fails :no_path_left
    return
  }

  (border, rooms) = (plot.border(false), plot.stretches().0.map(reach => reach.room()))
  asked = plot.stretches().0.map(reach => plot.asked(reach))
  plot.expect_stretches_and_reports(border, expect_best_counts(plot.puzzle, rooms, asked, border))
}

fn Plot.nth(self, stretches: [Reach], at: Int) -> Reach? {
  stretches.get(if @puzzle.is_closed { at.floor_mod(stretches.size) } else { at })
}

fn End.ends_side(self) -> Bool { @stop is :tip | :corner }

// Returns the room that two stretches each have, if the mark between them takes the mirror's place.
fn shared_room(first: Reach?, second: Reach?) -> F64? {
  (a, b) = (try first, try second)
  if not a.start.ends_side() or a.end.ends_side() or not b.end.ends_side() { return none }
  if a.length() != b.length() { return none }
  max(a.length() - max(a.start.margin, b.end.margin) - max(a.end.margin, b.start.margin), 0.0)
}

test "with symmetry, each stretch gets the best row for its kind of side" (seed: Int) {
  expect_best_mirrored_border(random_plot(seed))
}

test "or the best that meets its count, and its twin's" (seed: Int) {
  expect_best_mirrored_border(counted_plot(seed))
}

fn expect_best_mirrored_border(plot: Plot) {
  if plot.legs().is_empty() { return }

  (border, stretches, parts) = (plot.border(true), plot.stretches().0, plot.puzzle.parts)
  why_plain = List.filled_by(stretches.size, i => {
    (before, after) = (plot.nth(stretches, i - 1), plot.nth(stretches, i + 1))
    own = stretches[i]
    twin = if shared_room(before, own) is not none {
      before
    } else if shared_room(own, after) is not none {
      after
    } else {
      none
    }

    all_asked = [own, twin else own].filter_map(reach => plot.asked(reach))
    asked = all_asked.first()
    (room, best) = if (shared_room(before, own) else shared_room(own, after)) is some(shared) {
      lasts = List.filled_by(parts.size / 2, motif => 2 * motif)
      least = lasts.filter_map(last => running_misfit(parts, 0, last, shared, asked)).min()
      (shared, if all_asked.min() == all_asked.max() { least } else { none })
    } else {
      padded = max(own.length() - 2.0 * max(own.start.margin, own.end.margin), 0.0)
      left = if own.start.ends_side() and own.end.ends_side() { padded } else { own.room() }
      (left, mirrored_misfit(parts, left, false, asked))
    }

    expect drawn_misfit(parts, border, i, room) == best
    if best is none { misfit_problem(asked) } else { none }
  })

  plot.expect_stretches_and_reports(border, why_plain)
}
