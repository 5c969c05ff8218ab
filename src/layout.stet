// Takes a path and a pattern through every stage: splitting, counting, spacing and drawing.
import ./border { Border, Problem, Stretch }
import ./chain { Link, chain, continues, leaves_least_plain }
import ./course { Course, Half, Post }
import ./draft { Draft, drafts_of }
import ./draw { Slot }
import ./leg { Leg }
import ./mark { Mark }
import ./options { Options }
import ./outline { Outline }
import ./pattern { Part, Pattern }
import ./plan { runs_along }
import ./ring
import ./row { Fit, Row, Space, Wanted, halves_held }
import ./run { Run }
import ./sew { Overhang, Spot, Strip }
import ./spacing
import ./strand { Berth }
import ./symmetry
import ./validate

// What's the same for every stretch. For a symmetric border, `symmetric_parts` says which parts are
// their own mirror images, and `mirrors_plain` says that the fallback isn't.
type Job {
  pattern: read Pattern,
  options: Options,
  parts: List<Part?>,
  symmetric_parts: List<Bool>?,
  mirrors_plain: Bool = false,
} where (symmetric_parts is not none) == options.is_symmetric

pub fn lay_out(path: Outline, pattern: Pattern, options: Options, marks: [Mark]) -> Border {
  validate.check_options(options)
  validate.check_path(path, options.tolerance)
  validate.check_pattern(pattern, options.tolerance)
  for mark in marks { validate.check_mark(mark, options.tolerance) }

  runs = runs_along(path, pattern, options, marks)
  Job(pattern, options, runs).best_border(runs, path.is_closed)
}

fn Job.best_border(self, runs: [Run], is_closed: Bool) -> Border {
  border = @border(runs, is_closed)

  // A ring may start anywhere, unless its start is on a mirror.
  Run { leg, count, .. } = runs[0]
  if leg.track.is_ring and not @options.is_symmetric and border.stretches[0].motif_count == 0 {
    whole = Course { track: leg.track, from: 0, to: leg.track.length(), options: @options, count }
    if ring.restarted(spacing.space(@parts, whole)) is some(track) {
      return @border([Run { ..runs[0], leg: Leg { ..leg, track } }], true)
    }
  }

  border
}

fn Job.border(self, runs: [Run], is_closed: Bool) -> Border {
  drafts = drafts_of(runs, is_closed, @options)
  var border = Border { pieces: [], stretches: [], reports: [] }
  for i, row in @choose_rows(drafts, is_closed) { @add_stretch(edit border, drafts[i], row) }
  border
}

fn Job.new(pattern: Pattern, options: Options, runs: [Run]) -> Job {
  parts = pattern.parts()
  if not options.is_symmetric {
    return Job { pattern, options, parts, symmetric_parts: none }
  }

  // Stretching a tile stretches any difference between its halves, so each is judged at its widest.
  longest = runs.map(run => run.leg.track.length()).max() else panic("the path isn't empty")
  symmetric_parts = parts.map(present => {
    Part { tile, max_scale, .. } = present else return true
    symmetry.is_symmetric(
      tile.stretched_to(min(tile.width * max_scale, longest)),
      options.tolerance,
    )
  })

  mirrors_plain = not symmetry.is_symmetric(pattern.plain.stretched_to(longest), options.tolerance)
  Job { pattern, options, parts, symmetric_parts, mirrors_plain }
}

// Returns each stretch's row, or none if it's to be plain.
fn Job.choose_rows(self, drafts: [Draft], is_closed: Bool) -> List<Row?> {
  require drafts[0].course.options.is_symmetric == @options.is_symmetric

  spec is_chained = not drafts[0].course.track.is_ring and not @options.is_symmetric

  claim result.size == drafts.size
  claim every i, choice in result {
    if choice is some(row) and @space(drafts[i]) returns space { @suits(drafts[i], space, row) }
  }

  // A decorated stretch that has a count holds exactly that many motifs, on a curve too.
  claim every i, choice in result {
    if choice is some(row) and drafts[i].run.count is some(motifs) {
      halves_held(row) * drafts[i].times_drawn() == 2 * motifs
    }
  }

  // A stretch that doesn't depend on its neighbors is only plain if no row suits it.
  claim every i, choice in result {
    if choice is none and not is_chained and @space(drafts[i]) returns space {
      @rules_out(drafts[i], space)
    }
  }

  claim if is_chained {
    every i in 1..result.size { continues(result[i - 1], result[i]) }
  }

  claim if is_chained and is_closed { continues(result[result.size - 1], result[0]) }
  claim if is_chained and @links(drafts, is_closed) returns found {
    leaves_least_plain(found, result, @parts.size, is_closed)
  }

  // A border's stretches are either all chained, or none is.
  if drafts[0].kind is :chained {
    return chain(@links(drafts, is_closed), @parts.size, is_closed)
  }

  drafts.map(draft => @fits(draft, @space(draft)).first()?.row)
}

// Lists the rows on offer for each chained stretch. A curve's leave out some that couldn't be
// chosen.
fn Job.links(self, drafts: [Draft], is_closed: Bool) -> List<Link> {
  spaces = drafts.map(draft => @space(draft))
  is_own_neighbor = is_closed and drafts.size == 1
  if not is_own_neighbor and spaces.any(space => space.curve is not none) {
    return @reachable_links(drafts, spaces, is_closed)
  }

  List.filled_by(drafts.size, i => {
    wanted: Wanted = if is_own_neighbor {
      :closing
    } else if i == 0 and not is_closed {
      :from_first_motif
    } else {
      :all
    }

    Link { room: spaces[i].room, fits: @fits(drafts[i], spaces[i], wanted) }
  })
}

// Follows the sequence from its first motif, and only tries the rows that start where it can get
// to. If it gets through with no overlaps or skips, and decorates every stretch that any row fits,
// then no other route is better. Otherwise the rest of the rows are tried as well.
fn Job.reachable_links(self, drafts: [Draft], spaces: [Space], is_closed: Bool) -> List<Link> {
  require spaces.size == drafts.size

  claim result.size == drafts.size
  claim every i, link in result {
    every fit in link.fits { @suits(drafts[i], spaces[i], fit.row) }
  }

  var links = List<Link>(), untried = List<Wanted?>(), reached: Set<Size> = Set.of([0])
  for i, draft in drafts {
    space = spaces[i]
    var (first, rest): (Wanted, Wanted?) = if i == 0 and not is_closed {
      (:from_first_motif, none)
    } else if space.curve is none {
      (:all, none)
    } else {
      (:starting_at(copy reached), :not_starting_at(copy reached))
    }

    var fits = @fits(draft, space, first)
    if fits.is_empty() and rest.take() is some(wanted) { fits = @fits(draft, space, wanted) }

    // After a stretch that has to be plain, the sequence resumes where it stopped.
    if not fits.is_empty() {
      onward = fits.filter(fit => reached.has(fit.row.first) and not fit.overlaps)
      reached = Set.of(onward.map(fit => fit.row.last()))
    }

    links.push(Link { room: space.room, fits })
    untried.push(rest)
  }

  gets_through = if is_closed { reached.has(0) } else { not reached.is_empty() }
  if gets_through { return links }

  List.filled_by(drafts.size, i => {
    wanted = untried[i] else return links[i]
    others = @fits(drafts[i], spaces[i], wanted)

    // Their order settles ties.
    Link { room: spaces[i].room, fits: (links[i].fits + others).sorted_by(fit => fit.row.first) }
  })
}

// Says whether a row is of the kind that a stretch needs, and fills it. Curves are left to the
// tests.
spec fn Job.suits(self, draft: Draft, space: Space, row: Row) -> Bool {
  is_ring = draft.course.track.is_ring
  is_right_kind = if draft.course.twin is not none {
    space.is_running(row, :from_first_motif)
  } else if @symmetric_parts is some(symmetric) {
    space.is_half(row, symmetric, is_ring)
  } else if is_ring {
    space.is_ring(row)
  } else {
    space.is_running(row, :all)
  }

  is_right_kind
    and not draft.counts_clash
    and space.meets_quota(row)
    and (space.curve is not none or space.is_filled_by(row))
}

spec fn Job.rules_out(self, draft: Draft, space: Space) -> Bool {
  space.curve is not none or every row: Row { not @suits(draft, space, row) }
}

// Lists the rows that would fill a stretch. If it doesn't depend on its neighbors, that's just the
// best.
fn Job.fits(self, draft: Draft, space: Space, wanted: Wanted = :all) -> List<Fit> {
  require draft.course.options.is_symmetric == @options.is_symmetric

  claim every fit in result { @suits(draft, space, fit.row) }
  claim if result.size == 0
      and (wanted is not :from_first_motif
        or @symmetric_parts is not none
        or draft.course.track.is_ring) {
    @rules_out(draft, space)
  }

  if draft.counts_clash { return [] }
  best = match draft.kind {
    :chained => return space.running_fits(wanted)
    :ring => space.ring_fit()
    :mirrored(_) => @mirrored_fit(space, false)
    :mirrored_ring(_) => @mirrored_fit(space, true)
    :first_twin | :second_twin => space.leading_fit()
  }

  if best is some(fit) { [fit] } else { [] }
}

fn Job.mirrored_fit(self, space: Space, is_ring: Bool) -> Fit? {
  space.mirrored_fit(@symmetric_parts else panic("only a symmetric border has mirrors"), is_ring)
}

fn Job.space(self, draft: Draft) -> Space { spacing.space(@parts, draft.course) }

fn Job.why_plain(self, draft: Draft) -> Problem {
  claim if result != :breaks_sequence and @space(draft) returns space { @rules_out(draft, space) }
  claim if result == :breaks_sequence and @space(draft) returns space {
    any row: Row { @suits(draft, space, row) }
  }

  if @fits(draft, @space(draft), :any_one).first() is some(fit) {
    prove @suits(draft, @space(draft), fit.row)
    return :breaks_sequence
  }

  straightened = spacing.straightened(@parts, draft.course)
  if not @fits(draft, straightened).is_empty() { return :too_curved }
  if draft.course.count is none { :wrong_length } else { :wrong_count }
}

fn Job.add_stretch(self, edit border: Border, draft: Draft, choice: Row?) {
  Run { leg, start, end, .. } = draft.run
  (track, stretch, length) = (leg.track, border.stretches.size, leg.track.length())
  why_plain = if choice is none { @why_plain(draft) } else { none }
  border.reports.append(draft.run.reports(stretch, why_plain))

  spots = @spots(draft, choice)
  motif_count = spots.count(spot => spot.role == :motif)
  strip = Strip {
    track,
    spots,
    start: start.edge,
    end: end.edge,
    rooms: (start.slant_room(), end.slant_room()),
  }

  if start.fitting is some(fitting) { border.pieces.push(fitting.piece(stretch, 0)) }
  border.pieces.append(strip.sew(stretch, @options.tolerance))
  if end.fitting is some(fitting) { border.pieces.push(fitting.piece(stretch, length)) }
  border.stretches.push(Stretch {
    start: track.point(0),
    end: track.point(length),
    length,
    motif_count,
  })
}

fn Job.spots(self, draft: Draft, choice: Row?) -> List<Spot> {
  (from, to) = draft.extent()
  Run { leg, start, end, .. } = draft.run
  (first, last) = (start.covered, leg.track.length() - end.covered)
  row = choice else return @plain_spots(draft, first, last, start.is_askew or end.is_askew)

  @plain_spots(draft, first, from, start.is_askew)
    + @row_spots(draft, row)
    + @plain_spots(draft, to, last, end.is_askew)
}

fn Job.plain_spots(self, draft: Draft, from: F64, to: F64, is_askew: Bool) -> List<Spot> {
  // A gap of less than a tick is only rounding, and gets nothing unless it has an edge to reach.
  tick = @options.tick()
  if to - from < tick {
    return if is_askew { [@plain_spot(draft, from, max(from, to))] } else { [] }
  }

  if @mirrors_plain and draft.mirror() is some(mirror) and from + tick <= mirror <= to - tick {
    return [@plain_spot(draft, from, mirror), @plain_spot(draft, mirror, to)]
  }

  [@plain_spot(draft, from, to)]
}

fn Job.plain_spot(self, draft: Draft, from: F64, to: F64) -> Spot {
  slot = Slot { from, to, is_mirrored: @mirrors_plain and draft.is_reflected_at((from + to) / 2.0) }
  Spot { tile: @pattern.plain, role: :plain, is_rigid: false, slot }
}

fn Job.row_spots(self, draft: Draft, row: Row) -> List<Spot> {
  (course, berths) = (draft.course, @berths(draft, row))
  match draft.kind {
    :chained | :ring | :first_twin => @own_spots(course, row, berths)
    :mirrored(_) | :mirrored_ring(_) => {
      @own_spots(course, row, berths) + @reflected_spots(course, row, berths)
    }
    :second_twin => @reflected_spots(course, row, berths)
  }
}

fn Job.own_spots(self, course: Course, row: Row, berths: [Berth]) -> List<Spot> {
  from self

  var spots = List<Spot>()
  for berth in berths {
    part = @parts[row.part(berth.at)] else continue

    // A halved part gets its other half back, beyond the mirror.
    var slot = copy berth.slot
    if berth.at == 0 and row.halves_first { slot.from = -slot.to }
    if berth.at == row.size - 1 and row.halves_last { slot.to = course.reflect(slot.from) }
    spots.push(spot(part, slot, overhang(berth.post, 0, slot)))
  }

  spots
}

// A halved part is its own reflection, so it isn't listed again.
fn Job.reflected_spots(self, course: Course, row: Row, berths: [Berth]) -> List<Spot> {
  from self

  var spots = List<Spot>()
  for berth in reverse berths {
    part = @parts[row.part(berth.at)] else continue
    if row.is_halved(berth.at) { continue }

    (from, to) = (course.reflect(berth.slot.to), course.reflect(berth.slot.from))
    Overhang { before, after } = overhang(berth.post, 1, berth.slot)
    image = Slot { from, to, is_mirrored: true }
    spots.push(spot(part, image, Overhang { before: after, after: before }))
  }

  spots
}

fn spot(part: Part, slot: Slot, overhang: Overhang) -> Spot {
  Spot { tile: part.tile, role: part.role, is_rigid: part.is_rigid, slot, overhang }
}

fn overhang(post: Post?, half: Half, slot: Slot) -> Overhang {
  landed = post else return Overhang {}
  Overhang { before: slot.from - landed.start(half), after: landed.end(half) - slot.to }
}

fn Job.berths(self, draft: Draft, row: Row) -> List<Berth> {
  space = @space(draft)
  if space.curve is some(curve) { return curve.berths(space.cycle, row) }

  var seams: List<F64> = [draft.course.from], ticks = 0
  for length in space.lengths(row) {
    ticks += length
    fraction = F64(ticks) / F64(space.room)
    seams.push(draft.course.from * (1.0 - fraction) + draft.course.row_end() * fraction)
  }

  List.filled_by(row.size, at => Berth { at, slot: Slot { from: seams[at], to: seams[at + 1] } })
}
