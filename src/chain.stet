// Chooses a row for each stretch, so that the sequence runs on from one to the next.
//
// A phase is the connector at which two stretches meet. A plain stretch hides part of the sequence,
// so it can lead from any phase to any other.
part chain_terms, proofs/routes

import ./fit { Ticks }
import ./row { Fit, Row }

// The rows that would fill one stretch.
pub data Link { room: Ticks, fits: List<Fit> }

// What's wrong with a border, worst first: the length that's plain, the stretches whose motifs
// overlap, the plain stretches after which the sequence doesn't resume where it stopped, and the
// stretching.
type Cost { plain: Int = 0, overlaps: Int = 0, skips: Int = 0, strain: F64 = 0 }

// The cheapest way to reach a phase at the end of a stretch, from a phase at its start.
type Arrival { cost: Cost, from: Size }

// The phase at the start of each stretch, and then at the end of the last.
type Route { cost: Cost, phases: List<Size> }

// Returns each stretch's row, or none if it's to be plain.
pub fn chain(links: [Link], period: Size, is_closed: Bool) -> List<Row?> {
  require not links.is_empty(), period >= 2

  claim result.size == links.size
  claim every i, choice in result {
    if choice is some(row) { links[i].fits.any(fit => fit.row == row) }
  }

  claim every i in 1..result.size { continues(result[i - 1], result[i]) }
  claim if is_closed { continues(result[result.size - 1], result[0]) }
  claim if not is_closed and result[0] is some(row) { row.first == 0 }

  // No other way of carrying the sequence round leaves less plain.
  claim leaves_least_plain(links, result, period, is_closed)

  route = if is_closed { best_loop(links, period) } else { best_route(links, period, 0, false) }
  rows = List.filled_by(links.size, i => links[i].row_between(route.phases[i], route.phases[i + 1]))
  proof rows_follow_route(links, rows, route.phases, links.size)
  rows
}

fn Link.row_between(self, first: Size, last: Size) -> Row? {
  @fits.first_where(fit => fit.row.first == first and fit.row.last() == last)?.row
}

// A closed border starts with the first motif, unless another start leaves less of it plain,
// overlaps less or skips less of the sequence.
fn best_loop(links: [Link], period: Size) -> Route {
  claim result.is_priced(links) and result.phases[0] == result.phases[links.size]
  claim every phases: List<Size> {
    if is_route(phases, links.size, period) and phases[0] == phases[links.size] {
      result.cost.plain <= plain_along(links, phases, links.size)
    }
  }

  unavoidable = links.sum(link => if link.fits.is_empty() { Int(link.room) } else { 0 })
  prove every phases: List<Size> {
    if is_route(phases, links.size, period) {
      unavoidable <= plain_along(links, phases, links.size)
    }
  } by {
    some_is_unavoidable(links, phases, links.size)
  }

  var best = best_route(links, period, 0, true)
  for motif in 1..(period + 1) / 2 {
    invariant every phases: List<Size> {
      if is_route(phases, links.size, period)
          and phases[0] == phases[links.size]
          and phases[0] < 2 * motif {
        best.cost.plain <= plain_along(links, phases, links.size)
      }
    }

    start = 2 * motif
    if best.cost.flaws() == (unavoidable, 0, 0) { break }
    route = best_route(links, period, start, true)
    if route.cost.flaws() < best.cost.flaws() { best = route }
  }

  best
}

fn best_route(links: [Link], period: Size, start: Size, is_closed: Bool) -> Route {
  claim result.is_priced(links) and result.phases[0] == start
  claim if is_closed { result.phases[links.size] == start }
  claim every phases: List<Size> {
    if is_route(phases, links.size, period)
        and phases[0] == start
        and (phases[links.size] == start or not is_closed) {
      result.cost.plain <= plain_along(links, phases, links.size)
    }
  }

  var origin = List<Arrival?>.filled(period, none)
  origin[start] = Arrival { cost: Cost {}, from: start }

  spec opening = origin
  var stages: List<List<Arrival?>> = [origin]
  for i, link in links {
    invariant stages.size == i + 1
      and identical(stages[0], opening)
      and are_stages(links, stages, period)

    stages.push(link.cross(stages[i]))
  }

  prove every other: List<Size> {
    if is_route(other, links.size, period) and other[0] == start {
      is_within(stages[links.size], other[links.size], plain_along(links, other, links.size))
    }
  } by {
    none_is_cheaper(links, stages, period, other, links.size)
  }

  finish = if is_closed { start } else { cheapest_phase(stages[links.size]) }
  cost = reached(stages[links.size], finish).cost
  var phases = List<Size>.filled(stages.size, finish)
  for i in reverse 1..stages.size {
    invariant phases.size == stages.size and phases[links.size] == finish
    invariant every at in i - 1..stages.size {
      phases[at] < period
        and stages[at][phases[at]] is some(arrival)
        and (at == i - 1 or arrival.from == phases[at - 1])
    }

    phases[i - 1] = reached(stages[i], phases[i]).from
  }

  proof route_costs_no_more(links, stages, period, phases, links.size)
  Route { cost, phases }
}

// Turns the arrivals at a stretch's start into those at its end.
fn Link.cross(self, before: [Arrival?]) -> List<Arrival?> {
  claim result.size == before.size
  claim @is_traced(before, result)
  claim @is_cheapest(before, result)

  var after = List<Arrival?>.filled(before.size, none)
  for fit in @fits {
    invariant after.size == before.size and @is_traced(before, after)

    arrival = before[fit.row.first] else continue

    // This is a spring's energy, which favors a little stretching everywhere over a lot in one
    // place.
    strain = arrival.cost.strain + F64(fit.misfit).powi(2) / F64(@room)
    overlaps = arrival.cost.overlaps + if fit.overlaps { 1 } else { 0 }
    offer(edit after[fit.row.last()], Cost { ..arrival.cost, overlaps, strain }, fit.row.first)
  }

  cheapest = cheapest_phase(before)
  for motif in 0..(before.size + 1) / 2 {
    invariant every done in @fits {
      if done.row.first < before.size and before[done.row.first] is some(origin) {
        is_within(after, (done.row.first + done.row.size - 1) % done.row.period, origin.cost.plain)
      }
    }

    invariant every to in 0..2 * motif {
      if to % 2 == 0 and before[cheapest] is some(origin) {
        is_within(after, to, origin.cost.plain + @room)
      }
    }

    to = 2 * motif
    for from in [to, cheapest] {
      Arrival { cost, .. } = before[from] else continue
      skips = cost.skips + if from == to { 0 } else { 1 }
      offer(edit after[to], Cost { ..cost, plain: cost.plain + @room, skips }, from)
    }
  }

  after
}

fn offer(edit best: Arrival?, cost: Cost, from: Size) {
  if best is some(known) and known.cost.rank() <= cost.rank() { return }
  best = Arrival { cost, from }
}

fn cheapest_phase(stage: [Arrival?]) -> Size {
  claim result < stage.size
  claim every slot in stage {
    if slot is some(arrival) { is_within(stage, result, arrival.cost.plain) }
  }

  var best: (Size, Cost)? = none
  for phase, slot in stage {
    invariant if best is some((at, least)) {
      is_within(stage, at, least.plain) and every done in stage[..phase] {
        if done is some(arrival) { least.plain <= arrival.cost.plain }
      }
    } else {
      every done in stage[..phase] { done is none }
    }

    Arrival { cost, .. } = slot else continue
    if best is some((_, least)) and least.rank() <= cost.rank() { continue }
    best = (phase, cost)
  }

  best?.0 else panic("some phase is reached")
}

fn reached(stage: [Arrival?], phase: Size) -> Arrival {
  stage[phase] else panic("a plain stretch leads to every phase")
}

fn Cost.flaws(self) -> (Int, Int, Int) { (@plain, @overlaps, @skips) }

fn Cost.rank(self) -> (Int, Int, Int, F64) { (@plain, @overlaps, @skips, @strain) }
