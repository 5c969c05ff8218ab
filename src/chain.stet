// Chooses a row for each stretch, so that the sequence runs on from one to the next.
//
// A phase is the connector at which two stretches meet. A plain stretch hides part of the sequence,
// so it can lead from any phase to any other.
import ./fit { Ticks }
import ./row { Fit, Row }

// The rows that would fill one stretch.
pub data Link { room: Ticks, fits: List<Fit> }

// What's wrong with a border, worst first: the length that's plain, the stretches whose motifs
// overlap, the plain stretches after which the sequence doesn't resume where it stopped, and the
// stretching.
type Cost { plain: Int = 0, overlaps: Int = 0, skips: Int = 0, strain: F64 = 0 }

// The cheapest way to reach a phase at the end of a stretch, from a phase at its start.
type Arrival { cost: Cost, from: Size }

// The phase at the start of each stretch, and then at the end of the last.
type Route { cost: Cost, phases: List<Size> }

// Returns each stretch's row, or none if it's to be plain.
pub fn chain(links: [Link], period: Size, is_closed: Bool) -> List<Row?> {
  require not links.is_empty(), period >= 2

  claim result.size == links.size
  claim every i, choice in result {
    if choice is some(row) { links[i].fits.any(fit => fit.row == row) }
  }

  claim every i in 1..result.size { continues(result[i - 1], result[i]) }
  claim if is_closed { continues(result[result.size - 1], result[0]) }

  route = if is_closed { best_loop(links, period) } else { best_route(links, period, 0, false) }
  List.filled_by(links.size, i => {
    next = if is_closed and i == links.size - 1 { 0 } else { i + 1 }
    links[i].row_between(route.phases[i], route.phases[next])
  })
}

spec fn continues(before: Row?, after: Row?) -> Bool {
  if before is some(a) and after is some(b) { (a.first + a.size - 1) % a.period == b.first }
}

fn Link.row_between(self, first: Size, last: Size) -> Row? {
  @fits.first_where(fit => fit.row.first == first and fit.row.last() == last)?.row
}

// A closed border starts with the first motif, unless another start leaves less of it plain,
// overlaps less or skips less of the sequence.
fn best_loop(links: [Link], period: Size) -> Route {
  unavoidable = links.sum(link => if link.fits.is_empty() { Int(link.room) } else { 0 })
  var best = best_route(links, period, 0, true)
  for start in 2..period by 2 {
    if best.cost.flaws() == (unavoidable, 0, 0) { break }
    route = best_route(links, period, start, true)
    if route.cost.flaws() < best.cost.flaws() { best = route }
  }

  best
}

fn best_route(links: [Link], period: Size, start: Size, is_closed: Bool) -> Route {
  var origin = List<Arrival?>.filled(period, none)
  origin[start] = Arrival { cost: Cost {}, from: start }

  var stages: List<List<Arrival?>> = [origin]
  for i, link in links { stages.push(link.cross(stages[i])) }

  var phase = if is_closed { start } else { cheapest_phase(stages[links.size]) }
  cost = reached(stages[links.size], phase).cost
  var phases = List<Size>()
  for stage in reverse stages {
    phases.push(phase)
    phase = reached(stage, phase).from
  }

  Route { cost, phases: phases.reversed() }
}

// Turns the arrivals at a stretch's start into those at its end.
fn Link.cross(self, before: [Arrival?]) -> List<Arrival?> {
  var after = List<Arrival?>.filled(before.size, none)
  for fit in @fits {
    arrival = before[fit.row.first] else continue

    // This is a spring's energy, which favors a little stretching everywhere over a lot in one
    // place.
    strain = arrival.cost.strain + F64(fit.misfit).powi(2) / F64(@room)
    overlaps = arrival.cost.overlaps + if fit.overlaps { 1 } else { 0 }
    offer(edit after[fit.row.last()], Cost { ..arrival.cost, overlaps, strain }, fit.row.first)
  }

  cheapest = cheapest_phase(before)
  for to in 0..before.size by 2 {
    for from in [to, cheapest] {
      Arrival { cost, .. } = before[from] else continue
      skips = cost.skips + if from == to { 0 } else { 1 }
      offer(edit after[to], Cost { ..cost, plain: cost.plain + @room, skips }, from)
    }
  }

  after
}

fn offer(edit best: Arrival?, cost: Cost, from: Size) {
  if best is some(known) and known.cost.rank() <= cost.rank() { return }
  best = Arrival { cost, from }
}

fn cheapest_phase(stage: [Arrival?]) -> Size {
  phase = stage.find_min_by(arrival => (arrival is none, (arrival?.cost else Cost {}).rank()))
  phase else panic("a cycle has phases")
}

fn reached(stage: [Arrival?], phase: Size) -> Arrival {
  stage[phase] else panic("a plain stretch leads to every phase")
}

fn Cost.flaws(self) -> (Int, Int, Int) { (@plain, @overlaps, @skips) }

fn Cost.rank(self) -> (Int, Int, Int, F64) { (@plain, @overlaps, @skips, @strain) }
