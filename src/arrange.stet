// Gives each part of a stretch's row its place, and the fallback what's left.
import ./course { Course, Half, Post }
import ./draft { Draft }
import ./draw { Slot }
import ./job { Job }
import ./pattern { Part }
import ./row { Row }
import ./run { Run }
import ./sew { Overhang, Spot }
import ./strand { Berth }

// Lists the spots in order, between any rigid pieces at the stretch's ends.
pub fn arrange(job: Job, draft: Draft, choice: Row?) -> List<Spot> {
  (from, to) = draft.extent()
  Run { leg, start, end, .. } = draft.run
  (first, last) = (start.covered, leg.track.length() - end.covered)
  row = choice else return plain_spots(job, draft, first, last, start.is_askew or end.is_askew)

  plain_spots(job, draft, first, from, start.is_askew)
    + row_spots(job, draft, row)
    + plain_spots(job, draft, to, last, end.is_askew)
}

fn plain_spots(job: Job, draft: Draft, from: F64, to: F64, is_askew: Bool) -> List<Spot> {
  // A gap of less than a tick is only rounding, and gets nothing unless it has an edge to reach.
  tick = job.options.tick()
  if to - from < tick {
    return if is_askew { [plain_spot(job, draft, from, max(from, to))] } else { [] }
  }

  if job.mirrors_plain and draft.mirror() is some(mirror) and from + tick <= mirror <= to - tick {
    return [plain_spot(job, draft, from, mirror), plain_spot(job, draft, mirror, to)]
  }

  [plain_spot(job, draft, from, to)]
}

fn plain_spot(job: Job, draft: Draft, from: F64, to: F64) -> Spot {
  slot = Slot {
    from,
    to,
    is_mirrored: job.mirrors_plain and draft.is_reflected_at((from + to) / 2.0),
  }

  Spot { tile: job.pattern.plain, role: :plain, is_rigid: false, slot }
}

fn row_spots(job: Job, draft: Draft, row: Row) -> List<Spot> {
  (course, berths) = (draft.course, berths_of(job, draft, row))
  match draft.kind {
    :chained | :ring | :first_twin => own_spots(job, course, row, berths)
    :mirrored(_) | :mirrored_ring(_) => {
      own_spots(job, course, row, berths) + reflected_spots(job, course, row, berths)
    }
    :second_twin => reflected_spots(job, course, row, berths)
  }
}

fn own_spots(job: Job, course: Course, row: Row, berths: [Berth]) -> List<Spot> {
  from job

  var spots = List<Spot>()
  for berth in berths {
    part = job.parts[row.part(berth.at)] else continue

    // A halved part gets its other half back, beyond the mirror.
    var slot = copy berth.slot
    if berth.at == 0 and row.halves_first { slot.from = -slot.to }
    if berth.at == row.size - 1 and row.halves_last { slot.to = course.reflect(slot.from) }
    spots.push(spot(part, slot, overhang(berth.post, 0, slot)))
  }

  spots
}

// A halved part is its own reflection, so it isn't listed again.
fn reflected_spots(job: Job, course: Course, row: Row, berths: [Berth]) -> List<Spot> {
  from job

  var spots = List<Spot>()
  for berth in reverse berths {
    part = job.parts[row.part(berth.at)] else continue
    if row.is_halved(berth.at) { continue }

    (from, to) = (course.reflect(berth.slot.to), course.reflect(berth.slot.from))
    Overhang { before, after } = overhang(berth.post, 1, berth.slot)
    image = Slot { from, to, is_mirrored: true }
    spots.push(spot(part, image, Overhang { before: after, after: before }))
  }

  spots
}

fn spot(part: Part, slot: Slot, overhang: Overhang) -> Spot {
  Spot { tile: part.tile, role: part.role, is_rigid: part.is_rigid, slot, overhang }
}

fn overhang(post: Post?, half: Half, slot: Slot) -> Overhang {
  landed = post else return Overhang {}
  Overhang { before: slot.from - landed.start(half), after: landed.end(half) - slot.to }
}

fn berths_of(job: Job, draft: Draft, row: Row) -> List<Berth> {
  space = job.space(draft)
  if space.curve is some(curve) { return curve.berths(space.cycle, row) }

  var seams: List<F64> = [draft.course.from], ticks = 0
  for length in space.lengths(row) {
    ticks += length
    fraction = F64(ticks) / F64(space.room)
    seams.push(draft.course.from * (1.0 - fraction) + draft.course.row_end() * fraction)
  }

  List.filled_by(row.size, at => Berth { at, slot: Slot { from: seams[at], to: seams[at + 1] } })
}
