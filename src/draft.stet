// Decides what kind of row each run needs, and which part of its track that row has to fill.
import ./course { Course }
import ./leg { is_midway }
import ./options { Options }
import ./run { Run }

pub type Kind =
  // Without symmetry, a row takes up the sequence from its neighbors, or in a ring, from itself.
  | chained
  | ring
  // With it, a row is followed by its reflection, in a mirror that's this far along the stretch. A
  // ring's mirror also passes through its join.
  | mirrored(F64)
  | mirrored_ring(F64)
  // The two stretches beside a mark on the mirror have the same course, and so the same row or
  // none. The first draws that row, and the second draws its reflection.
  | first_twin
  | second_twin

// A stretch that's being laid out. Twins hold the same number of motifs, so if their
// `counts_clash`, they can only be plain.
pub type Draft {
  pub readonly run: read Run,
  pub readonly course: Course,
  pub readonly kind: Kind,
  pub readonly counts_clash: Bool = false,
}
  // A run's count is never lost or swapped for its twin's.
  claim if @run.count is some(motifs) { @course.count == motifs or @counts_clash }
  claim @kind.describes(@course)

spec fn Kind.describes(self, course: Course) -> Bool {
  (is_symmetric, is_ring) = (course.options.is_symmetric, course.track.is_ring)
  match self {
    :chained => course.twin is none and not is_symmetric and not is_ring
    :ring => course.twin is none and not is_symmetric and is_ring
    :mirrored(_) => course.twin is none and is_symmetric and not is_ring
    :mirrored_ring(_) => course.twin is none and is_symmetric and is_ring
    :first_twin | :second_twin => course.twin is not none and is_symmetric
  }
}

pub fn drafts_of(runs: [Run], is_closed: Bool, options: Options) -> List<Draft> {
  var drafts = runs.map(run => single(run, options))
  if not options.is_symmetric { return drafts }

  for i in 0..runs.size - (if is_closed { 0 } else { 1 }) {
    next = (i + 1) % runs.size
    course = shared_course(runs[i], runs[next], options) else continue
    counts_clash = runs[i].count is some(a) and runs[next].count is some(b) and a != b
    drafts[i] = Draft { run: runs[i], course, kind: :first_twin, counts_clash }
    drafts[next] = Draft { run: runs[next], course, kind: :second_twin, counts_clash }
  }

  drafts
}

// Drafts a run that has no twin.
fn single(run: Run, options: Options) -> Draft {
  (track, start, end) = (run.leg.track, run.start, run.end)

  // A symmetric row is centered on the stretch, even if its two ends take different amounts. But
  // nothing is padded to match a medallion or an opening.
  is_centered = not run.leg.start.is_mark() and not run.leg.end.is_mark()
  margin = if options.is_symmetric and is_centered { max(start.clear, end.clear) } else { 0.0 }
  (from, to) = (max(start.clear, margin), track.length() - max(end.clear, margin))
  mirror = (if is_centered { track.length() } else { from + to }) / 2.0
  kind: Kind = match (options.is_symmetric, track.is_ring) {
    (false, false) => :chained
    (false, true) => :ring
    (true, false) => :mirrored(mirror)
    (true, true) => :mirrored_ring(mirror)
  }

  // On a short stretch, the two ends may leave no room at all.
  Draft { run, course: Course { track, from, to: max(from, to), options, count: run.count }, kind }
}

// Returns none unless two runs are all of a side, and the mark between them is on its midpoint. A
// count on either is then for both.
fn shared_course(first: Run, second: Run, options: Options) -> Course? {
  (track, twin) = (first.leg.track, second.leg.track)
  if first.leg.start.is_mark() or not first.leg.end.is_mark() or second.leg.end.is_mark() {
    return none
  }

  if not is_midway(track.length(), twin.length(), options) { return none }

  from = max(first.start.clear, second.end.clear)
  to = min(track.length() - first.end.clear, twin.length() - second.start.clear)
  Course { track, from, to: max(from, to), options, twin, count: first.count else second.count }
}

// Returns the part of the stretch's own track that its motifs and connectors cover.
pub fn Draft.extent(self) -> (F64, F64) {
  Course { from, to, .. } = @course
  if @kind is :second_twin { (@course.reflect(to), @course.reflect(from)) } else { (from, to) }
}

// Returns how far along the stretch its mirror is, if one passes through it.
pub fn Draft.mirror(self) -> F64? {
  match @kind {
    :mirrored(along) | :mirrored_ring(along) => along
    :chained | :ring | :first_twin | :second_twin => none
  }
}

// Says whether what's drawn at some distance along the stretch is a reflection.
pub fn Draft.is_reflected_at(self, along: F64) -> Bool {
  match @kind {
    :chained | :ring | :first_twin => false
    :mirrored(mirror) | :mirrored_ring(mirror) => along > mirror
    :second_twin => true
  }
}

// A stretch shows its row and then that row's reflection, unless a twin does so.
pub spec fn Draft.times_drawn(self) -> Int {
  if @course.options.is_symmetric and @course.twin is none { 2 } else { 1 }
}
