// What's the same for every stretch of a border, and the rows that would fill any one of them.
part job_terms

import ./draft { Draft }
import ./options { Options }
import ./pattern { Part, Pattern }
import ./row { Fit, Row, Space, Wanted }
import ./run { Run }
import ./spacing
import ./symmetry

// For a symmetric border, `symmetric_parts` says which parts are their own mirror images, and
// `mirrors_plain` says that the fallback isn't.
pub data Job {
  pattern: read Pattern,
  options: Options,
  parts: List<Part?>,
  symmetric_parts: List<Bool>?,
  mirrors_plain: Bool = false,
} where (symmetric_parts is not none) == options.is_symmetric

pub fn Job.new(pattern: Pattern, options: Options, runs: [Run]) -> Job {
  parts = pattern.parts()
  if not options.is_symmetric {
    return Job { pattern, options, parts, symmetric_parts: none }
  }

  // Stretching a tile stretches any difference between its halves, so each is judged at its widest.
  longest = runs.map(run => run.leg.track.length()).max() else panic("the path isn't empty")
  symmetric_parts = parts.map(present => {
    Part { tile, max_scale, .. } = present else return true
    symmetry.is_symmetric(
      tile.stretched_to(min(tile.width * max_scale, longest)),
      options.tolerance,
    )
  })

  mirrors_plain = not symmetry.is_symmetric(pattern.plain.stretched_to(longest), options.tolerance)
  Job { pattern, options, parts, symmetric_parts, mirrors_plain }
}

pub fn Job.space(self, draft: Draft) -> Space { spacing.space(@parts, draft.course) }

// Lists the rows that would fill a stretch. If it doesn't depend on its neighbors, that's just the
// best.
pub fn Job.fits(self, draft: Draft, space: Space, wanted: Wanted = :all) -> List<Fit> {
  require draft.course.options.is_symmetric == @options.is_symmetric

  claim every fit in result { @suits(draft, space, fit.row) }
  claim if result.size == 0
      and (wanted is not :from_first_motif
        or @symmetric_parts is not none
        or draft.course.track.is_ring) {
    @rules_out(draft, space)
  }

  if draft.counts_clash { return [] }
  best = match draft.kind {
    :chained => return space.running_fits(wanted)
    :ring => space.ring_fit()
    :mirrored(_) => @mirrored_fit(space, false)
    :mirrored_ring(_) => @mirrored_fit(space, true)
    :first_twin | :second_twin => space.leading_fit()
  }

  if best is some(fit) { [fit] } else { [] }
}

fn Job.mirrored_fit(self, space: Space, is_ring: Bool) -> Fit? {
  space.mirrored_fit(@symmetric_parts else panic("only a symmetric border has mirrors"), is_ring)
}
