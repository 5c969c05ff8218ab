// The terms of the claims about a stretch's row. They don't go by a draft's kind, as the code does.
part of job

// Says whether a row is of the kind that a stretch needs, and fills it. Curves are left to the
// tests.
pub spec fn Job.suits(self, draft: Draft, space: Space, row: Row) -> Bool {
  is_ring = draft.course.track.is_ring
  is_right_kind = if draft.course.twin is not none {
    space.is_running(row, :from_first_motif)
  } else if @symmetric_parts is some(symmetric) {
    space.is_half(row, symmetric, is_ring)
  } else if is_ring {
    space.is_ring(row)
  } else {
    space.is_running(row, :all)
  }

  is_right_kind
    and not draft.counts_clash
    and space.meets_quota(row)
    and (space.curve is not none or space.is_filled_by(row))
}

pub spec fn Job.rules_out(self, draft: Draft, space: Space) -> Bool {
  space.curve is not none or every row: Row { not @suits(draft, space, row) }
}
