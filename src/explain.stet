// Says why a stretch was left plain.
import ./border { Problem }
import ./draft { Draft }
import ./job { Job }
import ./row { Row }
import ./spacing

pub fn why_plain(job: Job, draft: Draft) -> Problem {
  claim if result != :breaks_sequence and job.space(draft) returns space {
    job.rules_out(draft, space)
  }

  claim if result == :breaks_sequence and job.space(draft) returns space {
    any row: Row { job.suits(draft, space, row) }
  }

  if job.fits(draft, job.space(draft), :any_one).first() is some(fit) {
    prove job.suits(draft, job.space(draft), fit.row)
    return :breaks_sequence
  }

  straightened = spacing.straightened(job.parts, draft.course)
  if not job.fits(draft, straightened).is_empty() { return :too_curved }
  if draft.course.count is none { :wrong_length } else { :wrong_count }
}
