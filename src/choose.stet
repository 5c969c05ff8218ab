// Chooses a row for each stretch of a border, or leaves it plain.
import ./chain { Link, chain, continues, leaves_least_plain }
import ./draft { Draft }
import ./job { Job }
import ./row { Row, Space, Wanted, halves_held }

// Returns each stretch's row, or none if it's to be plain.
pub fn choose_rows(job: Job, drafts: [Draft], is_closed: Bool) -> List<Row?> {
  require drafts[0].course.options.is_symmetric == job.options.is_symmetric

  spec is_chained = not drafts[0].course.track.is_ring and not job.options.is_symmetric

  claim result.size == drafts.size
  claim every i, choice in result {
    if choice is some(row) and job.space(drafts[i]) returns space {
      job.suits(drafts[i], space, row)
    }
  }

  // A decorated stretch that has a count holds exactly that many motifs, on a curve too.
  claim every i, choice in result {
    if choice is some(row) and drafts[i].run.count is some(motifs) {
      halves_held(row) * drafts[i].times_drawn() == 2 * motifs
    }
  }

  // A stretch that doesn't depend on its neighbors is only plain if no row suits it.
  claim every i, choice in result {
    if choice is none and not is_chained and job.space(drafts[i]) returns space {
      job.rules_out(drafts[i], space)
    }
  }

  claim if is_chained {
    every i in 1..result.size { continues(result[i - 1], result[i]) }
  }

  claim if is_chained and is_closed { continues(result[result.size - 1], result[0]) }
  claim if is_chained and links_of(job, drafts, is_closed) returns found {
    leaves_least_plain(found, result, job.parts.size, is_closed)
  }

  // A border's stretches are either all chained, or none is.
  if drafts[0].kind is :chained {
    return chain(links_of(job, drafts, is_closed), job.parts.size, is_closed)
  }

  drafts.map(draft => job.fits(draft, job.space(draft)).first()?.row)
}

// Lists the rows on offer for each chained stretch. A curve's leave out some that couldn't be
// chosen.
fn links_of(job: Job, drafts: [Draft], is_closed: Bool) -> List<Link> {
  spaces = drafts.map(draft => job.space(draft))
  is_own_neighbor = is_closed and drafts.size == 1
  if not is_own_neighbor and spaces.any(space => space.curve is not none) {
    return reachable_links(job, drafts, spaces, is_closed)
  }

  List.filled_by(drafts.size, i => {
    wanted: Wanted = if is_own_neighbor {
      :closing
    } else if i == 0 and not is_closed {
      :from_first_motif
    } else {
      :all
    }

    Link { room: spaces[i].room, fits: job.fits(drafts[i], spaces[i], wanted) }
  })
}

// Follows the sequence from its first motif, and only tries the rows that start where it can get
// to. If it gets through with no overlaps or skips, and decorates every stretch that any row fits,
// then no other route is better. Otherwise the rest of the rows are tried as well.
fn reachable_links(job: Job, drafts: [Draft], spaces: [Space], is_closed: Bool) -> List<Link> {
  require spaces.size == drafts.size

  claim result.size == drafts.size
  claim every i, link in result {
    every fit in link.fits { job.suits(drafts[i], spaces[i], fit.row) }
  }

  var links = List<Link>(), untried = List<Wanted?>(), reached: Set<Size> = Set.of([0])
  for i, draft in drafts {
    space = spaces[i]
    var (first, rest): (Wanted, Wanted?) = if i == 0 and not is_closed {
      (:from_first_motif, none)
    } else if space.curve is none {
      (:all, none)
    } else {
      (:starting_at(copy reached), :not_starting_at(copy reached))
    }

    var fits = job.fits(draft, space, first)
    if fits.is_empty() and rest.take() is some(wanted) { fits = job.fits(draft, space, wanted) }

    // After a stretch that has to be plain, the sequence resumes where it stopped.
    if not fits.is_empty() {
      onward = fits.filter(fit => reached.has(fit.row.first) and not fit.overlaps)
      reached = Set.of(onward.map(fit => fit.row.last()))
    }

    links.push(Link { room: space.room, fits })
    untried.push(rest)
  }

  gets_through = if is_closed { reached.has(0) } else { not reached.is_empty() }
  if gets_through { return links }

  List.filled_by(drafts.size, i => {
    wanted = untried[i] else return links[i]
    others = job.fits(drafts[i], spaces[i], wanted)

    // Their order settles ties.
    Link { room: spaces[i].room, fits: (links[i].fits + others).sorted_by(fit => fit.row.first) }
  })
}
