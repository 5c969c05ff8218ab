// Fits a row to a stretch that bends, judging it by where its pieces really land.
import ./course { Course, Post }
import ./draw { Slot }
import ./fit { Laps, Span, any_laps, count_laps, no_span, total }
import ./gap { Gap }
import ./pattern { Part }
import ./row { Row }
import ./settle { Miss, holds, settle }
import ./spread { spread }

// A course on which some of a pattern's rigid motifs can hang over. `may_overlap` lets them hang
// over each other, or over the course's ends, by the tolerance where the pattern has no connector.
pub data Curve { course: Course, parts: [Part?], may_overlap: Bool = false }

// The slot of a row's part number `at`. A rigid motif on a curve also has a post.
pub data Berth { at: Size, slot: Slot, post: Post? = none }

// A row as posts and gaps by turns. `members` pairs each of the row's parts with its turn.
type Strand { posts: List<Post>, gaps: List<Gap>, members: List<(Size, Size)> }

pub fn Curve.overlapping(self) -> Curve { Curve { ..self, may_overlap: true } }

pub fn Curve.lacks_connector(self) -> Bool { @parts.any(part => part is none) }

// Returns how many laps to add to a row so that it fits with the least stretching, and how many
// ticks that is. If none that's allowed fits, it fails with the nearest miss.
pub fn Curve.count_laps(self, cycle: [Span], row: Row, allowed: Laps = any_laps) -> (Size, i128)
    fails Miss {
  claim if succeeds { allowed.has(result.0) }

  (base, lap, room) = (total(row.spans(cycle)), total(cycle), @course.room())

  // The cycle's limits allow for any overhang, so what they rule out fits nowhere.
  var best: (Size, i128)? = none, nearest = F64.infinity()
  var laps = count_laps(base, lap, room, allowed) else fail Miss { spare: nearest }
  var low = Int(max(allowed.fewest, 0)), stride = 1
  var high = Int(min((room - base.least) / lap.least, allowed.most))
  while low <= high {
    invariant allowed.fewest <= low and high <= allowed.most
    invariant low > high or low <= laps <= high

    has_room = {
      spare = @fitted(cycle, row.with_laps(laps)).spare(@course)
      if best is none or best is some((_, least)) and spare.abs() < least {
        best = (laps, spare.abs())
      }

      stride = Int(spare.abs() / lap.natural)
      spare > 0
    } catch miss {
      if miss.spare.abs() < nearest.abs() { nearest = miss.spare }
      stride *= 2
      miss.is_short()
    }

    // Whether or not it fits, a row with room to spare rules out all the shorter ones.
    if has_room { low = laps + 1 } else { high = laps - 1 }
    stride = max(min(stride, (high - low) / 2), 1)
    laps += if has_room { stride } else { -stride }
  }

  best else fail Miss { spare: nearest }
}

// Returns a berth for each part of a row that fits. A halved part's ends at the mirror.
pub fn Curve.berths(self, cycle: [Span], row: Row) -> List<Berth> {
  strand = @fitted(cycle, row) catch _ {
    @overlapping().fitted(cycle, row) catch _ { panic("the row was chosen because it fits") }
  }

  seams = strand.seams(@course)
  strand.members.map(((at, turn)) => {
    post = if turn % 2 == 0 { strand.posts[turn / 2] } else { none }
    Berth { at, slot: Slot { from: seams[turn], to: seams[turn + 1] }, post }
  })
}

fn Curve.fitted(self, cycle: [Span], row: Row) -> Strand fails Miss {
  var strand = @strand(cycle, row)
  strand.posts = spread(@course, strand.posts, strand.gaps)
  if not holds(@course, strand.posts, strand.gaps) {
    strand.posts = settle(@course, strand.posts, strand.gaps)
  }

  strand
}

// Only the first and last posts are given their places.
fn Curve.strand(self, cycle: [Span], row: Row) -> Strand {
  var strand = Strand { posts: [], gaps: [], members: [] }
  touching = Gap { span: no_span, may_overlap: @may_overlap }
  at_end = Gap { ..touching, may_overlap: @may_overlap and @may_overlap_ends(row) }

  // A rigid motif on a mirror is the row's end.
  is_end_post = [0, row.size - 1].map(at => row.is_halved(at) and @is_rigid(row.part(at)))
  if not is_end_post[0] { strand.add_post(0, at_end) }
  for at, span in row.spans(cycle) {
    part = @parts[row.part(at)] else continue
    if part.is_rigid {
      strand.add_post(part.tile.width, if strand.members.is_empty() { at_end } else { touching })
    } else {
      if strand.gaps.size == strand.posts.size { strand.add_post(0, touching) }
      strand.gaps.push(Gap { span, is_halved: row.is_halved(at) })
    }

    strand.members.push((at, strand.posts.size + strand.gaps.size - 1))
  }

  if not is_end_post[1] { strand.add_post(0, at_end) }
  for (at, center) in [(0, @course.from), (strand.gaps.size, @course.row_end())] {
    strand.posts[at] = @course.post(strand.posts[at].width, center)
  }

  strand
}

fn Curve.is_rigid(self, part: Size) -> Bool { @parts[part]?.is_rigid else false }

// A ring's ends are each other's neighbors, and a motif mustn't hang over a part that bends.
fn Curve.may_overlap_ends(self, row: Row) -> Bool {
  if not @course.track.is_ring or @course.options.is_symmetric { return true }
  @is_rigid(row.first) and @parts[row.last()] is none and @is_rigid(row.part(row.size - 2))
}

// If it follows another post, the two are parted by `gap`.
fn Strand.add_post(edit self, width: F64, gap: Gap) {
  if @posts.size > @gaps.size { @gaps.push(gap) }
  @posts.push(Post { width, center: 0, overhangs: [0, 0] })
}

// Returns how many ticks the gaps are stretched by in all, which is negative if they're squeezed.
fn Strand.spare(self, course: Course) -> i128 {
  var drawn = 0.0
  for i in 0..@gaps.size { drawn += @posts[i + 1].mean_start() - @posts[i].mean_end() }
  ticks = (drawn / course.options.tick()).round().to_int() else panic("lengths have been checked")
  ticks - @gaps.sum(gap => gap.span.natural)
}

// Returns the distance at which each post starts and ends, with no overlaps.
fn Strand.seams(self, course: Course) -> List<F64> {
  var seams: List<F64> = [course.from]
  for i, gap in @gaps {
    (before, after) = (@posts[i], @posts[i + 1])
    var (from, to) = (before.mean_end(), after.mean_start())

    // Where there's no part, the two posts share a seam, and a point can't give way.
    if gap.span.most == 0 {
      from = if before.width == 0 {
        from
      } else if after.width == 0 {
        to
      } else {
        (from + to) / 2.0
      }

      to = from
    }

    for seam in [from, to] {
      seams.push(min(max(seam, seams[seams.size - 1]), course.row_end()))
    }
  }

  seams + [course.row_end()]
}
