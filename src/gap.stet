// The path between two posts, which one flexible part has to fill.
import ./course { Half, Post }
import ./fit { Span }
import ./options { Options }

pub data Gap {
  span: Span,
  // Whether a mirror passes through the part, so that its two halves are one piece.
  is_halved: Bool = false,
  // Whether there's no part at all, and the posts may hang over each other by the tolerance. A
  // curve is only followed that closely, so motifs that meet on the true one may need it.
  may_overlap: Bool = false,
}

// An overhang is only known to a tick or two, and a gap has one at each end.
pub const slack_ticks = 4

// Returns how much longer a gap has to get for its part to be drawn within its limits. That's
// negative if it has to get shorter, and zero if it's fine as it is.
pub fn Gap.error(self, before: Post, after: Post, options: Options) -> F64 {
  (lack, excess) = @lack_and_excess(before, after, options)
  if lack > slack(options) { lack } else if excess > slack(options) { -excess } else { 0.0 }
}

// Says whether the two halves bend so differently here that no length would suit both.
pub fn Gap.is_pinched(self, before: Post, after: Post, options: Options) -> Bool {
  (lack, excess) = @lack_and_excess(before, after, options)
  lack + excess > slack(options)
}

fn slack(options: Options) -> F64 { F64(slack_ticks) * options.tick() }

fn Gap.lack_and_excess(self, before: Post, after: Post, options: Options) -> (F64, F64) {
  (own, reflected) = (after.start(0) - before.end(0), after.start(1) - before.end(1))
  mean = (own + reflected) / 2.0
  (shortest, longest) = if @is_halved {
    (mean, mean)
  } else if @may_overlap {
    eased =
      min(own + leeway(before, after, 0, options), reflected + leeway(before, after, 1, options))
    (eased, max(own, reflected))
  } else {
    (min(own, reflected), max(own, reflected))
  }

  (F64(@span.least) * options.tick() - shortest, longest - F64(@span.most) * options.tick())
}

// Each post may give up half of the tolerance, but only out of what the curve adds to it.
fn leeway(before: Post, after: Post, half: Half, options: Options) -> F64 {
  [before, after].sum(post => min(post.overhangs[half], options.tolerance / 2.0))
}
