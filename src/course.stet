// Measures rigid motifs where they land on a stretch that bends.
//
// A rigid motif rests both ends on the path, so on a curve it takes more of the path than its
// width. The extra at each end is its overhang.
import ./fit { Ticks }
import ./options { Options }
import ./plane { distance }
import ./track { Track }

// The part of a track that a row has to fill. A symmetric row fills the first half, and has to suit
// the second as well, which may bend differently. If a mark takes the mirror's place, the row fills
// all of it, and the second half is on the `twin`, which is measured back from its end.
//
// `count` is the number of motifs that have to be drawn on the track, if that isn't free.
pub data Course {
  track: read Track,
  from: F64,
  to: F64,
  options: Options,
  twin: read Track? = none,
  count: Int? = none,
}

// Half 0 is the row itself. Half 1 is its reflection, whose distances are those of the row.
pub type Half = Int where 0 <= it <= 1

// A rigid motif at some distance along a course, with its overhang on each half. Without symmetry
// those are the same. A post with no width is just a point.
pub data Post { width: F64, center: F64, overhangs: [F64; 2] }

pub fn Post.start(self, half: Half) -> F64 { @center - @width / 2.0 - @overhangs[half] }

pub fn Post.end(self, half: Half) -> F64 { @center + @width / 2.0 + @overhangs[half] }

pub fn Post.mean_start(self) -> F64 { (@start(0) + @start(1)) / 2.0 }

pub fn Post.mean_end(self) -> F64 { (@end(0) + @end(1)) / 2.0 }

fn Course.is_folded(self) -> Bool { @options.is_symmetric and @twin is none }

pub fn Course.row_end(self) -> F64 {
  if @is_folded() { (@from + @to) / 2.0 } else { @to }
}

// Returns how many halves of a motif the row has to hold, given that a folded one is drawn twice.
pub fn Course.quota(self) -> i128? {
  count: i128 = try @count
  if @is_folded() { count } else { 2 * count }
}

pub fn Course.room(self) -> Ticks { @options.ticks(@row_end() - @from) }

pub fn Course.post(self, width: F64, center: F64) -> Post {
  own = @overhang(0, width, center)
  reflected = if @options.is_symmetric { @overhang(1, width, center) } else { own }
  Post { width, center, overhangs: [own, reflected] }
}

fn Course.overhang(self, half: Half, width: F64, center: F64) -> F64 {
  (start, end) = (center - width / 2.0, center + width / 2.0)
  widen(width, @options, extra => @chord(half, start - extra, end + extra))
}

// Returns how much of the path a rigid motif takes if it begins at `start`.
pub fn Course.taken_from(self, half: Half, start: F64, width: F64) -> F64 {
  width + 2.0 * widen(width, @options, extra => @chord(half, start, start + width + 2.0 * extra))
}

fn Course.chord(self, half: Half, a: F64, b: F64) -> F64 {
  if half == 0 { return distance(@track.point(a), @track.point(b)) }
  track = @twin else @track
  distance(track.point(@reflect(a)), track.point(@reflect(b)))
}

pub fn Course.reflect(self, along: F64) -> F64 { (@twin?.length() else (@from + @to)) - along }

// Across a right angle, a motif hangs over by 0.207 of its width. Much beyond that, it would lie
// across the path and not along it.
pub const max_overhang = 0.21

// Finds the overhang at which a motif's chord is as long as its width. A chord never grows faster
// than the path that it spans, so this approaches the answer from below.
pub fn widen(width: F64, options: Options, chord_with: fn(F64) -> F64) -> F64 {
  var extra = 0.0
  while width > 0.0 and extra <= max_overhang * width {
    // A couple of ticks are only rounding, which even a straight track has.
    lack = width - chord_with(extra)
    if lack <= 2.0 * options.tick() { break }
    extra += lack / 2.0
  }

  extra
}
