// Tells whether lines lie close to others all along their length, without comparing every pair.
import ./plane { Point, distance, distance_from_origin, point }

pub data Line { from: Point, to: Point }

// The points that are within a radius of a line.
type Capsule { spine: Line, radius: F64 }

// A capsule that holds all that's under it. Capsules fit long, slanted lines much more closely than
// boxes would.
type Node { capsule: Capsule, under: Under }

// That's either the positions of a few lines, from the first to the end, or two more nodes.
type Under = lines(Size, Size) | nodes(List<Node>)

// The points that are within a margin of any of some lines.
pub type Cover { lines: List<Line>, margin: F64, root: Node }

// A line that's being followed, by distance from its start. Its heading is a unit vector.
type Walk { start: Point, heading: Point, length: F64, spine: Line }

// How far a walk has got, and which of the cover's lines it's beside.
type Progress { along: F64, beside: Size }

// These only affect the speed.
const lines_per_leaf = 8
const steps_by_neighbors = 4

// Each curve is a list of lines that run end to end. It's fastest if the curves do too.
pub fn Cover.new(curves: [List<Line>], margin: F64) -> Cover {
  require not curves.is_empty()

  var lines = List<Line>(), leaves = List<Node>()
  for curve in curves {
    for chunk in curve.chunks(lines_per_leaf) {
      spine = Line { from: chunk[0].from, to: chunk[chunk.size - 1].to }.rightward()
      var bulge = 0.0
      for line in chunk[1..] {
        bulge = max(bulge, distance_from_origin(spine.from - line.from, spine.to - line.from))
      }

      capsule = Capsule { spine, radius: margin + bulge }
      leaves.push(Node { capsule, under: :lines(lines.size, lines.size + chunk.size) })
      lines.extend(chunk)
    }
  }

  Cover { lines, margin, root: tree_of(edit leaves) }
}

// Leaves go together if both their ends are close, so they're split by the end that's spread most.
fn tree_of(edit leaves: [Node]) -> Node {
  require not leaves.is_empty()

  claim terminates
  decreases leaves.size

  if leaves.size == 1 { return leaves[0] }

  var low = leaves[0].capsule.spine, high = low, radius = 0.0
  for leaf in leaves {
    Line { from, to } = leaf.capsule.spine
    low = Line { from: low.from.min(from), to: low.to.min(to) }
    high = Line { from: high.from.max(from), to: high.to.max(to) }
    radius = max(radius, leaf.capsule.radius)
  }

  spine = Line { from: low.from.mix(high.from, 0.5), to: low.to.mix(high.to, 0.5) }
  (starts, ends) = (high.from - low.from, high.to - low.to)
  is_by_start = starts.length() >= ends.length()
  spread = if is_by_start { starts } else { ends }

  var count = 0
  for i in 0..leaves.size {
    Line { from, to } = leaves[i].capsule.spine
    offset = if is_by_start { from - spine.from } else { to - spine.to }
    if offset.component(spread.dominant_axis()) < 0.0 {
      leaves.swap(count, i)
      count += 1
    }
  }

  // If all the spines are the same, any split will do.
  if count == 0 or count == leaves.size { count = leaves.size / 2 }

  // allow(deep-input): each level halves a spread or a count, and an F64 only halves so often.
  children: List<Node> = [tree_of(edit leaves[..count]), tree_of(edit leaves[count..])]
  Node {
    capsule: Capsule { spine, radius: radius + spread.length() / 2.0 },
    under: :nodes(children),
  }
}

// Says whether all of some lines lie in the cover. It's fastest if they run end to end.
pub fn Cover.holds(self, lines: [Line]) -> Bool {
  var beside = 0
  for line in lines { beside = @follow(line, beside) else return false }
  true
}

// Returns which of the cover's lines this one ends beside, or none if it leaves the cover.
fn Cover.follow(self, line: Line, beside: Size) -> Size? {
  heading = (line.to - line.from).normalize() else point(1, 0)
  walk = Walk {
    start: line.from,
    heading,
    length: distance(line.from, line.to),
    spine: line.rightward(),
  }

  // Each step leaves one line's capsule for good, so this ends.
  var progress = Progress { along: 0, beside }, steps = 0
  while progress.along <= walk.length {
    // An outline mostly goes on beside the same one. But its neighbors may only be crossing it.
    var next = copy progress
    if steps < steps_by_neighbors {
      (first, end) = (max(progress.beside - 1, 0), min(progress.beside + 2, @lines.size))
      @try_lines(first, end, walk, progress.along, edit next)
    }

    if next.along == progress.along { @search(@root, walk, progress.along, edit next) }
    if next.along == progress.along { return none }
    progress = next
    steps += 1
  }

  progress.beside
}

// Finds the line under a node that takes a walk furthest from `along`, or any that finishes it.
fn Cover.search(self, node: Node, walk: Walk, along: F64, edit best: Progress) {
  match node.under {
    :lines(first, end) => @try_lines(first, end, walk, along, edit best)
    :nodes(children) => {
      (first, second) = (children[0].capsule.spine, children[1].capsule.spine)
      order = if walk.mismatch(first) <= walk.mismatch(second) { [0, 1] } else { [1, 0] }
      for i in order {
        if best.along <= walk.length and children[i].capsule.exit(walk, along) > best.along {
          @search(children[i], walk, along, edit best)
        }
      }
    }
  }
}

fn Cover.try_lines(self, first: Size, end: Size, walk: Walk, along: F64, edit best: Progress) {
  for i in first..end {
    exit = Capsule { spine: @lines[i], radius: @margin }.exit(walk, along)
    if exit > best.along { best = Progress { along: exit, beside: i } }
  }
}

// Measures how far a spine's ends are from the walk's.
fn Walk.mismatch(self, spine: Line) -> F64 {
  (spine.from - @spine.from).length_squared() + (spine.to - @spine.to).length_squared()
}

// The tree sorts lines by their ends, so it shouldn't matter which way they were drawn.
fn Line.rightward(self) -> Line {
  if @from.x <= @to.x { self } else { Line { from: @to, to: @from } }
}

// Returns where a walk that went on for ever would leave the capsule, or `along` if it's outside.
fn Capsule.exit(self, walk: Walk, along: F64) -> F64 {
  // In these coordinates, the walk runs along the x axis.
  inverse = point(walk.heading.x, -walk.heading.y)
  ends = [(@spine.from - walk.start).rotate(inverse), (@spine.to - walk.start).rotate(inverse)]

  var first = F64.infinity(), last = along
  for end in ends {
    if end.y.abs() > @radius { continue }
    half = (@radius * @radius - end.y * end.y).sqrt()
    (first, last) = (min(first, end.x - half), max(last, end.x + half))
  }

  offset = (ends[1] - ends[0]).normalize_or_zero().perpendicular() * @radius
  for side in [offset, -offset] {
    (a, b) = (ends[0] + side, ends[1] + side)
    if (a.y < 0.0) == (b.y < 0.0) { continue }
    x = a.mix(b, a.y / (a.y - b.y)).x
    (first, last) = (min(first, x), max(last, x))
  }

  if first <= along { last } else { along }
}
