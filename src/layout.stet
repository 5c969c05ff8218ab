// Takes a path and a pattern through every stage: splitting, counting, spacing and drawing.
import ./border { Border, Problem, Report, Stretch }
import ./chain { Link, chain }
import ./draw { Slot }
import ./fit { no_span }
import ./joint { End, Frame, Joint }
import ./options { Options }
import ./outline { Outline }
import ./pattern { Part, Pattern }
import ./plane { Point }
import ./row { Fit, Row, Space }
import ./sew { Spot, Strip }
import ./split { split }
import ./track { Track }
import ./validate

// What's the same for every stretch.
type Job { pattern: read Pattern, parts: List<Part?>, options: Options }

// A stretch that's being laid out. Its motifs and connectors have to fill it from `from` to `to`.
type Side { track: read Track, start: End, end: End, from: F64, to: F64 }

pub fn lay_out(path: Outline, pattern: Pattern, options: Options) -> Border {
  validate.check_options(options)
  validate.check_path(path, options.tolerance)
  validate.check_pattern(pattern, options.tolerance)

  job = Job { pattern, parts: pattern.parts(), options }
  depth = pattern.depth(options.tolerance)
  tracks = split(path, options.corner_angle, options.tolerance, depth)
  validate.check_length(tracks, options.tolerance)

  joints = Frame { tracks, is_closed: path.is_closed, pattern, depth, options }.joints()
  var sides = List<Side>()
  for i, track in tracks {
    sides.push(Side(track, joints[i].after, joints[(i + 1) % joints.size].before))
  }

  var border = Border { pieces: [], stretches: [], reports: [] }
  for i, row in job.choose_rows(sides, path.is_closed) {
    add_joint(edit border, joints[i], i, tracks[i].point(0))
    job.add_stretch(edit border, sides[i], row)
  }

  if not path.is_closed {
    last = tracks.size - 1
    add_joint(edit border, joints[last + 1], last, border.stretches[last].end)
  }

  border
}

fn add_joint(edit border: Border, joint: Joint, stretch: Size, at: Point) {
  if joint.piece is some(piece) { border.pieces.push(piece) }
  if joint.problem is some(problem) { border.reports.push(Report { stretch, at, problem }) }
}

fn Side.new(track: Track, start: End, end: End) -> Side {
  // On a short stretch, the two ends may leave no room at all.
  Side { track, start, end, from: start.clear, to: max(track.length() - end.clear, start.clear) }
}

// Returns each side's row, or none if it's to be plain.
fn Job.choose_rows(self, sides: [Side], is_closed: Bool) -> List<Row?> {
  links = sides.map(side => Link { room: @space(side).room, fits: @fits(side) })
  if sides[0].track.is_ring { return links.map(link => link.fits.first()?.row) }
  chain(links, @parts.size, is_closed)
}

// Lists the rows that would fill a side. If it doesn't depend on its neighbors, that's just the
// best.
fn Job.fits(self, side: Side) -> List<Fit> {
  space = @space(side)
  if not side.track.is_ring { return space.running_fits() }
  if space.ring_fit() is some(fit) { [fit] } else { [] }
}

fn Job.space(self, side: Side) -> Space {
  cycle = @parts.map(present => {
    part = present else return no_span
    width = part.tile.width
    @options.span(width * part.min_scale, width, width * part.max_scale)
  })

  Space { cycle, room: @options.ticks(side.to - side.from) }
}

fn Job.why_plain(self, side: Side) -> Problem {
  if @fits(side).is_empty() { :wrong_length } else { :breaks_sequence }
}

fn Job.add_stretch(self, edit border: Border, side: Side, choice: Row?) {
  track = side.track
  (stretch, length) = (border.stretches.size, track.length())

  if choice is none {
    at = track.point(length / 2.0)
    border.reports.push(Report { stretch, at, problem: @why_plain(side) })
  }

  spots = @spots(side, choice)
  motif_count = spots.count(spot => spot.role == :motif)
  strip = Strip { track, spots, start: side.start.edge, end: side.end.edge }
  border.pieces.append(strip.sew(stretch, @options.tolerance))
  border.stretches.push(Stretch {
    start: track.point(0),
    end: track.point(length),
    length,
    motif_count,
  })
}

fn Job.spots(self, side: Side, choice: Row?) -> List<Spot> {
  (from, to) = (side.start.covered, side.track.length() - side.end.covered)
  row = choice else return @plain_spots(from, to)
  @plain_spots(from, side.from) + @row_spots(side, row) + @plain_spots(side.to, to)
}

// A gap of less than a tick is only rounding, and gets nothing.
fn Job.plain_spots(self, from: F64, to: F64) -> List<Spot> {
  if to - from < @options.tick() { return [] }
  [Spot { tile: @pattern.plain, role: :plain, is_rigid: false, slot: Slot { from, to } }]
}

fn Job.row_spots(self, side: Side, row: Row) -> List<Spot> {
  space = @space(side)
  var spots = List<Spot>(), ticks = 0, from = side.from
  for i, length in space.lengths(row) {
    ticks += length
    fraction = F64(ticks) / F64(space.room)
    to = side.from * (1.0 - fraction) + side.to * fraction
    if @parts[row.part(i)] is some(part) {
      slot = Slot { from, to }
      spots.push(Spot { tile: part.tile, role: part.role, is_rigid: part.is_rigid, slot })
    }

    from = to
  }

  spots
}
