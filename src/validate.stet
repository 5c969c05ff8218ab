// Checks the caller's numbers, so that the later stages needn't.
import ./mark { Mark }
import ./options { Options }
import ./outline { Outline }
import ./pattern { Corner, Part, Pattern, Tile }

// Each Text is the name of the tile that's at fault.
pub type InvalidInput =
  | bad_corner_angle
  | bad_tolerance
  | empty_path
  | path_out_of_range
  | no_steps
  | bad_size(Text)
  | bad_artwork(Text)
  | bad_scales(Text)
  | bad_turn(Text)
  | too_small(Text)
  | bad_mark
  | bad_opening
  | no_path_left
  | bad_count

const out_of_range = "isn't finite, or is over 1e12 times the tolerance"

pub InvalidInput is Shown {
  fn text(self) -> Text {
    match self {
      :bad_corner_angle => "the corner angle has to be from 0.001 to 180 degrees"
      :bad_tolerance => "the tolerance has to be from 1e-100 to 1e100"
      :empty_path => "the path is too small to follow at this tolerance"
      :path_out_of_range => "the path has a coordinate or a length that {out_of_range}"
      :no_steps => "the pattern has no motifs"
      :bad_size(name) => "the size of {name} isn't positive, {out_of_range}"
      :bad_artwork(name) => "{name} has a coordinate that {out_of_range} or its width"
      :bad_scales(name) => "{name} needs 0 <= min_scale <= 1 <= max_scale"
      :bad_turn(name) => "{name} needs a turn from -180 to 180, and a leeway from 0 to 180"
      :too_small(name) => "{name} can be shorter than the tolerance"
      :bad_mark => "a mark's point isn't finite"
      :bad_opening => "an opening's length isn't finite, or is under the tolerance"
      :no_path_left => "the openings leave none of the path"
      :bad_count => "a count has to be at least 1"
    }
  }
}

// Beyond this many tolerances, an F64 is too coarse to count ticks.
const precision = 1e12

pub fn check_options(options: Options) {
  // Rounding alone could turn a straight path by a smaller angle.
  if not (0.001 <= options.corner_angle <= 180.0) { fail InvalidInput.bad_corner_angle }

  // Within this range, the square of a length neither overflows nor vanishes.
  if not (1e-100 <= options.tolerance <= 1e100) { fail InvalidInput.bad_tolerance }
}

pub fn check_path(path: Outline, tolerance: F64) {
  if not is_outline_in_range(path, tolerance, tolerance) { fail InvalidInput.path_out_of_range }
}

pub fn check_length(length: F64, tolerance: F64) {
  if not is_in_range(length, tolerance) { fail InvalidInput.path_out_of_range }
}

pub fn check_pattern(pattern: Pattern, tolerance: F64) {
  if pattern.steps.is_empty() { fail InvalidInput.no_steps }
  for part in pattern.parts() {
    if part is some(present) { check_part(present, tolerance) }
  }

  for cap in [pattern.start_cap, pattern.end_cap] {
    if cap is some(tile) { check_rigid(tile, tolerance) }
  }

  for corner in pattern.corners { check_corner(corner, tolerance) }
  check_tile(pattern.plain, tolerance)
}

pub fn check_mark(mark: Mark, tolerance: F64) {
  if not mark.at.is_finite() { fail InvalidInput.bad_mark }
  match mark.kind {
    :corner => {}
    :medallion(tile) => {
      check_rigid(tile, tolerance)
      if tile.width < tolerance { fail InvalidInput.too_small(tile.name) }
    }
    :opening(length, cap) => {
      if not (length >= tolerance and length.is_finite()) { fail InvalidInput.bad_opening }
      if cap is some(tile) { check_rigid(tile, tolerance) }
    }
    :count(motifs) => if motifs < 1 { fail InvalidInput.bad_count }
  }
}

fn check_rigid(tile: Tile, tolerance: F64) {
  check_tile(tile, tolerance)
  check_size(tile.name, tile.width, tolerance)
}

fn check_part(part: Part, tolerance: F64) {
  Tile { name, width, .. } = part.tile
  check_tile(part.tile, tolerance)
  if not (0.0 <= part.min_scale <= 1.0 <= part.max_scale) { fail InvalidInput.bad_scales(name) }
  check_size(name, width * part.max_scale, tolerance)

  // If a motif could shrink to nothing, any number of them would fit.
  if part.role == :motif and width * part.min_scale < tolerance {
    fail InvalidInput.too_small(name)
  }
}

fn check_corner(corner: Corner, tolerance: F64) {
  Corner { name, reach, outlines, turn, leeway, .. } = corner
  check_size(name, reach, tolerance)
  if reach < tolerance { fail InvalidInput.too_small(name) }
  if not outlines.all(outline => is_outline_in_range(outline, tolerance, tolerance)) {
    fail InvalidInput.bad_artwork(name)
  }

  if turn is some(degrees) and not (degrees.abs() <= 180.0) { fail InvalidInput.bad_turn(name) }
  if not (0.0 <= leeway <= 180.0) { fail InvalidInput.bad_turn(name) }
}

// The plain tile is always stretched, so its x only matters as a multiple of its width.
fn check_tile(tile: Tile, tolerance: F64) {
  if not (tile.width > 0.0 and tile.width.is_finite()) { fail InvalidInput.bad_size(tile.name) }
  if not tile.outlines.all(outline => is_outline_in_range(outline, tile.width, tolerance)) {
    fail InvalidInput.bad_artwork(tile.name)
  }
}

fn check_size(name: Str, size: F64, tolerance: F64) {
  if not (size > 0.0 and is_in_range(size, tolerance)) { fail InvalidInput.bad_size(name) }
}

fn is_outline_in_range(outline: Outline, x_unit: F64, y_unit: F64) -> Bool {
  outline.points().all(p => is_in_range(p.x, x_unit) and is_in_range(p.y, y_unit))
}

fn is_in_range(value: F64, unit: F64) -> Bool { value.abs() / unit <= precision }
