// A bed is a random curve on which a test plants a row by hand, so that a fit is known to exist.
import ornament { Border, Outline, Pattern, Tile, decorate }
import random { Rng }
import ./geometry { between }
import ./paths { hem, rounded_frame }
import ./patterns { beads, rosette, thread }
import ./trace { Trace }

// `room` is the part of the path that the caps or the corner piece leave. `skew` is how much more
// they take of its start than of its end.
pub data Bed { path: Outline, trim: Pattern, room: Trace, skew: F64, widths: List<F64> }

// No bend is too tight for a bead of 24.
pub fn random_bed(edit rng: Rng) -> Bed {
  (long, short) = (between(edit rng, 100, 300), between(edit rng, 100, 200))
  radius = between(edit rng, 1, 30)
  kind = rng.below(5)
  path = match kind {
    0 => rounded_frame(long, short, radius)
    1 => Outline.ellipse(0, 0, long / 3.0, short / 2.5)
    2 => hem(long, radius, short)
    3 => Outline.at(0, 0).arc_about(radius + 15.0, 0, 180).arc_about(long + 20.0, 0, -180)
    else => Outline.at(0, 0).curve_to(long + 100.0, 0, 0, short + 100.0, 0, 0).closed()
  }

  var trim = Pattern { ..beads("A", 1e6, thread(1, 1, 1)), corners: [rosette("O", 6)] }
  if rng.chance(0.5) {
    trim = Pattern { ..trim, start_cap: Tile.line(9), end_cap: Tile.line(9) }
  }

  // That bead is too wide to fit, so the fallback traces the room.
  Border { pieces, stretches, .. } = decorate(path, trim)
  plain = pieces.first_where(piece => piece.role == :plain) else panic("nothing fits")
  widths = List.filled_by(1 + rng.below(3), _ => between(edit rng, 10, 24))
  skew = plain.from - (stretches[0].length - plain.to)
  room = Trace { points: plain.outlines[0].points(), is_ring: kind < 2 }
  Bed { path, trim, room, skew, widths }
}
