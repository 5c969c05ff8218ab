// Paths to decorate.
import ornament { Outline, Point }
import random { Rng }
import ./geometry { between, heading }

pub fn line(length: F64) -> Outline { Outline.at(0, 0).line_to(length, 0) }

// Adds a line that heads at an angle from the x axis.
pub fn straight_on(path: Outline, degrees: F64, length: F64) -> Outline {
  end = path.end() + heading(degrees) * length
  path.line_to(end.x, end.y)
}

// Starts at the end of a corner, so its mirror pairs each bend with a straight part.
pub fn rounded_frame(width: F64, height: F64, radius: F64) -> Outline {
  (right, bottom) = (width - radius, height - radius)
  top = Outline.at(radius, 0).line_to(right, 0).arc_about(right, radius, 90)
  half = top.line_to(width, bottom).arc_about(right, bottom, 90)
  most = half.line_to(radius, height).arc_about(radius, bottom, 90)
  most.line_to(0, radius).arc_about(radius, radius, 90).closed()
}

// Two straight legs, with a quarter circle between them.
pub fn hem(first: F64, radius: F64, second: F64) -> Outline {
  line(first).arc_about(first, radius, 90).line_to(first + radius, radius + second)
}

// Returns the same path of straight lines, with a point about every `step` along it.
pub fn subdivided(path: Outline, step: F64) -> Outline {
  var corners = path.points(), points: List<Point> = [path.start]
  if path.is_closed { corners.push(path.start) }
  for i in 1..corners.size {
    (from, to) = (corners[i - 1], corners[i])
    count = ((to - from).length() / step).ceil().to_int() else panic("it's finite")
    for j in 1..=count { points.push(from.mix(to, F64(j) / F64(count))) }
  }

  Outline { ..Outline.through(points), is_closed: path.is_closed }
}

// Each of these is its own reflection in the y axis, and has no corner there.
pub fn even_path(edit rng: Rng) -> Outline {
  (x, y) = (between(edit rng, 10, 80), between(edit rng, 10, 90))
  (lean, radius) = (between(edit rng, 1, 120), between(edit rng, 1, 30))

  // A closed path may have no corners, and is then mirrored through its start.
  is_closed = rng.chance(0.5)
  left = if is_closed { line(-x) } else { Outline.at(-x, 0) }
  path = match rng.below(6) {
    0 => return Outline.ellipse(0, 0, x, y)
    1 => {
      half = line(x)
        .arc_about(x, radius, 90)
        .line_to(x + radius, radius + y)
        .arc_about(x, radius + y, 90)
      most = half.line_to(-x, 2.0 * radius + y).arc_about(-x, radius + y, 90)
      return most.line_to(-x - radius, radius).arc_about(-x, radius, 90).closed()
    }
    2 => left.line_to(-lean, y).line_to(lean, y).line_to(x, 0)
    3 => left.line_to(-x, -y).line_to(x, -y).line_to(x, 0)
    4 => left.line_to(-x, -y).arc_about(0, -y, 180).line_to(x, 0)
    else => left.curve_to(-lean, -y - 20.0, lean, -y - 20.0, x, 0)
  }

  Outline { ..path, is_closed }
}
