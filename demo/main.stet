// Prints a sampler of borders as SVG, and logs whatever couldn't be fitted.
import markup
import ornament { Border, Mark, Options, Outline, Pattern, Piece, Point, decorate }
import ./patterns { crest, finial, front, hem, laurel, rounded_laurel }

type Sample {
  title: Text,
  path: Outline,
  pattern: Pattern,
  is_symmetric: Bool = false,
  marks: List<Mark> = [],
}

fn Sample.border(self) -> Border {
  decorate(@path, @pattern, Options { is_symmetric: @is_symmetric }, @marks)
}

fn samples() -> List<Sample> {
  frame = Outline.rectangle(40, 40, 480, 320)
  arch = Outline.at(590, 360).line_to(590, 175).arc_about(725, 175, 180).line_to(860, 360).closed()
  wave = Outline.at(40, 450).curve_to(200, 340, 340, 560, 520, 430)
  weather = Outline.at(40, 660).curve_to(120, 480, 300, 700, 490, 560).line_to(515, 575)
  [
    Sample { title: "certificate", path: frame, pattern: laurel(), is_symmetric: true },
    Sample { title: "wreath", path: Outline.ellipse(280, 200, 160, 95), pattern: hem() },
    Sample { title: "arch", path: arch, pattern: laurel(), is_symmetric: true },
    Sample { title: "seal", path: Outline.circle(725, 200, 66), pattern: laurel() },
    Sample { title: "hem", path: wave, pattern: hem() },
    Sample { title: "star", path: star(725, 555, 150, 75), pattern: hem() },
    // The middle leg shows the fallback: no whole number of motifs fits it.
    Sample { title: "front", path: weather.line_to(550, 545), pattern: front() },
    rounded_certificate(),
  ]
}

// It has a piece on each rounded corner, an opening for its title, and a crest at its foot.
fn rounded_certificate() -> Sample {
  top = Outline.at(90, 750).line_to(810, 750).arc_about(810, 800, 90)
  half = top.line_to(860, 1030).arc_about(810, 1030, 90)
  most = half.line_to(90, 1080).arc_about(90, 1030, 90)
  path = most.line_to(40, 800).arc_about(90, 800, 90).closed()

  corners = [
    Mark.corner(40, 750),
    Mark.corner(860, 750),
    Mark.corner(860, 1080),
    Mark.corner(40, 1080),
  ]
  marks = corners[..] + [Mark.opening(450, 750, 260, finial()), Mark.medallion(450, 1080, crest())]
  Sample {
    title: "rounded certificate",
    path,
    pattern: rounded_laurel(),
    is_symmetric: true,
    marks,
  }
}

fn star(x: F64, y: F64, outer: F64, inner: F64) -> Outline {
  points = List.filled_by(10, i => {
    (angle, radius) = ((36.0 * F64(i)).to_radians(), if i % 2 == 0 { outer } else { inner })
    Point { x: x + radius * angle.sin(), y: y - radius * angle.cos() }
  })

  Outline.through(points).closed()
}

// A tile's name chooses its colors, for filling and for stroking.
table inks(name: Str) -> (Str, Str) {
  "gold"   => ("#a8801f", "#a8801f")
  "flower" => ("#b03a48", "#a8801f")
  "vine"   => ("#3f7a48", "#3f7a48")
  "berry"  => ("#35508f", "#35508f")
  else     => ("#6a3d9a", "#6a3d9a")
}

fn draw(piece: Piece) -> List<Html> {
  (solid, pen) = inks(piece.name)
  piece.outlines.map(outline => {
    (fill, stroke) = if outline.is_closed { (solid, "none") } else { ("none", pen) }
    element: Html = "<path d='{outline.svg_path(2)}' fill='{fill}' stroke='{stroke}'/>\n"
    element
  })
}

fn main() {
  title: Html = "<text x='450' y='762' font-size='36' text-anchor='middle'>Certificate</text>\n"
  var elements: List<Html> = [title]
  for sample in samples() {
    border = sample.border()
    for report in border.reports { Log.line("{sample.title}: {report}") }
    for piece in border.pieces { elements.append(draw(piece)) }
  }

  page: Html = "<svg xmlns='http://www.w3.org/2000/svg' viewBox='0 0 900 1130'>\n{elements}</svg>"
  Console.print(page.text())
}
