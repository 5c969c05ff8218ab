// The demo's artwork. The page fills each closed outline, and strokes each open one.
import ornament { Corner, Elastic, Outline, Pattern, Placement, Point, Step, Tile }

// A leaf that grows from (x, y) in some direction.
fn leaf(x: F64, y: F64, degrees: F64, length: F64) -> Outline {
  unit = Outline.at(0, 0).curve_to(0.2, 0.3, 0.7, 0.22, 1, 0).curve_to(0.7, -0.22, 0.2, -0.3, 0, 0)
  placement = Placement { origin: Point { x, y }, degrees }
  unit.closed().map(p => placement.apply(p * length))
}

fn flower(x: F64, radius: F64) -> List<Outline> {
  List.filled_by(8, i => leaf(x, 0, 45.0 * F64(i), radius))
}

// A certificate's tiles all lie between two rules.
fn ruled(name: Str, width: F64, artwork: List<Outline>) -> Tile {
  rules = [-11.0, 11.0].map(y => Outline.at(0, y).line_to(width, y))
  Tile { name, width, outlines: rules + artwork }
}

// Carries the two rules round a turn, with a flower between them.
fn ruled_corner(turn: F64) -> Corner {
  reach = 14.0
  onward = Placement { origin: Point { x: 0, y: 0 }, degrees: turn }
  rules = [-11.0, 11.0].map(y => {
    end = onward.apply(Point { x: reach, y })
    Outline.at(-reach, y).line_to(-y * (turn / 2.0).to_radians().tan(), y).line_to(end.x, end.y)
  })

  Corner { name: "flower", reach, outlines: rules + flower(0, 10), turn }
}

pub fn laurel() -> Pattern {
  var sprig: List<Outline> = [Outline.at(0, 0).line_to(18, 0), leaf(18, 0, 0, 10)]
  for x in [1.0, 8.0, 15.0] { sprig.extend([leaf(x, 0, 42, 11), leaf(x, 0, -42, 11)]) }

  gap = Elastic { tile: ruled("gold", 5, []), min_scale: 0.3, max_scale: 2.2 }
  Pattern {
    steps: [
      Step {
        motif: :flexible(Elastic {
          tile: ruled("gold", 28, sprig),
          min_scale: 0.9,
          max_scale: 1.15,
        }),
        connector: gap,
      },
      Step { motif: :rigid(ruled("flower", 14, flower(7, 7))), connector: gap },
    ],
    corners: [ruled_corner(90), ruled_corner(45)],
    plain: ruled("gold", 1, []),
  }
}

// A flower in a ring, which the two rules meet at `reach` on either side of x.
fn rosette(x: F64, reach: F64) -> List<Outline> {
  radius = reach.hypot(11)
  flower(x, radius - 2.0) + [Outline { ..Outline.circle(x, 0, radius), is_closed: false }]
}

// A rounded frame's marked corners need a piece for any turn.
pub fn rounded_laurel() -> Pattern {
  Pattern {
    ..laurel(),
    corners: [Corner { name: "flower", reach: 16, outlines: rosette(0, 16), turn: none }],
  }
}

pub fn crest() -> Tile {
  Tile { name: "flower", width: 48, outlines: rosette(24, 24) }
}

// Joins the two rules where the border stops.
pub fn finial() -> Tile {
  Tile {
    name: "gold",
    width: 11,
    outlines: [Outline.at(0, -11).arc_about(0, 0, 180), leaf(0, 0, 0, 9)],
  }
}

pub fn hem() -> Pattern {
  stem = Outline.at(0, 0).curve_to(8, -9, 16, 9, 24, 0)
  tile = Tile { name: "vine", width: 24, outlines: [stem, leaf(9, -2, -50, 9), leaf(13, 1, 75, 9)] }
  vine = Elastic { tile, min_scale: 0.7, max_scale: 1.4 }
  berry = Tile { name: "berry", width: 7, outlines: [Outline.circle(3.5, 0, 3.5)] }
  tip = Tile {
    name: "vine",
    width: 16,
    outlines: [leaf(0, 0, 0, 16), leaf(0, 0, 50, 11), leaf(0, 0, -50, 11)],
  }

  Pattern {
    steps: [
      Step {
        motif: :rigid(Tile { name: "flower", width: 18, outlines: flower(9, 9) }),
        connector: vine,
      },
      Step { motif: :rigid(berry), connector: vine },
    ],
    corners: [Corner { name: "gold", reach: 6, outlines: [Outline.circle(0, 0, 6)], turn: none }],
    start_cap: tip,
    end_cap: tip,
    plain: Tile { ..Tile.line(1), name: "vine" },
  }
}

// A weather map's symbol for an occluded front.
pub fn front() -> Pattern {
  line = Elastic { tile: Tile.line(10), min_scale: 0.7, max_scale: 1.4 }
  spike = Outline.at(0, 0).line_to(7, -11).line_to(14, 0).closed()
  bump = Outline.at(0, 0).arc_about(7, 0, 180).closed()
  steps = [spike, bump].map(shape => {
    var tile = Tile.line(14)
    tile.outlines.push(shape)
    Step { motif: :rigid(tile), connector: line }
  })

  Pattern { steps }
}
