import math { pi }
import ./helpers { tracks_of }

fn track_of(path: Outline) -> Track { tracks_of(path, 25, 0.001, 5)[0] }

fn straight() -> Track { track_of(Outline.at(0, 0).line_to(0, 100)) }

fn ring() -> Track { track_of(Outline.circle(0, 0, 50)) }

fn tile_of(outline: Outline) -> Tile { Tile { name: "tile", width: 10, outlines: [outline] } }

fn bent(track: Track, slot: Slot, outline: Outline) -> Outline {
  band = Band(track, slot, track.section(slot.from), track.section(slot.to))
  band.bend(tile_of(outline), 0.001)[0]
}

const flag = Outline.at(0, 0).line_to(10, 0).line_to(10, 4).closed()

test "a rigid tile turns to follow the track, and stays on its side when it's mirrored" {
  forward = place(straight(), Slot { from: 20, to: 30 }, 10)
  backward = place(straight(), Slot { from: 20, to: 30, is_mirrored: true }, 10)
  expect flag.map(p => forward.apply(p)).svg_path() == "M0,20 L0,30 L-4,30 Z"
  expect flag.map(p => backward.apply(p)).svg_path() == "M0,30 L0,20 L-4,20 Z"
}

test "a bent tile stretches along the track, and not across it" {
  slot = Slot { from: 20, to: 40 }
  expect bent(straight(), slot, flag).svg_path() == "M0,20 L0,40 L-4,40 L0,20 Z"
  mirrored = Slot { ..slot, is_mirrored: true }
  expect bent(straight(), mirrored, flag).svg_path() == "M0,40 L0,20 L-4,20 L0,40 Z"
}

test "a slanted line becomes a spiral, even across a ring's join" {
  slot = Slot { from: -25.0 * pi / 2.0, to: 25.0 * pi / 2.0 }
  points = bent(ring(), slot, Outline.at(0, -5).line_to(10, 5).closed()).points()
  for i in 1..points.size {
    p = points[i - 1].mix(points[i], 0.5)
    expect p.length().is_near(50.0 - (angle_of(p) + 90.0) / 9.0, 0.003)
  }
}

test "a bent tile meets a rigid neighbor on a curve, however far from the path" {
  track = ring()
  neighbor = place(track, Slot { from: 0, to: 30 }, 30)
  start = placed_section(neighbor, point(30, 0), point(0, 1))
  band = Band(track, Slot { from: 30, to: 45 }, start, track.section(45))
  rail = band.bend(tile_of(Outline.at(0, -8).line_to(10, -8)), 0.001)[0]
  expect distance(rail.start, neighbor.apply(point(30, -8))) < 1e-9
  expect rail.end().length().is_near(58, 0.002)
}
