import ./outline { Outline }
import ./plane { point }
import ./split { split }

fn frame() -> Trail {
  split(Outline.rectangle(0, 0, 30, 40), 25, 0.01) else panic("the frame isn't empty")
}

fn route(from: F64, to: F64) -> Text {
  Outline.through(frame().points_between(from, to)).svg_path()
}

test "a trail is measured from the path's start, and wraps around if it's closed" {
  expect frame().length() == 140 and frame().corners == [0.0, 30.0, 70.0, 100.0]
  expect frame().point(50) == point(30, 20) and frame().point(155) == point(15, 0)
}

test "any part of it can be cut out, even across the start" {
  expect route(10, 20) == "M10,0 L20,0"
  expect route(120, 190) == "M0,20 L0,0 L30,0 L30,20"
  expect route(-20, 120) == "M0,20 L0,0 L30,0 L30,40 L0,40 L0,20"
}

test "rounding neither moves a corner nor repeats it" {
  (from, to) = (each(-1e-9, 0.0, 1e-9), each(-1e-9, 0.0, 1e-9))
  expect frame().points_between(from, 30.0 + to) == [point(0, 0), point(30, 0)]
  expect frame().points_between(100.0 + from, 140.0 + to) == [point(0, 40), point(0, 0)]
}
