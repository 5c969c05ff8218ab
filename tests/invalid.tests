// Input that's refused, and unusual input that isn't.
import ornament { Corner, Elastic, Options, Outline, Pattern, Step, Tile, decorate }
import ./helpers/paths { line }
import ./helpers/patterns { cornered, flag, flags, rail }
import ./helpers/readings { spelled }

fn linked_by(min_scale: F64, max_scale: F64) -> Pattern {
  connector = Elastic { tile: rail("-", 5), min_scale, max_scale }
  Pattern { steps: [Step { motif: :rigid(flag("A", 10)), connector }] }
}

fn only(tile: Tile) -> Pattern { Pattern { steps: [Step { motif: :rigid(tile) }] } }

expect decorate(Outline.at(1, 1), flags("A")) fails :empty_path
expect decorate(line(0).closed(), flags("A")) fails :empty_path
expect decorate(line(9e9).closed(), flags("A")) fails :path_out_of_range
expect decorate(line(50), flags("")) fails :no_steps
expect decorate(line(50), only(flag("A", 0.001))) fails :too_small("A")
expect decorate(line(50), linked_by(1, F64.infinity())) fails :bad_size("-")

test "a number that's out of range is refused, wherever it is" {
  bad = each(F64.nan(), F64.infinity(), -1e200)
  expect decorate(line(bad), flags("A")) fails :path_out_of_range
  expect decorate(line(50), flags("A"), Options { corner_angle: bad }) fails :bad_corner_angle
  expect decorate(line(50), flags("A"), Options { tolerance: bad }) fails :bad_tolerance
  expect decorate(line(50), only(Tile { ..flag("A", 10), width: bad })) fails :bad_size("A")
  expect decorate(line(50), linked_by(bad, 2)) fails :bad_scales("-")

  plain = Tile { name: "_", width: 1, outlines: [line(bad)] }
  expect decorate(line(50), Pattern { ..flags("A"), plain }) fails :bad_artwork("_")
}

test "a corner piece is checked too" {
  bad = each(F64.nan(), F64.infinity(), -1e200)
  good = Corner { name: "L", reach: 5, outlines: [] }
  expect decorate(line(50), cornered(flags("A"), [Corner { ..good, reach: bad }])) fails :bad_size(
    "L"
  )
  expect decorate(
    line(50),
    cornered(flags("A"), [Corner { ..good, reach: 1e-9 }]),
  ) fails :too_small("L")
  expect decorate(line(50), cornered(flags("A"), [Corner { ..good, turn: bad }])) fails :bad_turn(
    "L"
  )
  expect decorate(line(50), cornered(flags("A"), [Corner { ..good, leeway: bad }])) fails :bad_turn(
    "L"
  )

  drawn = Corner { ..good, outlines: [line(bad)] }
  expect decorate(line(50), cornered(flags("A"), [drawn])) fails :bad_artwork("L")
}

test "a tile's own width has to be within its limits" {
  expect decorate(line(50), linked_by(1.1, 2)) fails :bad_scales("-")
  expect decorate(line(50), linked_by(0.5, 0.9)) fails :bad_scales("-")
}

test "a connector may shrink to nothing" {
  border = decorate(line(10), linked_by(0, 1))
  expect spelled(border) == "-A-" and border.pieces[0].outlines[0].svg_path() == "M0,2 L0,2"
}

test "any unit of length will do, given a tolerance to match" {
  unit = each(1e-90, 1e-6, 1e6, 1e90)
  tile = Tile { name: "A", width: 10.0 * unit, outlines: [line(10.0 * unit)] }
  options = Options { tolerance: 0.01 * unit }
  expect spelled(decorate(line(30.0 * unit), only(tile), options)) == "AAA"
  expect spelled(decorate(line(35.0 * unit), only(tile), options)) == "line"
}
