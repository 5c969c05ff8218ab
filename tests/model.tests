// Compares the fallback with a slow search that tries every count on every side.
import ornament { Elastic, Outline, Pattern, Step, Tile, decorate }

type Small = Int where 1 <= it <= 9
type Length = Int where 1 <= it <= 90

// A rigid motif's width, and how much the connector after it can stretch beyond its own.
type Sizes { motif: Small, connector: Small, give: Small }

fn fits(sizes: [Sizes], first: Int, count: Int, length: Int) -> Bool {
  leading = sizes[(first + sizes.size - 1) % sizes.size]
  var least = Int(leading.connector), give = Int(leading.give)
  for i in first..first + count {
    step = sizes[i % sizes.size]
    least += step.motif + step.connector
    give += step.give
  }

  least <= length <= least + give
}

// Returns the least length that has to be plain, if the first side starts with the motif `first`,
// and the last has to lead to `finish`.
fn least_plain(sizes: [Sizes], sides: [Int], first: Int, finish: Int?) -> Int? {
  length = sides.first() else return if finish is none or finish == first { 0 } else { none }

  var totals = List<Int>()
  for next in 0..sizes.size {
    rest = least_plain(sizes, sides[1..], next, finish) else continue
    totals.push(rest + length)
    for count in 1..=length {
      if (first + count) % sizes.size == next and fits(sizes, first, count, length) {
        totals.push(rest)
      }
    }
  }

  totals.min()
}

test "no more is left plain than has to be" (
  all: [Sizes; 4],
  count: Small,
  width: Length,
  height: Length,
  is_closed: Bool,
) {
  sizes = all[..count % 4 + 1]
  steps = sizes.map(step => {
    max_scale = F64(step.connector + step.give) / F64(step.connector)
    connector = Elastic { tile: Tile.line(F64(step.connector)), min_scale: 1, max_scale }
    Step { motif: :rigid(Tile.line(F64(step.motif))), connector }
  })

  path = Outline { ..Outline.rectangle(0, 0, F64(width), F64(height)), is_closed }
  border = decorate(path, Pattern { steps })
  plain = border.reports.sum(report => border.stretches[report.stretch].length)

  expected = if is_closed {
    sides: List<Int> = [width, height, width, height]
    List
      .filled_by(sizes.size, i => i)
      .filter_map(first => least_plain(sizes, sides, first, first))
      .min()
  } else {
    least_plain(sizes, [width, height, width], 0, none)
  }

  expect plain.to_int() == expected
}
