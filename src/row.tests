// Motifs of 10 and 20, with connectors of 4 to 6 between them.
fn space(room: Ticks) -> Space {
  link = Span { least: 4, natural: 5, most: 6 }
  Space { cycle: [link, rigid(10), link, rigid(20)], room }
}

fn rigid(width: i128) -> Span { Span { least: width, natural: width, most: width } }

fn lengths_of_fits(room: Ticks) -> List<List<Ticks>> {
  space(room).running_fits().map(fit => space(room).lengths(fit.row))
}

expect lengths_of_fits(22) == [[6, 10, 6]]
expect lengths_of_fits(23).is_empty()
expect lengths_of_fits(28) == [[4, 20, 4]]
expect lengths_of_fits(45) == [[5, 10, 5, 20, 5], [5, 20, 5, 10, 5]]

expect space(45).running_fits(:from_first_motif).map(fit => fit.row.first) == [0]

test "a connector alone isn't a row" { expect lengths_of_fits(5).is_empty() }

test "a ring holds whole laps of the sequence" {
  fit = space(84).ring_fit() else panic("two laps fit")
  expect space(84).lengths(fit.row) == [10, 6, 20, 6, 10, 6, 20, 6] and fit.misfit == 4
  expect space(55).ring_fit() is none
}

// Motifs of 10 and 20 again, with connectors that allow anything from one to seven of them.
fn loose_space(quota: i128) -> Space {
  link = Span { least: 0, natural: 5, most: 200 }
  Space { cycle: [link, rigid(10), link, rigid(20)], room: 110, quota }
}

test "a quota leaves only the rows that hold that many motifs" {
  motifs = each(1..=7)
  expect loose_space(2 * motifs).running_fits().map(fit => (fit.row.first, fit.row.size))
    == [(0, 2 * motifs + 1), (2, 2 * motifs + 1)]
}

test "which may be none" {
  expect loose_space(each(0, 5, 16, 1 << 64)).running_fits().is_empty()
}

test "a ring's quota has to be whole laps of the sequence" {
  expect loose_space(8).ring_fit()?.row.size == 8 and loose_space(6).ring_fit() is none
}

test "a motif on a mirror counts as a half" {
  (even, lopsided) = ([true; 4], [true, true, true, false])
  expect loose_space(3).mirrored_fit(even, false)?.row.size == 4
  expect loose_space(3).mirrored_fit(lopsided, false) is none
  expect loose_space(4).mirrored_fit(lopsided, false)?.row.size == 5
  expect loose_space(4).mirrored_fit(even, true)?.row
    == Row { period: 4, first: 1, size: 5, halves_first: true, halves_last: true }
}
