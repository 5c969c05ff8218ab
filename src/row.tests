// Motifs of 10 and 20, with connectors of 4 to 6 between them.
fn space(room: Ticks) -> Space {
  link = Span { least: 4, natural: 5, most: 6 }
  Space { cycle: [link, rigid(10), link, rigid(20)], room }
}

fn rigid(width: i128) -> Span { Span { least: width, natural: width, most: width } }

fn lengths_of_fits(room: Ticks) -> List<List<Ticks>> {
  space(room).running_fits().map(fit => space(room).lengths(fit.row))
}

expect lengths_of_fits(22) == [[6, 10, 6]]
expect lengths_of_fits(23).is_empty()
expect lengths_of_fits(28) == [[4, 20, 4]]
expect lengths_of_fits(45) == [[5, 10, 5, 20, 5], [5, 20, 5, 10, 5]]

expect space(45).running_fits(is_opening: true).map(fit => fit.row.first) == [0]

test "a connector alone isn't a row" { expect lengths_of_fits(5).is_empty() }

test "a ring holds whole runs of the sequence" {
  fit = space(84).ring_fit() else panic("two runs fit")
  expect space(84).lengths(fit.row) == [10, 6, 20, 6, 10, 6, 20, 6] and fit.misfit == 4
  expect space(55).ring_fit() is none
}
