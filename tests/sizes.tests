// Large input. These take a second or two, and time out if the work grows much faster than it has
// to.
import ornament { Options, Outline, Pattern, Point, Step, Tile, decorate }
import ./helpers { thread }

// Each letter of an inscription is a step of its own.
fn inscription(letters: Int) -> Pattern {
  steps = List.filled_by(letters, i => {
    Step { motif: :rigid(Tile.line(10.0 + F64(i % 7))), connector: thread(4, 0.7, 1.4) }
  })

  Pattern { steps }
}

test "a long inscription goes round a frame" {
  border = decorate(Outline.rectangle(0, 0, 5000, 3500), inscription(1000))
  expect border.reports.is_empty()
  expect border.stretches.sum(stretch => stretch.motif_count) == 1000
}

test "and along any other path, with or without symmetry" {
  path = each(
    Outline.at(0, 0).line_to(5000, 0).line_to(5000, 3500).line_to(0, 5000).line_to(0, 9000),
    Outline.rectangle(0, 0, 40_000, 30_000),
    Outline.circle(0, 0, 2700),
  )

  options = Options { is_symmetric: each(false, true) }
  expect decorate(path, inscription(1000), options).reports.is_empty()
}

test "a finely traced motif is found to be symmetric" {
  count = 60_000
  zigzag = List.filled_by(count + 1, i => Point { x: 100.0 * F64(i) / F64(count), y: F64(i % 2) })
  motif = Tile { name: "A", width: 100, outlines: [Outline.through(zigzag)] }
  pattern = Pattern { steps: [Step { motif: :rigid(motif) }] }
  border = decorate(Outline.at(0, 0).line_to(100, 0), pattern, Options { is_symmetric: true })
  expect border.stretches[0].motif_count == 1
}
