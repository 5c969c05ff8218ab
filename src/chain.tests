// The sequence has three motifs.
const period = 6

fn fit_of(first_motif: Int, motifs: Int, misfit: Int) -> Fit {
  Fit { row: Row { period, first: 2 * first_motif, size: 2 * motifs + 1 }, misfit }
}

// A stretch that can hold any of these numbers of motifs. The earlier ones fit better.
fn holding(counts: [Int], room: Ticks = 100) -> Link {
  var fits = List<Fit>()
  for rank, count in counts {
    for first in 0..3 { fits.push(fit_of(first, count, rank)) }
  }

  Link { room, fits }
}

// Spells out each stretch's motifs, with a dash for a plain one.
fn spelled(links: [Link], is_closed: Bool) -> Text {
  words = chain(links, period, is_closed).map(choice => {
    row = choice else return "-"
    List.filled_by(row.size / 2, i => ["A", "B", "C"][row.part(2 * i + 1) / 2]).join("")
  })

  words.join(" ")
}

test "an open border runs on from the first motif, and may stop anywhere" {
  expect spelled([holding([4, 3]), holding([4, 5])], false) == "ABCA BCAB"
}

test "a closed border stretches its longest side to complete the sequence" {
  links = [holding([4, 3]), holding([4, 3], 500), holding([2, 1])]
  expect spelled(links, true) == "ABCA BCA BC"
}

test "if the sequence can't close, the shortest side is given up" {
  expect spelled([holding([4]), holding([4]), holding([2], 50)], true) == "ABCA BCAB -"
}

test "the sequence resumes after a plain stretch" {
  expect spelled([holding([2]), holding([]), holding([2])], false) == "AB - CA"
}

test "a closed border starts with a later motif if that saves a side" {
  links = [Link { room: 100, fits: [fit_of(1, 1, 0)] }, holding([2])]
  expect spelled(links, true) == "B CA"
}

test "a row whose motifs overlap is only better than none" {
  overlapping = Fit { ..fit_of(0, 3, 0), overlaps: true }
  expect spelled([Link { room: 100, fits: [overlapping, fit_of(0, 2, 50)] }], false) == "AB"
  expect spelled([Link { room: 100, fits: [overlapping] }], false) == "ABC"
}

test "a closed border starts with a later motif if that avoids an overlap" {
  fits = [Fit { ..fit_of(0, 3, 0), overlaps: true }, fit_of(1, 3, 50)]
  expect spelled([Link { room: 100, fits }], true) == "BCA"
}

type Third = Int where 0 <= it < 3
type Sample { room: u8, fits: List<(Third, Third)> }

test "no other choice leaves less plain" (samples: [Sample; 3], is_closed: Bool) {
  links = samples.map(sample => Link {
    room: Int(sample.room) + 1,
    fits: sample.fits.first_items(3).map(((first, more)) => fit_of(first, more + 1, more)),
  })

  // This tries every motif at the start of every stretch, and after the last.
  var least = Int.max_value()
  for code in 0..81 {
    starts = [code % 3, code / 3 % 3, code / 9 % 3, code / 27]
    if starts[0] != (if is_closed { starts[3] } else { 0 }) { continue }

    var plain = 0
    for i, sample in samples {
      needed = (starts[i], (starts[i + 1] - starts[i] - 1).floor_mod(3))
      if not sample.fits.first_items(3).has(needed) { plain += links[i].room }
    }

    least = min(least, plain)
  }

  var plain = 0
  for i, choice in chain(links, period, is_closed) {
    if choice is none { plain += links[i].room }
  }

  expect plain == least
}
