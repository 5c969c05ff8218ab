// The terms of the claims about a chain of rows.
part of chain

// A route is any connector at the start of each stretch, and one more at the end of the last.
spec fn is_route(phases: [Size], count: Int, period: Int) -> Bool {
  count >= 0
    and phases.size == count + 1
    and every phase in phases { phase < period and phase % 2 == 0 }
}

// Says whether one of a stretch's rows runs from one connector to another.
spec fn Link.leads(self, from: Int, to: Int) -> Bool {
  any fit in @fits {
    fit.row.first == from and (fit.row.first + fit.row.size - 1) % fit.row.period == to
  }
}

// If none does, the stretch has to be plain.
spec fn Link.toll(self, from: Int, to: Int) -> Int {
  if @leads(from, to) { 0 } else { @room }
}

// Returns the length that a route leaves plain, in the first `count` stretches.
spec fn plain_along(links: [Link], phases: [Size], count: Int) -> Int {
  if count <= 0 or count > links.size or count >= phases.size { return 0 }
  plain_along(links, phases, count - 1) + links[count - 1].toll(phases[count - 1], phases[count])
}

// The same for a choice of rows.
spec fn left_plain(links: [Link], rows: [Row?], count: Int) -> Int {
  if count <= 0 or count > links.size or count > rows.size { return 0 }
  left_plain(links, rows, count - 1)
    + if rows[count - 1] is none { links[count - 1].room } else { 0 }
}

pub spec fn leaves_least_plain(links: [Link], rows: [Row?], period: Int, is_closed: Bool) -> Bool {
  every phases: List<Size> {
    if is_route(phases, links.size, period)
        and phases[0] == (if is_closed { phases[links.size] } else { 0 }) {
      left_plain(links, rows, links.size) <= plain_along(links, phases, links.size)
    }
  }
}

// Says whether a row begins at the connector where the one before it ends.
pub spec fn continues(before: Row?, after: Row?) -> Bool {
  if before is some(a) and after is some(b) { (a.first + a.size - 1) % a.period == b.first }
}
