// Shows that keeping the cheapest arrival at each phase finds the route that leaves least plain.
part of chain

// Each arrival after a link comes from one before it, and costs at least as much as that way does.
spec fn Link.is_traced(self, before: [Arrival?], after: [Arrival?]) -> Bool {
  every to, slot in after {
    if slot is some(arrival) {
      arrival.from < before.size
        and before[arrival.from] is some(origin)
        and origin.cost.plain + @toll(arrival.from, to) <= arrival.cost.plain
    }
  }
}

// Says whether a phase has been reached with at most this much plain.
spec fn is_within(stage: [Arrival?], phase: Int, plain: Int) -> Bool {
  0 <= phase < stage.size and stage[phase] is some(arrival) and arrival.cost.plain <= plain
}

// No way across a link leaves less plain than the arrival that was kept.
spec fn Link.is_cheapest(self, before: [Arrival?], after: [Arrival?]) -> Bool {
  every from, slot in before {
    every to in 0..before.size {
      if to % 2 == 0 and slot is some(origin) {
        is_within(after, to, origin.cost.plain + @toll(from, to))
      }
    }
  }
}

spec fn are_stages(links: [Link], stages: [List<Arrival?>], period: Int) -> Bool {
  stages.size <= links.size + 1
    and (every stage in stages { stage.size == period })
    and every i in 1..stages.size {
      links[i - 1].is_traced(stages[i - 1], stages[i])
        and links[i - 1].is_cheapest(stages[i - 1], stages[i])
    }
}

// A route leaves no more plain than its cost says.
spec fn Route.is_priced(self, links: [Link]) -> Bool {
  @phases.size == links.size + 1 and plain_along(links, @phases, links.size) <= @cost.plain
}

proof fn rows_follow_route(links: [Link], rows: [Row?], phases: [Size], count: Int) {
  require 0 <= count <= links.size, rows.size == links.size, phases.size == links.size + 1
  require every i, row in rows {
    (row is not none) == links[i].leads(phases[i], phases[i + 1])
  }

  claim left_plain(links, rows, count) == plain_along(links, phases, count)

  if count > 0 { rows_follow_route(links, rows, phases, count - 1) }
}

proof fn none_is_cheaper(
  links: [Link],
  stages: [List<Arrival?>],
  period: Int,
  phases: [Size],
  count: Int,
) {
  require are_stages(links, stages, period),
    is_route(phases, links.size, period),
    0 <= count < stages.size
  require is_within(stages[0], phases[0], 0)
  claim is_within(stages[count], phases[count], plain_along(links, phases, count))

  if count > 0 { none_is_cheaper(links, stages, period, phases, count - 1) }
}

proof fn route_costs_no_more(
  links: [Link],
  stages: [List<Arrival?>],
  period: Int,
  phases: [Size],
  count: Int,
) {
  require are_stages(links, stages, period), phases.size == stages.size, 0 <= count < stages.size
  require every i, phase in phases {
    phase < period
      and stages[i][phase] is some(arrival)
      and (if i > 0 { arrival.from == phases[i - 1] } else { arrival.cost.plain >= 0 })
  }

  claim stages[count][phases[count]] is some(arrival)
    and plain_along(links, phases, count) <= arrival.cost.plain

  if count > 0 {
    route_costs_no_more(links, stages, period, phases, count - 1)
  }
}

proof fn some_is_unavoidable(links: [Link], phases: [Size], count: Int) {
  require 0 <= count <= links.size, phases.size == links.size + 1
  claim links[..count].sum(link => if link.fits.is_empty() { Int(link.room) } else { 0 })
    <= plain_along(links, phases, count)

  if count > 0 { some_is_unavoidable(links, phases, count - 1) }
}
