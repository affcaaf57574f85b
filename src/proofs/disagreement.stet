part of disagreement

proof fn undercuts_are_reported(
  found: [Comparison],
  combined: [Verdict],
  calculations: [Calculation],
  tolerance: Int,
) {
  require stability.has_one_for_each_composition(combined, calculations)
  require every verdict in combined { stability.is_lowest(verdict.lowest, calculations) }
  require every verdict in combined {
    is_reported(verdict.composition(), found) or is_unanimous(verdict, calculations, tolerance)
  }

  claim every high in calculations {
    every low in calculations {
      if is_undercut(high, low, calculations, tolerance) { is_reported(high.composition(), found) }
    }
  } by {
    if combined.first_where(each => each.composition() == high.composition()) is some(verdict) {
      undercut_is_not_unanimous(high, low, verdict, calculations, tolerance)
    }
  }
}

proof fn undercut_is_not_unanimous(
  high: Calculation,
  low: Calculation,
  verdict: Verdict,
  calculations: [Calculation],
  tolerance: Int,
) {
  require calculations.has(high),
    calculations.has(low),
    is_undercut(high, low, calculations, tolerance)
  require verdict.composition() == high.composition(),
    stability.is_lowest(verdict.lowest, calculations)
  claim not is_unanimous(verdict, calculations, tolerance)

  prove every own: Verdict {
    if is_own_verdict(own, calculations)
        and own.lowest.method == high.method
        and own.composition() == high.composition() {
      not agrees(own, verdict, tolerance)
    }
  } by {
    raising_keeps_apart(own.lowest.point, high.point, low.point, tolerance)
    lowering_keeps_apart(own.lowest.point, low.point, verdict.lowest.point, tolerance)
  }
}

proof fn raising_keeps_apart(higher: Point, high: Point, low: Point, limit: Int) {
  require stability.is_no_higher(high, higher), not stability.is_within(high, low, limit)
  claim not stability.is_within(higher, low, limit)
}

proof fn lowering_keeps_apart(high: Point, low: Point, lower: Point, limit: Int) {
  require stability.is_no_higher(lower, low), not stability.is_within(high, low, limit)
  claim not stability.is_within(high, lower, limit)
}

spec fn of_composition(verdicts: [Verdict], composition: Formula) -> [Verdict] {
  verdicts.filter(verdict => verdict.composition() == composition)
}

proof fn group_has_all_sides(
  all_sides: [Verdict],
  composition: Formula,
  calculations: [Calculation],
) {
  require every own in all_sides { is_own_verdict(own, calculations) }
  require every calculation in calculations { speaks_for(all_sides, calculation) }
  require all_sides.all_distinct(own => (own.lowest.method, own.composition()))
  claim are_all_sides(of_composition(all_sides, composition), composition, calculations)

  sides = of_composition(all_sides, composition)
  prove sides.all_distinct(own => (own.lowest.method, own.composition()))
}
