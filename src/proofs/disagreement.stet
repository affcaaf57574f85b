part of disagreement

proof fn undercuts_are_reported(
  found: [Comparison],
  combined: [Verdict],
  calculations: [Calculation],
  tolerance: Int,
) {
  require stability.has_one_for_each_composition(combined, calculations)
  require every verdict in combined { stability.is_lowest(verdict.lowest, calculations) }
  require every verdict in combined {
    is_reported(verdict.composition(), found) or is_unanimous(verdict, calculations, tolerance)
  }

  claim every high in calculations {
    every low in calculations {
      if is_undercut(high, low, calculations, tolerance) { is_reported(high.composition(), found) }
    }
  } by {
    if combined.first_where(each => each.composition() == high.composition()) is some(verdict) {
      undercut_is_not_unanimous(high, low, verdict, calculations, tolerance)
    }
  }
}

proof fn undercut_is_not_unanimous(
  high: Calculation,
  low: Calculation,
  verdict: Verdict,
  calculations: [Calculation],
  tolerance: Int,
) {
  require calculations.has(high),
    calculations.has(low),
    is_undercut(high, low, calculations, tolerance)
  require verdict.composition() == high.composition(),
    stability.is_lowest(verdict.lowest, calculations)
  claim not is_unanimous(verdict, calculations, tolerance)

  prove every own: Verdict {
    if is_own_verdict(own, calculations)
        and own.lowest.method == high.method
        and own.composition() == high.composition() {
      not agrees(own, verdict, tolerance)
    }
  } by {
    raising_keeps_apart(own.lowest.point, high.point, low.point, tolerance)
    lowering_keeps_apart(own.lowest.point, low.point, verdict.lowest.point, tolerance)
  }
}

proof fn raising_keeps_apart(higher: Point, high: Point, low: Point, limit: Int) {
  require stability.is_no_higher(high, higher), not stability.is_within(high, low, limit)
  claim not stability.is_within(higher, low, limit)
}

proof fn lowering_keeps_apart(high: Point, low: Point, lower: Point, limit: Int) {
  require stability.is_no_higher(lower, low), not stability.is_within(high, low, limit)
  claim not stability.is_within(high, lower, limit)
}
