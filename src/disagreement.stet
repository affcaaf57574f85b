// Finds what one line beneath all the methods would hide, by drawing each method's line alone.
import ./formation { Method }
import ./formula { Formula }
import ./hull { Point }
import ./stability { Calculation, Verdict }
import ./units { Nanoelectronvolts }

part proofs/disagreement

// What the methods say of one composition, together and by themselves.
pub data Comparison {
  combined: Verdict,
  by_method: List<Verdict>,  // Each method that calculated this composition has one.
  dispute: Dispute?,
} where by_method.size > 0

// What methods differ in. If it's both, it counts as the verdict.
pub type Dispute = verdict | energy(spread: Nanoelectronvolts)

pub fn Comparison.is_disputed(self) -> Bool { @dispute is not none }

// `combined` has the verdicts of all the calculations together, and `tolerance` is the widest
// spread that still counts as agreement.
pub fn compare(
  calculations: [Calculation],
  combined: [Verdict],
  tolerance: Nanoelectronvolts,
) -> List<Comparison> {
  proved require stability.has_one_for_each_composition(combined, calculations)
  proved require every verdict in combined { stability.is_lowest(verdict.lowest, calculations) }

  // Each composition is compared, with every method's side of it.
  claim result.size == combined.size
  claim every i in 0..combined.size { result[i].combined == combined[i] }
  claim every comparison in result { has_every_side(comparison, calculations) }

  // A composition only goes undisputed if every method that calculated it agrees with its verdict.
  claim every verdict in combined {
    is_reported(verdict.composition(), result) or is_unanimous(verdict, calculations, tolerance)
  }

  // No method's best energy is ever undercut by more than the tolerance without a report.
  claim every high in calculations {
    every low in calculations {
      if is_undercut(high, low, calculations, tolerance) { is_reported(high.composition(), result) }
    }
  }

  // What's reported is a real disagreement.
  claim every comparison in result {
    comparison.is_disputed()
      == any own in comparison.by_method { not agrees(own, comparison.combined, tolerance) }
  }

  all_sides = own_verdicts(calculations)
  var by_composition = all_sides.group_by(verdict => verdict.composition())
  prove every composition, sides in by_composition {
    are_all_sides(sides, composition, calculations)
  } by {
    group_has_all_sides(all_sides, composition, calculations)
  }

  var found = List<Comparison>()
  for verdict in combined {
    invariant every composition, sides in by_composition {
      are_all_sides(sides, composition, calculations)
    }

    by_method =
      by_composition.swap_remove(verdict.composition()) else panic("some method calculated it")
    dispute = dispute_of(verdict, by_method, tolerance)
    found.push(Comparison { combined: verdict, by_method, dispute })
  }

  proof undercuts_are_reported(found, combined, calculations, tolerance)
  found
}

fn dispute_of(combined: Verdict, by_method: [Verdict], tolerance: Nanoelectronvolts) -> Dispute? {
  claim (result is not none) == any own in by_method { not agrees(own, combined, tolerance) }

  // This can happen to a composition that only one method has, if other methods' alloys pull the
  // line beneath it.
  if by_method.any(own => own.is_stable() != combined.is_stable()) { return :verdict }

  widest = spread(combined, by_method)
  if widest > tolerance { :energy(widest) } else { none }
}

// The widest gap between two methods' formation energies. The combined verdict has the lowest of
// them.
fn spread(combined: Verdict, by_method: [Verdict]) -> Nanoelectronvolts {
  heights = by_method.map(own => own.lowest.height_above(combined.lowest))
  heights.max() else panic("some method calculated it")
}

// Returns the verdicts that each method gives by itself.
fn own_verdicts(calculations: [Calculation]) -> List<Verdict> {
  claim every own in result { is_own_verdict(own, calculations) }
  claim every calculation in calculations { speaks_for(result, calculation) }
  claim result.all_distinct(own => (own.lowest.method, own.composition()))

  var found = List<Verdict>()
  by_method = calculations.group_by(calculation => calculation.method)
  for method, own in by_method {
    invariant every calculation in calculations {
      _rest.has(calculation.method) or speaks_for(found, calculation)
    }

    invariant every verdict in found { is_own_verdict(verdict, calculations) }
    invariant every verdict in found { not _rest.has(verdict.lowest.method) }
    invariant found.all_distinct(verdict => (verdict.lowest.method, verdict.composition()))

    prove own == of_method(calculations, method)
    verdicts = stability.verdicts(own)
    prove every verdict in verdicts { verdict.lowest.method == method }
    prove every verdict in verdicts { is_own_verdict(verdict, calculations) }
    found.append(verdicts)
  }

  found
}

spec fn of_method(calculations: [Calculation], method: Method) -> [Calculation] {
  calculations.filter(calculation => calculation.method == method)
}

// Whether `own` would be right if there were no other method than its own.
spec fn is_own_verdict(own: Verdict, calculations: [Calculation]) -> Bool {
  opaque

  alone = of_method(calculations, own.lowest.method)
  stability.is_lowest(own.lowest, alone)
    and own.is_stable() == hull.no_mixture_beats(own.lowest.point, stability.all_points(alone))
    and stability.has_true_distance(own, alone)
}

spec fn speaks_for(verdicts: [Verdict], calculation: Calculation) -> Bool {
  any own in verdicts {
    own.lowest.method == calculation.method and own.composition() == calculation.composition()
  }
}

// Whether `by_method` has the own verdict of each method that calculated the composition, once.
spec fn are_all_sides(
  by_method: [Verdict],
  composition: Formula,
  calculations: [Calculation],
) -> Bool {
  opaque

  by_method.all_distinct(own => own.lowest.method)
    and (every own in by_method {
      own.composition() == composition and is_own_verdict(own, calculations)
    })
    and every calculation in calculations {
      if calculation.composition() == composition { speaks_for(by_method, calculation) }
    }
}

spec fn has_every_side(comparison: Comparison, calculations: [Calculation]) -> Bool {
  are_all_sides(comparison.by_method, comparison.combined.composition(), calculations)
}

spec fn agrees(own: Verdict, combined: Verdict, tolerance: Int) -> Bool {
  own.is_stable() == combined.is_stable()
    and stability.is_within(own.lowest.point, combined.lowest.point, tolerance)
}

// Whether each method that calculated the composition would, by itself, agree with `verdict`.
spec fn is_unanimous(verdict: Verdict, calculations: [Calculation], tolerance: Int) -> Bool {
  any sides: Comparison {
    sides.combined == verdict
      and has_every_side(sides, calculations)
      and every own in sides.by_method { agrees(own, verdict, tolerance) }
  }
}

// Whether `high` is its method's best for a composition, and `low` is too far below it.
spec fn is_undercut(
  high: Calculation,
  low: Calculation,
  calculations: [Calculation],
  tolerance: Int,
) -> Bool {
  high.composition() == low.composition()
    and stability.is_lowest(high, of_method(calculations, high.method))
    and not stability.is_within(high.point, low.point, tolerance)
}

spec fn is_reported(composition: Formula, found: [Comparison]) -> Bool {
  any each in found {
    each.is_disputed() and each.combined.composition() == composition
  }
}
