// Finds what one line beneath all the methods would hide, by drawing each method's line alone.
import ./stability { Calculation, Verdict }

pub data Disagreement {
  combined: Verdict,
  by_method: List<Verdict>,  // Each method that calculated this composition has one.
} where by_method.size > 0

// Whether a method would give another verdict by itself. That can happen to a composition that
// only one method has, if other methods' alloys pull the line beneath it.
pub fn Disagreement.is_about_stability(self) -> Bool {
  @by_method.any(own => own.is_stable() != @combined.is_stable())
}

// The widest gap between two methods' formation energies, in nano-electronvolts per atom. The
// combined verdict has the lowest of them.
pub fn Disagreement.spread(self) -> i128 {
  heights = @by_method.map(own => own.lowest.height_above(@combined.lowest))
  heights.max() else panic("some method calculated it")
}

// `combined` has the verdicts of all the calculations together, and `tolerance` is the widest
// spread that still counts as agreement.
pub fn find(
  calculations: [Calculation],
  combined: [Verdict],
  tolerance: i128,
) -> List<Disagreement> {
  var own_verdicts = List<Verdict>()
  for _, own in calculations.group_by(calculation => calculation.method) {
    own_verdicts.append(stability.verdicts(own))
  }

  by_composition = own_verdicts.group_by(verdict => verdict.composition())
  combined.filter_map(verdict => {
    by_method = by_composition.get(verdict.composition()) else panic("some method calculated it")
    candidate = Disagreement { combined: verdict, by_method }
    if candidate.is_about_stability() or candidate.spread() > tolerance { candidate } else { none }
  })
}
