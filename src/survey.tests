import ./samples { Row, aluminium_a, aluminium_b, pure_metals, survey_of }

fn verdicts_of(a: [Row], b: [Row]) -> List<Verdict> {
  survey_of("Al", a, b).comparisons.map(comparison => comparison.combined)
}

test "a method with far lower raw energies doesn't take over the line" {
  verdicts = verdicts_of(aluminium_a, aluminium_b)
  expect verdicts.map(verdict => verdict.is_stable()) == [true, false, true, false]
  expect verdicts.all(verdict => verdict.lowest.method.name == "PBE")
}

test "an alloy with no pure metals is set aside, and doesn't make the verdicts provisional" {
  found = survey_of("Al", aluminium_a, aluminium_b)
  expect found.unmeasured.map(entry => entry.method.name) == ["HSE"] and not found.is_provisional()
}

test "each method's own verdict is kept, even where they agree" {
  found = survey_of("Al", aluminium_a, aluminium_b)
  expect found.comparisons.map(comparison => (comparison.by_method.size, comparison.is_disputed()))
    == [(2, false), (2, true), (2, true), (1, false)]
}

type FewAtoms = Int where 0 <= it <= 3

data Sample { is_scan: Bool, platinum: FewAtoms, partner: FewAtoms, per_atom: i8 }
  where platinum + partner > 0

// Each method has its pure metals. `zero` moves SCAN's energy for an atom of each metal.
fn rows_of(drawn: [Sample], zero: (i16, i16)) -> List<Row> {
  var all = copy drawn
  for is_scan in [false, true] {
    all.push(Sample { is_scan, platinum: 1, partner: 0, per_atom: 0 })
    all.push(Sample { is_scan, platinum: 0, partner: 1, per_atom: 0 })
  }

  all.map(sample => {
    var energy = (sample.platinum + sample.partner) * sample.per_atom
    if sample.is_scan { energy += sample.platinum * zero.0 + sample.partner * zero.1 }
    method: Text = if sample.is_scan { "SCAN" } else { "PBE" }
    (method, "Pt".repeat(sample.platinum) + "Al".repeat(sample.partner), F64(energy))
  })
}

test "where a method puts its zero of energy changes no finding" (
  a: List<Sample>,
  b: List<Sample>,
  zero_a: (i16, i16),
  zero_b: (i16, i16),
) {
  expect survey_of("Al", rows_of(a, zero_a), rows_of(b, zero_b))
    == survey_of("Al", rows_of(a, (0, 0)), rows_of(b, (0, 0)))
}

test "the first entry wins a tie, with database A before B" {
  rows =
    pure_metals("Al") + [("PBE", "Pt2Al2", -22.0), ("PBE", "PtAl", -11.0), ("PBE", "Pt3Al3", -33.0)]
  expect verdicts_of(rows, rows) is [verdict]
    and verdict.lowest.id == "e3"
    and verdict.lowest.method.database == :a
}
