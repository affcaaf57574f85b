import ./formation { Method }
import ./formula
import ./hull { CellEnergy, Point }

// Takes rows of a method, a formula and its cell's formation energy. Returns each disagreement's
// composition, whether it's about stability, and its spread.
fn disagreements_in(rows: [(Str, Str, CellEnergy)], tolerance: Int) -> List<(Text, Bool, i128)> {
  calculations = rows.map(((name, text, energy)) => {
    cell = formula.parse(text, "Al") else panic("it's of this pair")
    Calculation { id: text, method: Method { database: :a, name }, point: Point { cell, energy } }
  })

  find(calculations, stability.verdicts(calculations), tolerance).map(found => {
    (found.combined.composition().name("Al"), found.is_about_stability(), found.spread())
  })
}

test "energies disagree only when they're further apart than the tolerance" {
  rows: [(Str, Str, CellEnergy)] = [
    ("PBE", "PtAl", -200),
    ("LDA", "PtAl", -220),
    ("SCAN", "Al2Pt2", -500),
  ]
  expect disagreements_in(rows, 25).is_empty()
  expect disagreements_in(rows, 24) == [("PtAl", false, 25)]
}

test "rounding doesn't hide energies that are only just further apart than the tolerance" {
  expect disagreements_in([("PBE", "PtAl", -199), ("SCAN", "PtAl", -250)], 25)
    == [("PtAl", false, 26)]
}

test "opposite verdicts disagree however close their energies are" {
  expect disagreements_in([("PBE", "PtAl", -2), ("SCAN", "PtAl", 2)], 25) == [("PtAl", true, 2)]
}

test "an alloy that only another method's alloy makes unstable is a disagreement" {
  expect disagreements_in([("PBE", "Pt3Al", -40), ("SCAN", "PtAl", -200)], 25)
    == [("Pt3Al", true, 0)]
}

test "one method's structures don't disagree with each other" {
  expect disagreements_in([("PBE", "PtAl", -200), ("PBE", "PtAl", 900), ("PBE", "Pt3Al", 4)], 0)
    .is_empty()
}
