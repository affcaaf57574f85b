import ./formation { Method }
import ./formula
import ./hull { CellEnergy, Point }

// Takes rows of a method, a formula and its cell's formation energy. Returns each disagreement's
// composition, whether it's about stability, and its spread.
fn disagreements_in(rows: [(Str, Str, CellEnergy)], tolerance: Int) -> List<(Text, Bool, i128)> {
  calculations = rows.map(((name, text, energy)) => {
    cell = formula.parse(text, "Al")
    Calculation { id: text, method: Method { database: :a, name }, point: Point { cell, energy } }
  })

  comparisons = compare(calculations, stability.verdicts(calculations), tolerance)
  comparisons.filter(found => found.is_disputed()).map(found => {
    (
      found.combined.composition().name("Al"),
      found.dispute is some(:verdict),
      spread(found.combined, found.by_method),
    )
  })
}

test "energies disagree only when they're further apart than the tolerance" {
  rows: [(Str, Str, CellEnergy)] = [
    ("PBE", "PtAl", -200),
    ("LDA", "PtAl", -220),
    ("SCAN", "Al2Pt2", -500),
  ]
  expect disagreements_in(rows, 25).is_empty()
  expect disagreements_in(rows, 24) == [("PtAl", false, 25)]
}

test "rounding doesn't hide energies that are only just further apart than the tolerance" {
  expect disagreements_in([("PBE", "PtAl", -199), ("SCAN", "PtAl", -250)], 25)
    == [("PtAl", false, 26)]
}

test "opposite verdicts disagree however close their energies are" {
  expect disagreements_in([("PBE", "PtAl", -2), ("SCAN", "PtAl", 2)], 25) == [("PtAl", true, 2)]
}

test "an alloy that only another method's alloy makes unstable is a disagreement" {
  expect disagreements_in([("PBE", "Pt3Al", -40), ("SCAN", "PtAl", -200)], 25)
    == [("Pt3Al", true, 0)]
}

test "one method's structures don't disagree with each other" {
  expect disagreements_in([("PBE", "PtAl", -200), ("PBE", "PtAl", 900), ("PBE", "Pt3Al", 4)], 0)
    .is_empty()
}

// Methods, cells and energies are few, so that they often meet and tie. Two methods share a name.
table Source | database: formation.Database | method: Str {
  a_pbe      | :a                           | "PBE"
  a_scan     | :a                           | "SCAN"
  b_pbe      | :b                           | "PBE"
}

type FewAtoms = Int where 1 <= it <= 3
type SmallEnergy = Int where -9 <= it <= 2
type SmallTolerance = Int where 0 <= it <= 3
data Sample { source: Source, platinum: FewAtoms, partner: FewAtoms, energy: SmallEnergy }

fn Sample.calculation(self) -> Calculation {
  method = Method { database: @source.database, name: @source.method }
  cell = formula.Formula { platinum: @platinum, partner: @partner }
  Calculation { id: @source.name, method, point: Point { cell, energy: @energy } }
}

// The model's plot is exact, since every cell fits into 60 atoms. `x` is how many of those are the
// partner's, and `y` is their energy.
const plot_atoms = 60
data Dot { x: Int, y: Int }

fn Sample.dot(self) -> Dot {
  cells = plot_atoms / (@platinum + @partner)
  Dot { x: cells * @partner, y: cells * @energy }
}

data Finding { energy: Int, is_stable: Bool }

// What these samples say of one composition, by trying every line between two dots.
fn finding_at(x: Int, samples: [Sample]) -> Finding? {
  dots = samples.map(sample => sample.dot()) + [Dot { x: 0, y: 0 }, Dot { x: plot_atoms, y: 0 }]
  energy = try dots.filter(dot => dot.x == x).map(dot => dot.y).min()
  is_beaten = dots.any(left => dots.any(right => {
    left.x < x < right.x
      and left.y * (right.x - x) + right.y * (x - left.x) < energy * (right.x - left.x)
  }))

  Finding { energy, is_stable: not is_beaten }
}

test "disagreements match a search of each method's own plot" (
  samples: List<Sample>,
  tolerance: SmallTolerance,
) {
  sources = Set.of(samples.map(sample => sample.source)).keys()
  var expected = List<(Int, Text, Bool)>()
  for x in 1..plot_atoms {
    together = finding_at(x, samples) else continue
    alone = sources.filter_map(source => {
      (source, try finding_at(x, samples.filter(sample => sample.source == source)))
    })

    is_far_apart = alone.any(
      ((_, high)) => alone.any(((_, low)) => high.energy - low.energy > tolerance * plot_atoms)
    )
    if is_far_apart or alone.any(((_, own)) => own.is_stable != together.is_stable) {
      for (source, own) in alone { expected.push((x, source.name, own.is_stable)) }
    }
  }

  calculations = samples.map(sample => sample.calculation())
  found = compare(calculations, stability.verdicts(calculations), tolerance)
  disputes = found.filter(comparison => comparison.is_disputed())
  var rows = List<(Int, Text, Bool)>()
  for own in disputes.flat_map(disputed => disputed.by_method) {
    cell = own.composition()
    rows.push((plot_atoms * cell.partner / cell.atoms(), own.lowest.id, own.is_stable()))
  }

  expect rows == expected
}
