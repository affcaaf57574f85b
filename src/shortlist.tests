import ./formation { Database }
import ./samples { Row, aluminium_a, aluminium_b, pure_metals, survey_of, vanadium_a, vanadium_b }

fn Candidate.name(self) -> Text { @composition().name(@pair.partner) }

fn names(pairs: [Survey], criteria: Criteria) -> Text {
  rank(pairs, criteria).map(candidate => candidate.name()).join(" ")
}

fn sample_pairs() -> List<Survey> {
  [survey_of("V", vanadium_a, vanadium_b), survey_of("Al", aluminium_a, aluminium_b)]
}

// With its pure metals at zero, a method's raw energies are its formation energies.
const at_zero = (0.0, 0.0)

fn one_method(partner: Str, alloys: [(Str, F64)]) -> Survey {
  rows: List<Row> = alloys.map(((formula, energy)) => ("PBE", formula, energy))
  survey_of(partner, pure_metals(partner, "PBE", at_zero) + rows)
}

test "an alloy is listed up to exactly the distance, by a method's own line" {
  expect names(sample_pairs(), Criteria { max_distance: 25_000_000 })
    == "PtAl PtV Pt3Al Pt2Al PtV3 Pt3V"
  expect names(sample_pairs(), Criteria { max_distance: each(24_999_999, 0) })
    == "PtAl PtV Pt3Al Pt2Al Pt3V"
}

test "a third of a billionth of an eV puts an alloy over the distance" {
  pair = one_method("Al", [("Pt2Al", 0.075000001), ("PtAl2", 0.075)])
  expect names([pair], Criteria { max_distance: 25_000_000 }) == "PtAl2"
}

test "distances that print alike are ranked by their size" {
  pair = one_method("Al", [("PtAl3", 0.040000004), ("Pt3Al", 0.04)])
  expect names([pair], Criteria { max_distance: 25_000_000 }) == "Pt3Al PtAl3"
}

test "shares of platinum that print alike are ranked by their size, and then by symbol" {
  pairs: [Survey] = [
    one_method("Al", [("Pt999999Al999998", 0.0)]),
    one_method("Ba", [("Pt1000000Ba999999", 0.0)]),
    one_method("B", [("Pt1000000B999999", 0.0)]),
  ]
  expect names(pairs, Criteria { max_distance: 0 })
    == "Pt1000000B999999 Pt1000000Ba999999 Pt999999Al999998"
}

test "the platinum limits go by the share as it's printed" {
  pair = one_method("Al", [("Pt9999Al", 0.0), ("Pt2Al", 0.0), ("PtAl15", 0.0), ("PtAl9999", 0.0)])
  shares: [(Percent, Text)] = [
    (100, "Pt9999Al"),
    (66.7, "Pt2Al"),
    (66.6, ""),
    (6.2, "PtAl15"),
    (0, "PtAl9999"),
  ]
  for (share, name) in shares {
    expect names([pair], Criteria { max_distance: 0, min_platinum: share, max_platinum: share })
      == name
  }
}

// A method that measured just one alloy, which is `distance` eV above its line.
fn judging(method: Str, formula: Str, distance: F64) -> List<Row> {
  pure_metals("Al", method, at_zero) + [(method, formula, distance)]
}

fn support_by_name(a: [Row], b: [Row]) -> List<Text> {
  rank([survey_of("Al", a, b)], Criteria { max_distance: 0, vote_by_name: true })
    .map(found => "{found.name()} {found.support.votes_for} of {found.support.votes}")
}

test "an alloy that one method is for stays listed, though its name votes against it" {
  (a, b) = each((0.0, 1.0), (1.0, 0.0))
  expect support_by_name(judging("PBE", "PtAl", a), judging("PBE", "PtAl", b)) == ["PtAl 0 of 1"]
}

test "an alloy with no vote for it is still ranked by its votes against" {
  a = judging("PBE", "PtAl", 0.0) + judging("PBE", "Pt2Al", 0.0) + judging("PBE", "Pt3Al", 0.0)
  b = judging("PBE", "PtAl", 1.0)
    + judging("SCAN", "Pt2Al", 1.0)
    + judging("HSE", "Pt2Al", 1.0)
    + judging("SCAN", "Pt3Al", 9.0)
  expect support_by_name(a, b) == ["Pt3Al 1 of 2", "PtAl 0 of 1", "Pt2Al 1 of 3"]
}

test "names share a vote only if they're written alike" {
  a = judging("PBE", "PtAl", 0.0)
  expect support_by_name(a, a) == ["PtAl 1 of 1"]
  expect support_by_name(a, judging(each("pbe", "PBE ", " PBE", "PBEsol", "A/PBE"), "PtAl", 0.0))
    == ["PtAl 2 of 2"]
}

// Metals, methods, cells and energies are few, so that they often meet and tie.
table Metal | symbol: Str {
  vanadium  | "V"
  aluminium | "Al"
}

table Source | database: Database | method: Str {
  a_pbe      | :a                 | "PBE"
  a_scan     | :a                 | "SCAN"
  b_pbe      | :b                 | "PBE"
  b_scan     | :b                 | "SCAN"
}

type FewAtoms = Int where 1 <= it <= 3
type SmallEnergy = Int where -3 <= it <= 1
type SmallDistance = Int where 0 <= it <= 2
type Tenths = Int where 0 <= it <= 1000

// `per_atom` is a formation energy, in eV.
data Sample {
  metal: Metal,
  source: Source,
  platinum: FewAtoms,
  partner: FewAtoms,
  per_atom: SmallEnergy,
}

fn rows_of(samples: [Sample], metal: Metal, database: Database) -> List<Row> {
  var rows = pure_metals(metal.symbol, "PBE", at_zero) + pure_metals(metal.symbol, "SCAN", at_zero)
  for sample in samples {
    if sample.metal != metal or sample.source.database != database { continue }
    energy = F64(sample.per_atom * (sample.platinum + sample.partner))
    rows.push((sample.source.method, "Pt{sample.platinum}{metal.symbol}{sample.partner}", energy))
  }

  rows
}

// The model's plot is exact, since every cell fits into 60 atoms. `x` is how many are platinum.
const plot_atoms = 60
const electronvolt = 1_000_000_000
data Dot { x: Int, y: Int }

// One method's distance at `x`, by trying every line between two of its dots.
fn distance_at(x: Int, samples: [Sample]) -> Int? {
  dots = [Dot { x: 0, y: 0 }, Dot { x: plot_atoms, y: 0 }] + samples.map(sample => {
    atoms = sample.platinum + sample.partner
    Dot { x: plot_atoms * sample.platinum / atoms, y: sample.per_atom * electronvolt }
  })

  energy = try dots.filter(dot => dot.x == x).map(dot => dot.y).min()
  var distance = 0
  for left in dots.filter(dot => dot.x < x) {
    for right in dots.filter(dot => dot.x > x) {
      line = (left.y * (right.x - x) + right.y * (x - left.x)).floor_div(right.x - left.x)
      distance = max(distance, energy - line)
    }
  }

  distance
}

test "the shortlist matches a search of each method's own plot" (
  samples: List<Sample>,
  electronvolts: SmallDistance,
  limits: (Tenths, Tenths)?,
  vote_by_name: Bool,
) {
  max_distance = electronvolts * electronvolt
  (one, other) = limits else (0, 1000)
  (low, high) = (min(one, other), max(one, other))
  var expected = List<(Int, Int, i128, Int, Text)>()
  for metal in Metal.all {
    for x in 1..plot_atoms {
      printed = (1000 * x + plot_atoms / 2) / plot_atoms
      if printed < low or printed > high { continue }

      var distances = List<Int>(), voters = Set<Str>(), opponents = Set<Str>()
      for source in Source.all {
        own = samples.filter(sample => sample.metal == metal and sample.source == source)
        distance = distance_at(x, own) else continue
        distances.push(distance)
        voter = if vote_by_name { source.method } else { source.name }
        voters.add(voter)
        if distance > max_distance { opponents.add(voter) }
      }

      if distances.all(distance => distance > max_distance) { continue }
      worst = distances.max() else panic("a method is for it")
      expected.push((opponents.size, opponents.size - voters.size, worst, x, metal.symbol))
    }
  }

  pairs = Metal.all.map(metal => {
    survey_of(metal.symbol, rows_of(samples, metal, :a), rows_of(samples, metal, :b))
  })

  criteria = Criteria {
    max_distance,
    min_platinum: Percent.units(low),
    max_platinum: Percent.units(high),
    vote_by_name,
  }

  listed: List<(Int, Int, i128, Int, Text)> = rank(pairs, criteria).map(found => {
    x = plot_atoms * found.composition().platinum / found.composition().atoms()
    support = found.support
    (support.votes_against(), -support.votes_for, found.worst_distance, x, found.pair.partner)
  })

  expect listed == expected.sorted()
}

test "voting by name changes nothing if no name is in both databases" (
  samples: List<Sample>,
  electronvolts: SmallDistance,
) {
  pairs = Metal.all.map(metal => {
    renamed: List<Row> = rows_of(samples, metal, :b).map(row => (row.0.lower_ascii(), row.1, row.2))
    survey_of(metal.symbol, rows_of(samples, metal, :a), renamed)
  })

  criteria = Criteria { max_distance: electronvolts * electronvolt }
  expect rank(pairs, Criteria { ..criteria, vote_by_name: true }) == rank(pairs, criteria)
}
