const pbe = Method { database: :a, name: "PBE" }

fn entry_of(method: Method, text: Str, energy: RawEnergy) -> Entry {
  Entry.new(text, method, formula.parse(text, "Al"), energy)
}

test "an alloy is measured against the lowest structure of each pure metal, atom for atom" {
  entries = [
    entry_of(pbe, "Pt3Al", -250),
    entry_of(pbe, "Pt4", -236),
    entry_of(pbe, "Pt", -60),
    entry_of(pbe, "Al2", -80),
    entry_of(pbe, "Al", -39),
  ]
  expect formation_energies(entries) == [-30, 4, 0, 0, 1]
}

test "no pure metal is borrowed from another method, or from the same name in the other database" {
  other = each(
    Method { database: :a, name: "SCAN" },
    Method { database: :a, name: "pbe" },
    Method { database: :b, name: "PBE" },
  )
  (own, missing) = each(("Pt", "Al"), ("Al", "Pt"))
  entries = [entry_of(pbe, "PtAl", -120), entry_of(pbe, own, -60), entry_of(other, missing, -40)]
  expect formation_energies(entries)[0] is none
}

test "an alloy that ties with its pure metals isn't lifted above them by rounding" {
  entries = [entry_of(pbe, "Pt3Al3", -300), entry_of(pbe, "Pt3", -200), entry_of(pbe, "Al3", -100)]
  expect formation_energies(entries)[0] is some(energy) and energy <= 0
}

test "the largest cell and energies fit" {
  energy: RawEnergy = each(1, -1) * 1_000_000_000_000_000_000
  entries = [
    entry_of(pbe, "Pt1000000Al1000000", energy),
    entry_of(pbe, "Pt", -energy),
    entry_of(pbe, "Al", -energy),
  ]
  expect formation_energies(entries)[0] == i128(energy) * 2_000_001
}
