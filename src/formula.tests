test "order, spaces, repeats and cell size don't change the composition" {
  text = each("Pt3Al", "AlPt3", "Al1Pt3", "Al2 Pt6", " Pt12Al4 ", "PtAlPt2")
  expect parse(text, "Al")?.reduced() == Formula { platinum: 3, partner: 1 }
}

test "a pure metal reduces to one atom" {
  expect parse("Pt4", "Al")?.reduced() == Formula { platinum: 1, partner: 0 }
  expect parse("W2", "W")?.reduced() == Formula { platinum: 0, partner: 1 }
}

test "a formula with a third element isn't of this pair" {
  expect parse(each("Pt2AlNi", "PtO2", "Ni", "PAl"), "Al") is none
}

test "a malformed formula is refused" {
  text = each(
    "",
    " ",
    "pt3Al",
    "PT3Al",
    "3Pt",
    "Pt0Al",
    "Pt0.75Al0.25",
    "Pt-1",
    "Pt 3",
    "Pt₃Al",
    "(PtAl)2",
    "PtXx",
  )
  expect parse(text, "Al") fails Problem.malformed
}

test "a metal may have up to a million atoms" {
  expect parse("Pt1000000Al", "Al") == Formula { platinum: 1_000_000, partner: 1 }
  text = each("Pt1000001", "Al1000000Al", "Pt1000000Pt", "Pt99999999999999999999")
  expect parse(text, "Al") fails Problem.too_many_atoms
}

test "a formula's name reads back as that formula" (formula: Formula) {
  expect parse(formula.name("Al"), "Al") == formula
}

test "no text makes the parser panic" (text: Text) {
  _ = parse(text, "Al") catch _ { none }
}
