test "order, spaces, repeats and cell size don't change the composition" {
  text = each("Pt3Al", "AlPt3", "Al1Pt3", "Al2 Pt6", " Pt12Al4 ", "PtAlPt2")
  expect parse(text, "Al").reduced() == Formula { platinum: 3, partner: 1 }
}

test "a pure metal reduces to one atom" {
  expect parse("Pt4", "Al").reduced() == Formula { platinum: 1, partner: 0 }
  expect parse("W2", "W").reduced() == Formula { platinum: 0, partner: 1 }
}

test "a formula with a third element is refused, and the first is named" {
  (text, symbol) =
    each(("Pt2AlNi", "Ni"), ("PtO2", "O"), ("Ni", "Ni"), ("PAl", "P"), ("Pt O2 Al H", "O"))
  expect parse(text, "Al") fails Problem.third_element(third) and third == symbol
}

test "a malformed formula is refused" {
  text = each(
    "",
    " ",
    "pt3Al",
    "PT3Al",
    "3Pt",
    "Pt0Al",
    "Pt0.75Al0.25",
    "Pt-1",
    "Pt 3",
    "Pt₃Al",
    "(PtAl)2",
    "PtXx",
  )
  expect parse(text, "Al") fails Problem.malformed
}

test "a metal may have up to a million atoms" {
  expect parse("Pt1000000Al", "Al") == Formula { platinum: 1_000_000, partner: 1 }
  text = each("Pt1000001", "Al1000000Al", "Pt1000000Pt", "Pt99999999999999999999")
  expect parse(text, "Al") fails Problem.too_many_atoms
}

test "a formula's name reads back as that formula" (formula: Formula) {
  expect parse(formula.name("Al"), "Al") == formula
}

// P and Pd begin as Pt does.
table Element | symbol: Str {
  platinum    | "Pt"
  partner     | "Pd"
  third       | "P"
}

type TermCount = Int where 1 <= it <= 120
data Term { element: Element, count: TermCount, writes_a_one: Bool, has_space: Bool }

test "a formula's terms add up, however they're written" (first: Term, rest: List<Term>) {
  terms = [first] + rest
  var text = ""
  for written in terms {
    text.add(written.element.symbol)
    if written.count > 1 or written.writes_a_one { text.add("{written.count}") }
    if written.has_space { text.add(" ") }
  }

  atoms = Element.all.map(element => terms.sum(written => if written.element == element {
    Int(written.count)
  } else {
    0
  }))

  if atoms[2] > 0 {
    expect parse(text, "Pd") fails Problem.third_element("P")
  } else {
    expect parse(text, "Pd") == Formula { platinum: atoms[0], partner: atoms[1] }
  }
}

test "no text makes the parser panic" (text: Text) {
  _ = parse(text, "Al") catch _ {}
}
