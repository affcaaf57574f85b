import ./samples { Row, aluminium_a, aluminium_b, listing_of, one_alloy, pure_metals, survey_of }

fn report_of(a: [Row], b: [Row] = []) -> Text { text(survey_of("Al", a, b)) }

test "the sample's report" {
  expect report_of(aluminium_a, aluminium_b) == """
    Pt-Al: stable at Pt3Al, PtAl; 1 entry not measured

    Alloy  % Pt  Formation  Above line  Verdict   Separates into            Lowest entry
    Pt3Al  75.0     -700.0         0.0  stable                              A/PBE e3
    Pt2Al  66.7     -790.0        10.0  unstable  66.7% Pt3Al + 33.3% PtAl  A/PBE e5
    PtAl   50.0    -1000.0         0.0  stable                              A/PBE e4
    PtAl3  25.0     -400.0       100.0  unstable  50.0% PtAl + 50.0% Al     A/PBE e6
    Energies are in meV per atom, and percentages are of atoms.

    Disagreements, with what each method finds by itself:
    Alloy  Differs in       Formation  Above line  Verdict   Lowest entry
    Pt2Al  verdict             -790.0        10.0  unstable  A/PBE e5
    Pt2Al  verdict             -785.0         0.0  stable    B/SCAN e5
    PtAl   energy, by 40.0    -1000.0         0.0  stable    A/PBE e4
    PtAl   energy, by 40.0     -960.0         0.0  stable    B/SCAN e4

    Not measured, since a pure metal wasn't found by the same method:
    PtAl2  B/HSE e6

    """
}

test "having no alloys isn't reported as having no stable ones" {
  expect report_of([]) == "Pt-Al: no alloy could be measured\n"
  expect report_of(pure_metals("Al")) == "Pt-Al: no alloy could be measured\n"
}

test "the heading counts the rows that are listed as not measured" {
  count = each(2, 1000)
  lines = report_of([("HSE", "Pt", -6.0)] + List.filled(count, ("HSE", "PtAl", -11.0))).lines()
  expect lines[0] == "Pt-Al: no alloy could be measured; {count} entries not measured"
  expect lines.count(line => line.starts_with("PtAl ")) == count
}

test "an alloy that's barely unstable isn't shown as on the line" {
  written = report_of(one_alloy("Al", -9.999999))
  expect written.starts_with("Pt-Al: only the pure metals are stable\n")
  expect written.contains(" <0.1  unstable  50.0% Pt + 50.0% Al")
}

test "after a gap, every line with a verdict is marked" {
  written = report_of(aluminium_a, aluminium_b + [("SCAN", "Pt?", -1.0)])
  findings = written.lines().filter(line => line.contains("stable"))
  expect findings.size == 9 and findings.all(line => line.contains("(provisional)"))
  expect written.contains("Couldn't be read:\ndatabase B, page 1, entry 7: the formula isn't")
}

test "methods that differ in both verdict and energy have both energies shown" {
  written = report_of(one_alloy("Al", -11.0), one_alloy("Al", -9.0))
  expect written.ends_with("""
    PtAl   verdict        -500.0         0.0  stable    A/PBE e3
    PtAl   verdict         500.0       500.0  unstable  B/PBE e3

    """)
}

test "a gap's reason can't add a line or an escape" {
  var listed = listing_of(:a, [])
  listed.add_gap("page 2: bad\nPt-Al: stable at PtAl\u{1b}[2J")
  written = text(survey.combine("Al", listed, listing_of(:b, []), 0))
  expect written.lines().size == 4 and not written.contains("\u{1b}")
  expect written.starts_with("Pt-Al: no alloy could be measured (provisional)\n")
}

test "a database's text can't add a line or an escape" {
  plain = aluminium_a + [("HSE", "PtAl", -1.0)]
  hostile = report_of(plain.map(row => ("{row.0}\n\u{1b}[2J", row.1, row.2)))
  expect hostile.lines().size == report_of(plain).lines().size and not hostile.contains("\u{1b}")
}

test "the widest energies that are accepted can be shown" {
  high: List<Row> = [("PBE", "Pt", -1e9), ("PBE", "Al", -1e9), ("PBE", "Pt1000000Al999999", 1e9)]
  low: List<Row> = [("PBE", "Pt", 1e9), ("PBE", "Al", 1e9), ("PBE", "Pt1000000Al1000000", -1e9)]
  expect report_of(high, low).contains(" 2000000499999.8  unstable")
  widest = report_of(high + [("PBE", "Pt2Al", 1e9)], low + [("PBE", "PtAl", -1e9)])
  expect widest.contains(" 2333333333333.3  unstable")
}
