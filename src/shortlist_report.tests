import ./samples { Row, listing_of, rows_a, rows_b, survey_of, vanadium_a, vanadium_b }

const within_25 = Criteria { max_distance: 25_000_000 }
const pure_metals: List<Row> = [("PBE", "Pt", -6.0), ("PBE", "Al", -4.0)]

test "a shortlist of complete pairs has no notes" {
  expect text([survey_of("V", [], vanadium_b)], within_25) == """
    Shortlist: 1 alloy

    Rank  Alloy  % Pt  Support  Above line  Verdict  Differs in  Each method
       1  PtV    50.0  1 of 1          0.0  stable               B/SCAN 0.0
    Energies are in meV per atom, and percentages are of atoms.

    """
}

test "a pair whose alloys are all far from the line isn't incomplete" {
  expect text([survey_of("Al", pure_metals + [("PBE", "PtAl", -9.0)], [])], within_25)
    == "Shortlist: no alloys\n"
}

test "the heading counts the unmeasured entries of all pairs" {
  vanadium = survey_of("V", vanadium_a + List.filled(999, ("HSE", "PtV", -1.0)), vanadium_b)
  written = text([vanadium, survey_of("Al", rows_a, rows_b)], within_25)
  expect written.starts_with("Shortlist: 6 alloys; 1000 entries not measured\n")
  expect written.ends_with("""
    Incomplete:
    Pt-V: stable at Pt3V, PtV; 999 entries not measured
    Pt-Al: stable at Pt3Al, PtAl; 1 entry not measured

    """)
}

// By itself, A finds PtAl just above the line.
fn barely_unstable() -> Survey {
  survey_of("Al", pure_metals + [("PBE", "PtAl", -9.999999)], [])
}

test "a listed alloy that's barely unstable isn't shown as on the line" {
  expect text([barely_unstable()], within_25).lines()[3]
    == "   1  PtAl   50.0  1 of 1         <0.1  unstable              A/PBE <0.1"
}

// Every method's name and a gap's reason end in `suffix`.
fn pair_with(suffix: Str) -> Survey {
  var listed = listing_of(:a, rows_a.map(row => (row.0 + suffix, row.1, row.2)))
  listed.add_gap("page 2: bad{suffix}")
  survey.combine("Al", listed, listing_of(:b, []), 0)
}

test "a database's text can't add a line or an escape to the shortlist" {
  hostile = text([pair_with("\r\n\u{1b}[2J")], within_25)
  expect hostile.lines().size == text([pair_with("")], within_25).lines().size
  expect not hostile.contains("\u{1b}") and not hostile.contains("\r")
}
