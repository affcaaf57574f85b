import csv
import ./report
import ./samples {
  Row, aluminium_a, aluminium_b, listing_of, one_alloy, pure_metals, survey_of, vanadium_a,
  vanadium_b,
}

const within_25 = Criteria { max_distance: 25_000_000 }

test "a shortlist of complete pairs has no notes" {
  expect text([survey_of("V", [], vanadium_b)], within_25) == """
    Shortlist: 1 alloy

    Rank  Alloy  % Pt  Support  Above line  Verdict  Differs in  Each method
       1  PtV    50.0  1 of 1          0.0  stable               B/SCAN 0.0
    Energies are in meV per atom, and percentages are of atoms.

    """
}

test "a pair whose alloys are all far from the line isn't incomplete" {
  expect text([survey_of("Al", one_alloy("Al", -9.0))], within_25) == "Shortlist: no alloys\n"
}

test "the heading counts the unmeasured entries of all pairs" {
  vanadium = survey_of("V", vanadium_a + List.filled(999, ("HSE", "PtV", -1.0)), vanadium_b)
  written = text([vanadium, survey_of("Al", aluminium_a, aluminium_b)], within_25)
  expect written.starts_with("Shortlist: 6 alloys; 1000 entries not measured\n")
  expect written.ends_with("""
    Incomplete:
    Pt-V: stable at Pt3V, PtV; 999 entries not measured
    Pt-Al: stable at Pt3Al, PtAl; 1 entry not measured

    """)
}

test "methods come in the order of the disagreements table, whatever the limits leave out" {
  pair = survey_of(
    "Al",
    pure_metals("Al")
      + pure_metals("Al", "SCAN")
      + [("SCAN", "PtAl3", -18.0), ("PBE", "PtAl", -11.0), ("SCAN", "PtAl", -9.0)],
    [],
  )
  expect report.text(pair).contains("A/SCAN e7\nPtAl   verdict        -500.0")

  criteria = Criteria { ..within_25, min_platinum: each(0, 50) }
  expect text([pair], criteria).contains("  A/SCAN 500.0, A/PBE 0.0\n")
  expect csv_rows([pair], criteria).last_items(2).map(row => row.split(',').get(7))
    == ["A/SCAN e7", "A/PBE e6"]
}

// By itself, A finds PtAl just above the line.
fn barely_unstable() -> Survey { survey_of("Al", one_alloy("Al", -9.999999)) }

test "a listed alloy that's barely unstable isn't shown as on the line" {
  expect text([barely_unstable()], within_25).lines()[3]
    == "   1  PtAl   50.0  1 of 1         <0.1  unstable              A/PBE <0.1"
}

// Every method's name and a gap's reason end in `suffix`.
fn pair_with(suffix: Str) -> Survey {
  var listed = listing_of(:a, aluminium_a.map(row => (row.0 + suffix, row.1, row.2)))
  listed.add_gap("page 2: bad{suffix}")
  survey.combine("Al", listed, listing_of(:b, []), 0)
}

test "a database's text can't add a line or an escape to the shortlist" {
  hostile = text([pair_with("\r\n\u{1b}[2J")], within_25)
  expect hostile.lines().size == text([pair_with("")], within_25).lines().size
  expect not hostile.contains("\u{1b}") and not hostile.contains("\r")
}

fn csv_rows(pairs: [Survey], criteria: Criteria = within_25) -> List<Text> {
  csv_text(pairs, criteria).lines()[1..].map(line => "{line}")
}

test "CSV with nothing listed still has its header" {
  expect csv_text([barely_unstable()], Criteria { max_distance: 0 }) == "{csv_header.join(",")}\n"
}

test "CSV gives distances to six places" {
  expect csv_rows([barely_unstable()])
    == ["1,Al,PtAl,50.0,0.000500,unstable,,A/PBE e3,0.0,0.000500,yes,"]
}

test "CSV can give the widest distances" {
  high: List<Row> = [("PBE", "Pt", -1e9), ("PBE", "Al", -1e9), ("PBE", "Pt2Al", 1e9)]
  low: List<Row> = [("PBE", "Pt", 1e9), ("PBE", "Al", 1e9), ("PBE", "PtAl", -1e9)]
  rows = csv_rows([survey_of("Al", high, low)], Criteria { max_distance: Int.max_value() })
  expect rows[1]
    == "2,Al,Pt2Al,66.7,2333333333333.333334,unstable,,A/PBE e3,1333333333333.3,1333333333333.333334,yes,"
}

test "CSV notes an entry that wasn't measured" {
  expect csv_rows([survey_of("Al", aluminium_a, aluminium_b)]).last()
    == `,Al,,,,,,,,,,"Pt-Al: stable at Pt3Al, PtAl; 1 entry not measured"`
}

test "CSV replaces control characters as the reports do, and doesn't quote them" {
  rows = csv_rows([pair_with("\r\n\u{200e}; ")])
  expect rows.size == 5
  expect rows[0].ends_with(",A/PBE\u{fffd}\u{fffd};  e4,-1000.0,0.000000,yes,")
  expect rows[4] == ",Al,,,,,,,,,,\"database A, page 2: bad\u{fffd}\u{fffd}\u{fffd}; \""
}

test "whatever a database's text, CSV reads back with its report's words" (suffix: Text) {
  pair = pair_with(suffix)
  written = csv_text([pair], within_25)
  rows = csv.rows(written, ',')
  expect rows.size == 6 and written.count("\n") == 6 and rows.all(row => row.size == 12)

  in_report = report.text(pair)
  expect rows[1..4].all(row => row[7].starts_with("A/") and in_report.contains("  {row[7]}\n"))
  expect in_report.starts_with("{rows[4][11]}\n") and in_report.ends_with("\n{rows[5][11]}\n")
}
