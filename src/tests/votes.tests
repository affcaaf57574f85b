// How a shortlist's support is counted, with and without --vote-by-name.
import server/scenarios { CommandResult, Peers, run_command }
import ../main { with_databases }
import ../samples { Record, Row, one_alloy, records_of }
import ./fakes { Stocked }
import ./output { csv_header, heading_of, ranked_rows, supports }

with scenarios
with Peers = stocked_with_chromium()

const chromium_a: List<Row> = [
  ("PBE", "Pt", -6.0),
  ("PBE", "Cr", -9.0),
  ("PBE", "Pt3Cr", -28.24),
  ("PBE", "Pt2Cr", -21.93),
  ("PBE", "PtCr", -15.8),
  ("PBE", "PtCr2", -24.87),
  ("PBE", "PtCr3", -34.0),
]

// `pbe` is how database B writes that method's name.
fn chromium_b(pbe: Str = "PBE") -> List<Record> {
  records_of([
    (pbe, "Pt", -6.1),
    (pbe, "Cr", -9.5),
    (pbe, "Pt2Cr", -22.39),
    (pbe, "PtCr", -16.38),
    (pbe, "PtCr2", -25.85),
    (pbe, "PtCr3", -35.56),
    ("SCAN", "Pt", -50.0),
    ("SCAN", "Cr", -14.0),
    ("SCAN", "Pt3Cr", -165.2),
    ("SCAN", "Pt2Cr", -115.05),
    ("SCAN", "PtCr", -64.82),
    ("SCAN", "PtCr2", -78.93),
  ])
}

fn stocked_with_chromium() -> Stocked {
  Stocked {
    listings: Map.of_pairs([("a Pt,Cr", records_of(chromium_a)), ("b Pt,Cr", chromium_b())]),
  }
}

const chromium_by_method: List<Text> = [
  "PtCr 3 of 3", "PtCr3 2 of 2", "Pt3Cr 2 of 2", "PtCr2 2 of 3", "Pt2Cr 1 of 3",
]

test "each method has a vote unless they vote by name" {
  with_databases(() => {
    run = run_command("--shortlist 25 Cr")
    expect run.exit_code == 0 and supports(run.stdout) == chromium_by_method
  })
}

test "by name, PBE votes once though both databases have it" {
  expected = """
    Shortlist: 5 alloys

    Rank  Alloy  % Pt  Support  Above line  Verdict  Differs in  Each method
       1  PtCr   50.0  2 of 2          0.0  stable               A/PBE 0.0, B/PBE 0.0, B/SCAN 0.0
       2  Pt3Cr  75.0  2 of 2          0.0  stable               A/PBE 0.0, B/SCAN 0.0
       3  PtCr3  25.0  1 of 1          0.0  stable               A/PBE 0.0, B/PBE 0.0
       4  Pt2Cr  66.7  1 of 2          0.0  stable   verdict     A/PBE 30.0, B/PBE 30.0, B/SCAN 0.0
       5  PtCr2  33.3  1 of 2          0.0  stable   verdict     A/PBE 10.0, B/PBE 40.0, B/SCAN 0.0
    Energies are in meV per atom, and percentages are of atoms.

    """
  with_databases(() => {
    expect run_command("--shortlist 25 --vote-by-name Cr") == CommandResult { stdout: expected }
  })
}

test "a name is for an alloy once all its methods are" {
  with_databases(() => {
    run = run_command("--shortlist 40 --vote-by-name Cr")
    expect run.exit_code == 0
    expect supports(run.stdout)
      == ["PtCr 2 of 2", "Pt3Cr 2 of 2", "Pt2Cr 2 of 2", "PtCr2 2 of 2", "PtCr3 1 of 1"]
  })
}

test "CSV is ranked by the names' votes, and has each method's own answer" {
  last_rows = """
    5,Cr,PtCr2,33.3,0.000000,stable,verdict,A/PBE e6,-290.0,10.000000,yes,
    5,Cr,PtCr2,33.3,0.000000,stable,verdict,B/PBE e5,-250.0,40.000000,no,
    5,Cr,PtCr2,33.3,0.000000,stable,verdict,B/SCAN e12,-310.0,0.000000,yes,

    """
  with_databases(() => {
    run = run_command("--shortlist 25 --vote-by-name --csv Cr")
    expect run.exit_code == 0
    expect run.stdout.starts_with(csv_header) and run.stdout.ends_with(last_rows)
    expect run.stdout.lines()[1..].map(row => row.split(',').list()[..3].join(","))
      == List<Text>.filled(3, "1,Cr,PtCr")
        + List<Text>.filled(2, "2,Cr,Pt3Cr")
        + List<Text>.filled(2, "3,Cr,PtCr3")
        + List<Text>.filled(3, "4,Cr,Pt2Cr")
        + List<Text>.filled(3, "5,Cr,PtCr2")
  })
}

test "PBE and pbe have a vote each" {
  with_databases(() => {
    Peers.stock("b Pt,Cr", chromium_b("pbe"))
    run = run_command("--shortlist 25 --vote-by-name Cr")
    expect run.exit_code == 0 and supports(run.stdout) == chromium_by_method
    expect run == run_command("--shortlist 25 Cr")
  })
}

test "a method that couldn't measure an alloy has no say in its vote" {
  with_databases(() => {
    Peers.stock("b Pt,Cr", chromium_b().filter(record => record.id != "e2"))
    run = run_command("--shortlist 25 --vote-by-name Cr")
    expect run.exit_code == 0
    expect heading_of(run.stdout) == "Shortlist: 5 alloys; 4 entries not measured"
    expect supports(run.stdout)
      == ["PtCr 2 of 2", "Pt3Cr 2 of 2", "PtCr2 2 of 2", "PtCr3 1 of 1", "Pt2Cr 1 of 2"]
  })
}

test "A and B may have the same address, and are then two methods with one name" {
  (option, support) = each(("", "2 of 2"), ("--vote-by-name", "1 of 1"))
  with_databases(peer_b: "a", () => {
    Peers.stock("a Pt,Al", records_of(one_alloy("Al")))
    run = run_command("--shortlist 25 {option} Al")
    expect ranked_rows(run.stdout) == ["1 PtAl 50.0 {support} 0.0 stable A/PBE 0.0, B/PBE 0.0"]
    expect run.exit_code == 0
  })
}
