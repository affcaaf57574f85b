// These tests run the real main against two fake databases, on a simulated network and clock.
import server/scenarios { CommandResult, FakeResponse, Peers, peer_address, run_command, set_peer }
import ./report
import ./samples {
  Row, aluminium_a, aluminium_b, one_alloy, page_json, pure_metals, records_of, survey_of,
}
import ./tests/fakes { Scripted, Stocked, pages_of }
import ./tests/output { heading_of, is_all_provisional }

with scenarios

const nickel_rows: List<Row> = [("PBE", "Pt", -6.0), ("PBE", "Ni", -5.0), ("PBE", "NiPt", -11.2)]

const damaged_cobalt_rows: List<Row> = [
  ("PBE", "Pt", -6.0),
  ("PBE", "Co", -7.0),
  ("PBE", "CoPt", -13.2),
  ("PBE", "Co0.5Pt0.5", -6.7),
]

// The two methods are exactly 25 meV per atom apart on PtSi, and only just over that on Pt3Si.
const silicon_rows: List<Row> = [
  ("PBE", "Pt", -6.0),
  ("PBE", "Si", -5.0),
  ("PBE", "PtSi", -12.0),
  ("PBE", "Pt3Si", -24.6),
  ("LDA", "Pt", -7.0),
  ("LDA", "Si", -6.0),
  ("LDA", "PtSi", -14.05),
  ("LDA", "Pt3Si", -28.700000001),
]

with Peers = Stocked { page_size: 2 }

pub fn with_databases(scene: fn()) {
  variables: [Str] = ["DATABASE_A_URL={peer_address("a")}", "DATABASE_B_URL={peer_address("b")}"]
  scenarios.run(main, autostart: false, settings: variables, scene)
}

// report.tests has this text written out.
fn aluminium_report() -> Text { report.text(survey_of("Al", aluminium_a, aluminium_b)) }

test "it reports on all the pages of both databases" {
  with_databases(() => {
    expect run_command("Al") == CommandResult { stdout: aluminium_report() }
  })
}

test "each metal is reported once, in the order given" {
  with_databases(() => {
    expect run_command("W Al W")
      == CommandResult { stdout: "Pt-W: no alloy could be measured\n\n{aluminium_report()}" }
  })
}

test "the tolerance is in meV per atom" {
  with_databases(() => {
    expect run_command("Al --tolerance 39.9").stdout.contains("energy, by 40.0")
    expect not run_command("Al --tolerance 40").stdout.contains("energy, by")
  })
}

test "the tolerance is 25 meV per atom unless it's given" {
  with_databases(() => {
    Peers.stock("a Pt,Si", records_of(silicon_rows))
    disputed = run_command("Si").stdout.lines().filter(line => line.contains("energy, by 25.0"))
    expect disputed.size == 2 and disputed.all(line => line.starts_with("Pt3Si "))
  })
}

test "a redirect isn't followed" {
  redirect = FakeResponse { status: 302, headers: [("location", "/entries?elements=Pt,W&page=1")] }
  with_databases(() => {
    for peer in ["a", "b"] { Peers.replace_page("{peer} Pt,Al 1", redirect) }
    run = run_command("Al")
    expect run.exit_code == 1 and is_all_provisional(run.stdout)
  })
}

test "any one unreadable page makes its own pair provisional, and no other" {
  page = "{each("a", "b")} Pt,Al {each(1, 2, 3)}"
  with_databases(() => {
    for peer in ["a", "b"] { Peers.stock("{peer} Pt,Ni", records_of(nickel_rows)) }
    nickel = run_command("Ni").stdout
    expect nickel.starts_with("Pt-Ni: stable at PtNi\n")

    Peers.replace_page(page, FakeResponse { status: 503 })
    run = run_command("Al Ni")
    expect run.exit_code == 1
    expect run.stdout.strip_suffix(nickel) is some(aluminium) and is_all_provisional(aluminium)
  })
}

test "an unreadable entry gives exit code 1, wherever its pair comes" {
  arguments = each("Co", "Co Al", "Al Co", "Ni Co Al")
  with_databases(() => {
    for peer in ["a", "b"] { Peers.stock("{peer} Pt,Ni", records_of(nickel_rows)) }
    Peers.stock("b Pt,Co", records_of(damaged_cobalt_rows))
    run = run_command(arguments)
    expect run.exit_code == 1 and run.stdout.contains("Pt-Co: stable at PtCo (provisional)\n")
    expect run.stdout.contains("database B, page 2, entry 2: the formula isn't")
  })
}

test "when one database is out of reach, the other still gives provisional verdicts" {
  with_databases(() => {
    set_peer("a", each(:down, :stall, :drop, :status(401)))
    run = run_command("Al")
    expect run.exit_code == 1 and run.stderr == "" and is_all_provisional(run.stdout)
    expect heading_of(run.stdout)
      == "Pt-Al: stable at Pt3Al, Pt2Al, PtAl; 1 entry not measured (provisional)"
    expect run.stdout.contains("database A, page 1 and any after it: ")
  })
}

test "whatever fails, the report is either the whole one or provisional" {
  with_databases(() => {
    set_peer("b", :flaky(50))
    run = simulate(() => run_command("Al"))
    if run.exit_code == 0 {
      expect run.stdout == aluminium_report()
    } else if run.exit_code is 137 | 143 {  // The simulation sent SIGKILL or SIGTERM in a call.
      expect run.stdout == ""
    } else {
      expect run.exit_code == 1 and is_all_provisional(run.stdout)
    }
  })
}

test "a wrong command line is refused" {
  with_databases(() => {
    run = run_command(each("", "Pt", "al", "Al O", "Al --tolerance -1"))
    expect run.exit_code == 2 and run.stdout == ""
  })
}

test "both databases have to be named" {
  (named, missing) = each(("A", "B"), ("B", "A"))
  scenarios.run(main, autostart: false, settings: ["DATABASE_{named}_URL=http://a.example"], () => {
    expect run_command("Al")
      == CommandResult { exit_code: 2, stderr: "platinum: DATABASE_{missing}_URL isn't set\n" }
  })
}

test "the heading says that an entry wasn't measured" with Peers = Scripted {} {
  a = records_of(pure_metals("Al") + [("PBE", "Pt3Al", -21.8)])
  b = records_of([("SCAN", "Pt", -51.0), ("SCAN", "PtAl", -60.5)])
  with_databases(() => {
    Peers.script("a", pages_of(a, 4))
    Peers.script("b", pages_of(b, 4))
    run = run_command("Al")
    expect heading_of(run.stdout) == "Pt-Al: only the pure metals are stable; 1 entry not measured"
    expect run.exit_code == 0
  })
}

test "the heading counts unmeasured entries before its provisional mark" with Peers = Scripted {} {
  b = records_of([("SCAN", "Pt", -51.0), ("SCAN", "PtAl", -60.5), ("SCAN", "Pt2Al2", -121.2)])
  with_databases(() => {
    Peers.script("a", [FakeResponse { status: 404 }])
    Peers.script("b", pages_of(b, 4))
    run = run_command("Al")
    expect heading_of(run.stdout)
      == "Pt-Al: no alloy could be measured; 2 entries not measured (provisional)"
    expect run.exit_code == 1
  })
}

test "a wrong shortlist option is refused before any request" {
  options = each(
    "--shortlist",
    "--shortlist -1",
    "--shortlist 0.0000001",
    "--csv",
    "--min-pt 0",
    "--max-pt 100",
    "--shortlist 25 --min-pt 66.67",
    "--shortlist 25 --min-pt -0.1",
    "--shortlist 25 --max-pt 100.1",
    "--shortlist 25 --min-pt 60 --max-pt 50",
  )
  with_databases(() => {
    run = run_command("{options} Al")
    expect run.exit_code == 2 and run.stdout == "" and run.stderr != ""
    expect Peers.request_count == 0
  })
}

test "voting by name needs a shortlist" {
  with_databases(() => {
    run = run_command("--vote-by-name Cr")
    expect run.exit_code == 2 and run.stdout == "" and Peers.request_count == 0
    expect run.stderr.contains("--vote-by-name needs --shortlist")
  })
}

test "the help describes voting by name" {
  with_databases(() => {
    expect run_command("--help").stdout.lines().any(line => {
      line.contains("--vote-by-name") and line.contains("one vote")
    })
  })
}

test "an entry with a third element is unreadable, whatever its energy" with Peers = Scripted {} {
  expected = """
    Pt-Ni: stable at Pt3Ni (provisional)

    Alloy  % Pt  Formation  Above line  Verdict               Separates into  Lowest entry
    Pt3Ni  75.0      -50.0         0.0  stable (provisional)                  A/PBE e3
    Energies are in meV per atom, and percentages are of atoms.

    Couldn't be read:
    database A, page 1, entry 4: the formula has another element, N

    """
  rows: List<Row> = [
    ("PBE", "Pt", -6.0),
    ("PBE", "Ni", -5.0),
    ("PBE", "Pt3Ni", -23.2),
    ("PBE", "PtNI", -12.0),
  ]
  body = page_json(rows, 1, 4).replace("-12", each("-12", "1e12", "1e999", "null", `"NaN"`))
  with_databases(() => {
    Peers.script("a", [FakeResponse { body }])
    expect run_command("Ni") == CommandResult { exit_code: 1, stdout: expected }
  })
}

// With no tolerance, how PtAl's methods differ in the report's two rows, the shortlist and the
// CSV's two rows.
fn differences() -> List<Text> {
  ["", "--shortlist 25", "--shortlist 25 --csv"].flat_map(options => {
    run = run_command("--tolerance 0 {options} Al")
    expect run.exit_code == 0
    run.stdout.lines().filter_map(line => {
      figure = (try line.cut_text("energy, by ").1).cut(' ').0.cut('"').0
      "{figure}"
    })
  })
}

test "a difference that's too small to show isn't given as 0.0" with Peers = Stocked {} {
  thirds: List<Row> = [("PBE", "Pt3", -19.0), ("PBE", "Al3", -13.0), ("PBE", "Pt3Al3", -32.6)]
  (a, b, figure) = each(
    (one_alloy("Al"), one_alloy("Al", -12.00008), "<0.1"),
    (thirds, one_alloy("Al", -10.2), "<0.1"),
    (one_alloy("Al"), one_alloy("Al", -12.0002), "0.1"),
  )
  with_databases(() => {
    Peers.stock("a Pt,Al", records_of(a))
    Peers.stock("b Pt,Al", records_of(b))
    expect differences() == List<Text>.filled(5, figure)
  })
}

type ThreeDigits = Int where 1 <= it <= 999
type Magnitude = Int where 1 <= it <= 6

test "a difference of any size is given truly, and never as zero" (
  digits: ThreeDigits,
  magnitude: Magnitude,
) with Peers = Stocked {} {
  nanoelectronvolts = digits * 10.pow(magnitude - 1)
  with_databases(() => {
    Peers.stock("a Pt,Al", records_of(one_alloy("Al")))
    Peers.stock("b Pt,Al", records_of(one_alloy("Al", -12.0 - F64(2 * nanoelectronvolts) / 1e9)))
    figures = differences()
    expect figures == List.filled(5, figures[0])
    if nanoelectronvolts <= 50_000 {
      expect figures[0] == "<0.1"
    } else {
      expect figures[0].replace(".", "").to_int() is some(tenths)
        and (tenths * 100_000 - nanoelectronvolts).abs() <= 50_000
    }
  })
}
