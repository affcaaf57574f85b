// Pages and entries that can't be read, which make their pair provisional.
import server/scenarios { CommandResult, FakeResponse, Peers, run_command, set_peer }
import ../main { with_databases }
import ../samples { Row, one_alloy, page_json, records_of }
import ./fakes { Scripted, Stocked }
import ./output { aluminium_report, gaps_of, heading_of, is_all_provisional }

with scenarios
with Peers = Stocked { page_size: 2 }

test "a redirect isn't followed" {
  redirect = FakeResponse { status: 302, headers: [("location", "/entries?elements=Pt,W&page=1")] }
  with_databases(() => {
    for peer in ["a", "b"] { Peers.replace_page("{peer} Pt,Al 1", redirect) }
    run = run_command("Al")
    expect run.exit_code == 1 and is_all_provisional(run.stdout)
  })
}

const nickel_rows: List<Row> = [("PBE", "Pt", -6.0), ("PBE", "Ni", -5.0), ("PBE", "NiPt", -11.2)]

test "any one unreadable page makes its own pair provisional, and no other" {
  page = "{each("a", "b")} Pt,Al {each(1, 2, 3)}"
  with_databases(() => {
    for peer in ["a", "b"] { Peers.stock("{peer} Pt,Ni", records_of(nickel_rows)) }
    nickel = run_command("Ni").stdout
    expect nickel.starts_with("Pt-Ni: stable at PtNi\n")

    Peers.replace_page(page, FakeResponse { status: 503 })
    run = run_command("Al Ni")
    expect run.exit_code == 1
    expect run.stdout.strip_suffix(nickel) is some(aluminium) and is_all_provisional(aluminium)
  })
}

test "when one database is out of reach, the other still gives provisional verdicts" {
  with_databases(() => {
    set_peer("a", each(:down, :stall, :drop, :status(401)))
    run = run_command("Al")
    expect run.exit_code == 1 and run.stderr == "" and is_all_provisional(run.stdout)
    expect heading_of(run.stdout)
      == "Pt-Al: stable at Pt3Al, Pt2Al, PtAl; 1 entry not measured (provisional)"
    expect run.stdout.contains("database A, page 1 and any after it: ")
  })
}

test "whatever fails, the report is either the whole one or provisional" {
  with_databases(() => {
    set_peer("b", :flaky(50))
    run = simulate(() => run_command("Al"))
    if run.exit_code == 0 {
      expect run.stdout == aluminium_report()
    } else if run.exit_code is 137 | 143 {  // The simulation sent SIGKILL or SIGTERM in a call.
      expect run.stdout == ""
    } else {
      expect run.exit_code == 1 and is_all_provisional(run.stdout)
    }
  })
}

const damaged_cobalt_rows: List<Row> = [
  ("PBE", "Pt", -6.0),
  ("PBE", "Co", -7.0),
  ("PBE", "CoPt", -13.2),
  ("PBE", "Co0.5Pt0.5", -6.7),
]

test "an unreadable entry gives exit code 1, wherever its pair comes" {
  arguments = each("Co", "Co Al", "Al Co", "Ni Co Al")
  with_databases(() => {
    for peer in ["a", "b"] { Peers.stock("{peer} Pt,Ni", records_of(nickel_rows)) }
    Peers.stock("b Pt,Co", records_of(damaged_cobalt_rows))
    run = run_command(arguments)
    expect run.exit_code == 1 and run.stdout.contains("Pt-Co: stable at PtCo (provisional)\n")
    expect run.stdout.contains("database B, page 2, entry 2: the formula isn't")
  })
}

test "an entry with a third element is unreadable, whatever its energy" with Peers = Scripted {} {
  expected = """
    Pt-Ni: stable at Pt3Ni (provisional)

    Alloy  % Pt  Formation  Above line  Verdict               Separates into  Lowest entry
    Pt3Ni  75.0      -50.0         0.0  stable (provisional)                  A/PBE e3
    Energies are in meV per atom, and percentages are of atoms.

    Couldn't be read:
    database A, page 1, entry 4: the formula has another element, N

    """
  rows: List<Row> = [
    ("PBE", "Pt", -6.0),
    ("PBE", "Ni", -5.0),
    ("PBE", "Pt3Ni", -23.2),
    ("PBE", "PtNI", -12.0),
  ]
  body = page_json(rows, 1, 4).replace("-12", each("-12", "1e12", "1e999", "null", `"NaN"`))
  with_databases(() => {
    Peers.script("a", [FakeResponse { body }])
    expect run_command("Ni") == CommandResult { exit_code: 1, stdout: expected }
  })
}

// One page of aluminium's sound listing followed by `more`.
fn sound_page_with(more: [Row]) -> Text { page_json(one_alloy("Al") + more, 1, 3 + more.size) }

test "a page with one bare NaN is lost whole, and isn't tried again" with Peers = Scripted {} {
  body = sound_page_with([("PBE", "PtAl3", -99.0)]).replace("-99", "NaN")
  with_databases(() => {
    Peers.script("a", [FakeResponse { body }])
    run = run_command("Al")
    expect Peers.asked_of("a") == "Pt,Al 1" and run.exit_code == 1
    expect heading_of(run.stdout) == "Pt-Al: no alloy could be measured (provisional)"
    expect gaps_of(run.stdout) is [gap] and gap.starts_with("database A, page 1 and any after it: ")
  })
}

test "an entry whose id is a number is unreadable" with Peers = Scripted {} {
  body = sound_page_with([("PBE", "Pt3Al", -30.0)]).replace(`"e4"`, "4")
  with_databases(() => {
    Peers.script("a", [FakeResponse { body }])
    run = run_command("Al")
    expect heading_of(run.stdout) == "Pt-Al: stable at PtAl (provisional)" and run.exit_code == 1
    expect not run.stdout.contains("Pt3Al")
    expect run.stdout.lines().last() == `database A, page 1, entry 4: "id": must be a string`
  })
}

test "a third element is named unless its formula has another fault" with Peers = Scripted {} {
  more: List<Row> = [("PBE", "PtO0.5", -9.0), ("PBE", "PtO0.5", -99.0), ("PBE", "PtO2", -99.0)]
  with_databases(() => {
    Peers.script("a", [FakeResponse { body: sound_page_with(more).replace("-99", "null") }])
    run = run_command("Al")
    expect heading_of(run.stdout) == "Pt-Al: stable at PtAl (provisional)" and run.exit_code == 1
    expect run.stdout.ends_with("""
      Couldn't be read:
      database A, page 1, entry 4: the formula isn't element symbols with whole-number counts
      database A, page 1, entry 5: "energy": is null
      database A, page 1, entry 6: the formula has another element, O

      """)
  })
}
