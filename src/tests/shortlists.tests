// The shortlist of several metals, as text and as CSV.
import server/scenarios { CommandResult, FakeResponse, Peers, run_command, set_peer }
import ../main { with_databases }
import ../samples { one_alloy, records_of, vanadium_b }
import ./fakes { Stocked }
import ./output { csv_header, heading_of, ranked_rows, supports }

with scenarios
with Peers = Stocked {}

test "a shortlist ranks the alloys of all the metals, each once" {
  expected = """
    Shortlist: 6 alloys; 1 entry not measured

    Rank  Alloy  % Pt  Support  Above line  Verdict   Differs in        Each method
       1  PtAl   50.0  2 of 2          0.0  stable    energy, by 40.0   A/PBE 0.0, B/SCAN 0.0
       2  PtV    50.0  2 of 2          0.0  stable    energy, by 100.0  A/PBE 0.0, B/SCAN 0.0
       3  Pt3Al  75.0  2 of 2          0.0  stable                      A/PBE 0.0, B/SCAN 0.0
       4  Pt2Al  66.7  2 of 2         10.0  unstable  verdict           A/PBE 10.0, B/SCAN 0.0
       5  PtV3   25.0  1 of 1         75.0  unstable                    A/PBE 25.0
       6  Pt3V   75.0  1 of 2          0.0  stable    verdict           A/PBE 0.0, B/SCAN 50.0
    Energies are in meV per atom, and percentages are of atoms.

    Incomplete:
    Pt-Al: stable at Pt3Al, PtAl; 1 entry not measured

    """
  metals = each("V Al", "Al V Al")
  with_databases(() => {
    expect run_command("--shortlist 25 {metals}") == CommandResult { stdout: expected }
  })
}

test "a shortlist's distance and its tolerance are separate" {
  (options, differs_in, support) = each(
    ("--shortlist 24.999999", "energy, by 40.0 ", 2),
    ("--shortlist 0", "energy, by 40.0 ", 1),
    ("--shortlist 24.999999 --tolerance 40", "", 2),
    ("--shortlist 0 --tolerance 40", "", 1),
  )
  with_databases(() => {
    run = run_command("{options} Al V")
    expect run.exit_code == 0
    expect heading_of(run.stdout) == "Shortlist: 5 alloys; 1 entry not measured"
    expect ranked_rows(run.stdout) == [
      "1 PtAl 50.0 2 of 2 0.0 stable {differs_in}A/PBE 0.0, B/SCAN 0.0",
      "2 PtV 50.0 2 of 2 0.0 stable energy, by 100.0 A/PBE 0.0, B/SCAN 0.0",
      "3 Pt3Al 75.0 2 of 2 0.0 stable A/PBE 0.0, B/SCAN 0.0",
      "4 Pt2Al 66.7 {support} of 2 10.0 unstable verdict A/PBE 10.0, B/SCAN 0.0",
      "5 Pt3V 75.0 1 of 2 0.0 stable verdict A/PBE 0.0, B/SCAN 50.0",
    ]
  })
}

const notes_after_404 = """
  Incomplete:
  Pt-Al: stable at Pt3Al, PtAl; 1 entry not measured
  Pt-V: stable at PtV (provisional)
  database A, page 1 and any after it: the peer refused it: 404

  """

test "a shortlist marks the verdicts of a provisional pair, and no others" {
  with_databases(() => {
    Peers.replace_page("a Pt,V 1", FakeResponse { status: 404 })
    run = run_command("--shortlist 25 Al V")
    expect heading_of(run.stdout) == "Shortlist: 4 alloys; 1 entry not measured (provisional)"
    expect ranked_rows(run.stdout) == [
      "1 PtAl 50.0 2 of 2 0.0 stable energy, by 40.0 A/PBE 0.0, B/SCAN 0.0",
      "2 Pt3Al 75.0 2 of 2 0.0 stable A/PBE 0.0, B/SCAN 0.0",
      "3 Pt2Al 66.7 2 of 2 10.0 unstable verdict A/PBE 10.0, B/SCAN 0.0",
      "4 PtV 50.0 1 of 1 0.0 stable (provisional) B/SCAN 0.0",
    ]
    expect run.exit_code == 1 and run.stdout.ends_with(notes_after_404)
  })
}

test "alloys outside the platinum limits still shape the lines" {
  with_databases(() => {
    run = run_command("--shortlist 25 --min-pt 66.7 --max-pt {each("70", "66.7")} Al V")
    expect heading_of(run.stdout) == "Shortlist: 1 alloy; 1 entry not measured"
    expect ranked_rows(run.stdout)
      == ["1 Pt2Al 66.7 2 of 2 10.0 unstable verdict A/PBE 10.0, B/SCAN 0.0"]
    expect run.exit_code == 0
  })
}

test "the widest platinum limits leave nothing out" {
  with_databases(() => {
    expect run_command("--shortlist 25 --min-pt 0 --max-pt 100 Al V")
      == run_command("--shortlist 25 Al V")
  })
}

test "a provisional pair marks the shortlist even if it has no row" {
  with_databases(() => {
    Peers.replace_page("a Pt,V 1", FakeResponse { status: 404 })
    run = run_command("--shortlist 25 --min-pt 60 Al V")
    expect heading_of(run.stdout) == "Shortlist: 2 alloys; 1 entry not measured (provisional)"
    expect ranked_rows(run.stdout) == [
      "1 Pt3Al 75.0 2 of 2 0.0 stable A/PBE 0.0, B/SCAN 0.0",
      "2 Pt2Al 66.7 2 of 2 10.0 unstable verdict A/PBE 10.0, B/SCAN 0.0",
    ]
    expect run.exit_code == 1 and run.stdout.ends_with(notes_after_404)
  })
}

test "a pair with no measured alloy is incomplete" {
  with_databases(() => {
    expect run_command("--shortlist 25 Ni") == CommandResult {
      stdout: "Shortlist: no alloys\n\nIncomplete:\nPt-Ni: no alloy could be measured\n",
    }
  })
}

test "a shortlist doesn't look complete after a page for another metal" {
  with_databases(() => {
    Peers.stock("a Pt,Ni", records_of(one_alloy("Al")))
    Peers.stock("b Pt,Ni", records_of(one_alloy("Ni")))
    run = run_command("--shortlist 25 Ni")
    expect heading_of(run.stdout) == "Shortlist: 1 alloy (provisional)" and run.exit_code == 1
    expect supports(run.stdout) == ["PtNi 1 of 1"]
    expect run.stdout.ends_with("""
      Incomplete:
      Pt-Ni: stable at PtNi (provisional)
      database A, page 1, entry 2: the formula has another element, Al
      database A, page 1, entry 3: the formula has another element, Al

      """)
  })
}

test "CSV has a row for each method of each listed alloy" {
  rows = """
    1,V,PtV,50.0,0.000000,stable,"energy, by 100.0",A/PBE e4,-400.0,0.000000,yes,
    1,V,PtV,50.0,0.000000,stable,"energy, by 100.0",B/SCAN e3,-500.0,0.000000,yes,
    2,V,PtV3,25.0,75.000000,unstable,,A/PBE e5,-175.0,25.000000,yes,
    3,V,Pt3V,75.0,0.000000,stable,verdict,A/PBE e3,-300.0,0.000000,yes,
    3,V,Pt3V,75.0,0.000000,stable,verdict,B/SCAN e4,-200.0,50.000000,no,

    """
  with_databases(() => {
    expect run_command("--shortlist 25 --csv V") == CommandResult { stdout: csv_header + rows }
  })
}

test "CSV ends with a row for each line about an incomplete pair" {
  var stored = records_of(vanadium_b)
  stored[2].id = `x,"y"`
  rows = """
    1,V,PtV,50.0,0.000000,stable (provisional),,"B/SCAN x,\"\"y\"\"\",-500.0,0.000000,yes,
    ,V,,,,,,,,,,Pt-V: stable at PtV (provisional)
    ,V,,,,,,,,,,"database A, page 1 and any after it: the peer refused it: 404"
    ,Ni,,,,,,,,,,Pt-Ni: no alloy could be measured

    """
  with_databases(() => {
    Peers.replace_page("a Pt,V 1", FakeResponse { status: 404 })
    Peers.stock("b Pt,V", stored)
    expect run_command("--shortlist 25 --csv V Ni")
      == CommandResult { exit_code: 1, stdout: csv_header + rows }
  })
}

test "whatever fails, a shortlist is either the whole one or provisional" {
  command = "--shortlist 25 Al V {each("", "--csv")}"
  with_databases(() => {
    whole = run_command(command)
    set_peer("b", :flaky(50))
    run = simulate(() => run_command(command))
    if run.exit_code == 0 {
      expect run.stdout == whole.stdout
    } else if run.exit_code is 137 | 143 {  // The simulation sent SIGKILL or SIGTERM in a call.
      expect run.stdout == ""
    } else {
      expect run.exit_code == 1 and run.stdout.contains("database ")
      expect run.stdout.lines().any(line => line.contains("Pt-") and line.contains("(provisional)"))
    }
  })
}
