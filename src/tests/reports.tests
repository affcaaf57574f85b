// The report of each pair, when no shortlist is asked for.
import server/scenarios { CommandResult, FakeResponse, Peers, run_command }
import ../main { with_databases }
import ../samples { pure_metals, records_of }
import ./fakes { Scripted, Stocked, pages_of }
import ./output { aluminium_report, heading_of }

with scenarios
with Peers = Stocked { page_size: 2 }

test "it reports on all the pages of both databases" {
  with_databases(() => {
    expect run_command("Al") == CommandResult { stdout: aluminium_report() }
  })
}

test "each metal is reported once, in the order given" {
  with_databases(() => {
    expect run_command("W Al W")
      == CommandResult { stdout: "Pt-W: no alloy could be measured\n\n{aluminium_report()}" }
  })
}

test "the heading says that an entry wasn't measured" with Peers = Scripted {} {
  a = records_of(pure_metals("Al") + [("PBE", "Pt3Al", -21.8)])
  b = records_of([("SCAN", "Pt", -51.0), ("SCAN", "PtAl", -60.5)])
  with_databases(() => {
    Peers.script("a", pages_of(a, 4))
    Peers.script("b", pages_of(b, 4))
    run = run_command("Al")
    expect heading_of(run.stdout) == "Pt-Al: only the pure metals are stable; 1 entry not measured"
    expect run.exit_code == 0
  })
}

test "the heading counts unmeasured entries before its provisional mark" with Peers = Scripted {} {
  b = records_of([("SCAN", "Pt", -51.0), ("SCAN", "PtAl", -60.5), ("SCAN", "Pt2Al2", -121.2)])
  with_databases(() => {
    Peers.script("a", [FakeResponse { status: 404 }])
    Peers.script("b", pages_of(b, 4))
    run = run_command("Al")
    expect heading_of(run.stdout)
      == "Pt-Al: no alloy could be measured; 2 entries not measured (provisional)"
    expect run.exit_code == 1
  })
}
