// Reading a listing of several pages twice, to catch a change between its pages.
import server/scenarios { FakeResponse, Peers, run_command }
import ../main { with_databases }
import ../samples { Record, six_entries }
import ./fakes { Scripted, pages_of }
import ./output { gaps_of, heading_of }

with scenarios
with Peers = Scripted {}

test "swapping an entry between pages makes the pair provisional" {
  added = Record { id: "e7", formula: "PtAl5", energy: -26.3 }
  earlier = pages_of(six_entries, 4)
  later = pages_of(six_entries.filter(entry => entry.id != "e3") + [added], 4)
  with_databases(() => {
    Peers.script("a", [earlier[0], later[1], later[0], later[1]])
    run = run_command("Al")
    expect heading_of(run.stdout) == "Pt-Al: stable at Pt3Al, PtAl3 (provisional)"
    expect gaps_of(run.stdout) == ["database A, the listing changed between two readings"]
    expect run.exit_code == 1
  })
}

test "a listing that stays the same is read twice, in any order" {
  pages = pages_of(six_entries, 4)
  with_databases(() => {
    Peers.script("a", pages + pages + pages + pages_of(six_entries.reversed(), 4))
    run = run_command("Al")
    expect heading_of(run.stdout) == "Pt-Al: stable at PtAl" and run.exit_code == 0
    expect Peers.asked_of("a") == "Pt,Al 1; Pt,Al 2; Pt,Al 1; Pt,Al 2"
    expect Peers.asked_of("b") == "Pt,Al 1"
    expect run_command("Al") == run
  })
}

test "a gap in the second reading makes the pair provisional" {
  pages = pages_of(six_entries, 4)
  with_databases(() => {
    Peers.script("a", pages + [pages[0], FakeResponse { status: 404 }])
    run = run_command("Al")
    expect heading_of(run.stdout) == "Pt-Al: stable at PtAl (provisional)" and run.exit_code == 1
    expect gaps_of(run.stdout) is [gap] and gap.starts_with("database A, second reading, page 2: ")
  })
}

test "a listing with a gap isn't read again" {
  with_databases(() => {
    Peers.script("a", [pages_of(six_entries, 4)[0], FakeResponse { status: 404 }])
    expect run_command("Al").exit_code == 1
    expect Peers.asked_of("a") == "Pt,Al 1; Pt,Al 2"
  })
}
