// The command line and the settings. The other tests of whole runs are in src/tests/, by subject.
import server/scenarios { CommandResult, Peers, peer_address, run_command }
import ./samples { one_alloy, records_of }
import ./tests/fakes { Stocked }
import ./tests/output { ranked_rows }

with scenarios

with Peers = Stocked {}

// Runs the real main against two fake databases, on a simulated network and clock.
pub fn with_databases(peer_b: Str = "b", scene: fn()) {
  variables: [Str] = ["DATABASE_A_URL={peer_address("a")}", "DATABASE_B_URL={peer_address(peer_b)}"]
  scenarios.run(main, autostart: false, settings: variables, scene)
}

test "a wrong command line is refused" {
  with_databases(() => {
    run = run_command(each("", "Pt", "al", "Al O", "Al --tolerance -1"))
    expect run.exit_code == 2 and run.stdout == ""
  })
}

test "a wrong shortlist option is refused before any request" {
  options = each(
    "--shortlist",
    "--shortlist -1",
    "--shortlist 0.0000001",
    "--csv",
    "--min-pt 0",
    "--max-pt 100",
    "--shortlist 25 --min-pt 66.67",
    "--shortlist 25 --min-pt -0.1",
    "--shortlist 25 --max-pt 100.1",
    "--shortlist 25 --min-pt 60 --max-pt 50",
  )
  with_databases(() => {
    run = run_command("{options} Al")
    expect run.exit_code == 2 and run.stdout == "" and run.stderr != ""
    expect Peers.request_count == 0
  })
}

test "voting by name needs a shortlist" {
  with_databases(() => {
    run = run_command("--vote-by-name Cr")
    expect run.exit_code == 2 and run.stdout == "" and Peers.request_count == 0
    expect run.stderr.contains("--vote-by-name needs --shortlist")
  })
}

test "a trailing zero isn't counted as a decimal place" {
  with_databases(() => {
    Peers.stock("a Pt,Al", records_of(one_alloy("Al") + [("PBE", "Pt2Al", -18.4)]))
    Peers.stock("b Pt,Al", [])
    expect run_command("--shortlist 25 --min-pt 66.71 Al").exit_code == 2
    expect Peers.request_count == 0

    run = run_command("--shortlist 25 --min-pt 66.70 Al")
    expect ranked_rows(run.stdout) == ["1 Pt2Al 66.7 1 of 1 0.0 stable A/PBE 0.0"]
    expect run.exit_code == 0
  })
}

test "the help describes voting by name" {
  with_databases(() => {
    expect run_command("--help").stdout.lines().any(line => {
      line.contains("--vote-by-name") and line.contains("one vote")
    })
  })
}

test "both databases have to be named" {
  (named, missing) = each(("A", "B"), ("B", "A"))
  scenarios.run(main, autostart: false, settings: ["DATABASE_{named}_URL=http://a.example"], () => {
    expect run_command("Al")
      == CommandResult { exit_code: 2, stderr: "platinum: DATABASE_{missing}_URL isn't set\n" }
  })
}
