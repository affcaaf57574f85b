// Giving up on a database that never answers.
import web
import server/scenarios { FakeResponse, Peers, run_command }
import ../database { Client }
import ../gate { Histories }
import ../main { with_databases }
import ../samples { six_entries }
import ./fakes { Scripted, empty_listing, pages_of, sound_pages }
import ./output { gaps_of, heading_of, provisional_pairs }

with scenarios
with Peers = Scripted {}
with Histories = gate.HistoryTable.new()

const no_answer = FakeResponse { delay_ms: 3_600_000 }

fn gave_up_on(label: Str) -> Text {
  "database {label}, page 1 and any after it: "
    + "we gave up on the database, after no answer for 2 metals in a row"
}

// The report of one pair, from the output for several.
fn report_for(metal: Str, output: Str) -> Str {
  from_heading = output.cut_text("Pt-{metal}: ").1 else panic("it has no report")
  from_heading.cut_text("\nPt-").0
}

test "a database that never answers is given up on after two metals" {
  metals: [Str] = ["Al", "V", "Ti", "Cr"]
  with_databases(() => {
    Peers.script("a", List.filled(12, no_answer))
    Peers.script("b", sound_pages(metals))
    started = Clock.now()
    run = run_command("Al V Ti Cr")
    expect Peers.asked_of("a") == "Pt,Al 1; Pt,Al 1; Pt,Al 1; Pt,V 1; Pt,V 1; Pt,V 1"
    expect Clock.now() - started < 184s and run.exit_code == 1
    for at, metal in metals {
      written = report_for(metal, run.stdout)
      expect heading_of(written) == "stable at Pt{metal} (provisional)"
      expect gaps_of(written) is [gap] and (gap == gave_up_on("A")) == (at >= 2)
    }
  })
}

test "a database isn't given up on for two metals that aren't in a row" {
  silence = List.filled(3, no_answer)
  with_databases(() => {
    Peers.script("a", silence + sound_pages(["V"]) + silence + sound_pages(["Cr"]))
    Peers.script("b", sound_pages(["Al", "V", "Ti", "Cr"]))
    run = run_command("Al V Ti Cr")
    expect Peers.times_of("a").size == 8
    expect provisional_pairs(run.stdout) == "Pt-Al Pt-Ti" and run.exit_code == 1
  })
}

// The ways for a metal to get something besides timeouts. Each comes after that many of them.
type Timeouts = Int where 0 <= it <= 2

type SignOfLife =
  | page(Timeouts)
  | refusal(Timeouts)
  | busy(Timeouts)
  | dropped(Timeouts)
  | first_page_only

// A reply for each of one metal's tries.
fn replies_with(sign: SignOfLife?) -> List<FakeResponse> {
  silence = List.filled(3, no_answer)
  match sign {
    none => silence
    some(:page(n)) => silence[..n] + [empty_listing()]
    some(:refusal(n)) => silence[..n] + [FakeResponse { status: 404 }]
    some(:busy(n)) => silence[..n] + [FakeResponse { status: 503 }] + silence[n + 1..]
    some(:dropped(n)) => silence[..n] + [FakeResponse { status: 0 }] + silence[n + 1..]
    some(:first_page_only) => pages_of(six_entries[..2], 1)[..1] + silence
  }
}

test "a database gets every try until two metals in a row have only timeouts, and then none" (
  a: [SignOfLife?; 6],
  b: [SignOfLife?; 6],
) {
  metals: [Str] = ["Al", "V", "Ti", "Cr", "Ni", "Co"]
  with_databases(() => {
    Peers.script("a", a.flat_map(sign => replies_with(sign)))
    Peers.script("b", b.flat_map(sign => replies_with(sign)))
    run = run_command(metals.join(" "))
    for (peer, label, signs) in [("a", "A", a), ("b", "B", b)] {
      var has_given_up = false
      for at, metal in metals {
        if signs[..at] is [.., none, none] { has_given_up = true }

        tries = Peers.asked_of(peer).count("Pt,{metal} ")
        expect tries == if has_given_up { 0 } else { replies_with(signs[at]).size }

        written = report_for(metal, run.stdout)
        expect gaps_of(written).has(gave_up_on(label)) == has_given_up
        if has_given_up { expect heading_of(written).ends_with("(provisional)") }
      }
    }
  })
}

test "a timeout with no answer counts towards giving up, and no other failure does" {
  (failure, is_silence): (web.SendResult, Bool) = each(
    (:timed_out, true),
    (:not_sent(:timed_out), true),
    (:not_sent(:refused(:not_listening)), false),
    (:lost(:no_response), false),
    (:truncated(200, :timed_out), false),
  )
  var http = web.FakeHttp { replies: List.filled(9, failure) }
  client = Client.new(:a, "https://alloys.example")
  with Http = edit http {
    for metal in ["Al", "V", "Ti"] { expect client.read_pair(metal).gaps.size == 1 }
  }

  expect http.sent.size == if is_silence { 6 } else { 9 }
}
