// Keeping to the waits that a database asks for.
import time
import web
import server/scenarios { FakeResponse, Peers, run_command }
import ../database { page_of, read_from }
import ../gate { Histories }
import ../main { with_databases }
import ../samples { six_entries }
import ./fakes { Fault, Scripted, Struggling, asking_to_wait, empty_listing, pages_of, sound_pages }
import ./output { gaps_of, heading_of, provisional_pairs }

with scenarios
with Peers = Scripted {}
with Histories = gate.HistoryTable.new()

test "a wait that's asked for at the third try holds for the next page" {
  pages = pages_of(six_entries, 2)
  busy = asking_to_wait(2, 503)
  with_databases(() => {
    Peers.script("a", [pages[0], busy, busy, busy, pages[2]])
    run = run_command("Al")
    expect Peers.asked_of("a") == "Pt,Al 1; Pt,Al 2; Pt,Al 2; Pt,Al 2; Pt,Al 3"
    times = Peers.times_of("a")
    expect times[4] - times[3] >= 2s
    expect heading_of(run.stdout) == "Pt-Al: stable at PtAl (provisional)" and run.exit_code == 1
  })
}

test "a short wait holds for the next metal, but not for the exit" {
  tries: List<FakeResponse> = [
    FakeResponse { status: 500 },
    FakeResponse { status: 500 },
    asking_to_wait(90),
  ]
  with_databases(() => {
    Peers.script("a", tries + tries)
    started = Clock.now()
    expect run_command("Al V").exit_code == 1
    expect Peers.asked_of("a") == "Pt,Al 1; Pt,Al 1; Pt,Al 1; Pt,V 1; Pt,V 1; Pt,V 1"
    expect 90s <= Clock.now() - started < 94s
  })
}

test "a wait isn't taken from the next try's 30 seconds" {
  slow = FakeResponse { ..sound_pages(["Al"])[0], delay_ms: 29_000 }
  with_databases(() => {
    Peers.script("a", [asking_to_wait(96), asking_to_wait(96), slow])
    expect run_command("Al").exit_code == 0
  })
}

test "a short wait that comes with a 403 is waited out, with no retry" {
  with_databases(() => {
    Peers.script("a", [asking_to_wait(2, 403)] + sound_pages(["V", "Ti"]))
    run = run_command("Al V Ti")
    expect Peers.asked_of("a") == "Pt,Al 1; Pt,V 1; Pt,Ti 1"
    expect Peers.times_of("a") is [first, second, _] and second - first >= 2s
    expect provisional_pairs(run.stdout) == "Pt-Al" and run.exit_code == 1
  })
}

test "a wait is kept to after an answer that says not to try again" {
  busy = FakeResponse { status: 503, headers: [("x-should-retry", "false"), ("retry-after", "2")] }
  with_databases(() => {
    Peers.script("a", [busy] + sound_pages(["V"]))
    run = run_command("Al V")
    expect Peers.asked_of("a") == "Pt,Al 1; Pt,V 1"
    expect Peers.times_of("a") is [first, second] and second - first >= 2s
    expect run.stdout.lines().filter(line => line.starts_with("Pt-"))
      == ["Pt-Al: no alloy could be measured (provisional)", "Pt-V: stable at PtV"]
    expect run.exit_code == 1
  })
}

test "a database that asks for a long wait is left alone" {
  with_databases(() => {
    Peers.script("a", [asking_to_wait(120)])
    Peers.script("b", sound_pages(["Al", "V"]))
    started = Clock.now()
    run = run_command("Al V")
    expect Peers.asked_of("a") == "Pt,Al 1"
    expect Clock.now() - started < 100ms and run.exit_code == 1

    (aluminium, vanadium) = run.stdout.cut_text("\nPt-V: stable at PtV (provisional)\n")
    expect heading_of(aluminium) == "Pt-Al: stable at PtAl (provisional)"
    gap = "database A, page 1 and any after it: the database asked for a wait of 120 s"
    expect gaps_of(aluminium) == [gap] and gaps_of(vanadium else "") == [gap]
  })
}

test "a long wait that comes with a 403 holds for the other metals" {
  with_databases(() => {
    Peers.script("a", [asking_to_wait(120, 403)] + sound_pages(["V", "Ti"]))
    run = run_command("Al V Ti")
    expect Peers.asked_of("a") == "Pt,Al 1"
    expect provisional_pairs(run.stdout) == "Pt-Al Pt-V Pt-Ti" and run.exit_code == 1
  })
}

test "a database is used again for pairs begun after its long wait" {
  (busy, other) = each(("a", "b"), ("b", "a"))
  slow = FakeResponse { ..empty_listing(), delay_ms: 29_000 }
  with_databases(() => {
    Peers.script(busy, [asking_to_wait(100)] + sound_pages(["Fe"]))
    Peers.script(other, List.filled(5, slow))
    run = run_command("Al V Ni Co Fe")
    expect Peers.asked_of(busy) == "Pt,Al 1; Pt,Fe 1"
    expect Peers.asked_of(other) == "Pt,Al 1; Pt,V 1; Pt,Ni 1; Pt,Co 1; Pt,Fe 1"
    expect run.stdout.count("asked for a wait of 100 s") == 4
    expect run.stdout.contains("Pt-Fe: stable at PtFe\n") and run.exit_code == 1
  })
}

// The database's clock is `ahead` of ours.
fn asking_by_date(seconds: Int, ahead: Duration, status: Int = 429) -> FakeResponse {
  now = Clock.now() + ahead
  FakeResponse {
    status,
    headers: [
      ("retry-after", time.format_http(now + seconds * 1s)),
      ("date", time.format_http(now)),
    ],
  }
}

test "a wait that's given as a date goes by the database's own clock" {
  ahead = each(-2m, 10m)
  with_databases(() => {
    Peers.script("a", [asking_by_date(3, ahead)] + sound_pages(["Al"]))
    run = run_command("Al")
    expect Peers.times_of("a") is [first, second] and 3s <= second - first < 4s
    expect heading_of(run.stdout) == "Pt-Al: stable at PtAl" and run.exit_code == 0
  })
}

type ErrorStatus = Int where 400 <= it <= 599
type SomeWait = Int where 1 <= it <= 200

// With `seconds_ahead`, the wait is given as a date, by a clock that's so far ahead of ours.
test "a wait lasts as long as the database meant, whatever its status and its clock" (
  status: ErrorStatus,
  seconds: SomeWait,
  seconds_ahead: i16?,
) {
  with_databases(() => {
    refusal = match seconds_ahead {
      some(ahead) => asking_by_date(seconds, ahead * 1s, status)
      none => asking_to_wait(seconds, status)
    }

    Peers.script("a", [refusal])
    _ = run_command("Al V")
    times = Peers.times_of("a")
    if seconds > 96 {
      expect times.size == 1
    } else {
      expect times.size > 1 and seconds * 1s <= times[1] - times[0] < (seconds + 1) * 1s
    }
  })
}

type AnyWait = Int where 0 <= it <= 200
type AnswerSeconds = Int where 0 <= it <= 29
type Answer = page | refusal(Fault, AnyWait?, AnswerSeconds) | any_error(ErrorStatus, AnyWait)

// The rule itself is in `Struggling.respond`. While B is slow, some of A's long waits run out.
test "no database is asked for anything while it wants to be left alone" (
  answers: List<Answer>,
  b_seconds: AnswerSeconds,
) with Peers = Struggling { page_count: 3 } {
  troubles: List<FakeResponse?> = answers.map(answer => {
    if answer is :any_error(status, wait) { return asking_to_wait(wait, status) }

    :refusal(fault, wait, seconds) = answer else return none
    response = fault.response(wait)
    FakeResponse { ..response, delay_ms: response.delay_ms + seconds * 1000 }
  })

  metals: [Str] = ["Al", "V", "Ni", "Co", "Fe", "Ti"]
  with_databases(() => {
    Peers.begin(troubles + [none])
    Peers.slow_down_b(b_seconds * 1000)
    run = run_command(metals.join(" "))
    expect run.exit_code == if run.stdout.contains("(provisional)") { 1 } else { 0 }
    expect metals.all(metal => run.stdout.contains("Pt-{metal}: stable at Pt{metal}"))
    expect not run.stdout.contains("database B")
  })
}

// The rest try one database's client by itself, on exact replies.

fn reply_with_wait(figure: Str, status: u16 = 429) -> web.SendResult {
  web.reply(status, "", [("retry-after", figure)])
}

test "a database that asks for a minute's wait gets it, and one that asks for two leaves a gap" {
  started = Clock.now()
  expect read_from([web.reply(429, "", [("retry-after", "60")]), page_of(1, 1, [1])]) == ("1", [])
  expect Clock.now() - started >= 60s
  expect read_from([web.reply(429, "", [("retry-after", "120")])]).1.size == 1
}

test "each wait of up to 96 s is waited out" {
  busy = reply_with_wait("96", each(429, 500, 502, 503, 504, 507))
  started = Clock.now()
  expect read_from([busy, busy, page_of(1, 1, [1])]) == ("1", [])
  expect 192s <= Clock.now() - started < 193s
}

test "a longer wait ends the reading at any try, and its gap has the figure that was given" {
  figure = each("97", "120.5", "100000", "99999999999999999999999")
  failures = List.filled(each(0, 1, 2), web.reply(500))
  expect read_from([page_of(3, 3, [1])] + failures + [reply_with_wait(figure)])
    == ("1", ["page 2 onward, of 3: the database asked for a wait of {figure} s"])
}

test "a long wait leaves a gap in a second reading too" {
  (ids, gaps) = read_from([page_of(2, 2, [1]), page_of(2, 2, [2]), reply_with_wait("120")])
  expect ids == "1 2"
  expect gaps == ["second reading, page 1 and any after it: the database asked for a wait of 120 s"]
}

test "a wait that's given as a date is kept to" {
  // A test's clock starts just after 09:00 on this day.
  expect read_from([reply_with_wait("Mon, 01 Mar 2027 09:01:00 GMT"), page_of(1, 1, [1])])
    == ("1", [])
  expect read_from([reply_with_wait("Mon, 01 Mar 2027 09:03:00 GMT")]).1
    == ["page 1 and any after it: the database asked for a wait of 120 s"]
}

test "a date is measured by our clock if the answer's own can't be read" {
  date = each("", "soon", "Mon, 01 Mar 2027 08:00:00 SAST")
  busy = web.reply(429, "", [("retry-after", "Mon, 01 Mar 2027 09:03:00 GMT"), ("date", date)])
  expect read_from([busy]).1 == ["page 1 and any after it: the database asked for a wait of 180 s"]
}

test "a wait doesn't make a refusal worth retrying, but holds for the next page" {
  refusal = reply_with_wait("60", each(400, 403, 404, 408, 501, 599))
  started = Clock.now()
  (ids, gaps) = read_from([page_of(3, 3, [1]), refusal, page_of(3, 3, [3])])
  expect ids == "1 3" and gaps is [gap] and gap.starts_with("page 2: ")
  expect 60s <= Clock.now() - started < 61s
}

test "there's no wait after an answer that isn't an error, or whose figure is unreadable" {
  answers: List<web.SendResult> = each(
    [reply_with_wait("120", each(200, 302, 399))],
    List.filled(3, reply_with_wait(each("soon", "-120"))),
  )
  started = Clock.now()
  expect read_from([page_of(3, 3, [1])] + answers + [page_of(3, 3, [3])]).0 == "1 3"
  expect Clock.now() - started < 2s
}
