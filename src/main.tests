// These tests run the real main against two fake databases, on a simulated network and clock.
import time
import server/scenarios {
  CommandResult, FakeResponse, PeerRequest, Peers, peer_address, run_command, set_peer,
}
import ./report
import ./samples {
  Record, Row, aluminium_a, aluminium_b, one_alloy, page_holding, page_json, pure_metals,
  records_of, survey_of,
}
import ./tests/fakes {
  AskedPage, Scripted, Stocked, asked_page, asking_to_wait, empty_listing, pages_of, sound_pages,
}
import ./tests/output { gaps_of, heading_of, is_all_provisional, provisional_pairs }

with scenarios

const nickel_rows: List<Row> = [("PBE", "Pt", -6.0), ("PBE", "Ni", -5.0), ("PBE", "NiPt", -11.2)]

const damaged_cobalt_rows: List<Row> = [
  ("PBE", "Pt", -6.0),
  ("PBE", "Co", -7.0),
  ("PBE", "CoPt", -13.2),
  ("PBE", "Co0.5Pt0.5", -6.7),
]

// The two methods are exactly 25 meV per atom apart on PtSi, and only just over that on Pt3Si.
const silicon_rows: List<Row> = [
  ("PBE", "Pt", -6.0),
  ("PBE", "Si", -5.0),
  ("PBE", "PtSi", -12.0),
  ("PBE", "Pt3Si", -24.6),
  ("LDA", "Pt", -7.0),
  ("LDA", "Si", -6.0),
  ("LDA", "PtSi", -14.05),
  ("LDA", "Pt3Si", -28.700000001),
]

with Peers = Stocked { page_size: 2 }

pub fn with_databases(scene: fn()) {
  variables: [Str] = ["DATABASE_A_URL={peer_address("a")}", "DATABASE_B_URL={peer_address("b")}"]
  scenarios.run(main, autostart: false, settings: variables, scene)
}

// report.tests has this text written out.
fn aluminium_report() -> Text { report.text(survey_of("Al", aluminium_a, aluminium_b)) }

test "it reports on all the pages of both databases" {
  with_databases(() => {
    expect run_command("Al") == CommandResult { stdout: aluminium_report() }
  })
}

test "each metal is reported once, in the order given" {
  with_databases(() => {
    expect run_command("W Al W")
      == CommandResult { stdout: "Pt-W: no alloy could be measured\n\n{aluminium_report()}" }
  })
}

test "the tolerance is in meV per atom" {
  with_databases(() => {
    expect run_command("Al --tolerance 39.9").stdout.contains("energy, by 40.0")
    expect not run_command("Al --tolerance 40").stdout.contains("energy, by")
  })
}

test "the tolerance is 25 meV per atom unless it's given" {
  with_databases(() => {
    Peers.stock("a Pt,Si", records_of(silicon_rows))
    disputed = run_command("Si").stdout.lines().filter(line => line.contains("energy, by 25.0"))
    expect disputed.size == 2 and disputed.all(line => line.starts_with("Pt3Si "))
  })
}

test "a page gets 30 seconds" {
  (delay_ms, exit_code) = each((29_000, 0), (31_000, 1))
  with_databases(() => {
    Peers.slow_down(delay_ms)
    expect run_command("Al").exit_code == exit_code
  })
}

test "a redirect isn't followed" {
  redirect = FakeResponse { status: 302, headers: [("location", "/entries?elements=Pt,W&page=1")] }
  with_databases(() => {
    for peer in ["a", "b"] { Peers.replace_page("{peer} Pt,Al 1", redirect) }
    run = run_command("Al")
    expect run.exit_code == 1 and is_all_provisional(run.stdout)
  })
}

test "any one unreadable page makes its own pair provisional, and no other" {
  page = "{each("a", "b")} Pt,Al {each(1, 2, 3)}"
  with_databases(() => {
    for peer in ["a", "b"] { Peers.stock("{peer} Pt,Ni", records_of(nickel_rows)) }
    nickel = run_command("Ni").stdout
    expect nickel.starts_with("Pt-Ni: stable at PtNi\n")

    Peers.replace_page(page, FakeResponse { status: 503 })
    run = run_command("Al Ni")
    expect run.exit_code == 1
    expect run.stdout.strip_suffix(nickel) is some(aluminium) and is_all_provisional(aluminium)
  })
}

test "an unreadable entry gives exit code 1, wherever its pair comes" {
  arguments = each("Co", "Co Al", "Al Co", "Ni Co Al")
  with_databases(() => {
    for peer in ["a", "b"] { Peers.stock("{peer} Pt,Ni", records_of(nickel_rows)) }
    Peers.stock("b Pt,Co", records_of(damaged_cobalt_rows))
    run = run_command(arguments)
    expect run.exit_code == 1 and run.stdout.contains("Pt-Co: stable at PtCo (provisional)\n")
    expect run.stdout.contains("database B, page 2, entry 2: the formula isn't")
  })
}

test "when one database is out of reach, the other still gives provisional verdicts" {
  with_databases(() => {
    set_peer("a", each(:down, :stall, :drop, :status(401)))
    run = run_command("Al")
    expect run.exit_code == 1 and run.stderr == "" and is_all_provisional(run.stdout)
    expect heading_of(run.stdout)
      == "Pt-Al: stable at Pt3Al, Pt2Al, PtAl; 1 entry not measured (provisional)"
    expect run.stdout.contains("database A, page 1 and any after it: ")
  })
}

test "whatever fails, the report is either the whole one or provisional" {
  with_databases(() => {
    set_peer("b", :flaky(50))
    run = simulate(() => run_command("Al"))
    if run.exit_code == 0 {
      expect run.stdout == aluminium_report()
    } else if run.exit_code is 137 | 143 {  // The simulation sent SIGKILL or SIGTERM in a call.
      expect run.stdout == ""
    } else {
      expect run.exit_code == 1 and is_all_provisional(run.stdout)
    }
  })
}

test "a wrong command line is refused" {
  with_databases(() => {
    run = run_command(each("", "Pt", "al", "Al O", "Al --tolerance -1"))
    expect run.exit_code == 2 and run.stdout == ""
  })
}

test "both databases have to be named" {
  (named, missing) = each(("A", "B"), ("B", "A"))
  scenarios.run(main, autostart: false, settings: ["DATABASE_{named}_URL=http://a.example"], () => {
    expect run_command("Al")
      == CommandResult { exit_code: 2, stderr: "platinum: DATABASE_{missing}_URL isn't set\n" }
  })
}

// Only PtAl is stable.
const six_entries: List<Record> = records_of(
  pure_metals("Al") + [
    ("PBE", "PtAl3", -18.4),
    ("PBE", "Pt3Al", -23.2),
    ("PBE", "PtAl", -12.0),
    ("PBE", "PtAl2", -14.3),
  ]
)

test "swapping an entry between pages makes the pair provisional" with Peers = Scripted {} {
  added = Record { id: "e7", formula: "PtAl5", energy: -26.3 }
  earlier = pages_of(six_entries, 4)
  later = pages_of(six_entries.filter(entry => entry.id != "e3") + [added], 4)
  with_databases(() => {
    Peers.script("a", [earlier[0], later[1], later[0], later[1]])
    run = run_command("Al")
    expect heading_of(run.stdout) == "Pt-Al: stable at Pt3Al, PtAl3 (provisional)"
    expect gaps_of(run.stdout) == ["database A, the listing changed between two readings"]
    expect run.exit_code == 1
  })
}

test "a listing that stays the same is read twice, in any order" with Peers = Scripted {} {
  pages = pages_of(six_entries, 4)
  with_databases(() => {
    Peers.script("a", pages + pages + pages + pages_of(six_entries.reversed(), 4))
    run = run_command("Al")
    expect heading_of(run.stdout) == "Pt-Al: stable at PtAl" and run.exit_code == 0
    expect Peers.asked_of("a") == "Pt,Al 1; Pt,Al 2; Pt,Al 1; Pt,Al 2"
    expect Peers.asked_of("b") == "Pt,Al 1"
    expect run_command("Al") == run
  })
}

test "a gap in the second reading makes the pair provisional" with Peers = Scripted {} {
  pages = pages_of(six_entries, 4)
  with_databases(() => {
    Peers.script("a", pages + [pages[0], FakeResponse { status: 404 }])
    run = run_command("Al")
    expect heading_of(run.stdout) == "Pt-Al: stable at PtAl (provisional)" and run.exit_code == 1
    expect gaps_of(run.stdout) is [gap] and gap.starts_with("database A, second reading, page 2: ")
  })
}

test "a listing with a gap isn't read again" with Peers = Scripted {} {
  with_databases(() => {
    Peers.script("a", [pages_of(six_entries, 4)[0], FakeResponse { status: 404 }])
    expect run_command("Al").exit_code == 1
    expect Peers.asked_of("a") == "Pt,Al 1; Pt,Al 2"
  })
}

test "the heading says that an entry wasn't measured" with Peers = Scripted {} {
  a = records_of(pure_metals("Al") + [("PBE", "Pt3Al", -21.8)])
  b = records_of([("SCAN", "Pt", -51.0), ("SCAN", "PtAl", -60.5)])
  with_databases(() => {
    Peers.script("a", pages_of(a, 4))
    Peers.script("b", pages_of(b, 4))
    run = run_command("Al")
    expect heading_of(run.stdout) == "Pt-Al: only the pure metals are stable; 1 entry not measured"
    expect run.exit_code == 0
  })
}

test "the heading counts unmeasured entries before its provisional mark" with Peers = Scripted {} {
  b = records_of([("SCAN", "Pt", -51.0), ("SCAN", "PtAl", -60.5), ("SCAN", "Pt2Al2", -121.2)])
  with_databases(() => {
    Peers.script("a", [FakeResponse { status: 404 }])
    Peers.script("b", pages_of(b, 4))
    run = run_command("Al")
    expect heading_of(run.stdout)
      == "Pt-Al: no alloy could be measured; 2 entries not measured (provisional)"
    expect run.exit_code == 1
  })
}

test "a database that refuses every other request is read to the end" with Peers = Scripted {} {
  more = List.filled_by(94, i => Record { id: "e{i + 7}", formula: "PtAl{i + 4}", energy: -20 })
  pages = pages_of(six_entries + more, 1)
  with_databases(() => {
    Peers.script("a", pages + pages)
    untroubled = run_command("Al")
    expect untroubled.exit_code == 0

    Peers.script("a", (pages + pages).flat_map(page => [FakeResponse { status: 429 }, page]))
    expect run_command("Al") == untroubled
    expect Peers.times_of("a").size == 400
  })
}

// Both databases list one entry to a page, for any metal. A goes round and round its `troubles`,
// and only serves the page that's asked for where one of those is none.
shared type Struggling {
  page_count: Int = 2,
  troubles: List<FakeResponse?> = [none],
  turn: Int = 0,
  quiet_until: Moment = Moment.epoch(),
  b_delay_ms: Int = 0,
}

fn Struggling.slow_down_b(edit self, delay_ms: Int) { @b_delay_ms = delay_ms }

fn Struggling.resize(edit self, page_count: Int) { @page_count = page_count }

fn Struggling.begin(edit self, troubles: [FakeResponse?]) {
  @troubles = troubles
  @turn = 0
}

Struggling is Peers {
  fn respond(edit self, request: PeerRequest) -> FakeResponse {
    if request.peer == "a" {
      expect request.at >= @quiet_until  // It's never asked for anything during a wait.

      trouble = @troubles[@turn % @troubles.size]
      @turn += 1
      if trouble is some(response) {
        if response.headers is [("retry-after", figure)] and figure.to_int() is some(seconds) {
          @quiet_until = request.at + response.delay_ms * 1ms + seconds * 1s
        }

        return response
      }
    }

    AskedPage { metal, number } = asked_page(request)
    var rows = pure_metals(metal)
    for count in 1..=@page_count - 2 {
      rows.push(("PBE", "Pt{count}{metal}", -6.0 * F64(count) - 5))
    }

    if request.peer == "a" { return FakeResponse { body: page_json(rows, number, 1) } }
    FakeResponse { body: page_json(rows, number, rows.size), delay_ms: @b_delay_ms }
  }
}

// What's worth retrying. A status of 0 drops the connection.
table Fault   | status: Int | delay_ms: Int {
  too_many    | 429         | 0
  internal    | 500         | 0
  bad_gateway | 502         | 0
  unavailable | 503         | 0
  no_gateway  | 504         | 0
  dropped     | 0           | 0
  stalled     | 200         | 31_000
}

type ShortWait = Int where 0 <= it <= 96
data Setback { fault: Fault, wait: ShortWait? }

// Only an answer can ask for a wait.
fn Fault.response(self, wait: Int?) -> FakeResponse {
  if wait is some(seconds) and @status >= 429 { return asking_to_wait(seconds, @status) }
  FakeResponse { status: @status, delay_ms: @delay_ms }
}

type TwoSetbacksAtMost = List<Setback> where it.size <= 2
type PageCount = Int where 2 <= it <= 12

test "no page is lost that would come by its third try, however many retries came before it" (
  setbacks_by_page: List<TwoSetbacksAtMost>,
  page_count: PageCount,
) with Peers = Struggling {} {
  var troubles = List<FakeResponse?>()
  for setbacks in setbacks_by_page {
    for setback in setbacks { troubles.push(setback.fault.response(setback.wait)) }
    troubles.push(none)
  }

  with_databases(() => {
    Peers.resize(page_count)
    untroubled = run_command("Al V Ni Co")
    expect untroubled.exit_code == 0

    Peers.begin(troubles + [none])
    expect run_command("Al V Ni Co") == untroubled
  })
}

test "a database that asks for a long wait is left alone" with Peers = Scripted {} {
  with_databases(() => {
    Peers.script("a", [asking_to_wait(120)])
    Peers.script("b", sound_pages(["Al", "V"]))
    started = Clock.now()
    run = run_command("Al V")
    expect Peers.asked_of("a") == "Pt,Al 1"
    expect Clock.now() - started < 100ms and run.exit_code == 1

    (aluminium, vanadium) = run.stdout.cut_text("\nPt-V: stable at PtV (provisional)\n")
    expect heading_of(aluminium) == "Pt-Al: stable at PtAl (provisional)"
    gap = "database A, page 1 and any after it: the database asked for a wait of 120 s"
    expect gaps_of(aluminium) == [gap] and gaps_of(vanadium else "") == [gap]
  })
}

test "a wait that's asked for at the third try holds for the next page" with Peers = Scripted {} {
  pages = pages_of(six_entries, 2)
  busy = asking_to_wait(2, 503)
  with_databases(() => {
    Peers.script("a", [pages[0], busy, busy, busy, pages[2]])
    run = run_command("Al")
    expect Peers.asked_of("a") == "Pt,Al 1; Pt,Al 2; Pt,Al 2; Pt,Al 2; Pt,Al 3"
    times = Peers.times_of("a")
    expect times[4] - times[3] >= 2s
    expect heading_of(run.stdout) == "Pt-Al: stable at PtAl (provisional)" and run.exit_code == 1
  })
}

test "a short wait holds for the next metal, but not for the exit" with Peers = Scripted {} {
  tries: List<FakeResponse> = [
    FakeResponse { status: 500 },
    FakeResponse { status: 500 },
    asking_to_wait(90),
  ]
  with_databases(() => {
    Peers.script("a", tries + tries)
    started = Clock.now()
    expect run_command("Al V").exit_code == 1
    expect Peers.asked_of("a") == "Pt,Al 1; Pt,Al 1; Pt,Al 1; Pt,V 1; Pt,V 1; Pt,V 1"
    expect 90s <= Clock.now() - started < 94s
  })
}

test "a wait isn't taken from the next try's 30 seconds" with Peers = Scripted {} {
  slow = FakeResponse { ..sound_pages(["Al"])[0], delay_ms: 29_000 }
  with_databases(() => {
    Peers.script("a", [asking_to_wait(96), asking_to_wait(96), slow])
    expect run_command("Al").exit_code == 0
  })
}

test "a database is used again for pairs begun after its long wait" with Peers = Scripted {} {
  (busy, other) = each(("a", "b"), ("b", "a"))
  slow = FakeResponse { ..empty_listing(), delay_ms: 29_000 }
  with_databases(() => {
    Peers.script(busy, [asking_to_wait(100)] + sound_pages(["Fe"]))
    Peers.script(other, List.filled(5, slow))
    run = run_command("Al V Ni Co Fe")
    expect Peers.asked_of(busy) == "Pt,Al 1; Pt,Fe 1"
    expect Peers.asked_of(other) == "Pt,Al 1; Pt,V 1; Pt,Ni 1; Pt,Co 1; Pt,Fe 1"
    expect run.stdout.count("asked for a wait of 100 s") == 4
    expect run.stdout.contains("Pt-Fe: stable at PtFe\n") and run.exit_code == 1
  })
}

type AnyWait = Int where 0 <= it <= 200
type AnswerSeconds = Int where 0 <= it <= 29
type ErrorStatus = Int where 400 <= it <= 599
type Answer = page | refusal(Fault, AnyWait?, AnswerSeconds) | any_error(ErrorStatus, AnyWait)

// The rule itself is in `Struggling.respond`. While B is slow, some of A's long waits run out.
test "no database is asked for anything while it wants to be left alone" (
  answers: List<Answer>,
  b_seconds: AnswerSeconds,
) with Peers = Struggling { page_count: 3 } {
  troubles: List<FakeResponse?> = answers.map(answer => {
    if answer is :any_error(status, wait) { return asking_to_wait(wait, status) }

    :refusal(fault, wait, seconds) = answer else return none
    response = fault.response(wait)
    FakeResponse { ..response, delay_ms: response.delay_ms + seconds * 1000 }
  })

  metals: [Str] = ["Al", "V", "Ni", "Co", "Fe", "Ti"]
  with_databases(() => {
    Peers.begin(troubles + [none])
    Peers.slow_down_b(b_seconds * 1000)
    run = run_command(metals.join(" "))
    expect run.exit_code == if run.stdout.contains("(provisional)") { 1 } else { 0 }
    expect metals.all(metal => run.stdout.contains("Pt-{metal}: stable at Pt{metal}"))
    expect not run.stdout.contains("database B")
  })
}

test "a wrong shortlist option is refused before any request" {
  options = each(
    "--shortlist",
    "--shortlist -1",
    "--shortlist 0.0000001",
    "--csv",
    "--min-pt 0",
    "--max-pt 100",
    "--shortlist 25 --min-pt 66.67",
    "--shortlist 25 --min-pt -0.1",
    "--shortlist 25 --max-pt 100.1",
    "--shortlist 25 --min-pt 60 --max-pt 50",
  )
  with_databases(() => {
    run = run_command("{options} Al")
    expect run.exit_code == 2 and run.stdout == "" and run.stderr != ""
    expect Peers.request_count == 0
  })
}

test "voting by name needs a shortlist" {
  with_databases(() => {
    run = run_command("--vote-by-name Cr")
    expect run.exit_code == 2 and run.stdout == "" and Peers.request_count == 0
    expect run.stderr.contains("--vote-by-name needs --shortlist")
  })
}

test "the help describes voting by name" {
  with_databases(() => {
    expect run_command("--help").stdout.lines().any(line => {
      line.contains("--vote-by-name") and line.contains("one vote")
    })
  })
}

// Database A is behind a cache, and B is empty. A lists `earlier` until it has answered
// `answers_before_change` requests, and then `later`.
data Origin {
  earlier: List<Record> = [],
  later: List<Record> = [],
  answers_before_change: Int = 0,
  page_size: Int = 3,
}

// The ways that HTTP lets a cache treat a request for a fresh page.
type Cache =
  | absent
  | refetching
  | revalidating  // It asks if the page was modified, which misses a change in the same second.
  | http_1_0      // It only knows `Pragma`.

data StoredPage { body: Text, is_from_this_second: Bool }

shared type Cached {
  origin: Origin = Origin {},
  cache: Cache = :refetching,
  answers: Int = 0,
  stored: Map<Int, StoredPage> = Map(),
}

fn Cached.begin(edit self, take origin: Origin, cache: Cache = :refetching) {
  self = Cached { origin, cache }
}

// Has the cache hold a page of a listing that's out of date.
fn Cached.hold(edit self, number: Int, outdated: [Record]) {
  body = page_holding(outdated, number, @origin.page_size)
  @stored[number] = StoredPage { body, is_from_this_second: false }
}

fn has_directive(request: PeerRequest, header: Str, directive: Str) -> Bool {
  (request.header(header) else "").split(',').any(given => given.trim() == directive)
}

fn Cache.reuses(self, page: StoredPage, request: PeerRequest) -> Bool {
  wants_fresh = has_directive(request, "cache-control", "no-cache")
  match self {
    :absent => false
    :refetching => not wants_fresh
    :revalidating => not wants_fresh or page.is_from_this_second
    :http_1_0 => not has_directive(request, "pragma", "no-cache")
  }
}

Cached is Peers {
  fn respond(edit self, request: PeerRequest) -> FakeResponse {
    if request.peer == "b" { return empty_listing() }

    number = asked_page(request).number
    if @stored.get(number) is some(page) and @cache.reuses(page, request) {
      return FakeResponse {
        body: page.body,
        headers: [("cache-control", "max-age=60"), ("age", "1")],
      }
    }

    listed = if @answers < @origin.answers_before_change { @origin.earlier } else { @origin.later }
    body = page_holding(listed, number, @origin.page_size)
    @answers += 1
    if @cache is :http_1_0 or not has_directive(request, "cache-control", "no-store") {
      @stored[number] = StoredPage { body, is_from_this_second: true }
    }

    FakeResponse { body, headers: [("cache-control", "max-age=60")] }
  }
}

// Only PtAl is stable, before and after e3 is withdrawn and e7 is added.
fn swapping_e3(answers_before_change: Int) -> Origin {
  earlier = records_of(
    pure_metals("Al") + [
      ("PBE", "PtAl3", -18.4),
      ("PBE", "PtAl", -12.0),
      ("PBE", "Pt3Al", -23.0),
      ("PBE", "Pt2Al", -17.0),
    ]
  )
  added = Record { id: "e7", formula: "PtAl2", energy: -14.3 }
  Origin {
    earlier,
    later: earlier.filter(entry => entry.id != "e3") + [added],
    answers_before_change,
  }
}

test "a change between pages is noticed behind a cache" with Peers = Cached {} {
  with_databases(() => {
    Peers.begin(swapping_e3(1))
    run = run_command("Al")
    expect run.exit_code == 1 and is_all_provisional(run.stdout)
    expect gaps_of(run.stdout) == ["database A, the listing changed between two readings"]
  })
}

test "a page that a cache kept from before the run isn't used" with Peers = Cached {} {
  origin = swapping_e3(0)
  with_databases(() => {
    Peers.begin(origin)
    Peers.hold(1, origin.earlier)
    run = run_command("Al")
    expect heading_of(run.stdout) == "Pt-Al: stable at PtAl" and run.exit_code == 0
    expect not run.stdout.contains("PtAl3")
  })
}

type UpToSix = Int where 1 <= it <= 6
type FewAlloys = List<(UpToSix, i8)> where it.size <= 4

// Each alloy is given by its atoms of platinum and its energy.
fn drawn_records(alloys: FewAlloys) -> List<Record> {
  rows: List<Row> = alloys.map(((atoms, energy)) => ("PBE", "Pt{atoms}Al", F64(energy)))
  records_of(pure_metals("Al") + rows)
}

test "behind any cache that obeys HTTP, a run ends as it would without one" (
  cache: Cache,
  outdated: FewAlloys,
  earlier: FewAlloys,
  later: FewAlloys,
  held_pages: List<UpToSix>,
  answers_before_change: UpToSix,
  page_size: UpToSix,
) with Peers = Cached {} {
  origin = Origin {
    earlier: drawn_records(earlier),
    later: drawn_records(later),
    answers_before_change,
    page_size,
  }

  with_databases(() => {
    Peers.begin(origin, :absent)
    direct = run_command("Al")

    Peers.begin(origin, cache)
    for number in held_pages { Peers.hold(number, drawn_records(outdated)) }
    expect run_command("Al") == direct
  })
}

test "an entry with a third element is unreadable, whatever its energy" with Peers = Scripted {} {
  expected = """
    Pt-Ni: stable at Pt3Ni (provisional)

    Alloy  % Pt  Formation  Above line  Verdict               Separates into  Lowest entry
    Pt3Ni  75.0      -50.0         0.0  stable (provisional)                  A/PBE e3
    Energies are in meV per atom, and percentages are of atoms.

    Couldn't be read:
    database A, page 1, entry 4: the formula has another element, N

    """
  rows: List<Row> = [
    ("PBE", "Pt", -6.0),
    ("PBE", "Ni", -5.0),
    ("PBE", "Pt3Ni", -23.2),
    ("PBE", "PtNI", -12.0),
  ]
  body = page_json(rows, 1, 4).replace("-12", each("-12", "1e12", "1e999", "null", `"NaN"`))
  with_databases(() => {
    Peers.script("a", [FakeResponse { body }])
    expect run_command("Ni") == CommandResult { exit_code: 1, stdout: expected }
  })
}

test "a long wait that comes with a 403 holds for the other metals" with Peers = Scripted {} {
  with_databases(() => {
    Peers.script("a", [asking_to_wait(120, 403)] + sound_pages(["V", "Ti"]))
    run = run_command("Al V Ti")
    expect Peers.asked_of("a") == "Pt,Al 1"
    expect provisional_pairs(run.stdout) == "Pt-Al Pt-V Pt-Ti" and run.exit_code == 1
  })
}

test "a short wait that comes with a 403 is waited out, with no retry" with Peers = Scripted {} {
  with_databases(() => {
    Peers.script("a", [asking_to_wait(2, 403)] + sound_pages(["V", "Ti"]))
    run = run_command("Al V Ti")
    expect Peers.asked_of("a") == "Pt,Al 1; Pt,V 1; Pt,Ti 1"
    expect Peers.times_of("a") is [first, second, _] and second - first >= 2s
    expect provisional_pairs(run.stdout) == "Pt-Al" and run.exit_code == 1
  })
}

// The database's clock is `ahead` of ours.
fn asking_by_date(seconds: Int, ahead: Duration, status: Int = 429) -> FakeResponse {
  now = Clock.now() + ahead
  FakeResponse {
    status,
    headers: [
      ("retry-after", time.format_http(now + seconds * 1s)),
      ("date", time.format_http(now)),
    ],
  }
}

test "a wait that's given as a date goes by the database's own clock" with Peers = Scripted {} {
  ahead = each(-2m, 10m)
  with_databases(() => {
    Peers.script("a", [asking_by_date(3, ahead)] + sound_pages(["Al"]))
    run = run_command("Al")
    expect Peers.times_of("a") is [first, second] and 3s <= second - first < 4s
    expect heading_of(run.stdout) == "Pt-Al: stable at PtAl" and run.exit_code == 0
  })
}

type SomeWait = Int where 1 <= it <= 200

// With `seconds_ahead`, the wait is given as a date, by a clock that's so far ahead of ours.
test "a wait lasts as long as the database meant, whatever its status and its clock" (
  status: ErrorStatus,
  seconds: SomeWait,
  seconds_ahead: i16?,
) with Peers = Scripted {} {
  with_databases(() => {
    refusal = match seconds_ahead {
      some(ahead) => asking_by_date(seconds, ahead * 1s, status)
      none => asking_to_wait(seconds, status)
    }

    Peers.script("a", [refusal])
    _ = run_command("Al V")
    times = Peers.times_of("a")
    if seconds > 96 {
      expect times.size == 1
    } else {
      expect times.size > 1 and seconds * 1s <= times[1] - times[0] < (seconds + 1) * 1s
    }
  })
}

const no_answer = FakeResponse { delay_ms: 3_600_000 }

fn gave_up_on(label: Str) -> Text {
  "database {label}, page 1 and any after it: "
    + "we gave up on the database, after no answer for 2 metals in a row"
}

// The report of one pair, from the output for several.
fn report_for(metal: Str, output: Str) -> Str {
  from_heading = output.cut_text("Pt-{metal}: ").1 else panic("it has no report")
  from_heading.cut_text("\nPt-").0
}

test "a database that never answers is given up on after two metals" with Peers = Scripted {} {
  metals: [Str] = ["Al", "V", "Ti", "Cr"]
  with_databases(() => {
    Peers.script("a", List.filled(12, no_answer))
    Peers.script("b", sound_pages(metals))
    started = Clock.now()
    run = run_command("Al V Ti Cr")
    expect Peers.asked_of("a") == "Pt,Al 1; Pt,Al 1; Pt,Al 1; Pt,V 1; Pt,V 1; Pt,V 1"
    expect Clock.now() - started < 184s and run.exit_code == 1
    for at, metal in metals {
      written = report_for(metal, run.stdout)
      expect heading_of(written) == "stable at Pt{metal} (provisional)"
      expect gaps_of(written) is [gap] and (gap == gave_up_on("A")) == (at >= 2)
    }
  })
}

test "a database isn't given up on for two metals that aren't in a row" with Peers = Scripted {} {
  silence = List.filled(3, no_answer)
  with_databases(() => {
    Peers.script("a", silence + sound_pages(["V"]) + silence + sound_pages(["Cr"]))
    Peers.script("b", sound_pages(["Al", "V", "Ti", "Cr"]))
    run = run_command("Al V Ti Cr")
    expect Peers.times_of("a").size == 8
    expect provisional_pairs(run.stdout) == "Pt-Al Pt-Ti" and run.exit_code == 1
  })
}

// The ways for a metal to get something besides timeouts. Each comes after that many of them.
type Timeouts = Int where 0 <= it <= 2

type SignOfLife =
  | page(Timeouts)
  | refusal(Timeouts)
  | busy(Timeouts)
  | dropped(Timeouts)
  | first_page_only

// A reply for each of one metal's tries.
fn replies_with(sign: SignOfLife?) -> List<FakeResponse> {
  silence = List.filled(3, no_answer)
  match sign {
    none => silence
    some(:page(n)) => silence[..n] + [empty_listing()]
    some(:refusal(n)) => silence[..n] + [FakeResponse { status: 404 }]
    some(:busy(n)) => silence[..n] + [FakeResponse { status: 503 }] + silence[n + 1..]
    some(:dropped(n)) => silence[..n] + [FakeResponse { status: 0 }] + silence[n + 1..]
    some(:first_page_only) => pages_of(six_entries[..2], 1)[..1] + silence
  }
}

test "a database gets every try until two metals in a row have only timeouts, and then none" (
  a: [SignOfLife?; 6],
  b: [SignOfLife?; 6],
) with Peers = Scripted {} {
  metals: [Str] = ["Al", "V", "Ti", "Cr", "Ni", "Co"]
  with_databases(() => {
    Peers.script("a", a.flat_map(sign => replies_with(sign)))
    Peers.script("b", b.flat_map(sign => replies_with(sign)))
    run = run_command(metals.join(" "))
    for (peer, label, signs) in [("a", "A", a), ("b", "B", b)] {
      var has_given_up = false
      for at, metal in metals {
        if signs[..at] is [.., none, none] { has_given_up = true }

        tries = Peers.asked_of(peer).count("Pt,{metal} ")
        expect tries == if has_given_up { 0 } else { replies_with(signs[at]).size }

        written = report_for(metal, run.stdout)
        expect gaps_of(written).has(gave_up_on(label)) == has_given_up
        if has_given_up { expect heading_of(written).ends_with("(provisional)") }
      }
    }
  })
}

// With no tolerance, how PtAl's methods differ in the report's two rows, the shortlist and the
// CSV's two rows.
fn differences() -> List<Text> {
  ["", "--shortlist 25", "--shortlist 25 --csv"].flat_map(options => {
    run = run_command("--tolerance 0 {options} Al")
    expect run.exit_code == 0
    run.stdout.lines().filter_map(line => {
      figure = (try line.cut_text("energy, by ").1).cut(' ').0.cut('"').0
      "{figure}"
    })
  })
}

test "a difference that's too small to show isn't given as 0.0" with Peers = Stocked {} {
  thirds: List<Row> = [("PBE", "Pt3", -19.0), ("PBE", "Al3", -13.0), ("PBE", "Pt3Al3", -32.6)]
  (a, b, figure) = each(
    (one_alloy("Al"), one_alloy("Al", -12.00008), "<0.1"),
    (thirds, one_alloy("Al", -10.2), "<0.1"),
    (one_alloy("Al"), one_alloy("Al", -12.0002), "0.1"),
  )
  with_databases(() => {
    Peers.stock("a Pt,Al", records_of(a))
    Peers.stock("b Pt,Al", records_of(b))
    expect differences() == List<Text>.filled(5, figure)
  })
}

type ThreeDigits = Int where 1 <= it <= 999

test "a difference of any size is given truly, and never as zero" (
  digits: ThreeDigits,
  magnitude: UpToSix,
) with Peers = Stocked {} {
  nanoelectronvolts = digits * 10.pow(magnitude - 1)
  with_databases(() => {
    Peers.stock("a Pt,Al", records_of(one_alloy("Al")))
    Peers.stock("b Pt,Al", records_of(one_alloy("Al", -12.0 - F64(2 * nanoelectronvolts) / 1e9)))
    figures = differences()
    expect figures == List.filled(5, figures[0])
    if nanoelectronvolts <= 50_000 {
      expect figures[0] == "<0.1"
    } else {
      expect figures[0].replace(".", "").to_int() is some(tenths)
        and (tenths * 100_000 - nanoelectronvolts).abs() <= 50_000
    }
  })
}

test "a 429 or 503 gets one try if it says so, or has bad gzip" with Peers = Scripted {} {
  header: (Text, Text) = each(("x-should-retry", "false"), ("content-encoding", "gzip"))
  busy = FakeResponse { status: each(429, 503), headers: [header], body: "busy" }
  with_databases(() => {
    Peers.script("a", [busy] + sound_pages(["Al"]))
    run = run_command("Al")
    expect Peers.asked_of("a") == "Pt,Al 1"
    expect provisional_pairs(run.stdout) == "Pt-Al" and run.exit_code == 1
  })
}
