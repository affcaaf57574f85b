// Reading a database that is behind an HTTP cache.
import server/scenarios { FakeResponse, PeerRequest, Peers, run_command }
import ../main { with_databases }
import ../samples { Record, Row, page_holding, pure_metals, records_of }
import ./fakes { Scripted, asked_page, empty_listing, sound_pages }
import ./output { gaps_of, heading_of, is_all_provisional }

with scenarios

// Database A is behind a cache, and B is empty. A lists `earlier` until it has answered
// `answers_before_change` requests, and then `later`.
data Origin {
  earlier: List<Record> = [],
  later: List<Record> = [],
  answers_before_change: Int = 0,
  page_size: Int = 3,
}

// The ways that a cache can honour a request for a fresh page.
type Cache =
  | absent
  | refetching
  | revalidating  // It asks if the page was modified, which misses a change in the same second.
  | http_1_0      // It only knows `Pragma`.

data StoredPage { body: Text, is_from_this_second: Bool }

shared type Cached {
  origin: Origin = Origin {},
  cache: Cache = :refetching,
  answers: Int = 0,
  stored: Map<Int, StoredPage> = Map(),
}

fn Cached.begin(edit self, take origin: Origin, cache: Cache = :refetching) {
  self = Cached { origin, cache }
}

// Has the cache hold a page of a listing that's out of date.
fn Cached.hold(edit self, number: Int, outdated: [Record]) {
  body = page_holding(outdated, number, @origin.page_size)
  @stored[number] = StoredPage { body, is_from_this_second: false }
}

fn has_directive(request: PeerRequest, header: Str, directive: Str) -> Bool {
  (request.header(header) else "").split(',').any(given => given.trim() == directive)
}

fn Cache.reuses(self, page: StoredPage, request: PeerRequest) -> Bool {
  wants_fresh = has_directive(request, "cache-control", "no-cache")
  match self {
    :absent => false
    :refetching => not wants_fresh
    :revalidating => not wants_fresh or page.is_from_this_second
    :http_1_0 => not has_directive(request, "pragma", "no-cache")
  }
}

Cached is Peers {
  fn respond(edit self, request: PeerRequest) -> FakeResponse {
    if request.peer == "b" { return empty_listing() }

    number = asked_page(request).number
    if @stored.get(number) is some(page) and @cache.reuses(page, request) {
      return FakeResponse {
        body: page.body,
        headers: [("cache-control", "max-age=60"), ("age", "1")],
      }
    }

    listed = if @answers < @origin.answers_before_change { @origin.earlier } else { @origin.later }
    body = page_holding(listed, number, @origin.page_size)
    @answers += 1
    if @cache is :http_1_0 or not has_directive(request, "cache-control", "no-store") {
      @stored[number] = StoredPage { body, is_from_this_second: true }
    }

    FakeResponse { body, headers: [("cache-control", "max-age=60")] }
  }
}

with Peers = Cached {}

// Only PtAl is stable, before and after e3 is withdrawn and e7 is added.
fn swapping_e3(answers_before_change: Int) -> Origin {
  earlier = records_of(
    pure_metals("Al") + [
      ("PBE", "PtAl3", -18.4),
      ("PBE", "PtAl", -12.0),
      ("PBE", "Pt3Al", -23.0),
      ("PBE", "Pt2Al", -17.0),
    ]
  )
  added = Record { id: "e7", formula: "PtAl2", energy: -14.3 }
  Origin {
    earlier,
    later: earlier.filter(entry => entry.id != "e3") + [added],
    answers_before_change,
  }
}

test "a change between pages is noticed behind a cache" {
  with_databases(() => {
    Peers.begin(swapping_e3(1))
    run = run_command("Al")
    expect run.exit_code == 1 and is_all_provisional(run.stdout)
    expect gaps_of(run.stdout) == ["database A, the listing changed between two readings"]
  })
}

test "a page that a cache kept from before the run isn't used" {
  origin = swapping_e3(0)
  with_databases(() => {
    Peers.begin(origin)
    Peers.hold(1, origin.earlier)
    run = run_command("Al")
    expect heading_of(run.stdout) == "Pt-Al: stable at PtAl" and run.exit_code == 0
    expect not run.stdout.contains("PtAl3")
  })
}

type UpToSix = Int where 1 <= it <= 6
type FewAlloys = List<(UpToSix, i8)> where it.size <= 4

// Each alloy is given by its atoms of platinum and its energy.
fn drawn_records(alloys: FewAlloys) -> List<Record> {
  rows: List<Row> = alloys.map(((atoms, energy)) => ("PBE", "Pt{atoms}Al", F64(energy)))
  records_of(pure_metals("Al") + rows)
}

test "behind any cache that honours a request for a fresh page, a run ends as without one" (
  cache: Cache,
  outdated: FewAlloys,
  earlier: FewAlloys,
  later: FewAlloys,
  held_pages: List<UpToSix>,
  answers_before_change: UpToSix,
  page_size: UpToSix,
) {
  origin = Origin {
    earlier: drawn_records(earlier),
    later: drawn_records(later),
    answers_before_change,
    page_size,
  }

  with_databases(() => {
    Peers.begin(origin, :absent)
    direct = run_command("Al")

    Peers.begin(origin, cache)
    for number in held_pages { Peers.hold(number, drawn_records(outdated)) }
    expect run_command("Al") == direct
  })
}

test "an Age doesn't make a pair provisional" with Peers = Scripted {} {
  with_databases(() => {
    Peers.script("a", [FakeResponse { ..sound_pages(["Al"])[0], headers: [("age", "30")] }])
    run = run_command("Al")
    expect heading_of(run.stdout) == "Pt-Al: stable at PtAl" and run.exit_code == 0
  })
}
