// The fake databases that several subjects share. Their peers are named "a" and "b".
import server/scenarios { FakeResponse, PeerRequest, Peers }
import ../samples {
  Record, aluminium_a, aluminium_b, one_alloy, page_holding, page_json, pure_metals, records_of,
  vanadium_a, vanadium_b,
}

pub data AskedPage { metal: Text, number: Int }

pub fn asked_page(request: PeerRequest) -> AskedPage {
  expect request.route == ["GET", "entries"]
  metal = request.query.get("elements")?.strip_prefix("Pt,") else panic("no pair was named")
  number = request.query.get("page")?.to_int() else panic("no page was named")
  AskedPage { metal, number }
}

pub fn empty_listing() -> FakeResponse { FakeResponse { body: page_holding([], 1, 1) } }

// Each database serves the page that's asked for. Listings are named as in "a Pt,V", and one that
// isn't stocked is empty.
pub shared type Stocked {
  pub page_size: Int = 4,
  pub listings: Map<Text, List<Record>> = Map.of_pairs([
    ("a Pt,Al", records_of(aluminium_a)),
    ("b Pt,Al", records_of(aluminium_b)),
    ("a Pt,V", records_of(vanadium_a)),
    ("b Pt,V", records_of(vanadium_b)),
  ]),
  pub replaced_pages: Map<Text, FakeResponse> = Map(),
  pub delay_ms: Int = 0,
  pub request_count: Int = 0,
}

pub fn Stocked.stock(edit self, name: Str, take stored: List<Record>) { @listings[name] = stored }

// Has every request for one page, named as in "a Pt,V 2", get this response instead.
pub fn Stocked.replace_page(edit self, name: Str, take response: FakeResponse) {
  @replaced_pages[name] = response
}

pub fn Stocked.slow_down(edit self, delay_ms: Int) { @delay_ms = delay_ms }

pub Stocked is Peers {
  fn respond(edit self, request: PeerRequest) -> FakeResponse {
    @request_count += 1
    asked = asked_page(request)
    name = "{request.peer} Pt,{asked.metal}"
    if @replaced_pages.get("{name} {asked.number}") is some(response) { return response }

    body = page_holding(@listings.get(name) else [], asked.number, @page_size)
    FakeResponse { body, delay_ms: @delay_ms }
  }
}

// Each database gives its replies in order, whatever it's asked, and then has empty listings.
pub shared type Scripted {
  pub replies: Map<Text, List<FakeResponse>> = Map(),
  pub requests: List<PeerRequest> = [],
}

// Gives a database new replies, and forgets what it has been asked.
pub fn Scripted.script(edit self, peer: Str, replies: [FakeResponse]) {
  @replies[peer] = replies
  @requests.retain(request => request.peer != peer)
}

fn Scripted.requests_to(self, peer: Str) -> List<PeerRequest> {
  @requests.filter(request => request.peer == peer)
}

// Returns what a database was asked for, as in "Pt,Al 1; Pt,Al 2".
pub fn Scripted.asked_of(self, peer: Str) -> Text { @requests_to(peer).map(page_name).join("; ") }

fn page_name(request: PeerRequest) -> Text { request.query.values().join(" ") }

pub fn Scripted.times_of(self, peer: Str) -> List<Moment> {
  @requests_to(peer).map(request => request.at)
}

pub Scripted is Peers {
  fn respond(edit self, request: PeerRequest) -> FakeResponse {
    earlier = @requests.count(other => other.peer == request.peer)
    @requests.push(request)
    @replies.get(request.peer)?.get(earlier) else empty_listing()
  }
}

pub fn pages_of(stored: [Record], page_size: Int) -> List<FakeResponse> {
  List.filled_by(stored.size.ceil_div(page_size), i => {
    FakeResponse { body: page_holding(stored, i + 1, page_size) }
  })
}

// One page for each metal, with one stable alloy.
pub fn sound_pages(metals: [Str]) -> List<FakeResponse> {
  metals.flat_map(metal => pages_of(records_of(one_alloy(metal)), 4))
}

pub fn asking_to_wait(seconds: Int, status: Int = 429) -> FakeResponse {
  FakeResponse { status, headers: [("retry-after", "{seconds}")] }
}

// Both databases list one entry to a page, for any metal. A goes round and round its `troubles`,
// and only serves the page that's asked for where one of those is none.
pub shared type Struggling {
  pub page_count: Int = 2,
  pub troubles: List<FakeResponse?> = [none],
  pub turn: Int = 0,
  pub quiet_until: Moment = Moment.epoch(),
  pub b_delay_ms: Int = 0,
}

pub fn Struggling.slow_down_b(edit self, delay_ms: Int) { @b_delay_ms = delay_ms }

pub fn Struggling.resize(edit self, page_count: Int) { @page_count = page_count }

pub fn Struggling.begin(edit self, troubles: [FakeResponse?]) {
  @troubles = troubles
  @turn = 0
}

pub Struggling is Peers {
  fn respond(edit self, request: PeerRequest) -> FakeResponse {
    if request.peer == "a" {
      expect request.at >= @quiet_until  // It's never asked for anything during a wait.

      trouble = @troubles[@turn % @troubles.size]
      @turn += 1
      if trouble is some(response) {
        if response.headers is [("retry-after", figure)] and figure.to_int() is some(seconds) {
          @quiet_until = request.at + response.delay_ms * 1ms + seconds * 1s
        }

        return response
      }
    }

    AskedPage { metal, number } = asked_page(request)
    var rows = pure_metals(metal)
    for count in 1..=@page_count - 2 {
      rows.push(("PBE", "Pt{count}{metal}", -6.0 * F64(count) - 5))
    }

    if request.peer == "a" { return FakeResponse { body: page_json(rows, number, 1) } }
    FakeResponse { body: page_json(rows, number, rows.size), delay_ms: @b_delay_ms }
  }
}

// What's worth retrying. A status of 0 drops the connection.
pub table Fault | status: Int | delay_ms: Int {
  too_many      | 429         | 0
  internal      | 500         | 0
  bad_gateway   | 502         | 0
  unavailable   | 503         | 0
  no_gateway    | 504         | 0
  dropped       | 0           | 0
  stalled       | 200         | 31_000
}

// Only an answer can ask for a wait.
pub fn Fault.response(self, wait: Int?) -> FakeResponse {
  if wait is some(seconds) and @status >= 429 { return asking_to_wait(seconds, @status) }
  FakeResponse { status: @status, delay_ms: @delay_ms }
}
