// Pages through a database over HTTP. README.md describes the API.
import web
import ./formation { Database }
import ./gate { Histories }
import ./listing { Listing, Page }

// A database that has gone down or is stuck on one page may still have thousands to ask for.
const max_bad_pages_in_a_row = 3

// The client also retries a 507, if that asks for a wait.
const retried_statuses: List<u16> = [429, 500, 502, 503, 504]

// These have a cache pass each request on. Without `no-store`, it could keep the first reading and
// only ask whether that was modified, which misses a change in the same second. `Pragma` is for a
// cache that only knows HTTP/1.0.
const fresh_page_headers: List<(Text, Text)> = [
  ("cache-control", "no-cache, no-store"),
  ("pragma", "no-cache"),
]

pub type Client { pub readonly database: Database, api: web.Client }

pub fn Client.new(database: Database, url: Url) -> Client {
  retry = web.Retry {
    max_attempts: 3,
    statuses: retried_statuses,
    first_delay: 500ms,
    respect_retry_after: false,  // The gate does that, and remembers it after the call.
    time_limit: forever,  // The default would run out during the waits. Each try has its timeout.
    budget: false,  // A budget would take tries from a page because earlier ones had needed theirs.
  }

  api = web.Client { site: web.site(url), headers: fresh_page_headers, timeout: 30s, retry }
  Client { database, api }
}

// Reads as much as it can of what the database has for platinum and `partner`.
pub fn Client.read_pair(self, partner: Str) -> Listing {
  claim result.database == @database and result.partner == partner

  // A page that fails in either reading leaves a gap.
  claim if Client.fetch failed _ { not result.gaps.is_empty() }

  // The entries are all from one reading of this pair.
  claim before Client.read_once(_, metal) { metal == partner }
  claim any Client.read_once(_, _) returned reading { reading.entries == result.entries }

  // If there's no gap, then no reading had one, they all held the same entries, and a listing of
  // several pages was read twice.
  claim if result.gaps.is_empty() {
    every Client.read_once(_, _) returned reading {
      reading.gaps.is_empty()
        and reading.has_same_entries(result)
        and (reading.page_count <= 1 or Client.read_once.calls.size == 2)
    }
  }

  Histories.begin_metal(@database)
  var listed = @read_once(partner)

  // If one entry is withdrawn and another added between two pages, a third is missed, and no page
  // shows it.
  if listed.gaps.is_empty() and listed.page_count > 1 {
    second = @read_once(partner)
    for gap in second.gaps { listed.add_gap("second reading, {gap}") }
    if second.gaps.is_empty() and not second.has_same_entries(listed) {
      listed.add_gap("the listing changed between two readings")
    }
  }

  listed
}

// Goes through the listing's pages, from the first.
fn Client.read_once(self, partner: Str) -> Listing {
  // A page that fails leaves a gap, and so does stopping short of the last page.
  claim if Client.fetch failed _ { not result.gaps.is_empty() }
  claim if result.gaps.is_empty() {
    every Client.fetch(_, _, _) returned page { Client.fetch.calls.size >= page.pages }
  }

  // So does an entry that can't be read, on any page, or a count that differs from a page's total.
  claim result.database == @database and result.partner == partner
  claim if result.gaps.is_empty() {
    every Client.fetch(_, _, _) returned page {
      is_all_in(page, result) and page.total == result.received()
    }
  }

  claim if result.gaps.is_empty() { result.page_count == Client.fetch.calls.size }
  claim before Client.fetch(_, metal, number) {
    metal == partner and number == Client.fetch.calls.size + 1
  }

  var listed = Listing.new(@database, partner)
  first = @fetch(partner, 1) catch e {
    listed.add_gap("page 1 and any after it: {e.reason()}")
    return listed
  }

  listed.add_page(1, first)

  var last_good_page = 1
  for number in 2..=first.pages {
    invariant Client.fetch.calls.size == number - 1
    invariant if listed.gaps.is_empty() { listed.page_count == number - 1 }
    invariant if listed.gaps.is_empty() {
      every Client.fetch(_, _, _) returned earlier {
        earlier.pages == first.pages and earlier.total == first.total and is_all_in(earlier, listed)
      }
    }

    if number - last_good_page > max_bad_pages_in_a_row {
      listed.add_gap(
        "page {number} onward, of {first.pages}: not asked for after {max_bad_pages_in_a_row} bad pages in a row"
      )
      break
    }

    page = @fetch(partner, number) catch e {
      if e is :refused(_) {
        listed.add_gap("page {number} onward, of {first.pages}: {e.reason()}")
        break
      }

      listed.add_gap("page {number}: {e.reason()}")
      continue
    }

    received_before = listed.received()
    listed.add_page(number, page)
    if listed.received() == received_before {
      listed.add_gap("page {number}: it has no new entries")
      continue
    }

    last_good_page = number
    if page.pages != first.pages or page.total != first.total {
      listed.add_gap("page {number}: the listing has changed since page 1")
    }
  }

  // Entries can move between pages while those are read, and so be missed with no error.
  if listed.gaps.is_empty() and listed.received() != first.total {
    listed.add_gap("the listing's total is {first.total}, but its pages held {listed.received()}")
  }

  listed
}

spec fn is_all_in(page: Page, listed: Listing) -> Bool {
  every raw in page.entries { listed.accounts_for(raw) }
}

fn Client.fetch(self, partner: Str, number: Int) -> Page {
  gate.get_json<Page>(@database, @api, "/entries?elements=Pt,{partner}&page={number}")
}
