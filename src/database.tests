import json
import ./gate { Histories }
import ./samples { Record, page_holding }

with Histories = gate.HistoryTable.new()

// A page that has one entry for each of `ids`.
pub fn page_of(pages: Int, total: Int, ids: [Int]) -> web.SendResult {
  entries = ids.map(id => `{"formula": "Pt", "method": "PBE", "energy": -6, "id": ` + "\"{id}\"}")
  web.reply(200, "\{\"pages\": {pages}, \"total\": {total}, \"entries\": [{entries.join(",")}]}")
}

// Reads a listing that takes exactly these replies, and returns its ids and gaps.
pub fn read_from(replies: [web.SendResult]) -> (Text, List<Text>) {
  var http = web.FakeHttp { replies }
  listed = with Http = edit http { Client.new(:a, "https://alloys.example").read_pair("Al") }
  expect http.sent.size == replies.size
  (listed.entries.map(entry => entry.id).join(" "), listed.gaps)
}

test "every page is read, twice" {
  pages: List<web.SendResult> = [page_of(3, 4, [1, 2]), page_of(3, 4, [3]), page_of(3, 4, [4])]
  expect read_from(pages + pages) == ("1 2 3 4", [])
}

test "the second reading may have other page breaks" {
  expect read_from([page_of(2, 3, [1, 2]), page_of(2, 3, [3]), page_of(1, 3, [3, 1, 2])])
    == ("1 2 3", [])
}

test "a second reading has the usual gaps, and adds no entries" {
  expect read_from([page_of(2, 2, [1]), page_of(2, 2, [2]), page_of(1, 3, [1, 3])])
    == ("1 2", ["second reading, the listing's total is 3, but its pages held 2"])
}

test "two readings are compared by id, method, formula and energy" {
  entry = `{"id": "x", "method": "PBE", "energy": -11, "at": 5, "formula": "PtAl"}`
  (from, to, has_changed) = each(
    (`"x"`, `"y"`, true),
    ("PBE", "LDA", true),
    ("Pt", "Pt2", true),
    ("-11", "-12", true),
    ("-11", "-11.0", false),
    ("5", "6", false),
  )
  page = `{"pages": 2, "total": 2, "entries": [` + entry + "]}"
  first = page_of(2, 2, [1])
  (_, gaps) =
    read_from([first, web.reply(200, page), first, web.reply(200, page.replace(from, to))])
  expect gaps == if has_changed { ["the listing changed between two readings"] } else { [] }
}

test "a third element leaves a gap in a second reading too" {
  oxide = page_from([Record { id: "1", formula: "PtO", energy: -9 }], 1, 1)
  expect read_from([page_of(2, 2, [1]), page_of(2, 2, [2]), oxide])
    == ("1 2", ["second reading, page 1, entry 1: the formula has another element, O"])
}

test "an empty listing has no gap" { expect read_from([page_of(each(0, 1), 0, [])]) == ("", []) }

test "a refusal or a redirect is a gap at once, even if it comes with a page" {
  empty_page = `{"pages": 1, "total": 0, "entries": []}`
  reply = web.reply(each(301, 302, 307, 400, 403, 404, 501), empty_page, [("location", "/moved")])
  expect read_from([reply]).1.size == 1
}

test "a page may have 16 MiB, and no more" {
  empty_page = `{"pages": 1, "total": 0, "entries": []}`
  extra = each(0, 1)
  padding = " ".repeat(16 * 1024 * 1024 - empty_page.size + extra)
  expect read_from([web.reply(200, empty_page + padding)]).1.size == extra
}

test "the pages after an unreadable one are still read" {
  bad = each(web.reply(404), web.reply(200, "<html>"), web.reply(200, `{"pages": 3, "total": 3}`))
  (ids, gaps) = read_from([page_of(3, 3, [1]), bad, page_of(3, 3, [3])])
  expect ids == "1 3"
  expect gaps is [gap] and gap.starts_with("page 2: ")
}

test "a missing first page isn't taken for an empty listing" {
  expect read_from([web.reply(404)]).1 is [gap] and gap.starts_with("page 1 and any after it: ")
}

test "a database that's stuck on one page is given up on" {
  (ids, gaps) = read_from(List.filled(4, page_of(1_000_000, 1_000_000, [1])))
  expect ids == "1" and gaps.size == 4
  expect gaps[3] == "page 5 onward, of 1000000: not asked for after 3 bad pages in a row"
}

test "a good page restarts the count of bad ones" {
  bad = web.reply(404)
  (ids, gaps) =
    read_from([page_of(7, 7, [1]), bad, bad, page_of(7, 7, [4]), bad, bad, page_of(7, 7, [7])])
  expect ids == "1 4 7" and gaps.size == 4
}

test "a listing that changes while it's read has a gap" {
  expect read_from([page_of(2, 4, [1, 2]), page_of(2, 3, [4])])
    == ("1 2 4", ["page 2: the listing has changed since page 1"])
}

test "a listing that gains a page while it's read has a gap, even with the same total" {
  expect read_from([page_of(2, 2, [1]), page_of(3, 2, [2])])
    == ("1 2", ["page 2: the listing has changed since page 1"])
}

test "a page that brings nothing new is a gap, even if the total is met" {
  expect read_from([page_of(2, 1, [1]), each(page_of(2, 1, []), page_of(2, 1, [1]))])
    == ("1", ["page 2: it has no new entries"])
}

test "more entries than the total are a gap" {
  expect read_from([page_of(1, 1, [1, 2])])
    == ("1 2", ["the listing's total is 1, but its pages held 2"])
}

test "an entry that slips between pages is noticed" {
  expect read_from([page_of(2, 4, [1, 2]), page_of(2, 4, [2, 4])])
    == ("1 2 4", ["the listing's total is 4, but its pages held 3"])
}

fn page_from(stored: [Record], number: Int, page_size: Int) -> web.SendResult {
  web.reply(200, page_holding(stored, number, page_size))
}

test "an entry that's recalculated between pages doesn't stand in for one that was missed" {
  platinum = Record { id: "1", formula: "Pt", energy: -6 }
  aluminium = Record { id: "2", formula: "Al", energy: -4 }
  recalculated = Record { id: "3", formula: "Pt3Al", energy: -23 }
  missed = Record { id: "4", formula: "PtAl", energy: -12 }

  // The database lists its latest change last, so the entry after that one moves up to page 1.
  first = page_from([platinum, aluminium, recalculated, missed], 1, 3)
  second = page_from([platinum, aluminium, missed, Record { ..recalculated, energy: -23.1 }], 2, 3)
  expect read_from([first, second])
    == ("1 2 3 3", ["page 2, entry 1: it differs from the one with its id and method on page 1"])
}

// What a database may do between two pages. Any entries may be revised and moved at once.
type Change = revise(List<Revision>) | add(u8) | remove(u8)
data Revision { from: u8, to: u8, has_new_energy: Bool, has_new_cell: Bool }

fn Change.apply(self, edit stored: List<Record>, new_id: Str) {
  if stored.is_empty() and self is not :add(_) { return }

  match self {
    :add(at) => {
      stored.insert(at % (stored.size + 1), Record { id: new_id, formula: "Al", energy: -4 })
    }
    :remove(at) => _ = stored.remove(at % stored.size)
    :revise(revisions) => for revision in revisions {
      var entry = stored.remove(revision.from % stored.size)
      if revision.has_new_energy { entry.energy -= 1 }
      if revision.has_new_cell { entry.formula += "Pt" }
      stored.insert(revision.to % (stored.size + 1), entry)
    }
  }
}

type FewEntries = Int where 1 <= it <= 8
type PageSize = Int where 1 <= it <= 3

// Each id has two methods.
fn varied_entries(size: FewEntries) -> List<Record> {
  List.filled_by(size, i => Record {
    id: "{i / 2}",
    formula: if i % 3 == 2 { "PtAl2" } else { "PtAl" },
    method: if i % 2 == 0 { "PBE" } else { "SCAN" },
    energy: -11,
  })
}

test "however entries move between pages, a listing with no gap has each of them once" (
  size: FewEntries,
  page_size: PageSize,
  changes: List<Change>,
) {
  original = varied_entries(size)
  var stored = copy original, http = web.FakeHttp {}
  for number in 1..=size.ceil_div(page_size) {
    http.replies.push(page_from(stored, number, page_size))
    if changes.get(number - 1) is some(change) { change.apply(edit stored, "new {number}") }
  }

  http.replies += copy http.replies  // The second reading is no help if it goes the same way.
  listed = with Http = edit http { Client.new(:a, "https://alloys.example").read_pair("Al") }
  if changes.is_empty() { expect listed.gaps.is_empty() }
  if listed.gaps.is_empty() {
    expect listed.entries.map(entry => "{entry.id} {entry.method.name}").sorted()
      == original.map(entry => "{entry.id} {entry.method}").sorted()
  }
}

// Whether `listed` has just what it would if all of `stored` had come at once, in any order.
fn is_whole(listed: Listing, stored: [Record]) -> Bool {
  var whole = Listing.new(:a, "Al")
  whole.add_page(1, json.decode<Page>(page_holding(stored, 1, stored.size + 1)))
  listed.entries.size == whole.entries.size
    and whole.entries.all(entry => listed.entries.has(entry))
}

type FewRequests = Int where 1 <= it <= 16

test "a listing that changes once, in any way, has a gap or is whole as it was before or after" (
  size: FewEntries,
  page_size: PageSize,
  changes: List<Change>,
  requests_before_change: FewRequests,
) {
  earlier = varied_entries(size)
  var later = copy earlier
  for i, change in changes { change.apply(edit later, "new {i}") }

  // These are the replies to a client that goes through the pages again and again.
  var http = web.FakeHttp {}
  for request in 0..40 {
    stored = if request < requests_before_change { earlier } else { later }
    http.replies.push(page_from(stored, request % size.ceil_div(page_size) + 1, page_size))
  }

  listed = with Http = edit http { Client.new(:a, "https://alloys.example").read_pair("Al") }
  if listed.gaps.is_empty() {
    expect is_whole(listed, earlier) or is_whole(listed, later)
  } else {
    expect later != earlier and http.sent.size > requests_before_change
  }
}
