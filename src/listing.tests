import ./formation { Method }
import ./formula

const good = `{"id": "b-1", "formula": "Al2Pt6", "method": "PBE", "energy": -49.25}`

// A listing that has had only its page 4, whose entries are these JSON values.
fn listing_from_json(entries: [Str]) -> Listing {
  var listing = Listing.new(:b, "Al")
  listing.add_page(
    4,
    json.decode<Page>(`{"pages": 9, "total": 99, "entries": [` + entries.join(",") + `]}`),
  )
  listing
}

test "an entry keeps its cell, and its method names its database" {
  listing = listing_from_json([good])
  cell = formula.Formula { platinum: 6, partner: 2 }
  expected = Entry.new("b-1", Method { database: :b, name: "PBE" }, cell, -49_250_000_000)
  expect listing.entries == [expected] and listing.gaps.is_empty()
}

test "a bad entry is a gap, and the rest of its page is kept" {
  bad = each(
    "null",
    good.replace("-49.25", "null"),
    good.replace("-49.25", `"NaN"`),
    good.replace("-49.25", "1e999"),
    good.replace("-49.25", "-1000000001"),
    good.replace("Al2Pt6", "Al0.25Pt0.75"),
    good.replace("PBE", " "),
    good.replace(`"method"`, `"functional"`),
  )
  listing = listing_from_json([bad, good])
  expect listing.entries.size == 1 and listing.received() == 2
  expect listing.gaps is [gap] and gap.starts_with("page 4, entry 1: ")
}

test "an entry with a third element is a gap that names it, whatever its other fields" {
  (from, to) = each(("b-1", "b-2"), ("-49.25", "null"), (`"energy"`, `"other"`), ("PBE", " "))
  listing = listing_from_json([good.replace("Al2Pt6", "AlNiPt2").replace(from, to), good])
  expect listing.entries.size == 1 and listing.received() == 2
  expect listing.gaps == ["page 4, entry 1: the formula has another element, Ni"]
}

test "a repeat counts once, but one id may have several methods" {
  stamped = good.replace(`"id"`, `"served_at": 5, "id"`)
  listing = listing_from_json([good, stamped, good.replace("PBE", "SCAN")])
  expect listing.entries.map(entry => entry.method.name) == ["PBE", "SCAN"]
  expect listing.received() == 2
}

test "an entry that differs in any field that matters isn't a repeat" {
  (from, to) = each(("b-1", "b-2"), ("Al2Pt6", "AlPt3"), ("PBE", "pbe"), ("-49.25", "-49.5"))
  listing = listing_from_json([good, good.replace(from, to)])
  expect listing.entries.size == 2 and listing.received() == 2 and listing.gaps.is_empty()
}

test "an unreadable entry that's repeated counts once, and is a gap again if a field is bad" {
  (bad, gap_count) = each(("null", 2), (good.replace("Al2Pt6", "Pt?"), 1))
  listing = listing_from_json([bad, bad])
  expect listing.received() == 1 and listing.gaps[0].starts_with("page 4, entry 1: ")
  expect listing.gaps.size == gap_count
}
