// Sample data for the tests of several modules.
import json { Json }
import ./formation { Database }
import ./listing { Listing }
import ./survey { Survey }

// A method, a formula and a raw energy in eV.
pub type Row = (Text, Text, F64)

pub data Record { id: Text, method: Text = "PBE", formula: Text, energy: F64 }
data Page is Json { pages: Int, total: Int, entries: List<Record> }

// A row's id is its position, counting from 1.
pub fn records_of(rows: [Row]) -> List<Record> {
  List.filled_by(rows.size, i => {
    (method, formula, energy) = rows[i]
    Record { id: "e{i + 1}", method, formula, energy }
  })
}

// One page from a database that holds `stored` when it's asked.
pub fn page_holding(stored: [Record], number: Int, page_size: Int) -> Text {
  entries = stored.first_items(number * page_size)[min((number - 1) * page_size, stored.size)..]
  json.encode(Page { pages: stored.size.ceil_div(page_size), total: stored.size, entries })
}

pub fn page_json(rows: [Row], number: Int, page_size: Int) -> Text {
  page_holding(records_of(rows), number, page_size)
}

pub fn listing_of(database: Database, rows: [Row], partner: Str = "Al") -> Listing {
  var listed = Listing.new(database, partner)
  listed.add_page(1, json.decode<listing.Page>(page_json(rows, 1, rows.size + 1)))
  listed
}

// It has the program's default tolerance.
pub fn survey_of(partner: Str, a: [Row], b: [Row] = []) -> Survey {
  survey.combine(partner, listing_of(:a, a, partner), listing_of(:b, b, partner), 25_000_000)
}

// `energies` are those of an atom of platinum and an atom of its partner.
pub fn pure_metals(
  partner: Str,
  method: Str = "PBE",
  energies: (F64, F64) = (-6.0, -4.0),
) -> List<Row> {
  [(method, "Pt", energies.0), (method, partner, energies.1)]
}

// The pure metals and their half-and-half alloy, which is stable at up to -10 eV.
pub fn one_alloy(partner: Str, energy: F64 = -12.0) -> List<Row> {
  pure_metals(partner) + [("PBE", "Pt{partner}", energy)]
}

// These energies are made up. The formation energies, in meV per atom, were worked out by hand.
pub const aluminium_a: List<Row> = [
  ("PBE", "Pt", -6.0),
  ("PBE", "Al4", -16.0),
  ("PBE", "Pt3Al", -24.8),   // -700
  ("PBE", "PtAl", -12.0),    // -1000
  ("PBE", "Pt2Al", -18.37),  // -790
  ("PBE", "PtAl3", -19.6),   // -400
]

pub const aluminium_b: List<Row> = [
  ("SCAN", "Pt", -50.0),
  ("SCAN", "Al", -7.0),
  ("SCAN", "Al2 Pt6", -319.52),  // -690
  ("SCAN", "Al Pt", -58.92),     // -960
  ("SCAN", "Al4 Pt8", -437.42),  // -785
  ("HSE", "Al2 Pt", -20.0),
]

pub const vanadium_a: List<Row> = [
  ("PBE", "Pt", -6.0),
  ("PBE", "V", -9.0),
  ("PBE", "Pt3V", -28.2),  // -300
  ("PBE", "PtV", -15.8),   // -400
  ("PBE", "PtV3", -33.7),  // -175
]

pub const vanadium_b: List<Row> = [
  ("SCAN", "Pt", -50.0),
  ("SCAN", "V", -14.0),
  ("SCAN", "PtV", -65.0),    // -500
  ("SCAN", "Pt3V", -164.8),  // -200
]

// Only PtAl is stable.
pub const six_entries: List<Record> = records_of(
  pure_metals("Al") + [
    ("PBE", "PtAl3", -18.4),
    ("PBE", "Pt3Al", -23.2),
    ("PBE", "PtAl", -12.0),
    ("PBE", "PtAl2", -14.3),
  ]
)
