// Collects what one database lists for one pair of metals, and notes all that couldn't be read.
import json { Json }
import ./formation { Database, Entry, Method, RawEnergy }
import ./formula

// `pages` and `total` count the pages and entries of the whole listing. Entries are decoded one at
// a time, so that a bad one doesn't cost the rest of its page.
pub data Page { pages: Size, total: Size, entries: List<json.RawJson> }
pub Page is Json

data Record is Json { id: Name, formula: Text, method: Name, energy: F64 }
type Name = Text where not it.is_blank(), "can't be blank"
type Electronvolts = Decimal(9)

pub type Listing {
  pub readonly database: Database,
  pub readonly entries: List<Entry> = [],
  pub readonly gaps: List<Text> = [],  // What may be missing from `entries`, and why.
  partner: Text,
  seen: Set<Text> = Set(),
}

pub fn Listing.new(database: Database, partner: Str) -> Listing { Listing { database, partner } }

// How many different entries have come, whether or not they could be used.
pub fn Listing.received(self) -> Size { @seen.size }

pub fn Listing.add_gap(edit self, reason: Str) { @gaps.push(reason) }

pub fn Listing.add_page(edit self, number: Int, page: Page) {
  claim @gaps.size >= (old @gaps).size

  for index, raw in page.entries {
    @add_entry(raw) catch e {
      reason: Text = match e {
        json.Error(problem) => "{problem}"
        formula.Problem(problem) => problem.message
        EnergyOutOfRange(_) => "the energy isn't within a billion eV of zero"
      }

      @add_gap("page {number}, entry {index + 1}: {reason}")
    }
  }
}

type EnergyOutOfRange {}

fn Listing.add_entry(edit self, raw: json.RawJson) {
  record = raw.decode<Record>() catch e {
    @seen.add(raw.text())
    fail e
  }

  // A repeat is known by the fields that matter, since others, such as a timestamp, may vary.
  if not @seen.add(json.encode(record)) { return }

  cell = formula.parse(record.formula, @partner) else return
  energy = raw_energy(record.energy) else fail EnergyOutOfRange {}
  @entries.push(
    Entry.new(record.id, Method { database: @database, name: record.method }, cell, energy)
  )
}

fn raw_energy(electronvolts: F64) -> RawEnergy? {
  rounded = try Electronvolts.from_float(electronvolts, :half_even)
  RawEnergy.of(rounded.units)
}
