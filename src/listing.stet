// Collects what one database lists for one pair of metals, and notes all that couldn't be read.
import json { Json }
import ./formation { Database, Entry, Method, RawEnergy }
import ./formula

// `pages` and `total` count the pages and entries of the whole listing. Entries are decoded one at
// a time, so that a bad one doesn't cost the rest of its page.
pub data Page { pages: Size, total: Size, entries: List<json.RawJson> }
pub Page is Json

data Record is Json { id: Name, formula: Text, method: Name, energy: F64 }
type Name = Text where not it.is_blank(), "can't be blank"
type Electronvolts = Decimal(9)

// A repeat is known by the fields that matter, since others, such as a timestamp, may vary.
type Identity = decoded(id: Text, formula: Text, method: Text, energy_bits: u64) | undecoded(Text)

fn Record.identity(self) -> Identity { :decoded(@id, @formula, @method, @energy.bits()) }

pub type Listing {
  pub readonly database: Database,
  pub readonly entries: List<Entry> = [],
  pub readonly gaps: List<Text> = [],  // What may be missing from `entries`, and why.
  pub readonly partner: Text,
  pub readonly page_count: Int = 0,  // How many pages have come.
  seen: Set<Identity> = Set(),
  first_pages: Map<(Text, Text), Int> = Map(),  // The page that each id and method first came on.
}
  // So a repeat can be skipped: it was kept when it first came, or else it left a gap then.
  claim if @gaps.is_empty() {
    every identity in @seen {
      any record: Record {
        record.identity() == identity and record.is_kept(@entries, @database, @partner)
      }
    }
  }

pub fn Listing.new(database: Database, partner: Str) -> Listing { Listing { database, partner } }

// How many different entries have come, whether or not they could be used.
pub fn Listing.received(self) -> Size { @seen.size }

// Whether the same entries came, in any order.
pub fn Listing.has_same_entries(self, other: Listing) -> Bool { @seen == other.seen }

pub fn Listing.add_gap(edit self, reason: Str) { @gaps.push(reason) }

pub fn Listing.add_page(edit self, number: Int, page: Page) {
  claim @gaps.size >= (old @gaps).size
  claim (old @entries).is_prefix_of(@entries)
  claim @database == old @database and @partner == old @partner

  // An entry that can't be read leaves a gap, and no other is lost, even if it looks like a repeat.
  claim if @gaps.is_empty() {
    every raw in page.entries { @accounts_for(raw) }
  }

  @page_count += 1
  for index, raw in page.entries {
    invariant if @gaps.is_empty() {
      every i in 0..index { @accounts_for(page.entries[i]) }
    }

    @add_entry(raw, number, index + 1)
  }
}

// Whether `raw` is readable, and is among the entries.
pub spec fn Listing.accounts_for(self, raw: json.RawJson) -> Bool {
  raw.decode<Record>() returns record and record.is_kept(@entries, @database, @partner)
}

spec fn Record.is_kept(self, entries: [Entry], database: Database, partner: Str) -> Bool {
  @entry(database, partner) returns entry and entries.has(entry)
}

fn Listing.add_entry(edit self, raw: json.RawJson, page_number: Int, entry_number: Int) {
  claim @gaps.size >= (old @gaps).size and (old @entries).is_prefix_of(@entries)
  claim if @gaps.is_empty() { @accounts_for(raw) }

  {
    record = raw.decode<Record>() catch e {
      @seen.add(:undecoded(raw.text()))
      fail e
    }

    if not @seen.add(record.identity()) { return }
    @entries.push(record.entry(@database, @partner))

    // An entry that's revised between pages counts twice, and so could make up for a missed one.
    first_page = @first_pages.get_or_insert((record.id, record.method), page_number)
    if first_page != page_number { fail Revised { first_page } }
  } catch e {
    reason: Text = match e {
      json.Error(problem) => third_element_in(raw, @partner)?.message() else "{problem}"
      formula.ThirdElement(third) => third.message()
      formula.Problem(problem) => problem.message
      EnergyOutOfRange(_) => "the energy isn't within a billion eV of zero"
      Revised(revised) => {
        "it differs from the one with its id and method on page {revised.first_page}"
      }
    }

    @gaps.push("page {page_number}, entry {entry_number}: {reason}")
  }
}

type EnergyOutOfRange {}
type Revised { first_page: Int }

data FormulaField is Json { formula: Text }

// A third element is named even if the rest of its entry, such as the energy, can't be decoded.
fn third_element_in(raw: json.RawJson, partner: Str) -> formula.ThirdElement? {
  _ = formula.parse(raw.decode<FormulaField>().formula, partner) catch e {
    if e is formula.ThirdElement(third) { return third }
  }

  none
}

fn Record.entry(self, database: Database, partner: Str) -> Entry {
  claim if succeeds {
    formula.parse(@formula, partner) returns cell
      and raw_energy(@energy) is some(energy)
      and result == Entry.new(@id, Method { database, name: @method }, cell, energy)
  }

  cell = formula.parse(@formula, partner)
  energy = raw_energy(@energy) else fail EnergyOutOfRange {}
  Entry.new(@id, Method { database, name: @method }, cell, energy)
}

fn raw_energy(electronvolts: F64) -> RawEnergy? {
  rounded = try Electronvolts.from_float(electronvolts, :half_even)
  RawEnergy.of(rounded.units)
}
