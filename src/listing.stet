// Collects what one database lists for one pair of metals, and notes all that couldn't be read.
import json { Json }
import ./decoding { Decoded, Identity, Record }
import ./formation { Database, Entry }

// `pages` and `total` count the pages and entries of the whole listing. Entries are decoded one at
// a time, so that a bad one doesn't cost the rest of its page.
pub data Page { pages: Size, total: Size, entries: List<json.RawJson> }
pub Page is Json

data CalculationName { id: Text, method: Text }

pub type Listing {
  pub readonly database: Database,
  pub readonly entries: List<Entry> = [],
  pub readonly gaps: List<Text> = [],  // What may be missing from `entries`, and why.
  pub readonly partner: Text,
  pub readonly page_count: Int = 0,  // How many pages have come.
  seen: Set<Identity> = Set(),
  first_pages: Map<CalculationName, Int> = Map(),  // The page that each first came on.
}
  // So a repeat can be skipped: it was kept when it first came, or else it left a gap then.
  claim if @gaps.is_empty() {
    every identity in @seen {
      any record: Record {
        Decoded.whole(record).identity() == identity
          and is_kept(record, @entries, @database, @partner)
      }
    }
  }

pub fn Listing.new(database: Database, partner: Str) -> Listing { Listing { database, partner } }

// How many different entries have come, whether or not they could be used.
pub fn Listing.received(self) -> Size { @seen.size }

// Whether the same entries came, in any order.
pub fn Listing.has_same_entries(self, other: Listing) -> Bool { @seen == other.seen }

pub fn Listing.add_gap(edit self, reason: Str) { @gaps.push(reason) }

pub fn Listing.add_page(edit self, number: Int, page: Page) {
  claim @gaps.size >= (old @gaps).size
  claim (old @entries).is_prefix_of(@entries)
  claim @database == old @database and @partner == old @partner

  // An entry that can't be read leaves a gap, and no other is lost, even if it looks like a repeat.
  claim if @gaps.is_empty() {
    every raw in page.entries { @accounts_for(raw) }
  }

  @page_count += 1
  for index, raw in page.entries {
    invariant if @gaps.is_empty() {
      every i in 0..index { @accounts_for(page.entries[i]) }
    }

    @add_entry(raw, Position { page: number, entry: index + 1 })
  }
}

// Whether `raw` is readable, and is among the entries.
pub spec fn Listing.accounts_for(self, raw: json.RawJson) -> Bool {
  raw.decode<Record>() returns record and is_kept(record, @entries, @database, @partner)
}

spec fn is_kept(record: Record, entries: [Entry], database: Database, partner: Str) -> Bool {
  Decoded.whole(record).entry(database, partner) returns entry and entries.has(entry)
}

// Where an entry came. Both count from 1.
data Position { page: Int, entry: Int }

fn Position.gap(self, reason: Str) -> Text { "page {@page}, entry {@entry}: {reason}" }

fn Listing.add_entry(edit self, raw: json.RawJson, position: Position) {
  claim @gaps.size >= (old @gaps).size and (old @entries).is_prefix_of(@entries)
  claim if @gaps.is_empty() { @accounts_for(raw) }

  decoded = decoding.decode(raw)
  is_repeat = not @seen.add(decoded.identity())
  if is_repeat and decoded is :whole(_) { return }  // A damaged one is a gap each time it comes.

  entry = decoded.entry(@database, @partner) catch fault {
    @gaps.push(position.gap(fault.message()))
    return
  }

  name = CalculationName { id: entry.id, method: entry.method.name }
  @entries.push(entry)
  @note_revision(name, position)
}

// An entry that's revised between pages counts twice, and so could make up for a missed one.
fn Listing.note_revision(edit self, take name: CalculationName, position: Position) {
  first_page = @first_pages.get_or_insert(name, position.page)
  if first_page != position.page {
    @gaps.push(position.gap("it differs from the one with its id and method on page {first_page}"))
  }
}
