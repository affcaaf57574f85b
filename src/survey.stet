// Combines the databases' listings into the findings for one pair of metals.
import ./disagreement { Comparison }
import ./formation { Entry }
import ./hull { CellEnergy, Point }
import ./listing { Listing }
import ./stability { Calculation, Verdict }
import ./units { Nanoelectronvolts }

pub data Survey {
  partner: Text,
  comparisons: List<Comparison>,  // One for each measured composition, with its verdict.
  unmeasured: List<Entry>,        // Alloys whose method lacks one of the pure metals.
  gaps: List<Text>,
}

pub spec fn Survey.verdicts(self) -> [Verdict] {
  @comparisons.map(comparison => comparison.combined)
}

// Whatever is missing could be a lower alloy or a lower pure metal, so it puts every verdict in
// doubt.
pub fn Survey.is_provisional(self) -> Bool { not @gaps.is_empty() }

// Whether the pair may have a good alloy that a shortlist can't show.
pub fn Survey.is_incomplete(self) -> Bool {
  @is_provisional() or not @unmeasured.is_empty() or @comparisons.is_empty()
}

pub fn combine(partner: Str, a: Listing, b: Listing, tolerance: Nanoelectronvolts) -> Survey {
  claim result.is_provisional() == (a.gaps.size > 0 or b.gaps.size > 0)

  // What's claimed of `stability.verdicts` and `disagreement.compare` holds for all that could be
  // measured in both listings.
  spec alloys = measure(a.entries + b.entries)
  claim result.verdicts() == stability.verdicts(alloys.calculations)
  claim result.comparisons
    == disagreement.compare(alloys.calculations, result.verdicts(), tolerance)
  claim result.unmeasured == alloys.unmeasured

  Alloys { calculations, unmeasured } = measure(a.entries + b.entries)
  verdicts = stability.verdicts(calculations)
  comparisons = disagreement.compare(calculations, verdicts, tolerance)
  Survey { partner, comparisons, unmeasured, gaps: labeled_gaps(a) + labeled_gaps(b) }
}

data Alloys { calculations: List<Calculation>, unmeasured: List<Entry> }

fn measure(entries: [Entry]) -> Alloys {
  spec energies = formation.formation_energies(entries)

  // Each alloy's entry is kept, with its own formation energy or as unmeasured, and none is made
  // up.
  claim result.calculations == measured_alloys(entries, energies, entries.size)
  claim result.unmeasured == unmeasured_alloys(entries, energies, entries.size)

  var calculations = List<Calculation>(), unmeasured = List<Entry>()
  for i, measured in formation.formation_energies(entries) {
    invariant calculations == measured_alloys(entries, energies, i)
    invariant unmeasured == unmeasured_alloys(entries, energies, i)

    entry = entries[i]
    if not entry.cell.is_alloy() { continue }

    if measured is some(energy) {
      point = Point { cell: entry.cell, energy }
      calculations.push(Calculation { id: entry.id, method: entry.method, point })
    } else {
      unmeasured.push(entry)
    }
  }

  Alloys { calculations, unmeasured }
}

spec fn measured_alloys(entries: [Entry], energies: [CellEnergy?], count: Int) -> [Calculation] {
  range_list(0, count).filter_map(i => {
    entry = try entries.get(i)
    point = Point { cell: entry.cell, energy: try try energies.get(i) }
    if has_both_metals(entry) {
      Calculation { id: entry.id, method: entry.method, point }
    } else {
      none
    }
  })
}

spec fn unmeasured_alloys(entries: [Entry], energies: [CellEnergy?], count: Int) -> [Entry] {
  range_list(0, count).filter_map(i => {
    entry = try entries.get(i)
    if has_both_metals(entry) and energies.get(i) is some(none) { entry } else { none }
  })
}

spec fn has_both_metals(entry: Entry) -> Bool { entry.cell.platinum > 0 and entry.cell.partner > 0 }

fn labeled_gaps(listed: Listing) -> List<Text> {
  listed.gaps.map(gap => "database {listed.database.label}, {gap}")
}
