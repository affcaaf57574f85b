// Combines the databases' listings into the findings for one pair of metals.
import ./disagreement { Disagreement }
import ./formation { Entry }
import ./hull { Point }
import ./listing { Listing }
import ./stability { Calculation, Verdict }

pub data Survey {
  partner: Text,
  verdicts: List<Verdict>,
  disagreements: List<Disagreement>,
  unmeasured: List<Entry>,  // Alloys whose method lacks one of the pure metals.
  gaps: List<Text>,
}

// Whatever is missing could be a lower alloy or a lower pure metal, so it puts every verdict in
// doubt.
pub fn Survey.is_provisional(self) -> Bool { not @gaps.is_empty() }

pub fn combine(partner: Str, a: Listing, b: Listing, tolerance: i128) -> Survey {
  claim result.is_provisional() == (a.gaps.size > 0 or b.gaps.size > 0)

  entries = a.entries + b.entries
  var calculations = List<Calculation>(), unmeasured = List<Entry>()
  for i, measured in formation.formation_energies(entries) {
    entry = entries[i]
    if not entry.cell.is_alloy() { continue }

    if measured is some(energy) {
      point = Point { cell: entry.cell, energy }
      calculations.push(Calculation { id: entry.id, method: entry.method, point })
    } else {
      unmeasured.push(entry)
    }
  }

  verdicts = stability.verdicts(calculations)
  disagreements = disagreement.find(calculations, verdicts, tolerance)
  Survey { partner, verdicts, disagreements, unmeasured, gaps: labeled_gaps(a) + labeled_gaps(b) }
}

fn labeled_gaps(listed: Listing) -> List<Text> {
  listed.gaps.map(gap => "database {listed.database.label}, {gap}")
}
