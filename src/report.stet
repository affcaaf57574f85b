// Writes a survey for people to read. Text from a database only gets in through `format_table` or
// `replace_control_chars`, so it can't forge a line or control the terminal.
import printf
import unicode
import ./disagreement { Comparison }
import ./formula { Formula }
import ./hull
import ./stability { Product, Verdict }
import ./survey { Survey }
import ./units { Nanoelectronvolts }

pub const units_note = "Energies are in meV per atom, and percentages are of atoms.\n"

pub fn text(found: Survey) -> Text {
  sections = [heading(found), verdicts(found), disagreements(found), unmeasured(found), gaps(found)]
  sections.filter(section => not section.is_empty()).join("\n")
}

pub fn heading(found: Survey) -> Text {
  claim if found.is_provisional() { result.ends_with(" (provisional)\n") }
  claim match found.unmeasured.size {
    0 => true
    1 => ends_with_note(result, "; 1 entry not measured", found)
    else => ends_with_note(result, "; {found.unmeasured.size} entries not measured", found)
  }

  stable_names = found.comparisons.filter_map(comparison => {
    verdict = comparison.combined
    if verdict.is_stable() { verdict.composition().name(found.partner) } else { none }
  })

  summary: Text = if found.comparisons.is_empty() {
    "no alloy could be measured"
  } else if stable_names.is_empty() {
    "only the pure metals are stable"
  } else {
    "stable at {stable_names.join(", ")}"
  }

  note = unmeasured_note(found.unmeasured.size)
  "Pt-{found.partner}: {marked(summary + note, found.is_provisional())}\n"
}

pub fn unmeasured_note(count: Int) -> Text {
  match count {
    0 => ""
    1 => "; 1 entry not measured"
    else => "; {count} entries not measured"
  }
}

// Whether only the provisional mark comes after `note`.
spec fn ends_with_note(line: Str, note: Str, found: Survey) -> Bool {
  line.ends_with(note + if found.gaps.is_empty() { "\n" } else { " (provisional)\n" })
}

pub fn marked(finding: Str, is_provisional: Bool) -> Text {
  if is_provisional { "{finding} (provisional)" } else { finding }
}

pub fn verdict_text(verdict: Verdict, found: Survey) -> Text {
  marked(if verdict.is_stable() { "stable" } else { "unstable" }, found.is_provisional())
}

// Whether a row of either table gives this verdict.
spec fn shows(row: [Text], verdict: Verdict, found: Survey) -> Bool {
  row.size > 4 and says(row[4], verdict, found)
}

// Whether a cell gives this verdict, with the mark exactly if the pair has a gap.
pub spec fn says(cell: Str, verdict: Verdict, found: Survey) -> Bool {
  cell == match (verdict.is_stable(), found.gaps.is_empty()) {
    (true, true) => "stable"
    (false, true) => "unstable"
    (true, false) => "stable (provisional)"
    (false, false) => "unstable (provisional)"
  }
}

// Whether the rows under the header give these verdicts, in order, and no others.
spec fn shows_all(rows: [List<Text>], shown: [Verdict], found: Survey) -> Bool {
  rows.size == shown.size + 1 and every i in 0..shown.size { shows(rows[i + 1], shown[i], found) }
}

fn verdicts(found: Survey) -> Text {
  claim found.comparisons.is_empty() or any unicode.format_table(cells, _) returned written {
    shows_all(cells, found.verdicts(), found) and result.starts_with(written)
  }

  if found.comparisons.is_empty() { return "" }

  var rows: List<List<Text>> = [
    ["Alloy", "% Pt", "Formation", "Above line", "Verdict", "Separates into", "Lowest entry"],
  ]
  for at, comparison in found.comparisons {
    invariant shows_all(rows, found.verdicts()[..at], found)

    verdict = comparison.combined
    rows.push([
      verdict.composition().name(found.partner),
      "{hull.platinum_share(verdict.composition())}",
      energy_text(verdict.lowest.energy_per_atom()),
      distance_text(verdict),
      verdict_text(verdict, found),
      products_text(verdict, found.partner),
      source_text(verdict),
    ])
  }

  unicode.format_table(rows, [:left, :right, :right, :right]) + units_note
}

fn disagreements(found: Survey) -> Text {
  claim if found.comparisons.any(comparison => comparison.is_disputed()) {
    any unicode.format_table(cells, _) returned written {
      shows_all(cells, disputed_sides(found.comparisons), found) and result.ends_with(written)
    }
  }

  if not found.comparisons.any(comparison => comparison.is_disputed()) { return "" }

  var rows: List<List<Text>> = [
    ["Alloy", "Differs in", "Formation", "Above line", "Verdict", "Lowest entry"],
  ]
  for at, comparison in found.comparisons {
    if not comparison.is_disputed() { continue }

    subject = subject_text(comparison)
    for side, own in comparison.by_method {
      invariant shows_all(
        rows,
        disputed_sides(found.comparisons[..at]) + comparison.by_method[..side],
        found,
      )

      rows.push([
        own.composition().name(found.partner),
        subject,
        energy_text(own.lowest.energy_per_atom()),
        distance_text(own),
        verdict_text(own, found),
        source_text(own),
      ])
    }
  }

  "Disagreements, with what each method finds by itself:\n"
    + unicode.format_table(rows, [:left, :left, :right, :right])
}

spec fn disputed_sides(comparisons: [Comparison]) -> [Verdict] {
  comparisons.flat_map(comparison => if comparison.is_disputed() {
    comparison.by_method
  } else {
    []
  })
}

fn unmeasured(found: Survey) -> Text {
  if found.unmeasured.is_empty() { return "" }

  var rows = List<List<Text>>()
  for entry in found.unmeasured {
    rows.push([entry.cell.reduced().name(found.partner), "{entry.method.label()} {entry.id}"])
  }

  "Not measured, since a pure metal wasn't found by the same method:\n"
    + unicode.format_table(rows, [])
}

fn gaps(found: Survey) -> Text {
  if found.gaps.is_empty() { return "" }
  "Couldn't be read:\n" + gap_lines(found).map(line => "{line}\n").join("")
}

pub fn gap_lines(found: Survey) -> List<Text> {
  found.gaps.map(gap => printf.replace_control_chars(gap))
}

// What the methods differ in, if anything.
pub fn subject_text(comparison: Comparison) -> Text {
  match comparison.dispute {
    none => ""
    some(:verdict) => "verdict"
    some(:energy(spread)) => "energy, by {difference_text(spread)}"
  }
}

pub fn source_text(verdict: Verdict) -> Text {
  "{verdict.lowest.method.label()} {verdict.lowest.id}"
}

fn products_text(verdict: Verdict, partner: Str) -> Text {
  separation = verdict.separation else return ""
  "{product_text(separation.left, partner)} + {product_text(separation.right, partner)}"
}

fn product_text(product: Product, partner: Str) -> Text {
  "{product.share}% {product.composition.name(partner)}"
}

// Only a stable alloy is shown at 0.0.
pub fn distance_text(verdict: Verdict) -> Text {
  separation = verdict.separation else return "0.0"
  difference_text(separation.distance)
}

// For a difference that's above zero, which 0.0 would deny.
fn difference_text(energy: Nanoelectronvolts) -> Text {
  rounded = units.to_rounded_millielectronvolts(energy)
  if rounded == 0 { "<0.1" } else { "{rounded}" }
}

pub fn energy_text(energy: Nanoelectronvolts) -> Text {
  "{units.to_rounded_millielectronvolts(energy)}"
}
