// The words and figures that a pair's report and the shortlist share, so that they always agree.
import printf
import unicode
import ./disagreement { Comparison }
import ./stability { Verdict }
import ./survey { Survey }
import ./units { Nanoelectronvolts }

pub const units_note = "Energies are in meV per atom, and percentages are of atoms.\n"

pub fn pair_heading(found: Survey) -> Text {
  claim if found.is_provisional() { result.ends_with(" (provisional)\n") }
  claim match found.unmeasured.size {
    0 => true
    1 => ends_with_note(result, "; 1 entry not measured", found)
    else => ends_with_note(result, "; {found.unmeasured.size} entries not measured", found)
  }

  stable_names = found.comparisons.filter_map(comparison => {
    verdict = comparison.combined
    if verdict.is_stable() { verdict.composition().name(found.partner) } else { none }
  })

  summary: Text = if found.comparisons.is_empty() {
    "no alloy could be measured"
  } else if stable_names.is_empty() {
    "only the pure metals are stable"
  } else {
    "stable at {stable_names.join(", ")}"
  }

  note = unmeasured_note(found.unmeasured.size)
  "Pt-{found.partner}: {marked(summary + note, found.is_provisional())}\n"
}

pub fn unmeasured_note(count: Int) -> Text {
  match count {
    0 => ""
    1 => "; 1 entry not measured"
    else => "; {count} entries not measured"
  }
}

// Whether only the provisional mark comes after `note`.
spec fn ends_with_note(line: Str, note: Str, found: Survey) -> Bool {
  line.ends_with(note + if found.gaps.is_empty() { "\n" } else { " (provisional)\n" })
}

pub fn marked(finding: Str, is_provisional: Bool) -> Text {
  if is_provisional { "{finding} (provisional)" } else { finding }
}

pub fn verdict_text(verdict: Verdict, found: Survey) -> Text {
  marked(if verdict.is_stable() { "stable" } else { "unstable" }, found.is_provisional())
}

// Whether a cell gives this verdict, with the mark exactly if the pair has a gap.
pub spec fn says(cell: Str, verdict: Verdict, found: Survey) -> Bool {
  cell == match (verdict.is_stable(), found.gaps.is_empty()) {
    (true, true) => "stable"
    (false, true) => "unstable"
    (true, false) => "stable (provisional)"
    (false, false) => "unstable (provisional)"
  }
}

// What the methods differ in, if anything.
pub fn subject_text(comparison: Comparison) -> Text {
  match comparison.dispute {
    none => ""
    some(:verdict) => "verdict"
    some(:energy(spread)) => "energy, by {difference_text(spread)}"
  }
}

pub fn source_text(verdict: Verdict) -> Text {
  "{verdict.lowest.method.label()} {verdict.lowest.id}"
}

// Only a stable alloy is shown at 0.0.
pub fn distance_text(verdict: Verdict) -> Text {
  separation = verdict.separation else return "0.0"
  difference_text(separation.distance)
}

pub fn full_distance_text(verdict: Verdict) -> Text {
  "{units.to_millielectronvolts(verdict.distance())}"
}

// For a difference that's above zero, which 0.0 would deny.
fn difference_text(energy: Nanoelectronvolts) -> Text {
  rounded = units.to_rounded_millielectronvolts(energy)
  if rounded == 0 { "<0.1" } else { "{rounded}" }
}

pub fn energy_text(energy: Nanoelectronvolts) -> Text {
  "{units.to_rounded_millielectronvolts(energy)}"
}

// A database's text mustn't forge a line or control the terminal, so it's only printed through
// `unicode.format_table` or one of the two functions below. Both replace control characters. They
// differ over invisible direction marks, which a table drops and a line replaces, and the CSV needs
// both to read exactly as the report does.

// For what a report prints as lines.
pub fn gap_lines(found: Survey) -> List<Text> {
  found.gaps.map(gap => printf.replace_control_chars(gap))
}

// For what a report prints in a table. The library only cleans a cell by formatting it.
pub fn as_in_a_table(cell: Str) -> Text { unicode.format_table([[cell]], []).trim_suffix("\n") }
