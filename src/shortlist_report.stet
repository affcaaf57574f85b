// Writes the shortlist, with each value as its pair's report gives it.
import unicode
import ./hull
import ./report
import ./shortlist { Candidate, Criteria }
import ./survey { Survey }

pub fn text(pairs: [Survey], criteria: Criteria) -> Text {
  listed = shortlist.rank(pairs, criteria)
  sections = [heading(listed.size, pairs), ranking(listed), incomplete(pairs)]
  sections.filter(section => not section.is_empty()).join("\n")
}

fn heading(count: Size, pairs: [Survey]) -> Text {
  summary: Text = match count {
    0 => "no alloys"
    1 => "1 alloy"
    else => "{count} alloys"
  }

  note = report.unmeasured_note(pairs.sum(pair => pair.unmeasured.size))
  "Shortlist: {report.marked(summary + note, pairs.any(pair => pair.is_provisional()))}\n"
}

fn ranking(listed: [Candidate]) -> Text {
  if listed.is_empty() { return "" }

  var rows: List<List<Text>> = [
    ["Rank", "Alloy", "% Pt", "Support", "Above line", "Verdict", "Differs in", "Each method"],
  ]
  for at, candidate in listed {
    comparison = candidate.comparison
    rows.push([
      "{at + 1}",
      candidate.composition().name(candidate.pair.partner),
      "{hull.platinum_share(candidate.composition())}",
      "{candidate.methods_for} of {comparison.by_method.size}",
      report.distance_text(comparison.combined),
      report.verdict_text(comparison.combined, candidate.pair),
      report.subject_text(comparison),
      each_method_text(candidate),
    ])
  }

  unicode.format_table(rows, [:right, :left, :right, :left, :right]) + report.units
}

fn each_method_text(candidate: Candidate) -> Text {
  candidate.comparison.by_method
    .map(own => "{own.lowest.method.label()} {report.distance_text(own)}")
    .join(", ")
}

fn incomplete(pairs: [Survey]) -> Text {
  lines = pairs.flat_map(pair => notes(pair))
  if lines.is_empty() { return "" }
  "Incomplete:\n" + lines.map(line => "{line}\n").join("")
}

// The lines that say what a pair lacks. A complete pair has none.
fn notes(pair: Survey) -> List<Text> {
  if not pair.is_incomplete() { return [] }

  var lines: List<Text> = [report.heading(pair).trim_suffix("\n")]
  lines.append(report.gap_lines(pair))
  lines
}
