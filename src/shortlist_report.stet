// Writes the shortlist as text or CSV, with each value as its pair's report gives it.
import csv
import unicode
import ./hull
import ./report
import ./shortlist { Candidate, Criteria }
import ./stability { Verdict }
import ./survey { Survey }

// With six places, its units are the nano-electronvolts that distances are held in.
type Millielectronvolts = Decimal(6)

pub fn text(pairs: [Survey], criteria: Criteria) -> Text {
  listed = shortlist.rank(pairs, criteria)
  sections = [heading(listed.size, pairs), ranking(listed), incomplete(pairs)]
  sections.filter(section => not section.is_empty()).join("\n")
}

fn heading(count: Size, pairs: [Survey]) -> Text {
  summary: Text = match count {
    0 => "no alloys"
    1 => "1 alloy"
    else => "{count} alloys"
  }

  note = report.unmeasured_note(pairs.sum(pair => pair.unmeasured.size))
  "Shortlist: {report.marked(summary + note, pairs.any(pair => pair.is_provisional()))}\n"
}

fn ranking(listed: [Candidate]) -> Text {
  if listed.is_empty() { return "" }

  var rows: List<List<Text>> = [
    ["Rank", "Alloy", "% Pt", "Support", "Above line", "Verdict", "Differs in", "Each method"],
  ]
  for at, candidate in listed {
    comparison = candidate.comparison
    rows.push([
      "{at + 1}",
      candidate.composition().name(candidate.pair.partner),
      "{hull.platinum_share(candidate.composition())}",
      "{candidate.methods_for} of {comparison.by_method.size}",
      report.distance_text(comparison.combined),
      report.verdict_text(comparison.combined, candidate.pair),
      report.subject_text(comparison),
      each_method_text(candidate),
    ])
  }

  unicode.format_table(rows, [:right, :left, :right, :left, :right]) + report.units
}

fn each_method_text(candidate: Candidate) -> Text {
  candidate.comparison.by_method
    .map(own => "{own.lowest.method.label()} {report.distance_text(own)}")
    .join(", ")
}

fn incomplete(pairs: [Survey]) -> Text {
  lines = pairs.flat_map(pair => notes(pair))
  if lines.is_empty() { return "" }
  "Incomplete:\n" + lines.map(line => "{line}\n").join("")
}

// The lines that say what a pair lacks. A complete pair has none.
fn notes(pair: Survey) -> List<Text> {
  if not pair.is_incomplete() { return [] }

  var lines: List<Text> = [report.heading(pair).trim_suffix("\n")]
  lines.append(report.gap_lines(pair))
  lines
}

const csv_header: List<Text> = [
  "rank", "metal", "alloy", "percent_pt", "above_line", "verdict", "differs_in", "entry",
  "formation", "own_above_line", "supports", "note",
]

pub fn csv_text(pairs: [Survey], criteria: Criteria) -> Text {
  // A database's text never begins a field, so a spreadsheet can't take it for a formula.
  var out = csv.Writer.for_programs(',', line_ending: :lf)
  out.write_row(csv_header)
  for at, candidate in shortlist.rank(pairs, criteria) {
    subject = report.subject_text(candidate.comparison)
    for own in candidate.comparison.by_method {
      out.write_row(method_row(at + 1, candidate, subject, own, criteria))
    }
  }

  for pair in pairs {
    for note in notes(pair) {
      out.write_row(["", pair.partner, "", "", "", "", "", "", "", "", "", note])
    }
  }

  out.take_text()
}

fn method_row(
  rank: Int,
  candidate: Candidate,
  subject: Str,
  own: Verdict,
  criteria: Criteria,
) -> List<Text> {
  [
    "{rank}",
    candidate.pair.partner,
    candidate.composition().name(candidate.pair.partner),
    "{hull.platinum_share(candidate.composition())}",
    full_distance_text(candidate.comparison.combined),
    report.verdict_text(candidate.comparison.combined, candidate.pair),
    subject,
    as_in_a_table(report.source_text(own)),
    report.energy_text(own.lowest.energy_per_atom()),
    full_distance_text(own),
    if criteria.is_met_by(own) { "yes" } else { "no" },
    "",
  ]
}

fn full_distance_text(verdict: Verdict) -> Text {
  "{Millielectronvolts.units(Int(verdict.distance()))}"
}

// Replaces control characters and drops direction marks, so that an entry reads as in its report.
fn as_in_a_table(cell: Str) -> Text { unicode.format_table([[cell]], []).trim_suffix("\n") }
