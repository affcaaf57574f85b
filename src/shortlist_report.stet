// Writes the shortlist as text or CSV, with each value as its pair's report gives it.
import csv
import unicode
import ./hull
import ./shortlist { Candidate, Criteria }
import ./stability { Verdict }
import ./survey { Survey }
import ./wording

pub fn text(pairs: [Survey], criteria: Criteria) -> Text {
  claim result.starts_with(heading(shortlist.rank(pairs, criteria).size, pairs))
  claim result.ends_with(incomplete(pairs))

  listed = shortlist.rank(pairs, criteria)
  heading(listed.size, pairs) + ranking(listed) + incomplete(pairs)
}

fn heading(count: Size, pairs: [Survey]) -> Text {
  spec unmeasured = pairs.sum(pair => pair.unmeasured.size)
  spec has_gap = any pair in pairs { pair.gaps.size > 0 }
  claim if has_gap { result.ends_with(" (provisional)\n") }
  claim match (unmeasured, has_gap) {
    (0, _) => true
    (1, false) => result.ends_with("; 1 entry not measured\n")
    (1, true) => result.ends_with("; 1 entry not measured (provisional)\n")
    (_, false) => result.ends_with("; {unmeasured} entries not measured\n")
    (_, true) => result.ends_with("; {unmeasured} entries not measured (provisional)\n")
  }

  summary: Text = match count {
    0 => "no alloys"
    1 => "1 alloy"
    else => "{count} alloys"
  }

  note = wording.unmeasured_note(pairs.sum(pair => pair.unmeasured.size))
  "Shortlist: {wording.marked(summary + note, pairs.any(pair => pair.is_provisional()))}\n"
}

fn ranking(listed: [Candidate]) -> Text {
  claim listed.is_empty() or any unicode.format_table(cells, _) returned written {
    shows_all(cells, listed) and result.contains(written)
  }

  if listed.is_empty() { return "" }

  var rows: List<List<Text>> = [
    ["Rank", "Alloy", "% Pt", "Support", "Above line", "Verdict", "Differs in", "Each method"],
  ]
  for at, candidate in listed {
    invariant shows_all(rows, listed[..at])

    comparison = candidate.comparison
    rows.push([
      "{at + 1}",
      candidate.composition().name(candidate.pair.partner),
      "{hull.platinum_share(candidate.composition())}",
      "{candidate.support.votes_for} of {candidate.support.votes}",
      wording.distance_text(comparison.combined),
      wording.verdict_text(comparison.combined, candidate.pair),
      wording.subject_text(comparison),
      each_method_text(candidate),
    ])
  }

  "\n" + unicode.format_table(rows, [:right, :left, :right, :left, :right]) + wording.units_note
}

// Whether the rows under the header give these alloys' verdicts, in order, and no others.
spec fn shows_all(rows: [List<Text>], listed: [Candidate]) -> Bool {
  rows.size == listed.size + 1 and every i in 0..listed.size { shows(rows[i + 1], listed[i]) }
}

// The verdict is in the same column of the table and the CSV.
spec fn shows(row: [Text], candidate: Candidate) -> Bool {
  row.size > 5 and wording.says(row[5], candidate.comparison.combined, candidate.pair)
}

fn each_method_text(candidate: Candidate) -> Text {
  candidate.comparison.by_method
    .map(own => "{own.lowest.method.label()} {wording.distance_text(own)}")
    .join(", ")
}

fn incomplete(pairs: [Survey]) -> Text {
  claim if any pair in pairs { lacks_something(pair) } {
    result.bytes
      == "\nIncomplete:\n".bytes + all_notes(pairs).flat_map(note => "{note.line}\n".bytes)
  }

  notes = all_notes(pairs)
  if notes.is_empty() { return "" }

  var written: Text = "\nIncomplete:\n"
  for note in notes { written.add("{note.line}\n") }
  written
}

// A line that says what a pair lacks.
data Note { partner: Text, line: Text }

fn all_notes(pairs: [Survey]) -> List<Note> {
  claim result.size == pairs.sum(pair => if lacks_something(pair) { 1 + pair.gaps.size } else { 0 })
  claim every pair in pairs {
    if lacks_something(pair) {
      any note in result {
        note.partner == pair.partner and note.line + "\n" == wording.pair_heading(pair)
      }
    }
  }

  var notes = List<Note>()
  for pair in pairs {
    if not pair.is_incomplete() { continue }

    notes.push(Note { partner: pair.partner, line: wording.pair_heading(pair).trim_suffix("\n") })
    notes.append(wording.gap_lines(pair).map(line => Note { partner: pair.partner, line }))
  }

  notes
}

spec fn lacks_something(pair: Survey) -> Bool {
  pair.gaps.size > 0 or pair.unmeasured.size > 0 or pair.comparisons.size == 0
}

const csv_header: List<Text> = [
  "rank", "metal", "alloy", "percent_pt", "above_line", "verdict", "differs_in", "entry",
  "formation", "own_above_line", "supports", "note",
]

data CsvRow {
  rank: Text = "",
  metal: Text,
  alloy: Text = "",
  percent_pt: Text = "",
  above_line: Text = "",
  verdict: Text = "",
  differs_in: Text = "",
  entry: Text = "",
  formation: Text = "",
  own_above_line: Text = "",
  supports: Text = "",
  note: Text = "",
}

// In the order of `csv_header`.
fn CsvRow.cells(take self) -> List<Text> {
  [
    @rank,
    @metal,
    @alloy,
    @percent_pt,
    @above_line,
    @verdict,
    @differs_in,
    @entry,
    @formation,
    @own_above_line,
    @supports,
    @note,
  ]
}

pub fn csv_text(pairs: [Survey], criteria: Criteria) -> Text {
  claim last csv.Writer.take_text(_) returned written and written == result
  claim every note in all_notes(pairs) {
    any csv.Writer.write_row(_, row) returned _ {
      row.size == 12 and row[1] == note.partner and row[11] == note.line
    }
  }

  // A database's text never begins a field, so a spreadsheet can't take it for a formula.
  var out = csv.Writer.for_programs(',', line_ending: :lf)
  out.write_row(csv_header)
  for at, candidate in shortlist.rank(pairs, criteria) {
    subject = wording.subject_text(candidate.comparison)
    for own in candidate.comparison.by_method {
      out.write_row(method_row(at + 1, candidate, subject, own, criteria))
    }
  }

  for note in all_notes(pairs) {
    out.write_row(CsvRow { metal: note.partner, note: note.line }.cells())
  }

  out.take_text()
}

fn method_row(
  rank: Int,
  candidate: Candidate,
  subject: Str,
  own: Verdict,
  criteria: Criteria,
) -> List<Text> {
  claim shows(result, candidate)

  CsvRow {
    rank: "{rank}",
    metal: candidate.pair.partner,
    alloy: candidate.composition().name(candidate.pair.partner),
    percent_pt: "{hull.platinum_share(candidate.composition())}",
    above_line: wording.full_distance_text(candidate.comparison.combined),
    verdict: wording.verdict_text(candidate.comparison.combined, candidate.pair),
    differs_in: subject,
    entry: wording.as_in_a_table(wording.source_text(own)),
    formation: wording.energy_text(own.lowest.energy_per_atom()),
    own_above_line: wording.full_distance_text(own),
    supports: if criteria.is_met_by(own) { "yes" } else { "no" },
  }.cells()
}
