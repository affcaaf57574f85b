// Reads parts of what the program printed, and has the output that several subjects expect.
import ../report
import ../samples { aluminium_a, aluminium_b, survey_of }

pub fn heading_of(output: Str) -> Str { output.cut('\n').0 }

// For the report of one pair.
pub fn gaps_of(output: Str) -> List<Str> {
  (output.cut_text("Couldn't be read:\n").1 else "").lines()
}

pub fn is_all_provisional(output: Str) -> Bool {
  findings = output.lines().filter(line => line.starts_with("Pt-") or line.contains("stable"))
  findings.size > 0 and findings.all(line => line.contains("(provisional)"))
}

// The pairs whose headings are marked, as in "Pt-Al Pt-V".
pub fn provisional_pairs(output: Str) -> Text {
  headings =
    output.lines().filter(line => line.starts_with("Pt-") and line.ends_with("(provisional)"))
  headings.map(heading => heading.cut(':').0).join(" ")
}

// Each ranked row, with one space between its cells.
pub fn ranked_rows(output: Str) -> List<Text> {
  output.lines().filter(line => line.starts_with(" ")).map(line => line.words().list().join(" "))
}

// Each ranked row's alloy and support.
pub fn supports(output: Str) -> List<Text> {
  ranked_rows(output).map(row => {
    words = row.words().list()
    "{words[1]} {words[3..6].join(" ")}"
  })
}

pub const csv_header = "rank,metal,alloy,percent_pt,above_line,verdict,differs_in,entry,formation,"
  + "own_above_line,supports,note\n"

// report.tests has this text written out.
pub fn aluminium_report() -> Text { report.text(survey_of("Al", aluminium_a, aluminium_b)) }
