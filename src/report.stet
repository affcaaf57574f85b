// Writes one pair's report.
import unicode
import ./disagreement { Comparison }
import ./hull
import ./stability { Product, Verdict }
import ./survey { Survey }
import ./wording

pub fn text(found: Survey) -> Text {
  sections = [
    wording.pair_heading(found),
    verdicts(found),
    disagreements(found),
    unmeasured(found),
    gaps(found),
  ]
  sections.filter(section => not section.is_empty()).join("\n")
}

// Whether a row of either table gives this verdict.
spec fn shows(row: [Text], verdict: Verdict, found: Survey) -> Bool {
  row.size > 4 and wording.says(row[4], verdict, found)
}

// Whether the rows under the header give these verdicts, in order, and no others.
spec fn shows_all(rows: [List<Text>], shown: [Verdict], found: Survey) -> Bool {
  rows.size == shown.size + 1 and every i in 0..shown.size { shows(rows[i + 1], shown[i], found) }
}

fn verdicts(found: Survey) -> Text {
  claim found.comparisons.is_empty() or any unicode.format_table(cells, _) returned written {
    shows_all(cells, found.verdicts(), found) and result.starts_with(written)
  }

  if found.comparisons.is_empty() { return "" }

  var rows: List<List<Text>> = [
    ["Alloy", "% Pt", "Formation", "Above line", "Verdict", "Separates into", "Lowest entry"],
  ]
  for at, comparison in found.comparisons {
    invariant shows_all(rows, found.verdicts()[..at], found)

    verdict = comparison.combined
    rows.push([
      verdict.composition().name(found.partner),
      "{hull.platinum_share(verdict.composition())}",
      wording.energy_text(verdict.lowest.energy_per_atom()),
      wording.distance_text(verdict),
      wording.verdict_text(verdict, found),
      products_text(verdict, found.partner),
      wording.source_text(verdict),
    ])
  }

  unicode.format_table(rows, [:left, :right, :right, :right]) + wording.units_note
}

fn disagreements(found: Survey) -> Text {
  claim if found.comparisons.any(comparison => comparison.is_disputed()) {
    any unicode.format_table(cells, _) returned written {
      shows_all(cells, disputed_sides(found.comparisons), found) and result.ends_with(written)
    }
  }

  if not found.comparisons.any(comparison => comparison.is_disputed()) { return "" }

  var rows: List<List<Text>> = [
    ["Alloy", "Differs in", "Formation", "Above line", "Verdict", "Lowest entry"],
  ]
  for at, comparison in found.comparisons {
    if not comparison.is_disputed() { continue }

    subject = wording.subject_text(comparison)
    for side, own in comparison.by_method {
      invariant shows_all(
        rows,
        disputed_sides(found.comparisons[..at]) + comparison.by_method[..side],
        found,
      )

      rows.push([
        own.composition().name(found.partner),
        subject,
        wording.energy_text(own.lowest.energy_per_atom()),
        wording.distance_text(own),
        wording.verdict_text(own, found),
        wording.source_text(own),
      ])
    }
  }

  "Disagreements, with what each method finds by itself:\n"
    + unicode.format_table(rows, [:left, :left, :right, :right])
}

spec fn disputed_sides(comparisons: [Comparison]) -> [Verdict] {
  comparisons.flat_map(comparison => if comparison.is_disputed() {
    comparison.by_method
  } else {
    []
  })
}

fn unmeasured(found: Survey) -> Text {
  if found.unmeasured.is_empty() { return "" }

  var rows = List<List<Text>>()
  for entry in found.unmeasured {
    rows.push([entry.cell.reduced().name(found.partner), "{entry.method.label()} {entry.id}"])
  }

  "Not measured, since a pure metal wasn't found by the same method:\n"
    + unicode.format_table(rows, [])
}

fn gaps(found: Survey) -> Text {
  if found.gaps.is_empty() { return "" }
  "Couldn't be read:\n" + wording.gap_lines(found).map(line => "{line}\n").join("")
}

fn products_text(verdict: Verdict, partner: Str) -> Text {
  separation = verdict.separation else return ""
  "{product_text(separation.left, partner)} + {product_text(separation.right, partner)}"
}

fn product_text(product: Product, partner: Str) -> Text {
  "{product.share}% {product.composition.name(partner)}"
}
