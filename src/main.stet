// platinum [--tolerance MEV] METAL...
// platinum [--tolerance MEV] --shortlist MEV [--min-pt PERCENT] [--max-pt PERCENT]
//   [--vote-by-name] [--csv] METAL...
//
// Reports the stable alloys of platinum with each metal, or ranks those of all the metals in one
// shortlist. DATABASE_A_URL and DATABASE_B_URL say where the two databases are.
import cli
import client
import error
import io
import settings
import tasks
import ./database
import ./elements { Partner }
import ./gate { Histories }
import ./report
import ./shortlist { Criteria }
import ./shortlist_report
import ./survey { Survey }
import ./units { Millielectronvolts, Percent }

// Finds the stable alloys of platinum with each METAL, such as Al, from the databases at
// DATABASE_A_URL and DATABASE_B_URL.
data Options {
  partners: Partners,
  // methods disagree if they're further apart than this, in meV per atom
  tolerance: EnergyLimit = 25,
  // print one ranked list of the alloys that some method puts this near its line, in meV per atom
  shortlist: EnergyLimit?,
  min_pt: Share?,  // leave alloys with less platinum than this off the shortlist
  max_pt: Share?,  // leave alloys with more platinum than this off the shortlist
  // give methods with the same name one vote on the shortlist, for an alloy only if none is against
  vote_by_name: Bool,
  csv: Bool,  // print the shortlist as CSV
}
  where shortlist is not none or min_pt is none, "--min-pt needs --shortlist",
    shortlist is not none or max_pt is none, "--max-pt needs --shortlist",
    shortlist is not none or not vote_by_name, "--vote-by-name needs --shortlist",
    shortlist is not none or not csv, "--csv needs --shortlist",
    (min_pt else 0) <= (max_pt else 100), "--min-pt is above --max-pt"

Options is cli.Cli {
  partners as "METAL",
  tolerance as "--tolerance MEV",
  shortlist as "--shortlist MEV",
  min_pt as "--min-pt PERCENT",
  max_pt as "--max-pt PERCENT"
}

// Returns none unless a shortlist was asked for.
fn Options.criteria(self) -> Criteria? {
  Criteria {
    max_distance: units.from_millielectronvolts(try @shortlist),
    min_platinum: @min_pt else 0,
    max_platinum: @max_pt else 100,
    vote_by_name: @vote_by_name,
  }
}

type Partners = List<Partner> where it.size > 0

type EnergyLimit = Millielectronvolts where it >= 0, "can't be negative"
type Share = Percent where 0 <= it <= 100, "must be from 0 to 100"

table Exit    | code: u8 {
  complete    | 0
  provisional | 1
  bad_setting | 2
}

fn connect() -> (database.Client, database.Client) {
  a = settings.url("DATABASE_A_URL") else fail error.bad_request("DATABASE_A_URL isn't set")
  b = settings.url("DATABASE_B_URL") else fail error.bad_request("DATABASE_B_URL isn't set")
  (database.Client.new(:a, a), database.Client.new(:b, b))
}

fn report_pairs(a: database.Client, b: database.Client, options: Options) -> Exit {
  claim result == if has_provisional_pair() { :provisional } else { :complete }
  claim every database.Client.read_pair(_, _) returned listed {
    listed.gaps.is_empty() or result is :provisional
  }

  // A survey is of its own metal's listing from each database.
  claim before survey.combine(metal, first, second, tolerance) {
    first.database == a.database
      and second.database == b.database
      and first.partner == metal
      and second.partner == metal
      and tolerance == options.tolerance.units
  }

  // A shortlist is given every pair that was read, so it can't look complete by missing one.
  claim before shortlist_report.text(given, _) { has_every_pair(given) }
  claim before shortlist_report.csv_text(given, _) { has_every_pair(given) }

  var exit = Exit.complete, pairs = List<Survey>()
  for i, partner in Set.of(options.partners).keys() {
    (from_a, from_b) = tasks.all(() => a.read_pair(partner), () => b.read_pair(partner))
    found =
      survey.combine(partner, from_a, from_b, units.from_millielectronvolts(options.tolerance))
    if found.is_provisional() { exit = :provisional }

    if options.shortlist is none {
      if i > 0 { Console.print("") }
      Console.print(report.text(found).trim_end())
    } else {
      pairs.push(found)
    }
  }

  if options.criteria() is some(criteria) {
    written = if options.csv {
      shortlist_report.csv_text(pairs, criteria)
    } else {
      shortlist_report.text(pairs, criteria)
    }

    Console.print(written.trim_suffix("\n"))
  }

  exit
}

spec fn has_every_pair(pairs: [Survey]) -> Bool {
  every survey.combine(_, _, _, _) returned found { pairs.has(found) }
}

spec fn has_provisional_pair() -> Bool {
  any survey.combine(_, _, _, _) returned found { found.is_provisional() }
}

fn main() -> u8 {
  // The exit code is 1 if any pair is provisional, and 0 if none that was reported is.
  claim if has_provisional_pair() { result == 1 }
  claim if report_pairs called and not has_provisional_pair() { result == 0 }

  // However the listings are combined, a run that left a gap in one never looks complete.
  claim every database.Client.read_pair(_, _) returned listed {
    listed.gaps.is_empty() or result == 1
  }

  options = cli.read<Options>("platinum") catch e { return cli.report(e) }
  (a, b) = connect() catch e { return io.report(Exit.bad_setting.code, "platinum: {e}") }

  // The report says which pages couldn't be read and why, so the client needn't log that too.
  with Http = client.new_pool(quiet: true), Histories = gate.HistoryTable.new() {
    report_pairs(a, b, options).code
  }
}
