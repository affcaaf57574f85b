// The tolerance, and how a difference between methods is printed.
import server/scenarios { CommandResult, Peers, run_command }
import ../main { with_databases }
import ../samples { Row, one_alloy, records_of }
import ./fakes { Stocked }

with scenarios
with Peers = Stocked {}

test "the tolerance is in meV per atom" {
  with_databases(() => {
    expect run_command("Al --tolerance 39.9").stdout.contains("energy, by 40.0")
    expect not run_command("Al --tolerance 40").stdout.contains("energy, by")
  })
}

// The two methods are exactly 25 meV per atom apart on PtSi, and only just over that on Pt3Si.
const silicon_rows: List<Row> = [
  ("PBE", "Pt", -6.0),
  ("PBE", "Si", -5.0),
  ("PBE", "PtSi", -12.0),
  ("PBE", "Pt3Si", -24.6),
  ("LDA", "Pt", -7.0),
  ("LDA", "Si", -6.0),
  ("LDA", "PtSi", -14.05),
  ("LDA", "Pt3Si", -28.700000001),
]

test "the tolerance is 25 meV per atom unless it's given" {
  with_databases(() => {
    Peers.stock("a Pt,Si", records_of(silicon_rows))
    disputed = run_command("Si").stdout.lines().filter(line => line.contains("energy, by 25.0"))
    expect disputed.size == 2 and disputed.all(line => line.starts_with("Pt3Si "))
  })
}

// With no tolerance, how PtAl's methods differ in the report's two rows, the shortlist and the
// CSV's two rows.
fn differences() -> List<Text> {
  ["", "--shortlist 25", "--shortlist 25 --csv"].flat_map(options => {
    run = run_command("--tolerance 0 {options} Al")
    expect run.exit_code == 0
    run.stdout.lines().filter_map(line => {
      figure = (try line.cut_text("energy, by ").1).cut(' ').0.cut('"').0
      "{figure}"
    })
  })
}

test "a difference that's too small to show isn't given as 0.0" {
  thirds: List<Row> = [("PBE", "Pt3", -19.0), ("PBE", "Al3", -13.0), ("PBE", "Pt3Al3", -32.6)]
  (a, b, figure) = each(
    (one_alloy("Al"), one_alloy("Al", -12.00008), "<0.1"),
    (thirds, one_alloy("Al", -10.2), "<0.1"),
    (one_alloy("Al"), one_alloy("Al", -12.0002), "0.1"),
  )
  with_databases(() => {
    Peers.stock("a Pt,Al", records_of(a))
    Peers.stock("b Pt,Al", records_of(b))
    expect differences() == List<Text>.filled(5, figure)
  })
}

type ThreeDigits = Int where 1 <= it <= 999
type Magnitude = Int where 1 <= it <= 6

test "a difference of any size is given truly, and never as zero" (
  digits: ThreeDigits,
  magnitude: Magnitude,
) {
  nanoelectronvolts = digits * 10.pow(magnitude - 1)
  with_databases(() => {
    Peers.stock("a Pt,Al", records_of(one_alloy("Al")))
    Peers.stock("b Pt,Al", records_of(one_alloy("Al", -12.0 - F64(2 * nanoelectronvolts) / 1e9)))
    figures = differences()
    expect figures == List.filled(5, figures[0])
    if nanoelectronvolts <= 50_000 {
      expect figures[0] == "<0.1"
    } else {
      expect figures[0].replace(".", "").to_int() is some(tenths)
        and (tenths * 100_000 - nanoelectronvolts).abs() <= 50_000
    }
  })
}

// With nothing rounded, Pt2Al would be exactly on the line.
test "rounding a pure metal can break an exact tie between methods" {
  expected = """
    Pt-Al: stable at Pt3Al, PtAl

    Alloy  % Pt  Formation  Above line  Verdict   Separates into            Lowest entry
    Pt3Al  75.0     -500.0         0.0  stable                              A/PBE e3
    Pt2Al  66.7     -666.7        <0.1  unstable  66.7% Pt3Al + 33.3% PtAl  B/PBE e4
    PtAl   50.0    -1000.0         0.0  stable                              B/PBE e3
    Energies are in meV per atom, and percentages are of atoms.

    Disagreements, with what each method finds by itself:
    Alloy  Differs in  Formation  Above line  Verdict  Lowest entry
    Pt2Al  verdict        -666.7         0.0  stable   B/PBE e4

    """
  a: List<Row> = [("PBE", "Pt3", -18.001), ("PBE", "Al", -4.0), ("PBE", "Pt3Al", -24.001)]
  with_databases(() => {
    Peers.stock("a Pt,Al", records_of(a))
    Peers.stock("b Pt,Al", records_of(one_alloy("Al") + [("PBE", "Pt2Al", -18.0)]))
    expect run_command("Al") == CommandResult { stdout: expected }
  })
}
