// Reads formulas of platinum and one partner metal, and reduces them to proportions.
import ./elements

part proofs/formula

// Far more than any calculation has, and few enough to keep the hull's arithmetic exact.
pub type AtomCount = Int where 0 <= it <= 1_000_000

pub data Formula { platinum: AtomCount, partner: AtomCount } where platinum + partner > 0

pub type Problem =
  | malformed
  | too_many_atoms
  | third_element(symbol: Text)  // The first that's neither platinum nor its partner.

pub fn Problem.message(self) -> Text {
  match self {
    :malformed => "the formula isn't element symbols with whole-number counts"
    :too_many_atoms => "the formula has over a million atoms of one metal"
    :third_element(symbol) => "the formula has another element, {symbol}"
  }
}

pub fn Formula.atoms(self) -> Int { @platinum + @partner }

pub fn Formula.is_alloy(self) -> Bool { @platinum > 0 and @partner > 0 }

// Returns the composition, which is the smallest formula with the same ratio.
pub fn Formula.reduced(self) -> Formula {
  claim same_ratio(result, self)

  divisor = @platinum.gcd(@partner)
  Formula { platinum: @platinum / divisor, partner: @partner / divisor }
}

spec fn same_ratio(a: Formula, b: Formula) -> Bool {
  a.platinum * b.partner == b.platinum * a.partner
}

pub proof fn one_composition_for_each_ratio(a: Formula, b: Formula) {
  claim (a.reduced() == b.reduced()) == same_ratio(a, b)

  if same_ratio(a, b) { same_ratio_reduces_alike(a, b) }
}

// Writes the formula with platinum first, as in Pt3Al.
pub fn Formula.name(self, partner: Str) -> Text {
  term(elements.platinum, @platinum) + term(partner, @partner)
}

fn term(symbol: Str, count: AtomCount) -> Text {
  match count {
    0 => ""
    1 => symbol
    else => "{symbol}{count}"
  }
}

const lower_case = ascii_set_where(c => c is 'a'..='z')
const digits = ascii_set_where(c => c is '0'..='9')

// Reads a formula such as "Pt3Al" or "Al2 Pt6".
pub fn parse(text: Str, partner: Str) -> Formula {
  var rest = text.trim()
  if rest.is_empty() or not rest.is_ascii() { fail Problem.malformed }

  var platinum_atoms: AtomCount = 0, partner_atoms: AtomCount = 0, third_element: Str? = none
  while not rest.is_empty() {
    symbol_end = rest.skip(1, lower_case)
    count_end = rest.skip(symbol_end, digits)
    symbol = rest[..symbol_end]
    count = parse_count(rest[symbol_end..count_end])
    if symbol == elements.platinum {
      platinum_atoms = AtomCount.of(platinum_atoms + count) else fail Problem.too_many_atoms
    } else if symbol == partner {
      partner_atoms = AtomCount.of(partner_atoms + count) else fail Problem.too_many_atoms
    } else if elements.is_element(symbol) {
      third_element = third_element else symbol
    } else {
      fail Problem.malformed
    }

    rest = rest[count_end..].trim_start()
  }

  // This comes last, so that a malformed "PT3Al" isn't said to have phosphorus.
  if third_element is some(symbol) { fail Problem.third_element(symbol) }
  Formula { platinum: platinum_atoms, partner: partner_atoms }
}

fn parse_count(numeral: Str) -> AtomCount {
  if numeral.is_empty() { return 1 }
  if numeral.starts_with("0") { fail Problem.malformed }
  count = numeral.to_int() else fail Problem.too_many_atoms
  AtomCount.of(count) else fail Problem.too_many_atoms
}
