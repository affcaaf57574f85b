// Turns one JSON value of a page into an entry, or says what's wrong with it.
import json { Json }
import ./formation { Database, Entry, Method, RawEnergy }
import ./formula { Formula }
import ./units

pub data Record is Json { id: Name, formula: Text, method: Name, energy: F64 }
type Name = Text where not it.is_blank(), "can't be blank"

// A value whose fields don't make a `Record`. Its formula is empty unless that field is sound.
pub data Damaged { json_text: Text, formula: Text, problem: json.Error }

pub type Decoded = whole(Record) | damaged(Damaged)

pub fn decode(raw: json.RawJson) -> Decoded {
  :whole(raw.decode<Record>() catch problem {
    return :damaged(Damaged { json_text: raw.text(), formula: formula_in(raw), problem })
  })
}

data FormulaField is Json { formula: Text }

fn formula_in(raw: json.RawJson) -> Text {
  raw.decode<FormulaField>().formula catch _ { "" }
}

fn Decoded.formula(self) -> Str {
  match self {
    :whole(record) => record.formula
    :damaged(damaged) => damaged.formula
  }
}

// A repeat is known by the fields that matter, since others, such as a timestamp, may vary.
pub type Identity =
  | fields(id: Text, formula: Text, method: Text, energy_bits: u64)
  | json_text(Text)

pub fn Decoded.identity(self) -> Identity {
  match self {
    :whole(record) => :fields(record.id, record.formula, record.method, record.energy.bits())
    :damaged(damaged) => :json_text(damaged.json_text)
  }
}

pub type Fault = field(message: Text) | formula(formula.Problem) | energy_out_of_range

pub fn Fault.message(take self) -> Text {
  match take self {
    :field(message) => message
    :formula(problem) => problem.message()
    :energy_out_of_range => "the energy isn't within a billion eV of zero"
  }
}

pub fn Decoded.entry(self, database: Database, partner: Str) -> Entry {
  claim if succeeds {
    self is :whole(record)
      and formula.parse(record.formula, partner) returns cell
      and raw_energy(record.energy) is some(energy)
      and result == Entry.new(record.id, Method { database, name: record.method }, cell, energy)
  }

  // Of several faults, the first here is the one that's given.
  match (parsed(@formula(), partner), self) {
    (:refused(:third_element(symbol)), _) => fail Fault.formula(:third_element(symbol))
    (_, :damaged(damaged)) => fail Fault.field("{damaged.problem}")
    (:refused(problem), :whole(_)) => fail Fault.formula(problem)
    (:cell(cell), :whole(record)) => {
      energy = raw_energy(record.energy) else fail Fault.energy_out_of_range
      Entry.new(record.id, Method { database, name: record.method }, cell, energy)
    }
  }
}

type Parsed = cell(Formula) | refused(formula.Problem)

fn parsed(text: Str, partner: Str) -> Parsed {
  :cell(formula.parse(text, partner) catch problem { return :refused(problem) })
}

fn raw_energy(electronvolts: F64) -> RawEnergy? {
  RawEnergy.of(try units.from_electronvolts(electronvolts))
}
