// Puts calculations on a common footing, by measuring each against the pure metals from its own
// method. Raw energies are private to this module, so no other code can compare them.
import ./formula { Formula }
import ./hull { CellEnergy }
import ./units { Nanoelectronvolts }

pub table Database | label: Str {
  a                | "A"
  b                | "B"
}

// Two databases may mean different calculations by one name, so the database is part of a method.
pub data Method { database: Database, name: Text }

pub fn Method.label(self) -> Text { "{@database.label}/{@name}" }

// These are `Nanoelectronvolts` that fit in an Int: up to a billion eV either side of zero.
pub type RawEnergy = Int where -1_000_000_000_000_000_000 <= it <= 1_000_000_000_000_000_000

// One calculation in a database. Its energy is that of the whole cell.
pub type Entry {
  pub readonly id: Text,
  pub readonly method: Method,
  pub readonly cell: Formula,
  energy: RawEnergy,
}

pub fn Entry.new(id: Str, method: Method, cell: Formula, energy: RawEnergy) -> Entry {
  Entry { id, method, cell, energy }
}

type Metal = platinum | partner

fn Entry.is_pure(self, metal: Metal) -> Bool {
  match metal {
    :platinum => @cell.partner == 0
    :partner => @cell.platinum == 0
  }
}

// Rounding a reference tilts its method's whole plot, which moves no alloy off that method's own
// line, but can break an exact tie with another method. Rounding it up keeps on the line an alloy
// that ties with a mixture of that pure metal.
fn Entry.energy_per_atom(self) -> RawEnergy {
  claim (result - 1) * @cell.atoms() < @energy <= result * @cell.atoms()

  @energy.ceil_div(@cell.atoms())
}

// Returns how far each entry's cell is above the same atoms as pure metals, or none if its method
// has no entry for one of those metals.
pub fn formation_energies(entries: [Entry]) -> List<CellEnergy?> {
  claim result.size == entries.size
  claim every i in 0..entries.size { is_measured_fairly(entries, entries[i], result[i]) }

  platinum = references(entries, :platinum)
  partner = references(entries, :partner)
  entries.map(entry => {
    entry.measure(try platinum.get(entry.method), try partner.get(entry.method))
  })
}

fn Entry.measure(self, platinum: RawEnergy, partner: RawEnergy) -> CellEnergy {
  Nanoelectronvolts(@energy)
    - Nanoelectronvolts(platinum) * @cell.platinum
    - Nanoelectronvolts(partner) * @cell.partner
}

spec fn is_measured_fairly(entries: [Entry], entry: Entry, measured: CellEnergy?) -> Bool {
  energy = measured
    else return lacks(entries, entry.method, :platinum) or lacks(entries, entry.method, :partner)

  any platinum in entries {
    any partner in entries {
      is_reference(entries, platinum, entry.method, :platinum)
        and is_reference(entries, partner, entry.method, :partner)
        and energy
          == entry.energy
            - platinum.energy_per_atom() * entry.cell.platinum
            - partner.energy_per_atom() * entry.cell.partner
    }
  }
}

spec fn lacks(entries: [Entry], method: Method, metal: Metal) -> Bool {
  every entry in entries { not (entry.method == method and entry.is_pure(metal)) }
}

spec fn is_reference(entries: [Entry], pure: Entry, method: Method, metal: Metal) -> Bool {
  pure.method == method and pure.is_pure(metal) and every other in entries {
    if other.method == method and other.is_pure(metal) {
      pure.energy_per_atom() <= other.energy_per_atom()
    }
  }
}

// Returns each method's energy for one atom of the pure metal, in its lowest structure.
fn references(entries: [Entry], metal: Metal) -> Map<Method, RawEnergy> {
  claim every entry in entries {
    if entry.is_pure(metal) {
      result.get(entry.method) is some(energy) and energy <= entry.energy_per_atom()
    }
  }

  claim every method, energy in result {
    any entry in entries {
      entry.method == method and entry.is_pure(metal) and entry.energy_per_atom() == energy
    }
  }

  var lowest = Map<Method, RawEnergy>()
  for entry in entries {
    if not entry.is_pure(metal) { continue }
    per_atom = entry.energy_per_atom()
    if lowest.get(entry.method) is some(known) and known <= per_atom { continue }
    lowest[entry.method] = per_atom
  }

  lowest
}
