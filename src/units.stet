// The units that energies and shares are held in, and the conversions between them.

// Energies are held in these, as whole numbers, so that they can be compared exactly. An energy is
// per atom unless it's said to be for whole cells, as a `RawEnergy` and a `CellEnergy` are.
pub type Nanoelectronvolts = i128

// What databases give. It has the places to hold a whole number of nano-electronvolts.
type Electronvolts = Decimal(9)

// What people give and read. It has those places too.
pub type Millielectronvolts = Decimal(6)

// What a table shows.
pub type RoundedMillielectronvolts = Decimal(1)

pub type Percent = Decimal(1)

// Rounds to the nearest, and returns none if that's too large to hold.
pub fn from_electronvolts(energy: F64) -> Nanoelectronvolts? {
  (try Electronvolts.from_float(energy, :half_even)).units
}

pub fn from_millielectronvolts(energy: Millielectronvolts) -> Nanoelectronvolts { energy.units }

pub fn to_millielectronvolts(energy: Nanoelectronvolts) -> Millielectronvolts {
  Millielectronvolts.units(Int(energy))
}

pub fn to_rounded_millielectronvolts(energy: Nanoelectronvolts) -> RoundedMillielectronvolts {
  RoundedMillielectronvolts.from_decimal(to_millielectronvolts(energy), :half_even)
    else panic("it has fewer places")
}
