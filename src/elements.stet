// The symbols of the chemical elements.

// Metalloids are here too, since alloy databases list them as they do metals.
const metals = """
  Li Be B Na Mg Al Si K Ca Sc Ti V Cr Mn Fe Co Ni Cu Zn Ga Ge As Rb Sr Y Zr Nb Mo Tc Ru Rh Pd Ag Cd
  In Sn Sb Te Cs Ba La Ce Pr Nd Pm Sm Eu Gd Tb Dy Ho Er Tm Yb Lu Hf Ta W Re Os Ir Pt Au Hg Tl Pb Bi
  Po Fr Ra Ac Th Pa U Np Pu Am Cm Bk Cf Es Fm Md No Lr Rf Db Sg Bh Hs Mt Ds Rg Cn Nh Fl Mc Lv
  """

const nonmetals = "H He C N O F Ne P S Cl Ar Se Br Kr I Xe At Rn Ts Og"

pub const platinum = "Pt"

// The metal that platinum is mixed with.
pub type Partner = Text
  where is_partner(it), "must be the symbol of a metal other than Pt, such as Al"

fn is_partner(symbol: Str) -> Bool { symbol != platinum and metals.words().has(symbol) }

pub fn is_element(symbol: Str) -> Bool {
  metals.words().has(symbol) or nonmetals.words().has(symbol)
}

expect Set.of(metals.words().list() + nonmetals.words().list()).size == 118
expect is_partner("Al") and is_partner("W")
expect not ["Pt", "O", "al", "", "Al Ni"].any(symbol => is_partner(symbol))
