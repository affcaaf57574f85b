// Cells are small and energies few, so that compositions often repeat and points often tie.
type FewAtoms = Int where 1 <= it <= 4
type SmallEnergy = Int where -6 <= it <= 2
data Sample { platinum: FewAtoms, partner: FewAtoms, electronvolts: SmallEnergy }

fn Sample.calculation(self) -> Calculation {
  cell = Formula { platinum: @platinum, partner: @partner }
  point = Point { cell, energy: @electronvolts * 1_000_000_000 }
  Calculation { id: "1", method: Method { database: :a, name: "PBE" }, point }
}

// The model is the plot itself, in floats: x is the partner's share, and y the energy per atom.
data Dot { x: F64, y: F64 }

fn proportion(platinum: Int, partner: Int) -> F64 { F64(partner) / F64(platinum + partner) }

fn Sample.dot(self) -> Dot {
  Dot { x: proportion(@platinum, @partner), y: F64(@electronvolts) / F64(@platinum + @partner) }
}

fn lowest_dot(dots: [Dot], composition: Formula) -> Dot {
  x = proportion(composition.platinum, composition.partner)
  dots.filter(dot => dot.x == x).min_by(dot => dot.y) else panic("nothing has this composition")
}

// Tries every straight line between two dots.
fn line_beneath(dots: [Dot], x: F64) -> F64 {
  var height = F64.infinity()
  for left in dots {
    for right in dots {
      if left.x <= x <= right.x and left.x < right.x {
        height = min(height, left.y + (right.y - left.y) * (x - left.x) / (right.x - left.x))
      }
    }
  }

  height
}

fn is_near(a: F64, b: F64) -> Bool { (a - b).abs() < 2e-9 }

test "verdicts match a search of every pair of points" (samples: List<Sample>) {
  dots = samples.map(sample => sample.dot()) + [Dot { x: 0, y: 0 }, Dot { x: 1, y: 0 }]
  found = verdicts(samples.map(sample => sample.calculation()))

  var proportions = samples.map(sample => sample.dot().x).sorted_by(x => x)
  proportions.dedup()
  expect found.map(verdict => lowest_dot(dots, verdict.composition()).x) == proportions

  for verdict in found {
    alloy = lowest_dot(dots, verdict.composition())
    line = line_beneath(dots, alloy.x)
    expect is_near(F64(Int(verdict.lowest.energy_per_atom())) / 1e9, alloy.y)
    expect verdict.is_stable() == is_near(alloy.y, line)

    separation = verdict.separation else continue
    expect is_near(F64(Int(separation.distance)) / 1e9, alloy.y - line)

    left = lowest_dot(dots, separation.left.composition)
    right = lowest_dot(dots, separation.right.composition)
    expect left.x < alloy.x < right.x
    right_share = (alloy.x - left.x) / (right.x - left.x)
    expect is_near(left.y * (1 - right_share) + right.y * right_share, line)
    expect (F64(separation.right.share) - 100 * right_share).abs() < 0.0501
    expect separation.left.share + separation.right.share == 100

    // The products are the nearest stable compositions, even if others are in line with them.
    between = dots.filter(dot => left.x < dot.x < right.x)
    expect not between.any(dot => is_near(dot.y, line_beneath(dots, dot.x)))
  }
}

test "a larger cell doesn't win by having more atoms" {
  small = Sample { platinum: 1, partner: 1, electronvolts: -2 }.calculation()
  large = Sample { platinum: 2, partner: 2, electronvolts: -3 }.calculation()
  expect verdicts([large, small]) == [Verdict { lowest: small, separation: none }]
}
