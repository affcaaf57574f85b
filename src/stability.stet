// Gives each alloy composition a verdict, from its lowest formation energy.
import ./formation { Method }
import ./formula { Formula }
import ./hull { Percent, Point }

// An alloy's entry, once it has been measured against its pure metals.
pub data Calculation { id: Text, method: Method, point: Point } where point.cell.is_alloy()

// In nano-electronvolts, rounded down.
pub fn Calculation.energy_per_atom(self) -> i128 { @point.energy.floor_div(@point.cell.atoms()) }

fn Calculation.is_lower(self, other: Calculation) -> Bool {
  @point.energy * other.point.cell.atoms() < other.point.energy * @point.cell.atoms()
}

// `share` is of the alloy's atoms.
pub data Product { composition: Formula, share: Percent }

// `distance` is the height above the line, in nano-electronvolts per atom.
pub data Separation { distance: i128, left: Product, right: Product }

pub data Verdict { lowest: Calculation, separation: Separation? }

pub fn Verdict.composition(self) -> Formula { @lowest.point.cell.reduced() }

pub fn Verdict.is_stable(self) -> Bool { @separation is none }

// Every method's pure metals are at zero, since that's what its alloys were measured from.
const pure_platinum = Point { cell: Formula { platinum: 1, partner: 0 }, energy: 0 }
const pure_partner = Point { cell: Formula { platinum: 0, partner: 1 }, energy: 0 }

// Returns one verdict for each composition, from the richest in platinum.
pub fn verdicts(calculations: [Calculation]) -> List<Verdict> {
  alloys = lowest_of_each_composition(calculations)
  var points: List<Point> = [pure_platinum]
  for alloy in alloys { points.push(alloy.point) }
  points.push(pure_partner)

  places = hull.places(points)
  List.filled_by(alloys.size, i => {
    separation: Separation? = match places[i + 1] {
      :on_line => none
      :above(edge) => separate(alloys[i].point, points[edge.left], points[edge.right])
    }

    Verdict { lowest: alloys[i], separation }
  })
}

fn lowest_of_each_composition(calculations: [Calculation]) -> List<Calculation> {
  var by_composition = Map<Formula, Calculation>()
  for calculation in calculations {
    edit lowest = by_composition.get_or_insert(calculation.point.cell.reduced(), calculation)
    if calculation.is_lower(lowest) { lowest = calculation }
  }

  var alloys = by_composition.values()
  alloys.sort_with((a, b) => hull.span(a.point, b.point) > 0)
  alloys
}

fn separate(alloy: Point, left: Point, right: Point) -> Separation {
  share = hull.left_share(alloy, left, right)
  Separation {
    distance: hull.distance(alloy, left, right),
    left: Product { composition: left.cell.reduced(), share },
    right: Product { composition: right.cell.reduced(), share: 100 - share },
  }
}
