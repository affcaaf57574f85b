// Gives each alloy composition a verdict, from its lowest formation energy.
import ./formation { Method }
import ./formula { Formula }
import ./hull { Point }
import ./units { Nanoelectronvolts, Percent }

part proofs/stability

// An alloy's entry, once it has been measured against its pure metals.
pub data Calculation { id: Text, method: Method, point: Point } where point.cell.is_alloy()

pub fn Calculation.composition(self) -> Formula { @point.cell.reduced() }

// It's rounded down.
pub fn Calculation.energy_per_atom(self) -> Nanoelectronvolts {
  @point.energy.floor_div(@point.cell.atoms())
}

// It's rounded up, so it's over a limit exactly when the true height is.
pub fn Calculation.height_above(self, other: Calculation) -> Nanoelectronvolts {
  claim every limit: Nanoelectronvolts {
    (result <= limit) == is_within(@point, other.point, limit)
  }

  difference = @point.energy * other.point.cell.atoms() - other.point.energy * @point.cell.atoms()
  -(-difference).floor_div(@point.cell.atoms() * other.point.cell.atoms())
}

fn Calculation.is_lower(self, other: Calculation) -> Bool {
  @point.energy * other.point.cell.atoms() < other.point.energy * @point.cell.atoms()
}

// `share` is of the alloy's atoms.
pub data Product { composition: Formula, share: Percent }

// `distance` is the height above the line.
pub data Separation { distance: Nanoelectronvolts, left: Product, right: Product }

pub data Verdict { lowest: Calculation, separation: Separation? }

pub fn Verdict.composition(self) -> Formula { @lowest.composition() }

pub fn Verdict.is_stable(self) -> Bool { @separation is none }

// The height above the line.
pub fn Verdict.distance(self) -> Nanoelectronvolts { @separation?.distance else 0 }

// Every method's pure metals are at zero, since that's what its alloys were measured from.
const pure_platinum = Point { cell: Formula { platinum: 1, partner: 0 }, energy: 0 }
const pure_partner = Point { cell: Formula { platinum: 0, partner: 1 }, energy: 0 }

// Returns one verdict for each composition, from the richest in platinum.
pub fn verdicts(calculations: [Calculation]) -> List<Verdict> {
  claim has_one_for_each_composition(result, calculations)
  claim every verdict in result { is_lowest(verdict.lowest, calculations) }

  // A mixture may have any number of the entries and the pure metals, in any amounts.
  claim every verdict in result {
    verdict.is_stable() == hull.no_mixture_beats(verdict.lowest.point, all_points(calculations))
  }

  claim every verdict in result {
    if verdict.separation is some(separation) {
      is_into_stable_products(separation, verdict.lowest.point, result, calculations)
    }
  }

  claim every verdict in result {
    if verdict.separation is some(separation) {
      keeps_proportion(separation, verdict.composition())
    }
  }

  claim every verdict in result { has_true_distance(verdict, calculations) }

  alloys = lowest_of_each_composition(calculations)
  var points: List<Point> = [pure_platinum]
  for alloy in alloys { points.push(alloy.point) }
  points.push(pure_partner)

  places = hull.places(points)
  prove points == all_points(alloys)
  proof lowest_points_stand_for_all(alloys, calculations)
  proof places_hold_for_all(places, points, all_points(calculations))
  found = List.filled_by(alloys.size, i => {
    Verdict { lowest: alloys[i], separation: separation_at(points[i + 1], places[i + 1], points) }
  })

  proof each_alloy_has_its_verdict(found, alloys, calculations)
  proof products_are_stable(found, points, places, calculations)
  prove every verdict in found { has_true_distance(verdict, calculations) } by {
    distance_is_true(verdict, found, calculations)
  }

  found
}

pub spec fn has_one_for_each_composition(found: [Verdict], calculations: [Calculation]) -> Bool {
  found.all_distinct(verdict => verdict.composition()) and every calculation in calculations {
    any verdict in found { verdict.composition() == calculation.composition() }
  }
}

// Whether `lowest` is one of the calculations, and none of its composition is lower per atom.
pub spec fn is_lowest(lowest: Calculation, calculations: [Calculation]) -> Bool {
  calculations.has(lowest) and every other in calculations {
    if other.composition() == lowest.composition() { is_no_higher(lowest.point, other.point) }
  }
}

// Whether comparing the distance with any limit gives the exact answer, though it's rounded.
pub spec fn has_true_distance(verdict: Verdict, calculations: [Calculation]) -> Bool {
  opaque

  every limit: Int {
    if limit >= 0 {
      (verdict.distance() <= limit)
        == hull.is_near_line(verdict.lowest.point, limit, all_points(calculations))
    }
  }
}

// Whether the products are pure metals or alloys that `found` calls stable, with one on each side
// of `alloy`, and the distance is its height above the line between them, which no entry is
// beneath.
pub spec fn is_into_stable_products(
  separation: Separation,
  alloy: Point,
  found: [Verdict],
  calculations: [Calculation],
) -> Bool {
  separation.distance > 0 and any left: Point {
    any right: Point {
      is_called_stable(left, found)
        and is_called_stable(right, found)
        and hull.is_floor(left, right, all_points(calculations))
        and is_between(separation, alloy, left, right)
    }
  }
}

spec fn is_called_stable(point: Point, found: [Verdict]) -> Bool {
  point == pure_platinum
    or point == pure_partner
    or any verdict in found { verdict.lowest.point == point and verdict.is_stable() }
}

spec fn is_between(separation: Separation, alloy: Point, left: Point, right: Point) -> Bool {
  separation.left.composition == left.cell.reduced()
    and separation.right.composition == right.cell.reduced()
    and hull.span(left, alloy) > 0
    and hull.span(alloy, right) > 0
    and hull.is_height(separation.distance, alloy, left, right)
}

// Whether the products' shares make up the whole alloy, with its own proportion of the two metals.
pub spec fn keeps_proportion(separation: Separation, alloy: Formula) -> Bool {
  opaque

  (left, right) = (separation.left, separation.right)
  left.share >= 0
    and right.share >= 0
    and left.share.units + right.share.units == 1000
    and hull.gives_back(alloy, left.share, left.composition, right.composition)
}

// The pure metals and every calculation, whether or not it's the lowest of its composition.
pub spec fn all_points(calculations: [Calculation]) -> [Point] {
  [pure_platinum] + calculations.map(calculation => calculation.point) + [pure_partner]
}

pub spec fn is_no_higher(a: Point, b: Point) -> Bool {
  a.energy * b.cell.atoms() <= b.energy * a.cell.atoms()
}

// Whether `high` is at most `limit` above `low`, per atom and with nothing rounded.
pub spec fn is_within(high: Point, low: Point, limit: Int) -> Bool {
  high.energy * low.cell.atoms() - low.energy * high.cell.atoms()
    <= limit * high.cell.atoms() * low.cell.atoms()
}

fn lowest_of_each_composition(calculations: [Calculation]) -> List<Calculation> {
  claim result.all_distinct(alloy => alloy.composition())
  claim every alloy in result { is_lowest(alloy, calculations) }
  claim every calculation in calculations {
    any alloy in result { alloy.composition() == calculation.composition() }
  }

  var by_composition = Map<Formula, Calculation>()
  for at, calculation in calculations {
    invariant every composition, alloy in by_composition {
      alloy.composition() == composition and calculations.has(alloy)
    }

    invariant every i in 0..at {
      by_composition.get(calculations[i].composition()) is some(alloy)
        and is_no_higher(alloy.point, calculations[i].point)
    }

    edit lowest = by_composition.get_or_insert(calculation.composition(), calculation)
    if calculation.is_lower(lowest) {
      prove every i in 0..at {
        if is_no_higher(lowest.point, calculations[i].point) {
          is_no_higher(calculation.point, calculations[i].point)
        }
      } by {
        no_higher_is_transitive(calculation.point, lowest.point, calculations[i].point)
      }

      lowest = calculation
    }
  }

  var alloys = by_composition.values()
  prove alloys.all_distinct(alloy => alloy.composition())
  prove every alloy in alloys { is_lowest(alloy, calculations) }
  alloys.sort_with((a, b) => hull.span(a.point, b.point) > 0)
  alloys
}

fn separation_at(alloy: Point, place: hull.Place, points: [Point]) -> Separation? {
  claim follows_from(result, alloy, place, points)
  claim if result is some(separation) { keeps_proportion(separation, alloy.cell.reduced()) }

  match place {
    :on_line => none
    :above(edge) => separate(alloy, points[edge.left], points[edge.right])
  }
}

fn separate(alloy: Point, left: Point, right: Point) -> Separation {
  claim is_between(result, alloy, left, right)
  claim keeps_proportion(result, alloy.cell.reduced())

  share = hull.left_share(alloy, left, right)
  proof reducing_keeps_shares(alloy.cell, share, left.cell, right.cell)
  Separation {
    distance: hull.distance(alloy, left, right),
    left: Product { composition: left.cell.reduced(), share },
    right: Product { composition: right.cell.reduced(), share: 100 - share },
  }
}
