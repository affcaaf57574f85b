part of stability

proof fn no_higher_is_transitive(a: Point, b: Point, c: Point) {
  require is_no_higher(a, b), is_no_higher(b, c)
  claim is_no_higher(a, c)
}

// Whether `lowest` are some of `all`, and each of the rest is at or directly above one of them.
spec fn stand_for(lowest: [Point], all: [Point]) -> Bool {
  (every point in lowest { all.has(point) }) and every point in all {
    any low in lowest { is_under(low, point) }
  }
}

spec fn is_under(low: Point, high: Point) -> Bool {
  low.cell.reduced() == high.cell.reduced() and is_no_higher(low, high)
}

proof fn is_among_all_points(point: Point, calculations: [Calculation]) {
  claim all_points(calculations).has(point)
    == (point == pure_platinum
      or point == pure_partner
      or any calculation in calculations { calculation.point == point })
}

proof fn lowest_points_stand_for_all(alloys: [Calculation], calculations: [Calculation]) {
  require every alloy in alloys { is_lowest(alloy, calculations) }
  require every calculation in calculations {
    any alloy in alloys { alloy.composition() == calculation.composition() }
  }

  claim stand_for(all_points(alloys), all_points(calculations))

  prove every point in all_points(calculations) {
    any low in all_points(alloys) { is_under(low, point) }
  } by {
    is_among_all_points(point, calculations)
  }
}

proof fn higher_stays_above(low: Point, high: Point, left: Point, right: Point) {
  require is_under(low, high), hull.span(left, right) > 0, hull.excess(low, left, right) >= 0
  claim hull.excess(high, left, right) >= 0

  formula.one_composition_for_each_ratio(low.cell, high.cell)
  rise = high.energy * low.cell.atoms() - low.energy * high.cell.atoms()
  prove hull.excess(high, left, right) * low.cell.atoms()
    == hull.excess(low, left, right) * high.cell.atoms() + hull.span(left, right) * rise
  prove hull.span(left, right) * rise >= 0
  prove hull.excess(low, left, right) * high.cell.atoms() >= 0
}

proof fn floor_holds_for_all(left: Point, right: Point, lowest: [Point], all: [Point]) {
  require stand_for(lowest, all), hull.is_floor(left, right, lowest)
  claim hull.is_floor(left, right, all)

  prove every point in all { hull.excess(point, left, right) >= 0 } by {
    if lowest.first_where(each => is_under(each, point)) is some(low) {
      higher_stays_above(low, point, left, right)
    }
  }
}

proof fn support_holds_for_all(point: Point, lowest: [Point], all: [Point]) {
  require stand_for(lowest, all), hull.is_supported(point, lowest)
  claim hull.no_mixture_beats(point, all)

  prove every left: Point {
    every right: Point {
      if hull.is_floor(left, right, lowest) { hull.is_floor(left, right, all) }
    }
  } by {
    floor_holds_for_all(left, right, lowest, all)
  }

  hull.support_rules_out_mixtures(point, all)
}

proof fn places_hold_for_all(places: [hull.Place], lowest: [Point], all: [Point]) {
  require stand_for(lowest, all), places.size == lowest.size, hull.is_in_order(lowest)
  require every i in 1..lowest.size {
    if places[i] is :on_line { hull.is_supported(lowest[i], lowest) }
  }

  require every i in 1..lowest.size {
    if places[i] is :above(edge) { hull.is_over(lowest, i, edge) }
  }

  claim every i in 1..lowest.size {
    (places[i] is :on_line) == hull.no_mixture_beats(lowest[i], all)
  }

  prove every i in 1..lowest.size {
    (places[i] is :on_line) == hull.no_mixture_beats(lowest[i], all)
  } by {
    match places[i] {
      :on_line => support_holds_for_all(lowest[i], lowest, all)
      :above(edge) => {
        hull.in_order(lowest, edge.left, i)
        hull.excess_gives_a_better_mixture(lowest[i], lowest[edge.left], lowest[edge.right], all)
      }
    }
  }
}

proof fn products_are_stable(
  found: [Verdict],
  points: [Point],
  places: [hull.Place],
  calculations: [Calculation],
) {
  require points.size == found.size + 2, places.size == points.size
  require points[0] == pure_platinum, points[points.size - 1] == pure_partner
  require stand_for(points, all_points(calculations)), hull.is_in_order(points)
  require every i in 0..found.size { found[i].lowest.point == points[i + 1] }
  require every i in 0..found.size {
    follows_from(found[i].separation, points[i + 1], places[i + 1], points)
  }

  require every i in 0..points.size {
    if places[i] is :above(edge) {
      hull.is_over(points, i, edge)
        and places[edge.left] is :on_line
        and places[edge.right] is :on_line
    }
  }

  claim every verdict in found {
    if verdict.separation is some(separation) {
      is_into_stable_products(separation, verdict.lowest.point, found, calculations)
    }
  }

  prove every i in 0..points.size {
    if places[i] is :on_line { is_called_stable(points[i], found) }
  }

  prove every i in 0..found.size {
    if found[i].separation is some(separation) {
      is_into_stable_products(separation, found[i].lowest.point, found, calculations)
    }
  } by {
    if places[i + 1] is :above(edge) and found[i].separation is some(products) {
      hull.in_order(points, edge.left, edge.right)
      height_is_positive(products.distance, points[i + 1], points[edge.left], points[edge.right])
      floor_holds_for_all(points[edge.left], points[edge.right], points, all_points(calculations))
      prove is_called_stable(points[edge.left], found)
        and is_called_stable(points[edge.right], found)
    }
  }
}

spec fn follows_from(
  separation: Separation?,
  alloy: Point,
  place: hull.Place,
  points: [Point],
) -> Bool {
  opaque

  match place {
    :on_line => separation is none
    :above(edge) => edge.left < points.size
      and edge.right < points.size
      and separation is some(products)
      and is_between(products, alloy, points[edge.left], points[edge.right])
  }
}

proof fn each_alloy_has_its_verdict(
  found: [Verdict],
  alloys: [Calculation],
  calculations: [Calculation],
) {
  require found.size == alloys.size, every i in 0..alloys.size { found[i].lowest == alloys[i] }
  require alloys.all_distinct(alloy => alloy.composition())
  require every calculation in calculations {
    any alloy in alloys { alloy.composition() == calculation.composition() }
  }

  claim has_one_for_each_composition(found, calculations)
}

proof fn height_is_positive(height: Int, point: Point, left: Point, right: Point) {
  require hull.is_height(height, point, left, right)
  require hull.span(left, right) > 0, hull.excess(point, left, right) > 0
  claim height > 0
}

proof fn reducing_keeps_shares(alloy: Formula, share: Percent, left: Formula, right: Formula) {
  require hull.gives_back(alloy, share, left, right)
  claim hull.gives_back(alloy.reduced(), share, left.reduced(), right.reduced())

  scaling_keeps_shares(
    alloy.reduced(),
    alloy,
    alloy.platinum.gcd(alloy.partner),
    share,
    left,
    right,
  )
  scaling_keeps_shares(
    left.reduced(),
    left,
    left.platinum.gcd(left.partner),
    share,
    alloy.reduced(),
    right,
  )
  scaling_keeps_shares(
    right.reduced(),
    right,
    right.platinum.gcd(right.partner),
    share,
    alloy.reduced(),
    left.reduced(),
  )
}

// A cell can stand in for a multiple of it, as the alloy or as either product.
proof fn scaling_keeps_shares(
  small: Formula,
  large: Formula,
  scale: Int,
  share: Percent,
  a: Formula,
  b: Formula,
) {
  require scale > 0,
    large.platinum == scale * small.platinum,
    large.partner == scale * small.partner
  claim if hull.gives_back(large, share, a, b) { hull.gives_back(small, share, a, b) }
  claim if hull.gives_back(a, share, large, b) { hull.gives_back(a, share, small, b) }
  claim if hull.gives_back(a, share, b, large) { hull.gives_back(a, share, b, small) }
}

proof fn distance_is_true(verdict: Verdict, found: [Verdict], calculations: [Calculation]) {
  require every other in found { calculations.has(other.lowest) }
  require match verdict.separation {
    some(separation) =>
      is_into_stable_products(separation, verdict.lowest.point, found, calculations)
    none => hull.no_mixture_beats(verdict.lowest.point, all_points(calculations))
  }

  claim has_true_distance(verdict, calculations)

  (alloy, points) = (verdict.lowest.point, all_points(calculations))
  prove every limit: Int {
    if limit >= 0 {
      (verdict.distance() <= limit) == hull.is_near_line(alloy, limit, points)
    }
  } by {
    if verdict.separation is some(separation) {
      prove every left: Point {
        every right: Point {
          if is_called_stable(left, found)
              and is_called_stable(right, found)
              and hull.is_floor(left, right, points)
              and is_between(separation, alloy, left, right) {
            (separation.distance <= limit) == hull.is_near_line(alloy, limit, points)
          }
        }
      } by {
        is_among_all_points(left, calculations)
        is_among_all_points(right, calculations)
        hull.height_decides_nearness(separation.distance, alloy, left, right, points, limit)
      }
    } else {
      hull.unbeaten_is_near_line(alloy, limit, points)
    }
  }
}
