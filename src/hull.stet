// The lower convex hull: the line stretched beneath formation energies plotted against proportion.
//
// A point keeps its whole cell's atoms and energy, and points are compared by cross-multiplying.
// So nothing is rounded before a verdict, and a point that's exactly on the line is found there.
import ./formula { Formula }
import ./units { Nanoelectronvolts, Percent }

part proofs/hull

// A whole cell's energy. The range keeps a product with two atom counts inside an i128.
pub type CellEnergy = Nanoelectronvolts where -max_cell_energy <= it <= max_cell_energy
const max_cell_energy: Nanoelectronvolts = 4_000_000_000_000_000_000_000_000

pub data Point { cell: Formula, energy: CellEnergy }

// A straight part of the hull, given by the indexes of the points at its ends.
pub data Edge { left: Size, right: Size }

pub type Place = on_line | above(Edge)

// Is positive if `right` has a larger share of the partner metal than `left`, and 0 if the same.
pub fn span(left: Point, right: Point) -> Int {
  left.cell.platinum * right.cell.partner - left.cell.partner * right.cell.platinum
}

// `span(left, right)` cells of `point` have the same atoms as `span(point, right)` cells of `left`
// and `span(left, point)` cells of `right`. Returns how much more energy they have than that
// mixture, which is positive if `point` is above the straight line through the other two.
pub fn excess(point: Point, left: Point, right: Point) -> Nanoelectronvolts {
  point.energy * span(left, right)
    - left.energy * span(point, right)
    - right.energy * span(left, point)
}

// What `excess` means to a metallurgist: however some cells of `point` separate into cells of the
// other two, with every atom kept, it's positive exactly when that releases energy.
pub proof fn excess_is_energy_released(
  point: Point,
  left: Point,
  right: Point,
  cells: Int,
  left_cells: Int,
  right_cells: Int,
) {
  require span(left, right) > 0, cells > 0
  require cells * point.cell.platinum
    == left_cells * left.cell.platinum + right_cells * right.cell.platinum
  require cells * point.cell.partner
    == left_cells * left.cell.partner + right_cells * right.cell.partner
  claim (excess(point, left, right) > 0)
    == (cells * point.energy > left_cells * left.energy + right_cells * right.energy)

  excess_scales(point, left, right, cells, left_cells, right_cells)
  product_sign(
    span(left, right),
    cells * point.energy - left_cells * left.energy - right_cells * right.energy,
  )
}

// Returns the height of `point` above the line through the other two. It's rounded up, so that a
// point that's above the line never has a distance of 0.
pub fn distance(point: Point, left: Point, right: Point) -> Nanoelectronvolts {
  require span(left, right) > 0
  claim is_height(result, point, left, right)

  -(-excess(point, left, right)).floor_div(span(left, right) * point.cell.atoms())
}

pub spec fn is_height(height: Int, point: Point, left: Point, right: Point) -> Bool {
  atoms = span(left, right) * point.cell.atoms()
  (height - 1) * atoms < excess(point, left, right) <= height * atoms
}

// What a height means to a metallurgist: it's the energy that each atom releases by separating.
pub proof fn height_is_energy_released(height: Int, point: Point, left: Point, right: Point) {
  require is_height(height, point, left, right)

  spec cells = span(left, right)
  spec left_cells = span(point, right)
  spec right_cells = span(left, point)
  spec released = cells * point.energy - left_cells * left.energy - right_cells * right.energy
  claim cells * point.cell.platinum
    == left_cells * left.cell.platinum + right_cells * right.cell.platinum
  claim cells * point.cell.partner
    == left_cells * left.cell.partner + right_cells * right.cell.partner
  claim (height - 1) * cells * point.cell.atoms() < released <= height * cells * point.cell.atoms()
}

// The share of platinum as it's printed, which is what a shortlist's limits go by.
pub fn platinum_share(composition: Formula) -> Percent {
  claim 2 * (result.units * composition.atoms() - 1000 * composition.platinum).abs()
    <= composition.atoms()

  Percent.from_ratio(100 * composition.platinum, composition.atoms(), :half_even)
    else panic("a share is at most the whole")
}

// The lever rule: the share of `point`'s atoms that end up in `left` when it separates.
pub fn left_share(point: Point, left: Point, right: Point) -> Percent {
  require span(left, point) > 0, span(point, right) > 0
  claim 0 <= result <= 100
  claim gives_back(point.cell, result, left.cell, right.cell)

  left_atoms = span(point, right) * left.cell.atoms()
  all_atoms = span(left, right) * point.cell.atoms()
  Percent(100).mul_div(left_atoms, all_atoms, :half_even) else panic("a share is at most the whole")
}

// Whether taking `share` of the atoms from `left`, and the rest from `right`, gives `alloy`'s own
// proportion of platinum, as nearly as any tenth of a percent could. The three proportions are put
// over one denominator, and a Percent's units are thousandths of the whole.
pub spec fn gives_back(alloy: Formula, share: Percent, left: Formula, right: Formula) -> Bool {
  in_alloy = alloy.platinum * left.atoms() * right.atoms()
  in_left = left.platinum * alloy.atoms() * right.atoms()
  in_right = right.platinum * alloy.atoms() * left.atoms()
  error = share.units * in_left + (1000 - share.units) * in_right - 1000 * in_alloy
  in_right - in_left <= 2 * error <= in_left - in_right
}

// Says where each point is. They have to be in order, from the richest in platinum.
pub fn places(points: [Point]) -> List<Place> {
  require points.size > 0, every i in 1..points.size { span(points[i - 1], points[i]) > 0 }
  claim result.size == points.size

  // A point on the line can't lower its energy by separating into any two others.
  claim every i in 0..points.size {
    if result[i] is :on_line { is_unbeaten(points, i) }
  }

  // It's also on a straight line that has no point beneath it, which rules out larger mixtures.
  claim every i in 1..points.size {
    if result[i] is :on_line { is_supported(points[i], points) }
  }

  // Any other point can lower its energy, by separating into two that are on the line and have no
  // point beneath their edge.
  claim every i in 0..points.size {
    if result[i] is :above(edge) {
      is_over(points, i, edge) and result[edge.left] is :on_line and result[edge.right] is :on_line
    }
  }

  var placed: List<Place> = [:on_line]
  on_line = vertices(points)
  for v in 1..on_line.size {
    invariant placed.size == on_line[v - 1] + 1 and placed[placed.size - 1] is :on_line
    invariant every i in 0..placed.size {
      if placed[i] is :on_line {
        is_unbeaten(points, i) and (i == 0 or is_supported(points[i], points))
      }
    }

    invariant every i in 0..placed.size {
      if placed[i] is :above(below) {
        is_over(points, i, below)
          and below.right < placed.size
          and placed[below.left] is :on_line
          and placed[below.right] is :on_line
      }
    }

    edge = Edge { left: on_line[v - 1], right: on_line[v] }
    placed.append(places_along(points, edge))
  }

  placed
}

pub spec fn is_unbeaten(points: [Point], at: Int) -> Bool {
  every left in 0..at {
    every right in at + 1..points.size { excess(points[at], points[left], points[right]) <= 0 }
  }
}

// Whether `point` is on a straight line that has none of `points` beneath it.
pub spec fn is_supported(point: Point, points: [Point]) -> Bool {
  any left: Point {
    any right: Point {
      is_floor(left, right, points) and excess(point, left, right) == 0
    }
  }
}

// Whether none of `points` is below the straight line from `left` to `right`.
pub spec fn is_floor(left: Point, right: Point, points: [Point]) -> Bool {
  span(left, right) > 0 and every point in points { excess(point, left, right) >= 0 }
}

// Whether `mixture`, which lists each of its cells, has the same atoms as `cells` cells of `point`,
// and less energy. This is what it means to be unstable, and it uses none of the hull's geometry.
pub spec fn beats(mixture: [Point], point: Point, cells: Int) -> Bool {
  mixture.sum(part => part.cell.platinum) == cells * point.cell.platinum
    and mixture.sum(part => part.cell.partner) == cells * point.cell.partner
    and mixture.sum(part => part.energy) < cells * point.energy
}

// Whether no mixture of `points` beats `point`, however many it has and in whatever amounts.
pub spec fn no_mixture_beats(point: Point, points: [Point]) -> Bool {
  every mixture: List<Point> {
    every cells: Int {
      if every part in mixture { points.has(part) } { not beats(mixture, point, cells) }
    }
  }
}

// Whether `point` releases at most `limit` per atom by separating into any two of `points`. This is
// what it means to be within that distance of their line, and it doesn't depend on finding the
// line.
pub spec fn is_near_line(point: Point, limit: Int, points: [Point]) -> Bool {
  every left in points {
    every right in points {
      if span(left, point) > 0 and span(point, right) > 0 {
        excess(point, left, right) <= limit * span(left, right) * point.cell.atoms()
      }
    }
  }
}

pub proof fn support_rules_out_mixtures(point: Point, points: [Point]) {
  require is_supported(point, points)
  claim no_mixture_beats(point, points)

  prove every left: Point {
    every right: Point {
      if is_floor(left, right, points) and excess(point, left, right) == 0 {
        no_mixture_beats(point, points)
      }
    }
  } by {
    floor_rules_out_mixtures(point, points, left, right)
  }
}

pub proof fn excess_gives_a_better_mixture(
  point: Point,
  left: Point,
  right: Point,
  points: [Point],
) {
  require points.has(left), points.has(right), span(left, point) > 0, span(point, right) > 0
  require excess(point, left, right) > 0
  claim not no_mixture_beats(point, points)

  mixture = repeated(left, span(point, right)) + repeated(right, span(left, point))
  prove beats(mixture, point, span(left, right))
}

pub spec fn is_over(points: [Point], at: Int, edge: Edge) -> Bool {
  edge.left < at < edge.right < points.size
    and excess(points[at], points[edge.left], points[edge.right]) > 0
    and is_beneath(points, edge.left, edge.right, points.size)
}

// Whether none of the first `count` points is below the straight line through `left` and `right`.
spec fn is_beneath(points: [Point], left: Int, right: Int, count: Int) -> Bool {
  every i in 0..count { excess(points[i], points[left], points[right]) >= 0 }
}

// Places the points after the edge's left end, up to and including its right end.
fn places_along(points: [Point], edge: Edge) -> List<Place> {
  proved require is_in_order(points), edge.left < edge.right < points.size
  proved require is_beneath(points, edge.left, edge.right, points.size)
  claim result.size == edge.right - edge.left and result[result.size - 1] is :on_line
  claim every i in 0..result.size { is_placed(points, edge.left + 1 + i, edge, result[i]) }

  var placed = List<Place>()
  for at in edge.left + 1..edge.right + 1 {
    invariant placed.size == at - edge.left - 1
    invariant every i in 0..placed.size { is_placed(points, edge.left + 1 + i, edge, placed[i]) }

    if excess(points[at], points[edge.left], points[edge.right]) > 0 {
      placed.push(:above(edge))
    } else {
      proof on_edge_is_unbeaten(points, edge, at)
      proof on_edge_is_supported(points, edge, at)
      placed.push(:on_line)
    }
  }

  placed
}

// Returns the indexes of the points where the hull's edges meet, by Andrew's monotone chain.
fn vertices(points: [Point]) -> List<Size> {
  proved require points.size > 0, is_in_order(points)
  claim is_chain(points, result, points.size) and result[result.size - 1] == points.size - 1

  var chain: List<Size> = [0]
  for next in 1..points.size {
    invariant is_chain(points, chain, next) and chain[chain.size - 1] == next - 1

    while chain.size > 1
        and excess(points[next], points[chain[chain.size - 2]], points[chain[chain.size - 1]]) < 0 {
      invariant is_chain(points, chain, next)
        and is_clear_between(points, chain[chain.size - 1], next)

      proof dropping_keeps_clear(points, chain[chain.size - 2], chain[chain.size - 1], next)
      _ = chain.pop()
    }

    proof chain_grows(points, chain, next)
    chain.push(next)
  }

  chain
}
