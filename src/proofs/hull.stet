part of hull

pub spec fn is_in_order(points: [Point]) -> Bool {
  every i in 1..points.size { span(points[i - 1], points[i]) > 0 }
}

// Whether `chain` goes rightward from the first point, by edges beneath the first `count` points.
spec fn is_chain(points: [Point], chain: [Size], count: Int) -> Bool {
  chain.size > 0
    and chain[0] == 0
    and (every v in 0..chain.size { chain[v] < count })
    and every v in 1..chain.size {
      chain[v - 1] < chain[v] and is_beneath(points, chain[v - 1], chain[v], count)
    }
}

spec fn is_clear_between(points: [Point], left: Int, right: Int) -> Bool {
  every i in left..right { excess(points[i], points[left], points[right]) >= 0 }
}

spec fn is_placed(points: [Point], at: Int, edge: Edge, place: Place) -> Bool {
  match place {
    :on_line => is_unbeaten(points, at) and is_supported(points[at], points)
    :above(below) => below == edge and is_over(points, at, edge)
  }
}

// The identity that the other lemmas rest on. The height of `point` above the line through `c` and
// `d` is a blend of the heights of `a` and `b`, plus its own height above the line through those.
proof fn heights_blend(point: Point, a: Point, b: Point, c: Point, d: Point) {
  claim span(a, b) * excess(point, c, d)
    == span(point, b) * excess(a, c, d)
      + span(a, point) * excess(b, c, d)
      + span(c, d) * excess(point, a, b)
}

proof fn excess_scales(
  point: Point,
  left: Point,
  right: Point,
  cells: Int,
  left_cells: Int,
  right_cells: Int,
) {
  require cells * point.cell.platinum
    == left_cells * left.cell.platinum + right_cells * right.cell.platinum
  require cells * point.cell.partner
    == left_cells * left.cell.partner + right_cells * right.cell.partner
  claim cells * excess(point, left, right)
    == span(left, right)
      * (cells * point.energy - left_cells * left.energy - right_cells * right.energy)
}

proof fn product_sign(a: Int, b: Int) {
  claim (a * b > 0) == (a > 0 and b > 0 or a < 0 and b < 0)
  claim (a * b == 0) == (a == 0 or b == 0)
}

pub proof fn in_order(points: [Point], left: Int, right: Int) {
  require is_in_order(points), 0 <= left <= right < points.size
  claim if left < right {
    span(points[left], points[right]) > 0
  } else {
    span(points[left], points[right]) == 0
  }

  decreases right

  if left < right - 1 { in_order(points, left, right - 1) }
}

// Turning a line downward about `pivot` leaves above it whatever was above it to the right.
proof fn turn_down(point: Point, pivot: Point, high: Point, low: Point) {
  require span(pivot, high) > 0, span(pivot, low) > 0, span(pivot, point) >= 0
  require excess(low, pivot, high) < 0, excess(point, pivot, high) >= 0
  claim excess(point, pivot, low) >= 0

  heights_blend(point, pivot, high, pivot, low)  // No term of this blend is negative.
  product_sign(span(pivot, point), excess(high, pivot, low))
  product_sign(span(pivot, low), excess(point, pivot, high))
  product_sign(span(pivot, high), excess(point, pivot, low))
}

// Turning a line upward about `pivot` leaves above it whatever was above it to the left.
proof fn turn_up(point: Point, previous: Point, pivot: Point, next: Point) {
  require span(previous, pivot) > 0, span(pivot, next) > 0, span(point, pivot) >= 0
  require excess(next, previous, pivot) >= 0, excess(point, previous, pivot) >= 0
  claim excess(point, pivot, next) >= 0

  heights_blend(point, previous, pivot, pivot, next)  // No term of this blend is negative.
  product_sign(span(point, pivot), excess(previous, pivot, next))
  product_sign(span(pivot, next), excess(point, previous, pivot))
  product_sign(span(previous, pivot), excess(point, pivot, next))
}

// The edge from `a` to `b` is beneath `c`, and the later one from `c` to `next` is beneath `a`.
proof fn above_earlier_edge(next: Point, a: Point, b: Point, c: Point) {
  require span(a, b) > 0, span(a, c) > 0, span(a, next) > 0
  require excess(c, a, b) >= 0, excess(a, c, next) >= 0
  claim excess(next, a, b) >= 0

  heights_blend(next, a, c, a, b)  // No term of this blend is negative.
  product_sign(span(a, next), excess(c, a, b))
  product_sign(span(a, b), excess(next, a, c))
  product_sign(span(a, c), excess(next, a, b))
}

// `point` is on the line through `c` and `d`, which is beneath `left` and `right`.
proof fn no_better_mixture(point: Point, left: Point, right: Point, c: Point, d: Point) {
  require span(left, point) > 0, span(point, right) > 0, span(c, d) > 0
  require excess(point, c, d) == 0, excess(left, c, d) >= 0, excess(right, c, d) >= 0
  claim excess(point, left, right) <= 0

  heights_blend(point, left, right, c, d)  // This blend is 0, so its last term can't be positive.
  product_sign(span(left, right), excess(point, c, d))
  product_sign(span(point, right), excess(left, c, d))
  product_sign(span(left, point), excess(right, c, d))
  product_sign(span(c, d), excess(point, left, right))
}

proof fn on_edge_is_unbeaten(points: [Point], edge: Edge, at: Int) {
  require is_in_order(points), edge.left < at <= edge.right < points.size
  require is_beneath(points, edge.left, edge.right, points.size)
  require excess(points[at], points[edge.left], points[edge.right]) <= 0
  claim is_unbeaten(points, at)

  in_order(points, edge.left, edge.right)
  prove every left in 0..at {
    every right in at + 1..points.size { excess(points[at], points[left], points[right]) <= 0 }
  } by {
    in_order(points, left, at)
    in_order(points, at, right)
    no_better_mixture(
      points[at],
      points[left],
      points[right],
      points[edge.left],
      points[edge.right],
    )
  }
}

proof fn on_edge_is_supported(points: [Point], edge: Edge, at: Int) {
  require is_in_order(points), edge.left <= at <= edge.right < points.size, edge.left < edge.right
  require is_beneath(points, edge.left, edge.right, points.size)
  require excess(points[at], points[edge.left], points[edge.right]) <= 0
  claim is_supported(points[at], points)

  in_order(points, edge.left, edge.right)
  prove is_floor(points[edge.left], points[edge.right], points)
}

// A mixture's excess is the sum of its cells', so it's no more below a floor than they are.
proof fn mixture_is_above_floor(mixture: [Point], left: Point, right: Point) {
  require is_floor(left, right, mixture)
  claim total_excess(
    mixture.sum(part => part.cell.platinum),
    mixture.sum(part => part.cell.partner),
    mixture.sum(part => part.energy),
    left,
    right,
  ) >= 0
  decreases mixture.size

  if mixture.size > 0 {
    mixture_is_above_floor(mixture[..mixture.size - 1], left, right)
  }
}

// `excess`, for any amounts of the two metals.
spec fn total_excess(platinum: Int, partner: Int, energy: Int, left: Point, right: Point) -> Int {
  energy * span(left, right)
    - left.energy * (platinum * right.cell.partner - partner * right.cell.platinum)
    - right.energy * (left.cell.platinum * partner - left.cell.partner * platinum)
}

proof fn mixture_is_no_lower(
  mixture: [Point],
  point: Point,
  cells: Int,
  left: Point,
  right: Point,
) {
  require is_floor(left, right, mixture), excess(point, left, right) == 0
  claim not beats(mixture, point, cells)

  mixture_is_above_floor(mixture, left, right)
  energy = mixture.sum(part => part.energy)
  prove total_excess(cells * point.cell.platinum, cells * point.cell.partner, energy, left, right)
    == cells * excess(point, left, right) - span(left, right) * (cells * point.energy - energy)
  product_sign(span(left, right), cells * point.energy - energy)
}

proof fn floor_rules_out_mixtures(point: Point, points: [Point], left: Point, right: Point) {
  require is_floor(left, right, points), excess(point, left, right) == 0
  claim no_mixture_beats(point, points)

  prove every mixture: List<Point> {
    every cells: Int {
      if every part in mixture { points.has(part) } { not beats(mixture, point, cells) }
    }
  } by {
    mixture_is_no_lower(mixture, point, cells, left, right)
  }
}

spec fn repeated(point: Point, cells: Int) -> [Point] {
  require cells >= 0
  claim result.size == cells and every part in result { part == point }
  claim result.sum(part => part.cell.platinum) == cells * point.cell.platinum
  claim result.sum(part => part.cell.partner) == cells * point.cell.partner
  claim result.sum(part => part.energy) == cells * point.energy

  if cells == 0 { [] } else { repeated(point, cells - 1) + [point] }
}

proof fn dropping_keeps_clear(points: [Point], kept: Int, dropped: Int, next: Int) {
  require is_in_order(points), 0 <= kept < dropped < next < points.size
  require is_beneath(points, kept, dropped, next),
    excess(points[next], points[kept], points[dropped]) < 0
  claim is_clear_between(points, kept, next)

  in_order(points, kept, dropped)
  in_order(points, kept, next)
  prove every i in kept..next { excess(points[i], points[kept], points[next]) >= 0 } by {
    in_order(points, kept, i)
    turn_down(points[i], points[kept], points[dropped], points[next])
  }
}

proof fn new_edge_is_beneath(points: [Point], previous: Int, end: Int, next: Int) {
  require is_in_order(points), 0 <= previous < end < next < points.size
  require is_beneath(points, previous, end, next), is_clear_between(points, end, next)
  require excess(points[next], points[previous], points[end]) >= 0
  claim is_beneath(points, end, next, next + 1)

  in_order(points, previous, end)
  in_order(points, end, next)
  prove every i in 0..end { excess(points[i], points[end], points[next]) >= 0 } by {
    in_order(points, i, end)
    turn_up(points[i], points[previous], points[end], points[next])
  }
}

proof fn old_edge_stays_beneath(points: [Point], left: Int, right: Int, end: Int, next: Int) {
  require is_in_order(points), 0 <= left < right <= end < next < points.size
  require is_beneath(points, left, right, next), is_beneath(points, end, next, next + 1)
  claim is_beneath(points, left, right, next + 1)

  in_order(points, left, right)
  above_earlier_edge(points[next], points[left], points[right], points[end])
}

proof fn chain_rises(chain: [Size], v: Int) {
  require 0 <= v < chain.size, every i in 1..chain.size { chain[i - 1] < chain[i] }
  claim chain[v] <= chain[chain.size - 1]
  decreases chain.size - v

  if v + 1 < chain.size { chain_rises(chain, v + 1) }
}

proof fn chain_grows(points: [Point], chain: [Size], next: Size) {
  require is_in_order(points), next < points.size, is_chain(points, chain, next)
  require is_clear_between(points, chain[chain.size - 1], next)
  require chain.size == 1
    or excess(points[next], points[chain[chain.size - 2]], points[chain[chain.size - 1]]) >= 0
  claim is_chain(points, chain + [next], next + 1)

  end = chain[chain.size - 1]
  if chain.size > 1 {
    new_edge_is_beneath(points, chain[chain.size - 2], end, next)
  }

  prove is_beneath(points, end, next, next + 1)
  prove every v in 1..chain.size { is_beneath(points, chain[v - 1], chain[v], next + 1) } by {
    chain_rises(chain, v)
    old_edge_stays_beneath(points, chain[v - 1], chain[v], end, next)
  }
}

proof fn spans_add_up(left: Point, point: Point, right: Point) {
  require span(left, point) > 0, span(point, right) > 0
  claim span(left, right) > 0
}

pub proof fn unbeaten_is_near_line(point: Point, limit: Int, points: [Point]) {
  require no_mixture_beats(point, points), limit >= 0
  claim is_near_line(point, limit, points)

  prove every left in points {
    every right in points {
      if span(left, point) > 0 and span(point, right) > 0 {
        excess(point, left, right) <= limit * span(left, right) * point.cell.atoms()
      }
    }
  } by {
    spans_add_up(left, point, right)
    if excess(point, left, right) > 0 { excess_gives_a_better_mixture(point, left, right, points) }
  }
}

// The line through `c` and `d` is beneath `left` and `right`, so `point` is no further above
// theirs.
proof fn floor_is_furthest(
  point: Point,
  left: Point,
  right: Point,
  c: Point,
  d: Point,
  limit: Int,
) {
  require span(left, point) > 0, span(point, right) > 0, span(c, d) > 0
  require excess(left, c, d) >= 0, excess(right, c, d) >= 0
  require excess(point, c, d) <= limit * span(c, d) * point.cell.atoms()
  claim excess(point, left, right) <= limit * span(left, right) * point.cell.atoms()

  spans_add_up(left, point, right)
  heights_blend(point, left, right, c, d)  // The first two terms of this blend aren't negative.
  product_sign(span(point, right), excess(left, c, d))
  product_sign(span(left, point), excess(right, c, d))
  product_sign(span(left, right), limit * span(c, d) * point.cell.atoms() - excess(point, c, d))
  product_sign(
    span(c, d),
    limit * span(left, right) * point.cell.atoms() - excess(point, left, right),
  )
}

pub proof fn height_decides_nearness(
  height: Int,
  point: Point,
  c: Point,
  d: Point,
  points: [Point],
  limit: Int,
) {
  require points.has(c), points.has(d), is_floor(c, d, points)
  require span(c, point) > 0, span(point, d) > 0, is_height(height, point, c, d)
  claim (height <= limit) == is_near_line(point, limit, points)

  prove (height <= limit) == (excess(point, c, d) <= limit * span(c, d) * point.cell.atoms())

  if height <= limit {
    prove every left in points {
      every right in points {
        if span(left, point) > 0 and span(point, right) > 0 {
          excess(point, left, right) <= limit * span(left, right) * point.cell.atoms()
        }
      }
    } by {
      floor_is_furthest(point, left, right, c, d, limit)
    }
  }
}
