fn point(platinum: formula.AtomCount, partner: formula.AtomCount, energy: CellEnergy) -> Point {
  Point { cell: Formula { platinum, partner }, energy }
}

test "an alloy that's lower than the pure metals can still be above the line" {
  points = [
    point(1, 0, 0),
    point(3, 1, -10),
    point(2, 1, -30),
    point(1, 1, -100),
    point(1, 2, 5),
    point(0, 1, 0),
  ]
  first_edge = Place.above(Edge { left: 0, right: 3 })
  second_edge = Place.above(Edge { left: 3, right: 5 })
  expect places(points) == [:on_line, first_edge, first_edge, :on_line, second_edge, :on_line]
}

test "an exact tie is on the line, and the least bit more is above it" {
  energy = each(-101, -100, -99)
  points = [point(1, 0, 0), point(2, 1, energy), point(1, 1, -100), point(0, 1, 0)]
  expect (places(points)[1] is :on_line) == (energy <= -100)
}

test "the largest cells and energies don't overflow" {
  energy = each(max_cell_energy, -max_cell_energy)
  points = [
    point(1_000_000, 0, -energy),
    point(1_000_000, 1_000_000, energy),
    point(0, 1_000_000, -energy),
  ]
  expect (places(points)[1] is :on_line) == (energy < 0)
}

test "Pt3Al beside PtAl separates half and half, whatever the cells' sizes" {
  scale = each(1, 2, 1000)
  alloy = point(3 * scale, scale, -20 * scale)
  expect distance(alloy, point(4, 0, 0), point(3, 3, -300)) == 20
  expect left_share(alloy, point(4, 0, 0), point(3, 3, -300)) == 50
}

test "the nearer product gets more of the atoms" {
  expect left_share(point(2, 1, 1), point(1, 0, 0), point(0, 1, 0)) == 66.7
}

test "a point that's barely above the line has a distance" {
  expect distance(point(999, 1, 1), point(1, 0, 0), point(0, 1, 0)) == 1
}
