import territories { Border, Crossing, Link, Network, Seed, grow }
import ./helpers/cases { one_tick, row, walker }

test "regions share a border only once they've met" {
  seeds = [5, 0].map(cell => walker(cell))
  atlas = grow(row(6), seeds, one_tick)
  crossing = Crossing { from: 3, to: 2, link: 2, length: 100 }
  expect atlas.borders() == [Border { a: 0, b: 1, crossings: [crossing] }]
  expect atlas.at(1).borders().is_empty()
}

test "regions that meet at a corner share a border if there are diagonals" {
  seeds = [0, 3].map(cell => Seed { ..walker(cell), max_cells: 1 })
  expect grow(Network.square_grid(2, 2), seeds, one_tick).borders().is_empty()
  expect grow(Network.square_grid(2, 2, diagonals: true), seeds, one_tick).borders()
    == [Border { a: 0, b: 1, crossings: [Crossing { from: 0, to: 3, link: 2, length: 141 }] }]
}

test "a border has each repeated link, and none that joins a cell to itself" {
  links = [Link { a: 0, b: 0 }, Link { a: 0, b: 1, length: 7 }, Link { a: 1, b: 0, length: 9 }]
  seeds = [1, 0].map(cell => walker(cell))
  crossings = [
    Crossing { from: 1, to: 0, link: 1, length: 7 },
    Crossing { from: 1, to: 0, link: 2, length: 9 },
  ]

  expect grow(Network.new(2, links), seeds, (_, _) => 100).borders()
    == [Border { a: 0, b: 1, crossings }]
}
