import territories { Atlas, Enclave, Link, Network, Pocket, Seed, grow }
import ./helpers/cases { painted, row, walker }

test "a pocket can be inside one region, or between several" {
  atlas = painted([
    "aaaabb.",
    "a.a..b.",
    "aaacccc",
  ])

  expect atlas.pockets() == [
    Pocket { cells: [8], neighbors: [0], area: 1 },
    Pocket { cells: [10, 11], neighbors: [0, 1, 2], area: 2 },
  ]
}

test "a pocket can close and later fill" {
  seeds = [walker(0)]
  atlas = grow(Network.square_grid(3, 3), seeds, (_, step) => if step.to == 4 { 50 } else { 1 })
  for time in [3, 50] {
    expect atlas.at(time).pockets() == [Pocket { cells: [4], neighbors: [0], area: 1 }]
  }

  for time in [2, 51] { expect atlas.at(time).pockets().is_empty() }
}

test "a diagonal link is a way out of a pocket" {
  seeds = [walker(1)]
  for diagonals in [false, true] {
    network = Network.square_grid(3, 3, diagonals)
    atlas = grow(network, seeds, (_, step) => if step.to is 0 | 4 { none } else { 1 })
    expect atlas.pockets().is_empty() == diagonals
  }
}

test "an enclave's host is the innermost region around it, even across unclaimed cells" {
  atlas = painted([
    "aaaaaaaaaaaa",
    "abbbbbaaaaaa",
    "ab...baddeea",
    "ab.c.baaaaaa",
    "ab...baafagg",
    "abbbbbaa.agg",
    "aaaaaaaa.agg",
  ])

  expect atlas.enclaves().map(enclave => (enclave.seed, enclave.host))
    == [(1, 0), (2, 1), (3, 0), (4, 0)]
}

test "with no rim, all free land beside a region is a pocket, and no region is an enclave" {
  seeds = [0, 1].map(cell => Seed { ..walker(cell), max_cells: 1 })
  atlas = grow(row(3, rim: []), seeds, (_, _) => 1)
  expect atlas.pockets() == [Pocket { cells: [2], neighbors: [1], area: 1 }]
    and atlas.enclaves().is_empty()
}

// Six cells lie in a ring, and cells 0 and 3 are each a whole region.
fn ring(rim: [Int]) -> Atlas {
  links = List.filled_by(6, a => Link { a, b: (a + 1) % 6 })
  seeds = [0, 3].map(cell => Seed { ..walker(cell), max_cells: 1 })
  grow(Network.new(6, links, rim), seeds, (_, _) => 100)
}

test "a region that claims every rim cell encloses the rest of the world" {
  atlas = ring(rim: [0])
  expect atlas.pockets().map(pocket => pocket.cells) == [[1, 2], [4, 5]]
  expect atlas.enclaves() == [Enclave { seed: 1, host: 0 }]
}

test "a region that surrounds every rim cell encloses the rest of the world" {
  seeds = [1, 3].map(cell => Seed { ..walker(cell), max_cells: 1 })
  atlas = grow(row(4, rim: [0]), seeds, (_, _) => 100)
  expect atlas.pockets().map(pocket => pocket.cells) == [[2]]
  expect atlas.enclaves() == [Enclave { seed: 1, host: 0 }]
}

test "a region that claims only some of a wide rim encloses nothing" {
  atlas = ring(rim: [0, 1, 2, 4, 5])
  expect atlas.pockets().is_empty() and atlas.enclaves().is_empty()
}
