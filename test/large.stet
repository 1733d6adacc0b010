// Grows a million cells, and checks the answers that have a closed form.

import random
import territories { Link, Network, Seed, grow }

const side = 1000

fn confirm(holds: Bool, what: Str) {
  if not holds { panic("wrong: {what}") }
}

// A script can't import a .tests file, so this repeats the one in tests/helpers/cases.tests.
fn row(cell_count: Size, rim: [Int] = []) -> Network {
  Network.new(cell_count, List.filled_by(cell_count - 1, a => Link { a, b: a + 1 }), rim)
}

// With nothing in their way, two seeds divide a grid by taxicab distance.
fn two_corners() {
  last = side * side - 1
  seeds = [0, last].map(cell => Seed { cell, kind: 0 })
  atlas = grow(Network.square_grid(side, side), seeds, (_, _) => 1)
  confirm(atlas.history.size == side * side, "every cell is claimed")
  for arrival in atlas.history {
    steps = arrival.cell % side + arrival.cell / side
    expected = if steps < side { (0, steps) } else { (1, 2 * side - 2 - steps) }
    confirm((arrival.seed, arrival.time) == expected, "owner and time")
  }

  confirm(atlas.borders().map(border => border.crossings.size) == [2 * side - 2], "the border")
}

// Every cell of a row has a seed, so that each enclave is inside the one before.
fn nested_enclaves() {
  count = side * side
  seeds = List.filled_by(count, cell => Seed { cell, kind: 0 })
  enclaves = grow(row(count, rim: [0]), seeds, (_, _) => 1).enclaves()
  confirm(enclaves.size == count - 1, "the number of enclaves")
  confirm(enclaves.all(enclave => enclave.host == enclave.seed - 1), "the hosts")
}

fn rough_grains() {
  var rng = random.new(1)
  noise = List.filled_by(side * side, _ => rng.float())
  seeds = List.filled_by(1000, _ => Seed {
    cell: rng.below(side * side),
    kind: 0,
    start: rng.below(2000),
    max_cells: rng.below(3000),
    roughness: 2.0,
  })

  network = Network.square_grid(side, side, diagonals: true)
  atlas = grow(network, seeds, (_, step) => step.length, noise)
  for seed, size in atlas.sizes {
    confirm(size <= (seeds[seed].max_cells else size), "a limit")
  }

  confirm(atlas.at(Int.max_value()).history == atlas.history, "the last moment")
  for pocket in atlas.pockets() {
    confirm(pocket.cells.all(cell => atlas.owner(cell) is none), "a pocket is unclaimed")
  }
}

// Every other cell of a row has a seed, and the cells between are too large for any of them.
fn all_held_back() {
  count = side * side
  large = Int.max_value() / (count / 2) - 1
  areas = List.filled_by(count, cell => if cell % 2 == 0 { 1 } else { large })
  seeds = List.filled_by(count / 2, seed => Seed { cell: 2 * seed, kind: 0, max_area: large })
  atlas = grow(row(count).with_areas(areas), seeds, (_, _) => 1)
  (before, after) = (atlas.at(0), atlas.at(1))
  for seed in 0..seeds.size {
    confirm(before.fate(seed) == :has_room and after.fate(seed) == :held_back, "a fate")
  }

  confirm(atlas.areas.all(area => area == 1), "the regions' areas")
  confirm(atlas.pockets().sum(pocket => pocket.area) == count / 2 * large, "the pockets' areas")
}

fn uneven_grains() {
  var rng = random.new(2)
  areas = List.filled_by(side * side, _ => rng.below(1000))
  limits = List.filled_by(1000, _ => rng.below(1_000_000))
  seeds = limits.map(max_area => Seed { cell: rng.below(side * side), kind: 0, max_area })
  atlas = grow(Network.hex_grid(side, side).with_areas(areas), seeds, (_, step) => step.length)
  for seed, cells in atlas.regions() {
    area = cells.sum(cell => areas[cell])
    confirm(atlas.areas[seed] == area and area <= limits[seed], "an area")
    confirm((atlas.fate(seed) == :full) == (area == limits[seed]), "being full")
  }
}

// All but the rim is one lake. It's taken row by row, each cell from the one above it.
fn huge_lake() {
  network = Network.square_grid(side, side)
  seeds = [Seed { cell: 0, kind: 0 }]
  atlas = grow(network, seeds, (_, step) => if network.is_rim(step.to) { 1 } else { none })
  filled = atlas.with_pockets_handed_over()
  confirm(filled.sizes == [side * side] and filled.pockets().is_empty(), "the lake is gone")
  for index, arrival in filled.history[atlas.history.size..] {
    cell = (index / (side - 2) + 1) * side + index % (side - 2) + 1
    confirm(arrival.cell == cell and arrival.from == cell - side, "the order in a lake")
    confirm(arrival.time == 2 * side - 2, "the time in a lake")
  }
}

// Each free cell is linked to the seed's cell alone, and there's room for half of those pockets.
fn many_ponds() {
  count = side * side
  links = List.filled_by(count - 1, cell => Link { a: 0, b: cell + 1 })
  seeds = [Seed { cell: 0, kind: 0, max_cells: count / 2 }]
  network = Network.new(count, links, rim: [0])
  filled = grow(network, seeds, (_, _) => none).with_pockets_handed_over()
  confirm(filled.regions() == [List.filled_by(count / 2, cell => cell)], "the ponds that fit")
  confirm(filled.pockets().size == count / 2, "the ponds that don't")
}

fn main() {
  two_corners()
  nested_enclaves()
  rough_grains()
  all_held_back()
  uneven_grains()
  huge_lake()
  many_ponds()
}
