import territories { Atlas, Enclave, Link, Network, Pocket, Seed, grow }
import ./helpers/cases { painted, row, walker }
import ./helpers/layouts { Layout, mesh, settled }
import ./helpers/worlds { World, busy_world, grown, layout_of }

test "a pocket can be inside one region, or between several" {
  atlas = painted([
    "aaaabb.",
    "a.a..b.",
    "aaacccc",
  ])

  expect atlas.pockets() == [
    Pocket { cells: [8], neighbors: [0], area: 1 },
    Pocket { cells: [10, 11], neighbors: [0, 1, 2], area: 2 },
  ]
}

test "a pocket can close and later fill" {
  seeds = [walker(0)]
  atlas = grow(Network.square_grid(3, 3), seeds, (_, step) => if step.to == 4 { 50 } else { 1 })
  for time in [3, 50] {
    expect atlas.at(time).pockets() == [Pocket { cells: [4], neighbors: [0], area: 1 }]
  }

  for time in [2, 51] { expect atlas.at(time).pockets().is_empty() }
}

test "a diagonal link is a way out of a pocket" {
  seeds = [walker(1)]
  for diagonals in [false, true] {
    network = Network.square_grid(3, 3, diagonals)
    atlas = grow(network, seeds, (_, step) => if step.to is 0 | 4 { none } else { 1 })
    expect atlas.pockets().is_empty() == diagonals
  }
}

test "an enclave's host is the innermost region around it, even across unclaimed cells" {
  atlas = painted([
    "aaaaaaaaaaaa",
    "abbbbbaaaaaa",
    "ab...baddeea",
    "ab.c.baaaaaa",
    "ab...baafagg",
    "abbbbbaa.agg",
    "aaaaaaaa.agg",
  ])

  expect atlas.enclaves().map(enclave => (enclave.seed, enclave.host))
    == [(1, 0), (2, 1), (3, 0), (4, 0)]
}

test "with no rim, all free land beside a region is a pocket, and no region is an enclave" {
  seeds = [0, 1].map(cell => Seed { ..walker(cell), max_cells: 1 })
  atlas = grow(row(3, rim: []), seeds, (_, _) => 1)
  expect atlas.pockets() == [Pocket { cells: [2], neighbors: [1], area: 1 }]
    and atlas.enclaves().is_empty()
}

// Six cells lie in a ring, and cells 0 and 3 are each a whole region.
fn ring(rim: [Int]) -> Atlas {
  links = List.filled_by(6, a => Link { a, b: (a + 1) % 6 })
  seeds = [0, 3].map(cell => Seed { ..walker(cell), max_cells: 1 })
  grow(Network.new(6, links, rim), seeds, (_, _) => 100)
}

test "a region that claims every rim cell encloses the rest of the world" {
  atlas = ring(rim: [0])
  expect atlas.pockets().map(pocket => pocket.cells) == [[1, 2], [4, 5]]
  expect atlas.enclaves() == [Enclave { seed: 1, host: 0 }]
}

test "a region that surrounds every rim cell encloses the rest of the world" {
  seeds = [1, 3].map(cell => Seed { ..walker(cell), max_cells: 1 })
  atlas = grow(row(4, rim: [0]), seeds, (_, _) => 100)
  expect atlas.pockets().map(pocket => pocket.cells) == [[2]]
  expect atlas.enclaves() == [Enclave { seed: 1, host: 0 }]
}

test "a region that claims only some of a wide rim encloses nothing" {
  atlas = ring(rim: [0, 1, 2, 4, 5])
  expect atlas.pockets().is_empty() and atlas.enclaves().is_empty()
}

// Returns the cells that can be reached from `first` without leaving the open ones.
pub fn reachable(layout: Layout, first: Size, is_open: fn(Size) -> Bool) -> Set<Size> {
  var reached = Set.of([first])
  loop {
    size = reached.size
    for link in layout.links {
      if reached.has(link.a) and is_open(link.b) { reached.add(link.b) }
      if reached.has(link.b) and is_open(link.a) { reached.add(link.a) }
    }

    if reached.size == size { return reached }
  }
}

pub fn modeled_pockets(layout: Layout, atlas: Atlas) -> List<Pocket> {
  var pockets = List<Pocket>()
  for first in 0..layout.cell_count {
    if atlas.owner(first) is not none { continue }
    cells = reachable(layout, first, cell => atlas.owner(cell) is none)
    var neighbors = List<Size>()
    for link in layout.links {
      if cells.has(link.a) and atlas.owner(link.b) is some(seed) { neighbors.push_unique(seed) }
      if cells.has(link.b) and atlas.owner(link.a) is some(seed) { neighbors.push_unique(seed) }
    }

    if neighbors.size > 0 and layout.rim.all(cell => not cells.has(cell)) {
      pockets.push_unique(Pocket {
        cells: cells.keys().sorted(),
        neighbors: neighbors.sorted(),
        area: cells.keys().sum(cell => if layout.areas is some(areas) { areas[cell] } else { 1 }),
      })
    }
  }

  pockets
}

fn surrounds(layout: Layout, atlas: Atlas, host: Size, seed: Size) -> Bool {
  home = atlas.history.first_where(past => past.seed == seed)?.cell else return false
  if host == seed { return false }
  with_host = reachable(layout, home, _ => true)
  without_host = reachable(layout, home, cell => atlas.owner(cell) != host)
  layout.rim.any(cell => with_host.has(cell)) and layout.rim.all(cell => not without_host.has(cell))
}

fn modeled_enclaves(layout: Layout, atlas: Atlas) -> List<Enclave> {
  seeds = List.filled_by(atlas.sizes.size, seed => seed)
  seeds.filter_map(seed => {
    hosts = seeds.filter(host => surrounds(layout, atlas, host, seed))
    host = try hosts.first_where(inner => {
      hosts.all(outer => outer == inner or surrounds(layout, atlas, outer, inner))
    })

    Enclave { seed, host }
  })
}

pub fn expect_modeled_enclosures(layout: Layout, atlas: Atlas) {
  expect atlas.pockets() == modeled_pockets(layout, atlas)
  expect atlas.enclaves() == modeled_enclaves(layout, atlas)
}

fn expect_modeled_moments(world: World) {
  for time in [0, 2, 4, Int.max_value()] {
    expect_modeled_enclosures(layout_of(world), grown(world).at(time))
  }
}

test "enclosures agree with the model" (world: World) { expect_modeled_moments(world) }

test "enclosures agree with the model in busy worlds" {
  for number in 0..1000 { expect_modeled_moments(busy_world(number)) }
}

test "enclosures agree with the model on meshes" {
  var pocket_count = 0, enclave_count = 0
  for number in 0..100 {
    layout = mesh(number)
    atlas = settled(layout, number)
    expect_modeled_enclosures(layout, atlas.at(500))
    expect_modeled_enclosures(layout, atlas)
    pocket_count += atlas.pockets().size
    enclave_count += atlas.enclaves().size
  }

  // The meshes have to give the models something to find.
  expect pocket_count > 100 and enclave_count > 50
}
