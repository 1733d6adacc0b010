import territories { Atlas, Enclave, Network, Pocket, Seed, grow }
import ./pictures { Kind, painted }
import ./worlds { World, busy_world, cell_count, grown }

test "a pocket can be inside one region, or between several" {
  atlas = painted([
    "aaaabb.",
    "a.a..b.",
    "aaacccc",
  ])

  expect atlas.pockets()
    == [Pocket { cells: [8], neighbors: [0] }, Pocket { cells: [10, 11], neighbors: [0, 1, 2] }]
}

test "a pocket can close and later fill" {
  seeds = [Seed { cell: 0, kind: Kind.walker }]
  atlas = grow(Network.square_grid(3, 3), seeds, (_, step) => if step.to == 4 { 50 } else { 1 })
  for time in [3, 50] {
    expect atlas.at(time).pockets() == [Pocket { cells: [4], neighbors: [0] }]
  }

  for time in [2, 51] { expect atlas.at(time).pockets().is_empty() }
}

test "an enclave's host is the innermost region around it, even across unclaimed cells" {
  atlas = painted([
    "aaaaaaaaaaaa",
    "abbbbbaaaaaa",
    "ab...baddeea",
    "ab.c.baaaaaa",
    "ab...baafagg",
    "abbbbbaa.agg",
    "aaaaaaaa.agg",
  ])

  expect atlas.enclaves().map(enclave => (enclave.seed, enclave.host))
    == [(1, 0), (2, 1), (3, 0), (4, 0)]
}

// Returns the cells that can be reached from `first` without leaving the open ones.
fn reachable(world: World, first: Size, is_open: fn(Size) -> Bool) -> List<Size> {
  var reached: List<Size> = [first]
  for _ in 0..cell_count {
    for road in world.roads {
      if reached.has(road.a) and is_open(road.b) { reached.push_unique(road.b) }
      if reached.has(road.b) and is_open(road.a) { reached.push_unique(road.a) }
    }
  }

  reached.sorted()
}

fn modeled_pockets(world: World, atlas: Atlas) -> List<Pocket> {
  var pockets = List<Pocket>()
  for first in 0..cell_count {
    if atlas.owner(first) is not none { continue }
    cells = reachable(world, first, cell => atlas.owner(cell) is none)
    var neighbors = List<Size>()
    for road in world.roads {
      if cells.has(road.a) and atlas.owner(road.b) is some(seed) { neighbors.push_unique(seed) }
      if cells.has(road.b) and atlas.owner(road.a) is some(seed) { neighbors.push_unique(seed) }
    }

    if neighbors.size > 0 and world.rim.all(cell => not cells.has(cell)) {
      pockets.push_unique(Pocket { cells, neighbors: neighbors.sorted() })
    }
  }

  pockets
}

fn surrounds(world: World, atlas: Atlas, host: Size, seed: Size) -> Bool {
  home = world.plants[seed].cell
  if host == seed or atlas.owner(home) != seed { return false }
  with_host = reachable(world, home, _ => true)
  without_host = reachable(world, home, cell => atlas.owner(cell) != host)
  world.rim.any(cell => with_host.has(cell)) and world.rim.all(cell => not without_host.has(cell))
}

fn modeled_enclaves(world: World, atlas: Atlas) -> List<Enclave> {
  seeds = List.filled_by(world.plants.size, seed => seed)
  seeds.filter_map(seed => {
    hosts = seeds.filter(host => surrounds(world, atlas, host, seed))
    host = try hosts.first_where(inner => {
      hosts.all(outer => outer == inner or surrounds(world, atlas, outer, inner))
    })

    Enclave { seed, host }
  })
}

fn expect_modeled_enclosures(world: World) {
  for time in [0, 2, 4, Int.max_value()] {
    atlas = grown(world).at(time)
    expect atlas.pockets() == modeled_pockets(world, atlas)
    expect atlas.enclaves() == modeled_enclaves(world, atlas)
  }
}

test "enclosures agree with the model" (world: World) { expect_modeled_enclosures(world) }

test "enclosures agree with the model in busy worlds" {
  for number in 0..1000 { expect_modeled_enclosures(busy_world(number)) }
}
