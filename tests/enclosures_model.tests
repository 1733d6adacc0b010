// Compares pockets and enclaves with slow models, that are written from the rules' words.
import territories { Atlas, Enclave, Pocket }
import ./helpers/layouts { Layout, mesh, settled }
import ./helpers/rules { area_of, reachable }
import ./helpers/worlds { World, busy_world, grown, layout_of }

pub fn modeled_pockets(layout: Layout, atlas: Atlas) -> List<Pocket> {
  var pockets = List<Pocket>()
  for first in 0..layout.cell_count {
    if atlas.owner(first) is not none { continue }
    cells = reachable(layout, first, cell => atlas.owner(cell) is none)
    var neighbors = List<Size>()
    for link in layout.links {
      if cells.has(link.a) and atlas.owner(link.b) is some(seed) { neighbors.push_unique(seed) }
      if cells.has(link.b) and atlas.owner(link.a) is some(seed) { neighbors.push_unique(seed) }
    }

    if neighbors.size > 0 and layout.rim.all(cell => not cells.has(cell)) {
      pockets.push_unique(Pocket {
        cells: cells.keys().sorted(),
        neighbors: neighbors.sorted(),
        area: cells.keys().sum(cell => area_of(layout, cell)),
      })
    }
  }

  pockets
}

fn surrounds(layout: Layout, atlas: Atlas, host: Size, seed: Size) -> Bool {
  home = atlas.history.first_where(past => past.seed == seed)?.cell else return false
  if host == seed { return false }
  with_host = reachable(layout, home, _ => true)
  without_host = reachable(layout, home, cell => atlas.owner(cell) != host)
  layout.rim.any(cell => with_host.has(cell)) and layout.rim.all(cell => not without_host.has(cell))
}

fn modeled_enclaves(layout: Layout, atlas: Atlas) -> List<Enclave> {
  seeds = List.filled_by(atlas.sizes.size, seed => seed)
  seeds.filter_map(seed => {
    hosts = seeds.filter(host => surrounds(layout, atlas, host, seed))
    host = try hosts.first_where(inner => {
      hosts.all(outer => outer == inner or surrounds(layout, atlas, outer, inner))
    })

    Enclave { seed, host }
  })
}

pub fn expect_modeled_enclosures(layout: Layout, atlas: Atlas) {
  expect atlas.pockets() == modeled_pockets(layout, atlas)
  expect atlas.enclaves() == modeled_enclaves(layout, atlas)
}

fn expect_enclosures_over_time(world: World) {
  for time in [0, 2, 4, Int.max_value()] {
    expect_modeled_enclosures(layout_of(world), grown(world).at(time))
  }
}

test "enclosures agree with the model" (world: World) { expect_enclosures_over_time(world) }

test "enclosures agree with the model in busy worlds" {
  for number in 0..1000 { expect_enclosures_over_time(busy_world(number)) }
}

test "enclosures agree with the model on meshes" {
  var pocket_count = 0, enclave_count = 0
  for number in 0..100 {
    layout = mesh(number)
    atlas = settled(layout, number)
    expect_modeled_enclosures(layout, atlas.at(500))
    expect_modeled_enclosures(layout, atlas)
    pocket_count += atlas.pockets().size
    enclave_count += atlas.enclaves().size
  }

  // The meshes have to give the models something to find.
  expect pocket_count > 100 and enclave_count > 50
}
