// Small generated worlds, on which the package is compared with the slow models.
import random
import territories { Atlas, Link, Seed, grow }
import ./layouts { Layout, network_of }

// With so few cells and such small numbers, ties and shared cells are common.
pub const cell_count = 8
pub type Cell = Int where 0 <= it < cell_count
pub type Small = Int where 0 <= it <= 3
pub type AreaLimit = Int where 0 <= it <= 9

// A road has a cost in each direction for each of two kinds, where none is a barrier.
pub data Road { a: Cell, b: Cell, length: u32, forward: [Small?; 2], back: [Small?; 2] }

pub data Plant {
  cell: Cell,
  kind: Bool,
  slowness: Small,
  start: Small,
  max_cells: Small?,
  max_area: AreaLimit? = none,
  roughness: Small,
}

// Noise is in quarters, which floats hold exactly, so that the model can use whole numbers.
pub type Quarters = Int where 0 <= it <= 4

pub data World {
  roads: List<Road>,
  plants: List<Plant>,
  rim: List<Cell>,
  noise: [Quarters; cell_count],
  areas: [Small; cell_count]? = none,
}

pub fn layout_of(world: World) -> Layout {
  Layout {
    cell_count,
    links: world.roads.map(road => Link { a: road.a, b: road.b, length: road.length }),
    rim: world.rim.map(cell => Int(cell)),
    areas: world.areas.map(areas => areas.map(area => Int(area))),
  }
}

// The seeds' starts are counted from `epoch`.
pub fn seeds_of(world: World, epoch: Int = 0) -> List<Seed<Int>> {
  world.plants.map(plant => Seed {
    cell: plant.cell,
    kind: Int(plant.kind),
    pace: plant.slowness + 1,
    start: epoch + plant.start,
    max_cells: plant.max_cells,
    max_area: plant.max_area,
    roughness: F64(plant.roughness),
  })
}

pub fn grown(world: World, epoch: Int = 0) -> Atlas {
  grow(
    network_of(layout_of(world)),
    seeds_of(world, epoch),
    (kind, step) => {
      road = world.roads[step.link]
      try if step.from == road.a { road.forward[kind] } else { road.back[kind] }
    },
    noise: world.noise.map(quarters => F64(quarters) / 4.0),
  )
}

// Generated worlds often have few open roads. In these, a few seeds have plenty to fight over.
pub fn busy_world(number: Int) -> World {
  var rng = random.new(number)
  var world = World { roads: [], plants: [], rim: [], noise: [0; cell_count] }
  for _ in 0..rng.between(6, 14) {
    world.roads.push(Road {
      a: rng.below(cell_count),
      b: rng.below(cell_count),
      length: u32(rng.below(200)),
      forward: [small_or_none(edit rng), small_or_none(edit rng)],
      back: [small_or_none(edit rng), small_or_none(edit rng)],
    })
  }

  for _ in 0..rng.between(1, 5) {
    world.plants.push(Plant {
      cell: rng.below(cell_count),
      kind: rng.chance(0.5),
      slowness: rng.below(2),
      start: rng.below(4),
      max_cells: if rng.chance(0.5) { none } else { rng.below(4) },
      roughness: rng.below(2),
    })
  }

  for _ in 0..rng.below(3) { world.rim.push(rng.below(cell_count)) }
  for edit quarters in world.noise { quarters = rng.below(5) }
  world
}

// A busy world whose cells differ in area, and most of whose seeds have an area limit.
pub fn uneven_world(number: Int) -> World {
  var rng = random.new(-1 - number), areas: [Small; cell_count] = [0; cell_count]
  for edit area in areas { area = rng.below(4) }
  var world = World { ..busy_world(number), areas }
  for edit plant in world.plants {
    if rng.chance(0.7) { plant.max_area = rng.below(8) }
  }

  world
}

fn small_or_none(edit rng: random.Rng) -> Small? {
  if rng.chance(0.2) { none } else { rng.below(4) }
}
