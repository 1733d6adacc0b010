// Small generated worlds, and a slow model of growth that's written from the spec's words.
import random
import territories { Arrival, Atlas, Fate, Link, Seed, grow }
import ./layouts { Layout, network_of }

// With so few cells and such small numbers, ties and shared cells are common.
pub const cell_count = 8
pub type Cell = Int where 0 <= it < cell_count
pub type Small = Int where 0 <= it <= 3
pub type AreaLimit = Int where 0 <= it <= 9

// A road has a cost in each direction for each of two kinds, where none is a barrier.
pub data Road { a: Cell, b: Cell, length: u32, forward: [Small?; 2], back: [Small?; 2] }

pub data Plant {
  cell: Cell,
  kind: Bool,
  slowness: Small,
  start: Small,
  max_cells: Small?,
  max_area: AreaLimit? = none,
  roughness: Small,
}

// Noise is in quarters, which floats hold exactly, so that the model can use whole numbers.
pub type Quarters = Int where 0 <= it <= 4

pub data World {
  roads: List<Road>,
  plants: List<Plant>,
  rim: List<Cell>,
  noise: [Quarters; cell_count],
  areas: [Small; cell_count]? = none,
}

pub fn layout_of(world: World) -> Layout {
  Layout {
    cell_count,
    links: world.roads.map(road => Link { a: road.a, b: road.b, length: road.length }),
    rim: world.rim.map(cell => Int(cell)),
    areas: world.areas.map(areas => areas.map(area => Int(area))),
  }
}

// The seeds' starts are counted from `epoch`.
pub fn seeds_of(world: World, epoch: Int = 0) -> List<Seed<Int>> {
  world.plants.map(plant => Seed {
    cell: plant.cell,
    kind: Int(plant.kind),
    pace: plant.slowness + 1,
    start: epoch + plant.start,
    max_cells: plant.max_cells,
    max_area: plant.max_area,
    roughness: F64(plant.roughness),
  })
}

pub fn grown(world: World, epoch: Int = 0) -> Atlas {
  grow(
    network_of(layout_of(world)),
    seeds_of(world, epoch),
    (kind, step) => {
      road = world.roads[step.link]
      try if step.from == road.a { road.forward[kind] } else { road.back[kind] }
    },
    noise: world.noise.map(quarters => F64(quarters) / 4.0),
  )
}

fn area_of(world: World, cell: Size) -> Int {
  if world.areas is some(areas) { areas[cell] } else { 1 }
}

pub fn modeled_area(world: World, history: [Arrival], seed: Size) -> Int {
  history.filter(past => past.seed == seed).sum(past => area_of(world, past.cell))
}

// For each cell that's claimed, this lists every possible move afresh and takes the first.
pub fn modeled(world: World) -> List<Arrival> {
  var history = List<Arrival>()
  loop {
    eligible = moves(world, history).filter(move => {
      not is_full(world, history, move.seed)
        and fits(world, history, move)
        and history.all(past => past.cell != move.cell)
    })

    first = eligible.min_by(move => (move.time, move.seed, move.cell, move.from else 0))
    history.push(first else return history)
  }
}

// Returns each seed's fate at a moment. This gives every front a turn, even a hopeless one.
pub fn modeled_fates(world: World, time: Int) -> List<Fate> {
  var history = List<Arrival>(), done = Set<Arrival>(), held_back = Set<Size>()
  loop {
    due = moves(world, history).filter(move => move.time <= time and not done.has(move))
    next = due.min_by(move => (move.time, move.seed, move.cell, move.from else 0)) else break
    done.add(next)
    if is_full(world, history, next.seed) or history.any(past => past.cell == next.cell) {
      continue
    }

    if fits(world, history, next) { history.push(next) } else { held_back.add(next.seed) }
  }

  List.filled_by(world.plants.size, seed => {
    if is_full(world, history, seed) { return Fate.full }
    if held_back.has(seed) { return Fate.held_back }
    home =
      history.first_where(past => past.cell == world.plants[seed].cell) else return Fate.waiting
    if home.seed == seed { Fate.has_room } else { Fate.overtaken(home.seed) }
  })
}

fn is_full(world: World, history: [Arrival], seed: Size) -> Bool {
  world.plants[seed].max_cells == history.count(past => past.seed == seed)
    or world.plants[seed].max_area == modeled_area(world, history, seed)
}

fn fits(world: World, history: [Arrival], move: Arrival) -> Bool {
  limit = world.plants[move.seed].max_area else return true
  modeled_area(world, history, move.seed) + area_of(world, move.cell) <= limit
}

fn moves(world: World, history: [Arrival]) -> List<Arrival> {
  var found = List<Arrival>()
  for seed, plant in world.plants {
    found.push(Arrival { time: plant.start, seed, cell: plant.cell, from: none })
  }

  for past in history {
    plant = world.plants[past.seed]
    for road in world.roads {
      for (from, to, costs) in [(road.a, road.b, road.forward), (road.b, road.a, road.back)] {
        if from == past.cell and costs[Int(plant.kind)] is some(cost) {
          quarter_ticks = cost * (plant.slowness + 1) * (4 + plant.roughness * world.noise[to])
          time = past.time + (quarter_ticks + 2) / 4
          found.push(Arrival { time, seed: past.seed, cell: to, from })
        }
      }
    }
  }

  found
}

// Generated worlds often have few open roads. In these, a few seeds have plenty to fight over.
pub fn busy_world(number: Int) -> World {
  var rng = random.new(number)
  var world = World { roads: [], plants: [], rim: [], noise: [0; cell_count] }
  for _ in 0..rng.between(6, 14) {
    world.roads.push(Road {
      a: rng.below(cell_count),
      b: rng.below(cell_count),
      length: u32(rng.below(200)),
      forward: [small_or_none(edit rng), small_or_none(edit rng)],
      back: [small_or_none(edit rng), small_or_none(edit rng)],
    })
  }

  for _ in 0..rng.between(1, 5) {
    world.plants.push(Plant {
      cell: rng.below(cell_count),
      kind: rng.chance(0.5),
      slowness: rng.below(2),
      start: rng.below(4),
      max_cells: if rng.chance(0.5) { none } else { rng.below(4) },
      roughness: rng.below(2),
    })
  }

  for _ in 0..rng.below(3) { world.rim.push(rng.below(cell_count)) }
  for edit quarters in world.noise { quarters = rng.below(5) }
  world
}

// A busy world whose cells differ in area, and most of whose seeds have an area limit.
pub fn uneven_world(number: Int) -> World {
  var rng = random.new(-1 - number), areas: [Small; cell_count] = [0; cell_count]
  for edit area in areas { area = rng.below(4) }
  var world = World { ..busy_world(number), areas }
  for edit plant in world.plants {
    if rng.chance(0.7) { plant.max_area = rng.below(8) }
  }

  world
}

fn small_or_none(edit rng: random.Rng) -> Small? {
  if rng.chance(0.2) { none } else { rng.below(4) }
}
