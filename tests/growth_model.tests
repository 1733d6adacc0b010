// Compares growth and the seeds' fates with a slow model, that's written from the spec's words.
import territories { Arrival, Fate, Seed }
import ./helpers/layouts { Layout }
import ./helpers/rules { area_held, area_of, is_full }
import ./helpers/worlds { World, busy_world, cell_count, grown, layout_of, seeds_of, uneven_world }

// For each cell that's claimed, this lists every possible move afresh and takes the first.
fn modeled_growth(world: World) -> List<Arrival> {
  (layout, seeds) = (layout_of(world), seeds_of(world))
  var history = List<Arrival>()
  loop {
    eligible = moves(world, history).filter(move => {
      not is_full(layout, seeds, history, move.seed)
        and fits(layout, seeds, history, move)
        and history.all(past => past.cell != move.cell)
    })

    first = eligible.min_by(move => (move.time, move.seed, move.cell, move.from else 0))
    history.push(first else return history)
  }
}

// Returns each seed's fate at a moment. This gives every front a turn, even a hopeless one.
fn modeled_fates(world: World, time: Int) -> List<Fate> {
  (layout, seeds) = (layout_of(world), seeds_of(world))
  var history = List<Arrival>(), done = Set<Arrival>(), held_back = Set<Size>()
  loop {
    due = moves(world, history).filter(move => move.time <= time and not done.has(move))
    next = due.min_by(move => (move.time, move.seed, move.cell, move.from else 0)) else break
    done.add(next)
    if is_full(layout, seeds, history, next.seed) or history.any(past => past.cell == next.cell) {
      continue
    }

    if fits(layout, seeds, history, next) { history.push(next) } else { held_back.add(next.seed) }
  }

  List.filled_by(world.plants.size, seed => {
    if is_full(layout, seeds, history, seed) { return Fate.full }
    if held_back.has(seed) { return Fate.held_back }
    home =
      history.first_where(past => past.cell == world.plants[seed].cell) else return Fate.waiting
    if home.seed == seed { Fate.has_room } else { Fate.overtaken(home.seed) }
  })
}

fn fits(layout: Layout, seeds: [Seed<Int>], history: [Arrival], move: Arrival) -> Bool {
  limit = seeds[move.seed].max_area else return true
  area_held(layout, history, move.seed) + area_of(layout, move.cell) <= limit
}

fn moves(world: World, history: [Arrival]) -> List<Arrival> {
  var found = List<Arrival>()
  for seed, plant in world.plants {
    found.push(Arrival { time: plant.start, seed, cell: plant.cell, from: none })
  }

  for past in history {
    plant = world.plants[past.seed]
    for road in world.roads {
      for (from, to, costs) in [(road.a, road.b, road.forward), (road.b, road.a, road.back)] {
        if from == past.cell and costs[Int(plant.kind)] is some(cost) {
          quarter_ticks = cost * (plant.slowness + 1) * (4 + plant.roughness * world.noise[to])
          time = past.time + (quarter_ticks + 2) / 4
          found.push(Arrival { time, seed: past.seed, cell: to, from })
        }
      }
    }
  }

  found
}

fn expect_modeled_growth(world: World) {
  atlas = grown(world)
  history = modeled_growth(world)
  expect atlas.history == history
  for cell in 0..cell_count {
    expect atlas.arrival(cell) == history.first_where(past => past.cell == cell)
  }

  for seed, plant in world.plants {
    cells = history.filter(past => past.seed == seed).map(past => past.cell)
    expect atlas.regions()[seed] == cells and atlas.sizes[seed] == cells.size
    expect atlas.areas[seed] == area_held(layout_of(world), history, seed)
    match atlas.fate(seed) {
      :full => expect plant.max_cells == cells.size or plant.max_area == atlas.areas[seed]
      :held_back => expect plant.max_area is some(limit) and atlas.areas[seed] < limit
      :has_room => expect 0 < cells.size < (plant.max_cells else cell_count + 1)
      :overtaken(rival) => expect cells.is_empty() and atlas.owner(plant.cell) == rival
      :waiting => panic("every seed has had its turn by the end")
    }
  }
}

test "growth agrees with the model" (world: World) { expect_modeled_growth(world) }

test "growth agrees with the model in busy worlds" {
  for number in 0..2000 { expect_modeled_growth(busy_world(number)) }
}

test "growth agrees with the model in uneven worlds" {
  for number in 0..2000 { expect_modeled_growth(uneven_world(number)) }
}

fn expect_modeled_fates(world: World) {
  (atlas, history) = (grown(world), modeled_growth(world))
  for time in [-1, 0, 1, 2, 3, 4, 6, 9, Int.max_value()] {
    moment = atlas.at(time)
    so_far = history.filter(past => past.time <= time)
    for seed, fate in modeled_fates(world, time) {
      expect moment.fate(seed) == fate
        and moment.areas[seed] == area_held(layout_of(world), so_far, seed)
    }
  }
}

test "fates and areas agree with the model at each moment" (world: World) {
  expect_modeled_fates(world)
}

test "fates and areas agree with the model in uneven worlds" {
  var held_back_count = 0
  for number in 0..1000 {
    world = uneven_world(number)
    expect_modeled_fates(world)
    held_back_count += modeled_fates(world, Int.max_value()).count(fate => fate == :held_back)
  }

  // The worlds have to give the model something to find.
  expect held_back_count > 300
}

test "a map is only refused if one of its own times is too large for an Int" {
  is_uneven = each(false, true)
  for number in 0..1000 {
    world = if is_uneven { uneven_world(number) } else { busy_world(number) }
    history = modeled_growth(world)
    last_start = world.plants.map(plant => plant.start).max() else panic("a busy world has seeds")
    end = max(history.last()?.time else 0, last_start)

    // This moves the world's last event to the last tick that there is.
    epoch = Int.max_value() - end
    expect grown(world, epoch).history
      == history.map(past => Arrival { ..past, time: epoch + past.time })
    if end > last_start { expect grown(world, epoch + 1) fails :time_overflow(_) }
  }
}
