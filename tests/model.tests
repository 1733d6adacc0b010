import territories { Arrival }
import ./helpers/worlds {
  World, busy_world, cell_count, grown, modeled, modeled_area, modeled_fates, uneven_world,
}

fn expect_modeled_growth(world: World) {
  atlas = grown(world)
  history = modeled(world)
  expect atlas.history == history
  for cell in 0..cell_count {
    expect atlas.arrival(cell) == history.first_where(past => past.cell == cell)
  }

  for seed, plant in world.plants {
    cells = history.filter(past => past.seed == seed).map(past => past.cell)
    expect atlas.regions()[seed] == cells and atlas.sizes[seed] == cells.size
    expect atlas.areas[seed] == modeled_area(world, history, seed)
    match atlas.fate(seed) {
      :full => expect plant.max_cells == cells.size or plant.max_area == atlas.areas[seed]
      :held_back => expect plant.max_area is some(limit) and atlas.areas[seed] < limit
      :has_room => expect 0 < cells.size < (plant.max_cells else cell_count + 1)
      :overtaken(rival) => expect cells.is_empty() and atlas.owner(plant.cell) == rival
      :waiting => panic("every seed has had its turn by the end")
    }
  }
}

test "growth agrees with the model" (world: World) { expect_modeled_growth(world) }

test "growth agrees with the model in busy worlds" {
  for number in 0..2000 { expect_modeled_growth(busy_world(number)) }
}

test "growth agrees with the model in uneven worlds" {
  for number in 0..2000 { expect_modeled_growth(uneven_world(number)) }
}

fn expect_modeled_moments(world: World) {
  (atlas, history) = (grown(world), modeled(world))
  for time in [-1, 0, 1, 2, 3, 4, 6, 9, Int.max_value()] {
    moment = atlas.at(time)
    so_far = history.filter(past => past.time <= time)
    for seed, fate in modeled_fates(world, time) {
      expect moment.fate(seed) == fate and moment.areas[seed] == modeled_area(world, so_far, seed)
    }
  }
}

test "fates and areas agree with the model at each moment" (world: World) {
  expect_modeled_moments(world)
}

test "fates and areas agree with the model in uneven worlds" {
  var held_back_count = 0
  for number in 0..1000 {
    world = uneven_world(number)
    expect_modeled_moments(world)
    held_back_count += modeled_fates(world, Int.max_value()).count(fate => fate == :held_back)
  }

  // The worlds have to give the model something to find.
  expect held_back_count > 300
}

test "a map is only refused if one of its own times is too large for an Int" {
  is_uneven = each(false, true)
  for number in 0..1000 {
    world = if is_uneven { uneven_world(number) } else { busy_world(number) }
    history = modeled(world)
    last_start = world.plants.map(plant => plant.start).max() else panic("a busy world has seeds")
    end = max(history.last()?.time else 0, last_start)

    // This moves the world's last event to the last tick that there is.
    epoch = Int.max_value() - end
    expect grown(world, epoch).history
      == history.map(past => Arrival { ..past, time: epoch + past.time })
    if end > last_start { expect grown(world, epoch + 1) fails :time_overflow(_) }
  }
}
