import territories { Arrival }
import ./worlds { World, busy_world, cell_count, grown, modeled, modeled_area, uneven_world }

fn expect_modeled_growth(world: World) {
  atlas = grown(world)
  history = modeled(world)
  expect atlas.history == history
  for cell in 0..cell_count {
    expect atlas.arrival(cell) == history.first_where(past => past.cell == cell)
  }

  for seed, plant in world.plants {
    cells = history.filter(past => past.seed == seed).map(past => past.cell)
    expect atlas.regions()[seed] == cells and atlas.sizes[seed] == cells.size
    expect atlas.areas[seed] == modeled_area(world, history, seed)
    match atlas.fate(seed) {
      :full => expect plant.max_cells == cells.size or plant.max_area == atlas.areas[seed]
      :has_room => expect 0 < cells.size < (plant.max_cells else cell_count + 1)
      :overtaken(rival) => expect cells.is_empty() and atlas.owner(plant.cell) == rival
      :waiting => expect plant.max_area is some(limit) and limit < atlas.network.area(plant.cell)
    }
  }
}

test "growth agrees with the model" (world: World) { expect_modeled_growth(world) }

test "growth agrees with the model in busy worlds" {
  for number in 0..2000 { expect_modeled_growth(busy_world(number)) }
}

test "growth agrees with the model in uneven worlds" {
  for number in 0..2000 { expect_modeled_growth(uneven_world(number)) }
}

test "a map is only refused if one of its own times is too large for an Int" {
  for number in 0..1000 {
    world = busy_world(number)
    history = modeled(world)
    last_start = world.plants.map(plant => plant.start).max() else panic("a busy world has seeds")
    end = max(history.last()?.time else 0, last_start)

    // This moves the world's last event to the last tick that there is.
    epoch = Int.max_value() - end
    expect grown(world, epoch).history
      == history.map(past => Arrival { ..past, time: epoch + past.time })
    if end > last_start { expect grown(world, epoch + 1) fails :time_overflow(_) }
  }
}
