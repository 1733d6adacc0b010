import territories { Seed, grow }
import ./helpers/cases { draw, one_tick, row, walker }
import ./helpers/worlds { busy_world, cell_count, grown }

test "the map can be shown at any moment" {
  seeds = [
    Seed { ..walker(0), max_cells: 4 },
    Seed { ..walker(6), start: 2 },
    Seed { ..walker(2), start: 9 },
  ]

  atlas = grow(row(7), seeds, one_tick)
  frames = [-1, 0, 1, 2, 3, 4, Int.max_value()].map(time => draw(atlas.at(time)))
  expect frames == [".......", "a......", "aa.....", "aaa...b", "aaaa.bb", "aaaabbb", "aaaabbb"]
  expect [0, 1, 2].map(seed => atlas.at(1).fate(seed)) == [:has_room, :waiting, :waiting]
  expect [0, 1, 2].map(seed => atlas.at(3).fate(seed)) == [:full, :has_room, :overtaken(0)]
}

test "a moment has exactly the cells that had been claimed by then" {
  for number in 0..300 {
    atlas = grown(busy_world(number))
    for time in -1..12 {
      moment = atlas.at(time)
      expect moment.history == atlas.history.filter(past => past.time <= time)
      expect moment.sizes == moment.regions().map(cells => cells.size)
      for cell in 0..cell_count {
        expect moment.arrival(cell) == moment.history.first_where(past => past.cell == cell)
      }
    }
  }
}
