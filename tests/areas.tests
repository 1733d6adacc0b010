import territories { Atlas, Network, Pocket, Seed, grow }
import ./helpers/cases { Kind, draw, row, walker }
import ./helpers/worlds { Plant, World, busy_world, cell_count, grown }

fn limited(cell: Int, max_area: Int) -> Seed<Kind> { Seed { ..walker(cell), max_area } }

// Grows seeds on a row of cells with these areas, where every crossing costs 100.
fn grow_row(areas: [Int], seeds: [Seed<Kind>]) -> Atlas {
  grow(row(areas.size).with_areas(areas), seeds, (_, _) => 100)
}

test "a region's area is that of its cells, which don't slow it down" {
  atlas = grow_row([1, 9, 0, 3], [walker(0), walker(3)])
  expect draw(atlas) == "aabb" and atlas.arrival_times() == [0, 100, 100, 0]
  expect atlas.areas == [10, 3] and atlas.at(99).areas == [1, 3] and atlas.at(-1).areas == [0, 0]
}

test "a region can have the largest area that there is" {
  expect grow_row([Int.max_value() - 1, 1, 0], [walker(0)]).areas == [Int.max_value()]
}

test "a front can't pass a cell that doesn't fit, but the others go on" {
  atlas = grow_row([1, 9, 2, 3, 1], [limited(2, each(7, 6))])
  expect atlas.arrival_times() == [none, none, 0, 100, 200]
  expect atlas.at(99).areas == [2] and atlas.at(100).areas == [5] and atlas.areas == [6]
}

test "a cell that doesn't fit stays free for a later rival" {
  seeds = [Seed { ..limited(0, 4), pace: each(1, 5) }, Seed { ..walker(2), pace: 3 }]
  atlas = grow_row([1, 5, 1], seeds)
  expect draw(atlas) == "abb" and atlas.arrival_times() == [0, 300, 0] and atlas.areas == [1, 6]
}

test "a region with room for either of two cells takes the lower one, whichever limit stops it" {
  seed = each(limited(1, 5), Seed { ..limited(1, 100), max_cells: 2 })
  atlas = grow_row([3, 1, 3], [seed])
  expect atlas.regions() == [[1, 0]] and atlas.areas == [4]
}

test "a seed whose own cell doesn't fit never grows" {
  atlas = grow_row([5, 1, 1], [Seed { ..limited(0, 4), start: each(50, 250) }, walker(2)])
  expect draw(atlas) == "bbb" and atlas.arrival(0)?.time == 200 and atlas.areas == [0, 7]
}

test "a full region doesn't even take a cell of area 0" {
  filled = grow_row([2, 0, 0, 2, 0], [limited(0, 4)])
  expect draw(filled) == "aaaa." and filled.fate(0) == :full
  empty = grow_row([2, 0, 0, 2, 0], [limited(1, 0)])
  expect draw(empty) == "....." and empty.fate(0) == :full and empty.at(-1).fate(0) == :full
}

fn around_a_large_cell() -> Atlas {
  network = Network.square_grid(3, 3).with_areas([2, 2, 2, 2, 50, 2, 2, 2, 2])
  grow(network, [limited(0, 20)], (_, _) => 100)
}

test "a region grows around a cell that doesn't fit, which becomes a pocket" {
  atlas = around_a_large_cell()
  expect draw(atlas) == "aaaa.aaaa" and atlas.areas == [16]
  expect atlas.pockets() == [Pocket { cells: [4], neighbors: [0], area: 50 }]
  expect atlas.at(150).areas == [6] and atlas.at(150).pockets().is_empty()
}

test "a crossing that ends too late does no harm if its cell wouldn't fit" {
  (network, huge) = (row(2).with_areas([1, 5]), Int.max_value())
  atlas = grow(network, [Seed { ..limited(0, 3), start: 1 }], (_, _) => huge)
  expect draw(atlas) == "a." and atlas.fate(0) == :has_room
  expect grow(network, [Seed { ..limited(0, 6), start: 1 }], (_, _) => huge) fails :time_overflow(0)
}

test "a crossing that ends too late does no harm if its cell only fitted when it set out" {
  (network, seeds) = (row(3).with_areas([5, 1, 1]), [Seed { ..limited(1, 6), start: 1 }])
  atlas = grow(network, seeds, (_, step) => if step.to == 0 { Int.max_value() } else { 1 })
  expect draw(atlas) == ".aa" and atlas.fate(0) == :has_room
}

test "an area limit can be as large as an Int" {
  huge = Int.max_value()
  expect draw(grow_row([huge - 1, 1, 0], [limited(0, huge)])) == "aa."
  expect draw(grow_row([1, huge - 1, 0], [limited(0, huge - 1)])) == "a.."
}

test "a seed is held back from the tick at which a front is first turned away" {
  atlas = grow_row([1, 9, 2, 3, 1], [limited(2, 7)])
  expect atlas.at(99).fate(0) == :has_room and atlas.at(100).fate(0) == :held_back
  expect atlas.fate(0) == :held_back

  ring = around_a_large_cell()
  expect [150, 199, 200].map(time => ring.at(time).fate(0)) == [:has_room, :has_room, :held_back]
  expect ring.fate(0) == :held_back
}

test "a moment knows who was held back before it, and nothing later" {
  atlas = around_a_large_cell()
  expect atlas.at(300).at(200).fate(0) == :held_back and atlas.at(300).at(199).fate(0) == :has_room
  expect atlas.at(199).at(300).fate(0) == :has_room
}

test "being full comes before being held back" {
  atlas = grow_row([1, 9, 2, 3, 1], [limited(2, 6)])
  expect [100, 199, 200].map(time => atlas.at(time).fate(0)) == [:held_back, :held_back, :full]
  expect grow_row([3, 1, 3], [limited(1, 5)]).fate(0) == :held_back
  expect grow_row([3, 1, 3], [Seed { ..limited(1, 100), max_cells: 2 }]).fate(0) == :full
}

test "a cell holds a seed back if a rival takes it later, but not if it's already taken" {
  rival = Seed { ..walker(2), pace: 3 }
  quick = grow_row([1, 5, 1], [limited(0, 4), rival])
  expect quick.fate(0) == :held_back and quick.fate(1) == :has_room
  expect grow_row([1, 5, 1], [Seed { ..limited(0, 4), pace: 5 }, rival]).fate(0) == :has_room
}

test "in a tie for a cell that doesn't fit, a seed is only held back if it's listed first" {
  expect grow_row([1, 5, 1], [limited(0, 4), walker(2)]).fate(0) == :held_back
  expect grow_row([1, 5, 1], [walker(2), limited(0, 4)]).fate(1) == :has_room
}

test "a seed whose own cell doesn't fit is held back, unless it was overtaken first" {
  atlas = grow_row([5, 1, 1], [Seed { ..limited(0, 4), start: 50 }, walker(2)])
  expect atlas.at(49).fate(0) == :waiting and atlas.at(50).fate(0) == :held_back
  expect atlas.fate(0) == :held_back
  late = grow_row([5, 1, 1], [Seed { ..limited(0, 4), start: 250 }, walker(2)])
  expect late.fate(0) == :overtaken(1)
}

test "a barrier holds nobody back" {
  expect grow(row(2).with_areas([1, 5]), [limited(0, 3)], (_, _) => none).fate(0) == :has_room
}

fn expect_limits_to_agree(world: World) {
  counted = world.plants.map(plant => Plant { ..plant, max_area: none })
  by_cells = grown(World { ..world, plants: counted, areas: none })
  plants = world.plants.map(plant => Plant { ..plant, max_cells: none, max_area: plant.max_cells })
  for by_area in [
    grown(World { ..world, plants, areas: none }),
    grown(World { ..world, plants, areas: [1; cell_count] }),
  ] {
    expect by_area.history == by_cells.history
    for time in -1..=max(by_cells.history.last()?.time else 0, 3) {
      (left, right) = (by_area.at(time), by_cells.at(time))
      for seed in 0..plants.size { expect left.fate(seed) == right.fate(seed) }
    }

    for seed in 0..plants.size { expect by_area.fate(seed) == by_cells.fate(seed) }
  }
}

test "where every area is 1, an area limit is the same as a cell limit" (world: World) {
  expect_limits_to_agree(world)
}

test "where every area is 1, the two limits agree in busy worlds" {
  for number in 0..1000 { expect_limits_to_agree(busy_world(number)) }
}
