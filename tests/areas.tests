import territories { Atlas, Seed, grow }
import ./pictures { Kind, draw, row }

fn walker(cell: Int) -> Seed<Kind> { Seed { cell, kind: :walker } }

// Grows seeds on a row of cells with these areas, where every crossing costs 100.
fn grow_row(areas: [Int], seeds: [Seed<Kind>]) -> Atlas {
  grow(row(areas.size).with_areas(areas), seeds, (_, _) => 100)
}

test "a region's area is that of its cells, which don't slow it down" {
  atlas = grow_row([1, 9, 0, 3], [walker(0), walker(3)])
  expect draw(atlas) == "aabb" and atlas.arrival_times() == [0, 100, 100, 0]
  expect atlas.areas == [10, 3] and atlas.at(99).areas == [1, 3] and atlas.at(-1).areas == [0, 0]
}

test "a region can have the largest area that there is" {
  expect grow_row([Int.max_value() - 1, 1, 0], [walker(0)]).areas == [Int.max_value()]
}
