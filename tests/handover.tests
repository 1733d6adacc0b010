import territories { Arrival, Atlas, Enclave, Fate, Link, Network, Pocket, Seed, grow }
import ./helpers/cases { Kind, draw, row, walker }

fn grid() -> Network { Network.square_grid(3, 3) }

// The same cells and links as `grid`, with another rim.
fn grid_with_rim(rim: [Int]) -> Network {
  across = [0, 1, 3, 4, 6, 7].map(a => Link { a, b: a + 1 })
  down = List.filled_by(6, a => Link { a, b: a + 3 })
  Network.new(9, across + down, rim)
}

fn grow_around(water: [Int], network: Network, seeds: [Seed<Kind>]) -> Atlas {
  grow(network, seeds, (_, step) => if water.has(step.to) { none } else { 100 })
}

// The arrivals that handing over adds to the history.
fn handed(atlas: Atlas) -> List<Arrival> {
  copy atlas.with_pockets_handed_over().history[atlas.history.size..]
}

test "a lake goes to the region around it, in a copy of the map" {
  atlas = grow_around([4], grid(), [walker(0)])
  filled = atlas.with_pockets_handed_over()
  lake = Pocket { cells: [4], neighbors: [0], area: 1 }
  expect filled.history == atlas.history + [Arrival { time: 400, seed: 0, cell: 4, from: 1 }]
  expect filled.sizes == [9] and filled.pockets().is_empty()
  expect filled.at(399).sizes == [7] and filled.at(399).pockets() == [lake]
  expect atlas.sizes == [8] and atlas.pockets() == [lake]
}

test "a lake between two regions stays free" {
  atlas = grow_around([4], grid(), [walker(0), walker(8)])
  filled = atlas.with_pockets_handed_over()
  expect filled.history == atlas.history and filled.pockets() == atlas.pockets()
  expect atlas.pockets() == [Pocket { cells: [4], neighbors: [0, 1], area: 1 }]
}

test "water on the rim stays free" {
  filled = grow_around([1], grid(), [walker(0)]).with_pockets_handed_over()
  expect filled.owner(1) is none and filled.sizes == [8]
}

test "a lake is taken from its shore inwards, and adds to the region's area" {
  network = row(5, rim: [4]).with_areas([7, 0, 5, 1, 1])
  atlas = grow_around([0, 1, 2], network, [walker(4)])
  expect handed(atlas)
    == [2, 1, 0].map(cell => Arrival { time: 100, seed: 0, cell, from: cell + 1 })
  expect atlas.areas == [2] and atlas.with_pockets_handed_over().areas == [14]
}

test "pockets go in the order that they're reported, at the tick of anyone's latest claim" {
  seeds = [walker(4), Seed { ..walker(2), pace: 3 }]
  atlas = grow_around([0, 6], row(7, rim: [3]), seeds)
  expect handed(atlas) == [
    Arrival { time: 300, seed: 1, cell: 0, from: 1 },
    Arrival { time: 300, seed: 0, cell: 6, from: 5 },
  ]

  filled = atlas.with_pockets_handed_over()
  expect filled.borders() == atlas.borders()
  expect filled.borders().flat_map(border => border.crossings.map(step => (step.from, step.to)))
    == [(3, 2)]
  expect filled.enclaves() == [Enclave { seed: 1, host: 0 }]
}

test "an earlier moment hands over its own pockets, at its own latest claim" {
  moment = grow(grid(), [walker(0)], (_, step) => if step.to == 4 { 1000 } else { 100 }).at(350)
  expect handed(moment) == [Arrival { time: 300, seed: 0, cell: 4, from: 1 }]
  expect draw(moment.with_pockets_handed_over()) == "aaaaaaaa."
}

test "a map with no seeds has nothing to hand over" {
  filled = grow_around([], grid(), []).with_pockets_handed_over()
  expect filled.history.is_empty() and filled.pockets().is_empty()
}

test "a cell comes from its lowest neighbor in the region, which may be in the pocket" {
  atlas = grow_around([5, 6, 9, 10], Network.square_grid(4, 4), [walker(15)])
  expect handed(atlas).map(arrival => (arrival.cell, arrival.from))
    == [(5, 1), (6, 2), (9, 5), (10, 6)]
}

test "a pocket only goes to a region that has room for all of it" {
  (limit, picture, fate) = each((3, "..aa", Fate.has_room), (4, "aaaa", Fate.full))
  seed = each(Seed { ..walker(3), max_cells: limit }, Seed { ..walker(3), max_area: limit })
  filled = grow_around([0, 1], row(4, rim: [3]), [seed]).with_pockets_handed_over()
  expect draw(filled) == picture and filled.fate(0) == fate
}

test "earlier pockets use up the room, and one that's too large doesn't stop the next" {
  (max_area, picture) = each((3, ".a."), (4, ".aa"), (6, "aa."), (8, "aa."), (9, "aaa"))
  network = row(3, rim: [1]).with_areas([5, 1, 3])
  atlas = grow_around([0, 2], network, [Seed { ..walker(1), max_area }])
  expect draw(atlas.with_pockets_handed_over()) == picture
}

test "a region takes no pocket that would have it claim a cell of area 0 once it's full" {
  (areas, picture) = each(([0, 0, 5], "..a"), ([0, 4, 1], "..a"), ([4, 0, 1], "aaa"))
  network = row(3, rim: [2]).with_areas(areas)
  atlas = grow_around([0, 1], network, [Seed { ..walker(2), max_area: 5 }])
  expect draw(atlas.with_pockets_handed_over()) == picture
}

test "a lake that fits exactly makes its region full, unless its last cell has area 0" {
  (areas, picture, fate) = each(([1, 0, 5], "aaa", Fate.full), ([1, 5, 0], "a..", Fate.has_room))
  network = row(3, rim: [0]).with_areas(areas)
  atlas = grow_around([1, 2], network, [Seed { ..walker(0), max_area: 6 }])
  filled = atlas.with_pockets_handed_over()
  expect draw(filled) == picture and filled.fate(0) == fate
}

test "a pocket can be handed over at the last tick, and have nearly all the area that there is" {
  most = Int.max_value()
  seed = Seed { ..walker(1), start: most, max_area: most }
  network = row(2, rim: [1]).with_areas([most - 1, 1])
  filled = grow_around([0], network, [seed]).with_pockets_handed_over()
  expect filled.arrival_times() == [most, most] and filled.areas == [most]
}

test "a seed that's waiting in a pocket is overtaken" {
  moment = grow_around([4], grid(), [walker(0), Seed { ..walker(4), start: 900 }]).at(500)
  expect moment.fate(1) == :waiting and moment.with_pockets_handed_over().fate(1) == :overtaken(0)
}

test "a seed isn't held back by a cell that was handed over before its start" {
  (start, fate) = each((99, Fate.held_back), (100, Fate.held_back), (101, Fate.overtaken(0)))
  seeds = [walker(2), Seed { ..walker(0), start, max_area: 4 }]
  network = row(3, rim: [2]).with_areas([5, 1, 1])
  atlas = grow_around([0], network, seeds)
  filled = atlas.with_pockets_handed_over()
  expect atlas.fate(1) == :held_back and filled.arrival(0)?.time == 100
  expect filled.fate(1) == fate and filled.at(100).fate(1) == fate
}

test "a region is still held back by a cell that stays free" {
  network = row(3, rim: [1]).with_areas([9, 1, 2])
  atlas = grow_around([2], network, [Seed { ..walker(1), max_area: 5 }])
  filled = atlas.with_pockets_handed_over()
  expect draw(filled) == ".aa" and filled.fate(0) == :held_back
  expect filled.at(99).fate(0) == :has_room
}

test "with no rim, the first seed isn't handed the open country" {
  seeds = [walker(0), Seed { ..walker(999), start: 5 }]
  moment = grow_around([], row(1000), seeds).at(0)
  filled = moment.with_pockets_handed_over()
  expect filled.sizes == [1, 0] and filled.owner(0) == 0 and filled.fate(1) == :waiting
  expect filled.pockets()
    == [Pocket { cells: List.filled_by(999, cell => cell + 1), neighbors: [0], area: 999 }]
}

test "with no rim, even a lake stays free" {
  filled = grow_around([4], grid_with_rim([]), [walker(0)]).with_pockets_handed_over()
  expect filled.sizes == [8]
  expect filled.pockets() == [Pocket { cells: [4], neighbors: [0], area: 1 }]
}

test "one rim cell is enough for a lake to go, unless its region is full" {
  network = grid_with_rim([8])
  expect handed(grow_around([4], network, [walker(0)]))
    == [Arrival { time: 400, seed: 0, cell: 4, from: 1 }]

  full = grow_around([4], network, [Seed { ..walker(0), max_cells: 8 }]).with_pockets_handed_over()
  expect full.sizes == [8] and full.fate(0) == :full
  expect full.pockets() == [Pocket { cells: [4], neighbors: [0], area: 1 }]
}

test "a lone region is handed all of its piece, if only another piece has a rim cell" {
  links = [0, 2, 3, 4].map(a => Link { a, b: a + 1 })
  seeds = [walker(2), Seed { ..walker(5), start: 5 }]

  one = grow_around([], Network.new(6, links, rim: [0]), seeds).at(0).with_pockets_handed_over()
  expect draw(one) == "..aaaa" and one.fate(1) == :overtaken(0)

  both = grow_around([], Network.new(6, links, rim: [0, 5]), seeds).at(0).with_pockets_handed_over()
  expect draw(both) == "..a..." and both.fate(1) == :waiting and both.pockets().is_empty()
}

test "free cells that touch no region aren't a pocket, and stay free" {
  network = Network.new(4, [Link { a: 0, b: 1 }, Link { a: 2, b: 3 }], rim: [0])
  atlas = grow_around([], network, [walker(0)])
  expect atlas.pockets().is_empty() and draw(atlas.with_pockets_handed_over()) == "aa.."
}

// A ring of water lies around cell 12, where seed 1 starts late.
fn late_island() -> Atlas {
  seeds = [walker(0), Seed { ..walker(12), start: 1000 }]
  grow_around([6, 7, 11, 13, 16, 17], Network.hex_grid(5, 5), seeds)
}

test "a lake stays free once its island is settled" {
  filled = late_island().with_pockets_handed_over()
  expect filled.sizes == [18, 1]
  expect filled.pockets() == [Pocket { cells: [6, 7, 11, 13, 16, 17], neighbors: [0, 1], area: 6 }]
  expect filled.enclaves() == [Enclave { seed: 1, host: 0 }]
}

test "an island that isn't settled yet goes with its lake" {
  moment = late_island().at(999)
  filled = moment.with_pockets_handed_over()
  expect filled.sizes == [25, 0] and filled.fate(1) == :overtaken(0)
  steps = [(6, 1), (7, 2), (11, 5), (12, 6), (13, 7), (16, 11), (17, 12)]
  expect handed(moment) == steps.map(((cell, from)) => Arrival { time: 700, seed: 0, cell, from })
}
