import territories { Arrival, Link, Network, Seed, grow }
import ./helpers/cases { Kind, draw, one_tick, refusal, row, walker }

test "two fronts meet in the middle" {
  atlas = grow(row(4), [walker(0), walker(3)], one_tick)
  expect draw(atlas) == "aabb"
  expect atlas.arrival_times() == [0, 1, 1, 0]
  expect atlas.arrival(2) == Arrival { time: 1, seed: 1, cell: 2, from: 3 }
  expect atlas.sizes == [2, 2] and atlas.regions() == [[0, 1], [3, 2]]
}

test "a tie goes to the seed that's listed first" {
  expect draw(grow(row(5), [walker(0), walker(4)], one_tick)) == "aaabb"
  expect draw(grow(row(5), [walker(4), walker(0)], one_tick)) == "bbaaa"
  expect draw(grow(row(3), [walker(1), walker(1)], one_tick)) == "aaa"
}

test "a slower seed gets less" {
  atlas = grow(row(9), [Seed { ..walker(0), pace: 3 }, walker(8)], one_tick)
  expect draw(atlas) == "aaabbbbbb" and atlas.arrival(2)?.time == 6
}

test "a barrier to one kind needn't stop another" {
  seeds = [walker(0), Seed { cell: 6, kind: Kind.swimmer, pace: 9 }]
  atlas =
    grow(row(7), seeds, (kind, step) => if step.to == 1 and kind == :walker { none } else { 1 })
  expect draw(atlas) == "abbbbbb"
}

test "a barrier can be one-way" {
  atlas = grow(row(5), [walker(2)], (_, step) => if step.to > step.from { 1 } else { none })
  expect draw(atlas) == "..aaa"
}

test "a fast front can't pass through a slow region" {
  atlas = grow(row(6), [walker(0), Seed { ..walker(2), pace: 100 }], one_tick)
  expect draw(atlas) == "aabbbb" and atlas.arrival(5)?.time == 300
}

test "a front takes the quickest way, and not the one with the fewest steps" {
  links = [
    Link { a: 0, b: 2, length: 9 },
    Link { a: 0, b: 1, length: 4 },
    Link { a: 1, b: 2, length: 4 },
  ]
  atlas = grow(Network.new(4, links), [walker(0)], (_, step) => step.length)
  expect atlas.arrival(2) == Arrival { time: 8, seed: 0, cell: 2, from: 1 }
  expect atlas.arrival(3) is none
}

test "there can be no seeds, or no cells" {
  expect draw(grow(row(2), List<Seed<Kind>>(), one_tick)) == ".."
  expect draw(grow(row(0), List<Seed<Kind>>(), one_tick)) == ""
}

test "there can be any number of seeds" {
  count = each(1, 30, 300, 3000, 30_000)
  seeds = List.filled_by(count, index => walker(2 * index))
  expect grow(row(2 * count), seeds, one_tick).sizes == List.filled(count, Size(2))
}

test "a seed has to be on a cell" {
  expect grow(row(2), [walker(0), walker(each(-1, 2))], one_tick) fails :no_such_cell(1)
}

test "a time that's too large is refused" {
  huge = Int.max_value()
  expect grow(row(2), [walker(0)], (_, _) => huge).arrival(1)?.time == huge
  expect grow(row(3), [walker(0)], (_, _) => huge) fails :time_overflow(0)
  expect grow(row(2), [Seed { ..walker(0), pace: 2 }], (_, _) => huge) fails :time_overflow(0)
}

test "a crossing may last longer than an Int can hold, if its end fits" {
  early = Seed { ..walker(0), start: Int.min_value() }
  slow = grow(row(2), [Seed { ..early, pace: 2 }], (_, _) => Int.max_value())
  expect slow.arrival(1)?.time == Int.max_value() - 1

  // Here the delay alone is too long for an Int.
  rough = grow(row(2), [Seed { ..early, roughness: 2.0 }], (_, _) => 1 << 62, [0.0, 1.0])
  expect rough.arrival(1)?.time == 1 << 62
}

test "a crossing is only refused if it ends too late, whatever makes it long" {
  // An Int has room for 16 of these units, and floats hold their multiples exactly.
  unit = 1 << 60
  (start, cost, pace, roughness) =
    (each(-8, -7, -1, 0, 7), each(0..8), each(1..=3), each(0, 1, 8, 14, 16))
  seeds = [Seed { ..walker(0), start: start * unit, pace, roughness: F64(roughness) }]
  end = start + cost * pace * (1 + roughness)
  if end < 8 {
    expect grow(row(2), seeds, (_, _) => cost * unit, [1.0, 1.0]).arrival(1)?.time == end * unit
  } else {
    expect grow(row(2), seeds, (_, _) => cost * unit, [1.0, 1.0]) fails :time_overflow(0)
  }
}

test "a full region's crossings can't overflow, since it doesn't set out on them" {
  seeds = [Seed { ..walker(0), start: Int.max_value(), max_cells: 1 }]
  expect draw(grow(row(2), seeds, one_tick)) == "a."
}

test "a crossing that ends too late does no harm if a rival gets there first" {
  seeds = [Seed { ..walker(0), pace: Int.max_value() }, walker(2)]
  expect draw(grow(row(3), seeds, (_, step) => step.length)) == "abb"
}

test "a crossing that ends too late does no harm if there's a way around it" {
  seeds = [Seed { ..walker(0), start: 1 }]
  atlas = grow(Network.square_grid(2, 2), seeds, (_, step) => if (step.from, step.to) == (0, 1) {
    Int.max_value()
  } else {
    1
  })

  expect atlas.arrival_times() == [1, 4, 2, 3]
}

test "a crossing that ends too late does no harm if its region fills up first" {
  seeds = [Seed { ..walker(1), start: 1, max_cells: 2 }]
  atlas = grow(row(3), seeds, (_, step) => if step.to == 0 { Int.max_value() } else { 1 })
  expect draw(atlas) == ".aa"
}

test "a late seed grows from its start time" {
  atlas = grow(row(9), [walker(0), Seed { ..walker(8), start: 3 }], one_tick)
  expect draw(atlas) == "aaaaaabbb" and atlas.arrival(8)?.time == 3 and atlas.fate(1) == :has_room
}

test "a start can be any Int" {
  start = each(Int.min_value(), -7, Int.max_value() - 1)
  expect grow(row(2), [Seed { ..walker(0), start }], one_tick).arrival_times() == [start, start + 1]
}

test "a seed that's overtaken never grows, even where there's land left for it" {
  seeds = [Seed { ..walker(2), start: 3 }, Seed { ..walker(0), max_cells: 3 }]
  atlas = grow(row(5), seeds, one_tick)
  expect draw(atlas) == "bbb.." and atlas.fate(0) == :overtaken(1) and atlas.fate(1) == :full
}

test "a front that arrives just as a seed starts is in a tie with it" {
  late = Seed { ..walker(2), start: 2 }
  expect draw(grow(row(4), [walker(0), late], one_tick)) == "aaaa"
  expect draw(grow(row(4), [late, walker(0)], one_tick)) == "bbaa"
}

test "a region with room for one of two cells takes the one with the lower number" {
  expect draw(grow(row(5), [Seed { ..walker(2), max_cells: 2 }], one_tick)) == ".aa.."
}

test "when crossings are free, a tie is among the cells that have been reached so far" {
  expect grow(row(5), [walker(2)], (_, _) => 0).regions() == [[2, 1, 0, 3, 4]]
}

test "a cell that a full region was about to reach goes to the next front" {
  seeds = [Seed { ..walker(1), max_cells: 2 }, Seed { ..walker(3), pace: 50 }]
  atlas = grow(row(4), seeds, one_tick)
  expect draw(atlas) == "aabb" and atlas.arrival(2)?.time == 50
}

test "a seed with a limit of 0 leaves its cell to others" {
  atlas =
    grow(row(2), [Seed { ..walker(0), max_cells: 0 }, Seed { ..walker(0), start: 9 }], one_tick)
  expect draw(atlas) == "bb" and atlas.fate(0) == :full
}

test "noise delays a rough seed, and leaves a smooth one alone" {
  noise = [1.0, 0.0, 1.0, 0.25]
  rough = grow(row(4), [Seed { ..walker(0), roughness: 0.5 }], (_, step) => step.length, noise)
  expect rough.arrival_times() == [0, 100, 250, 363]
  smooth = grow(row(4), [walker(0)], (_, step) => step.length, noise)
  expect smooth.arrival_times() == [0, 100, 200, 300]
}

test "a rough seed needs a number from 0 to 1 for each cell" {
  rough = [Seed { ..walker(0), roughness: 1.0 }]
  expect grow(row(2), rough, one_tick) fails :wrong_noise_count
  expect grow(row(2), [walker(0)], one_tick, [0.5]) fails :wrong_noise_count
  bad = each(-0.1, 1.1, F64.infinity(), 0.0 / 0.0)
  expect grow(row(2), rough, one_tick, [0.5, bad]) fails :bad_noise(1)
}

test "a delay that's too large is refused" {
  seeds = [Seed { ..walker(0), roughness: F64.max_value() }]
  expect grow(row(2), seeds, (_, _) => 9, [0.0, 1.0]) fails :time_overflow(0)
  expect grow(row(2), seeds, (_, _) => 9, [0.0, 0.0]).arrival_times() == [0, 9]
}

test "if several regions could go on too late, the error names the one at the lowest cell" {
  seeds = [3, 0].map(cell => Seed { ..walker(cell), start: Int.max_value() })
  expect refusal(() => grow(row(4), seeds, (_, _) => 100))
    == "a front of seed 1 would arrive later than an Int can hold"
}

test "a cell that's reached by two ways at once comes from the lower neighbor" {
  links = [(2, 3), (0, 2), (1, 3), (0, 1)].map(((a, b)) => Link { a, b })
  network = Network.new(4, each(links, links.reversed()))
  atlas = grow(network, [walker(0)], (_, step) => if step.to == step.from + 2 { 50 } else { 100 })
  expect atlas.history[1..] == [
    Arrival { time: 50, seed: 0, cell: 2, from: 0 },
    Arrival { time: 100, seed: 0, cell: 1, from: 0 },
    Arrival { time: 150, seed: 0, cell: 3, from: 1 },
  ]
}

test "growing is refused for the count of noise, then for its range, and then for a seed's cell" {
  seeds = [Seed { ..walker(2), roughness: 1.0 }]
  expect refusal(() => grow(row(2), seeds, (_, _) => 100, [0.5]))
    == "roughness needs one number of noise for each cell"
  expect refusal(() => grow(row(2), seeds, (_, _) => 100, [0.5, 1.5]))
    == "the noise for cell 1 isn't from 0 to 1"
  expect refusal(() => grow(row(2), seeds, (_, _) => 100, [0.5, 0.5]))
    == "seed 0 is on a cell that isn't in the network"
}
