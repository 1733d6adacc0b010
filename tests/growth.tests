import territories { Arrival, Link, Network, Seed, grow }
import ./pictures { Kind, draw, one_tick, row }

fn walker(cell: Int) -> Seed<Kind> { Seed { cell, kind: :walker } }

test "two fronts meet in the middle" {
  atlas = grow(row(4), [walker(0), walker(3)], one_tick)
  expect draw(atlas) == "aabb"
  expect atlas.arrival_times() == [0, 1, 1, 0]
  expect atlas.arrival(2) == Arrival { time: 1, seed: 1, cell: 2, from: 3 }
  expect atlas.sizes == [2, 2] and atlas.regions() == [[0, 1], [3, 2]]
}

test "a tie goes to the seed that's listed first" {
  expect draw(grow(row(5), [walker(0), walker(4)], one_tick)) == "aaabb"
  expect draw(grow(row(5), [walker(4), walker(0)], one_tick)) == "bbaaa"
  expect draw(grow(row(3), [walker(1), walker(1)], one_tick)) == "aaa"
}

test "a slower seed gets less" {
  atlas = grow(row(9), [Seed { ..walker(0), pace: 3 }, walker(8)], one_tick)
  expect draw(atlas) == "aaabbbbbb" and atlas.arrival(2)?.time == 6
}

test "a barrier to one kind needn't stop another" {
  seeds = [walker(0), Seed { cell: 6, kind: Kind.swimmer, pace: 9 }]
  atlas =
    grow(row(7), seeds, (kind, step) => if step.to == 1 and kind == :walker { none } else { 1 })
  expect draw(atlas) == "abbbbbb"
}

test "a barrier can be one-way" {
  atlas = grow(row(5), [walker(2)], (_, step) => if step.to > step.from { 1 } else { none })
  expect draw(atlas) == "..aaa"
}

test "a fast front can't pass through a slow region" {
  atlas = grow(row(6), [walker(0), Seed { ..walker(2), pace: 100 }], one_tick)
  expect draw(atlas) == "aabbbb" and atlas.arrival(5)?.time == 300
}

test "a front takes the quickest way, and not the one with the fewest steps" {
  links = [
    Link { a: 0, b: 2, length: 9 },
    Link { a: 0, b: 1, length: 4 },
    Link { a: 1, b: 2, length: 4 },
  ]
  atlas = grow(Network.new(4, links), [walker(0)], (_, step) => step.length)
  expect atlas.arrival(2) == Arrival { time: 8, seed: 0, cell: 2, from: 1 }
  expect atlas.arrival(3) is none
}

test "there can be no seeds, or no cells" {
  expect draw(grow(row(2), List<Seed<Kind>>(), one_tick)) == ".."
  expect draw(grow(row(0), List<Seed<Kind>>(), one_tick)) == ""
}

test "a seed has to be on a cell" {
  expect grow(row(2), [walker(0), walker(each(-1, 2))], one_tick) fails :no_such_cell(1)
}

test "a time that's too large is refused" {
  huge = Int.max_value()
  expect grow(row(2), [walker(0)], (_, _) => huge).arrival(1)?.time == huge
  expect grow(row(3), [walker(0)], (_, _) => huge) fails :time_overflow(0)
  expect grow(row(2), [Seed { ..walker(0), pace: 2 }], (_, _) => huge) fails :time_overflow(0)
}
