type Cell = Int where 0 <= it < 5

test "each link can be crossed in both directions, and nothing else can" (
  ends: List<(Cell, Cell, u32)>,
) {
  links = ends.map(((a, b, length)) => Link { a, b, length })
  network = Network.new(5, links)
  for from in 0..5 {
    var expected = Set<Crossing>()
    for link, (a, b, length) in ends {
      if a == from { expected.add(Crossing { from, to: b, link, length }) }
      if b == from { expected.add(Crossing { from, to: a, link, length }) }
    }

    expect Set.of(network.crossings(from)) == expected
  }
}

test "the rim is the cells that were listed" {
  network = Network.new(3, [], rim: [2, 0, 2])
  expect network.is_rim(0) and not network.is_rim(1) and network.is_rim(2)
}

test "a link or a rim entry has to name a cell" {
  missing = each(-1, 2, Int.max_value())
  expect Network.new(2, [Link { a: 0, b: 1 }, Link { a: missing, b: 1 }]) fails :bad_link(1)
  expect Network.new(2, [Link { a: 0, b: missing }]) fails :bad_link(0)
  expect Network.new(2, [], rim: [0, missing]) fails :bad_rim(1)
}

expect Network.new(0, []).cell_count == 0
expect Network.new(1 << 40, []) fails :too_large
