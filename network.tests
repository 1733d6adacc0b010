// These are here and not in tests/, since one of them calls private functions of grids.stet.
import ./tests/helpers/cases { refusal }

type Cell = Int where 0 <= it < 5

test "each link can be crossed in both directions, once, and nothing else can" (
  ends: List<(Cell, Cell, u32)>,
) {
  links = ends.map(((a, b, length)) => Link { a, b, length })
  network = Network.new(5, links)
  for from in 0..5 {
    var expected = List<Crossing>()
    for link, (a, b, length) in ends {
      if a == from { expected.push(Crossing { from, to: b, link, length }) }
      if b == from { expected.push(Crossing { from, to: a, link, length }) }
    }

    expect network.crossings(from).sorted_by(crossing => crossing.link) == expected
  }
}

test "the rim is the cells that were listed" {
  network = Network.new(3, [], rim: [2, 0, 2])
  expect network.is_rim(0) and not network.is_rim(1) and network.is_rim(2)
}

test "a link or a rim entry has to name a cell" {
  missing = each(-1, 2, Int.max_value())
  expect Network.new(2, [Link { a: 0, b: 1 }, Link { a: missing, b: 1 }]) fails :bad_link(1)
  expect Network.new(2, [Link { a: 0, b: missing }]) fails :bad_link(0)
  expect Network.new(2, [], rim: [0, missing]) fails :bad_rim(1)
}

test "a refusal says what's wrong, and names a bad link before a bad rim entry" {
  expect refusal(() => Network.new(2, [Link { a: 0, b: 2 }], rim: [0, 5]))
    == "link 0 names a cell that isn't in the network"
  expect refusal(() => Network.new(2, [Link { a: 0, b: 1 }], rim: [0, 5]))
    == "rim entry 1 names a cell that isn't in the network"
  expect refusal(() => Network.square_grid(40_000, 40_000))
    == "a network can have at most 2^30 cells and 2^30 links"
}

expect Network.new(0, []).cell_count == 0
expect Network.new(1 << 40, []) fails :too_large

fn neighbors(network: Network, cell: Size) -> List<(Int, u32)> {
  network.crossings(cell).map(crossing => (Int(crossing.to), crossing.length)).sorted()
}

test "a grid links the cells whose centers are close, by their distance" {
  (width, height, shape) =
    (each(0, 1, 2, 3, 4, 23), each(0, 1, 2, 3, 4, 18), each("square", "diagonal", "hex"))
  network = match shape {
    "hex" => Network.hex_grid(width, height)
    else => Network.square_grid(width, height, diagonals: shape == "diagonal")
  }

  centers = List.filled_by(width * height, cell => {
    (x, y) = (F64(cell % width), F64(cell / width))
    if shape == "hex" { (x + F64(cell / width % 2) / 2.0, y * 0.75.sqrt()) } else { (x, y) }
  })

  expect network.cell_count == centers.size
  for from, (x, y) in centers {
    var expected = List<(Int, u32)>()
    for to, (other_x, other_y) in centers {
      distance = ((x - other_x).hypot(y - other_y) * 100.0).round().to_int() else panic("finite")
      if distance == 100 or (shape == "diagonal" and distance == 141) {
        expected.push((to, u32(distance)))
      }
    }

    expect neighbors(network, from) == expected
    expect network.is_rim(from)
      == (expected.size < match shape {
        "square" => 4
        "hex" => 6
        else => 8
      })
  }
}

expect Network.square_grid(1 << 40, 1 << 40) fails :too_large
expect Network.hex_grid(0, 1 << 40).cell_count == 0

test "a grid with too many links is refused before it fills memory" {
  expect Network.square_grid(1 << 15, 1 << 15) fails :too_large
  expect Network.square_grid(17_000, 17_000, diagonals: true) fails :too_large
  expect Network.hex_grid(19_000, 19_000) fails :too_large
}

test "a grid's links are counted exactly, so that none is refused needlessly" {
  (width, height) = (each(0..6), each(0..6))
  (even_rows, odd_rows) = (sides + corners[..each(0..=2)], sides + corners[each(0..=2)..])
  network = grid(width, height, even_rows, odd_rows)
  ends = List.filled_by(network.cell_count, cell => network.crossings(cell).size).sum()
  expect 2 * link_count(width, height, even_rows, odd_rows) == ends
}

test "any network can be given areas, and otherwise each is 1" {
  plain = each(
    Network.new(4, [Link { a: 0, b: 3 }], rim: [1]),
    Network.square_grid(2, 2),
    Network.hex_grid(2, 2),
  )

  areas = [7, 0, 1 << 60, 2]
  network = plain.with_areas([9, 9, 9, 9]).with_areas(areas)
  for cell, area in areas {
    expect network.area(cell) == area and plain.area(cell) == 1
    expect network.crossings(cell) == plain.crossings(cell)
    expect network.is_rim(cell) == plain.is_rim(cell)
  }
}

test "areas are refused for their count, then for a negative one, and then for their total" {
  (network, huge) = (Network.new(3, []), Int.max_value())
  expect network.with_areas([1, -1]) fails :wrong_area_count
  expect network.with_areas([]) fails :wrong_area_count
  expect network.with_areas([1, 1, 1, 1]) fails :wrong_area_count
  expect network.with_areas([1, -1, -2]) fails :negative_area(1)
  expect network.with_areas([huge, huge, -1]) fails :negative_area(2)
  expect network.with_areas([huge, 1, 0]) fails :area_overflow
  expect network.with_areas([huge, huge, huge]) fails :area_overflow
  expect network.with_areas([huge, 0, 0]).area(0) == huge
}

expect Network.new(0, []).with_areas([]).cell_count == 0
