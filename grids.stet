// Ready-made networks. In each, the cell in column x of row y is number `y * width + x`, and the
// rim is the first and last row and column.
part of network

// Leads from a cell to a neighbor that has a higher number.
data Offset { right: Int, down: Int, length: u32 = 100 } where -1 <= right <= 1, 0 <= down <= 1

const sides: List<Offset> = [Offset { right: 1, down: 0 }, Offset { right: 0, down: 1 }]

const corners: List<Offset> = [
  Offset { right: -1, down: 1, length: 141 },
  Offset { right: 1, down: 1, length: 141 },
]

// Links each square to its four sides, with a length of 100. Diagonal links have a length of 141.
// They make regions rounder, but let a front slip between two cells that meet at a corner.
pub fn Network.square_grid(width: Size, height: Size, diagonals: Bool = false) -> Network
    fails NetworkError {
  claim if succeeds { has_grid_cells(result, width, height) }
  claim if width * height <= 1 << 28 { succeeds }

  offsets = if diagonals { sides + corners } else { sides }
  grid(width, height, offsets, offsets)
}

// Links each hexagon to its six neighbors, with a length of 100. Odd rows are half a cell to the
// right.
pub fn Network.hex_grid(width: Size, height: Size) -> Network fails NetworkError {
  claim if succeeds { has_grid_cells(result, width, height) }
  claim if width * height <= 1 << 28 { succeeds }

  even_rows = sides + [Offset { right: -1, down: 1 }]
  odd_rows = sides + [Offset { right: 1, down: 1 }]
  grid(width, height, even_rows, odd_rows)
}

fn grid(width: Size, height: Size, even_rows: [Offset], odd_rows: [Offset]) -> Network
    fails NetworkError {
  proved require even_rows.size <= 4 and odd_rows.size <= 4
  claim if succeeds { has_grid_cells(result, width, height) }
  claim if width * height <= 1 << 28 { succeeds }

  // This comes first, so that an impossible grid doesn't fill memory before it's refused.
  if i128(width) * height > 1 << 30 or link_count(width, height, even_rows, odd_rows) > 1 << 30 {
    fail :too_large
  }

  var links = List<Link>(), rim = List<Int>()
  for cell in 0..width * height {
    invariant every other: Int {
      rim.has(other) == (0 <= other < cell and is_on_edge(other, width, height))
    }

    invariant links.size <= 4 * cell
    invariant every link in links {
      0 <= link.a < width * height and 0 <= link.b < width * height
    }

    (x, y) = (cell % width, cell / width)
    if x == 0 or y == 0 or x == width - 1 or y == height - 1 { rim.push(cell) }
    for offset in if y % 2 == 0 { even_rows } else { odd_rows } {
      if 0 <= x + offset.right < width and y + offset.down < height {
        links.push(Link {
          a: cell,
          b: cell + offset.down * width + offset.right,
          length: offset.length,
        })
      }
    }
  }

  Network.new(width * height, links, rim)
}

fn link_count(width: Size, height: Size, even_rows: [Offset], odd_rows: [Offset]) -> Int {
  proved require even_rows.size <= 4 and odd_rows.size <= 4
  claim result <= 4 * width * height

  var count = 0
  for parity, offsets in [even_rows, odd_rows] {
    invariant count
      <= 4 * width * (if parity == 0 { 0 } else if parity == 1 { (height + 1) / 2 } else { height })

    spec before = count
    for done, offset in offsets {
      invariant count <= before + done * (width * ((height + 1 - parity) / 2))

      rows = (max(height - offset.down, 0) + 1 - parity) / 2
      count += rows * max(width - offset.right.abs(), 0)
    }
  }

  count
}

// Whether a network has a grid's number of cells and its rim, and an area of 1 for each cell.
spec fn has_grid_cells(network: Network, width: Int, height: Int) -> Bool {
  network.cell_count == width * height and every cell in 0..network.cell_count {
    network.is_rim(cell) == is_on_edge(cell, width, height) and network.area(cell) == 1
  }
}

spec fn is_on_edge(cell: Int, width: Int, height: Int) -> Bool {
  width > 0 and not (0 < cell % width < width - 1 and 0 < cell / width < height - 1)
}
