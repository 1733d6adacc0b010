// Follows README.md's advice for a globe.
import territories { Link, Network, Seed, grow }
import ./helpers/cases { Kind, walker }

const width = 36
const height = 18

// Each is the middle of an island of 3 by 3 cells.
const capitals: List<Size> = [9 * width + 6, 9 * width + 18, 9 * width + 30]

fn is_ocean(cell: Size) -> Bool {
  capitals.all(capital => {
    (cell % width - capital % width).abs() > 1 or (cell / width - capital / width).abs() > 1
  })
}

// A grid whose rows wrap around.
fn globe(rim: [Int]) -> Network {
  east = List.filled_by(width * height, a => Link { a, b: a - a % width + (a + 1) % width })
  south = List.filled_by(width * (height - 1), a => Link { a, b: a + width })
  Network.new(width * height, east + south, rim)
}

test "a country that sails on a globe encloses neither the ocean nor other islands" {
  seeds = [
    Seed { cell: capitals[0], kind: Kind.swimmer, max_cells: 60 },
    walker(capitals[1]),
    walker(capitals[2]),
  ]

  ocean = List.filled_by(width * height, cell => Int(cell)).filter(cell => is_ocean(cell))
  atlas = grow(globe(rim: ocean), seeds, (kind, step) => {
    if kind == :walker and is_ocean(step.to) { none } else { 100 }
  })

  expect atlas.sizes == [60, 9, 9]
  expect atlas.enclaves().is_empty() and atlas.pockets().is_empty()
}
