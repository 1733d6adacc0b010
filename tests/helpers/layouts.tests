// The plain description of a network that every slow model reads, and meshes of many shapes.
import random
import territories { Atlas, Link, Network, Seed, grow }

// What a network is built from. The models read this, so they don't rely on the network's tables.
pub data Layout { cell_count: Size, links: List<Link>, rim: List<Int>, areas: List<Int>? = none }

pub fn network_of(layout: Layout) -> Network {
  network = Network.new(layout.cell_count, layout.links, layout.rim)
  if layout.areas is some(areas) { network.with_areas(areas) } else { network }
}

// Returns a mesh of up to 144 cells. It's a grid with some diagonals, some missing links and a few
// long ones, whose lengths all differ. Half of the meshes have areas.
pub fn mesh(number: Int) -> Layout {
  var rng = random.new(number)
  (width, height) = (rng.between(3, 12), rng.between(3, 12))
  var layout = Layout { cell_count: width * height, links: [], rim: [] }
  for a in 0..layout.cell_count {
    (x, y) = (a % width, a / width)
    if x == 0 or y == 0 { layout.rim.push(a) }
    for (right, down, odds) in [(1, 0, 0.8), (0, 1, 0.8), (1, 1, 0.2)] {
      if x + right < width and y + down < height and rng.chance(odds) {
        layout.links.push(Link { a, b: a + down * width + right, length: u32(rng.below(300)) })
      }
    }

    if rng.chance(0.02) {
      layout.links.push(Link { a, b: rng.below(layout.cell_count), length: u32.max_value() })
    }
  }

  rng.shuffle(edit layout.links)
  if rng.chance(0.5) {
    layout.areas = List.filled_by(layout.cell_count, _ => rng.below(50))
  }

  layout
}

// Grows some large regions and some small ones around a few lakes, so that many are enclosed.
pub fn settled(layout: Layout, number: Int) -> Atlas {
  var rng = random.new(number)
  is_lake = List.filled_by(layout.cell_count, _ => rng.chance(0.1))
  seeds = List.filled_by(rng.between(2, 12), _ => Seed {
    cell: rng.below(layout.cell_count),
    kind: 0,
    start: rng.below(200),
    max_cells: if rng.chance(0.3) { none } else { rng.below(6) },
  })

  grow(network_of(layout), seeds, (_, step) => if is_lake[step.to] { none } else { step.length })
}
