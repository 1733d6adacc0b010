# territories

A Stet package that spreads competing regions across any network of cells: countries on a map, grains
in metal or patches of lichen. You supply the cells, what each crossing costs each kind of grower, and
the seeds. You get back owners, arrival times, borders, pockets and the map at any moment.

Add it with `stet add PATH/TO/territories local/territories`, and then:

```stet
import local/territories { Network, Seed, grow }

type People = farmers | sailors

fn main() {
  terrain = "....~~......"
  network = Network.square_grid(terrain.size, 1)
  seeds = [
    Seed { cell: 0, kind: People.farmers },
    Seed { cell: 7, kind: People.sailors, start: 150, max_cells: 6 },
  ]

  // Water is a barrier to farmers.
  atlas = grow(network, seeds, (people, step) => {
    if terrain[step.to] == '~' and people == :farmers { none } else { step.length }
  })

  Console.print("{atlas.regions()}")          // [[0, 1, 2, 3], [7, 6, 8, 5, 9, 4]]
  Console.print("{atlas.at(250).regions()}")  // [[0, 1, 2], [7, 6, 8]]
  Console.print("{atlas.fate(1)}")            // full
  for border in atlas.borders() {
    Console.print("{border.a} meets {border.b} at cell {border.crossings[0].to}")  // 0 meets 1 at cell 4
  }
}
```

demo/main.stet draws a fantasy map at three moments of its history. Build it with
`stet build demo/main.stet -o tmp/demo`, and run `tmp/demo 7 > tmp/map.svg` with any number.

## What you supply
**A network.** Cells are numbered from 0. `Network.new(cell_count, links, rim)` takes any list of
`Link { a, b, length }`, such as a mesh or a Voronoi diagram. The rim is the cells on the map's edge,
and only matters to pockets and enclaves. `Network.square_grid(width, height, diagonals)` and
`Network.hex_grid(width, height)` are ready-made, with cell `y * width + x` and sides of length 100.

**Seeds.** A seed is known by its position in your list.

| Field | Default | Meaning |
|-|-|-|
| `cell` | | Where it starts. |
| `kind` | | Any value of yours, such as a people or a crystal's angle. It's passed to your cost function. |
| `pace` | 1 | Ticks for each unit of cost, so 2 is half as fast. |
| `start` | 0 | The tick at which it tries to claim its own cell. |
| `max_cells` | none | The most cells that it may hold, including its own. |
| `roughness` | 0.0 | How much noise slows it. |

**A cost function.** It's given a kind and a `Crossing { from, to, link, length }`, and returns a whole
number that's 0 or more, or `none` for a barrier. Costs can differ by direction, so it can describe
slopes, walls on single links and one-way currents, as well as terrain.

**Noise,** if any seed is rough. `grow(network, seeds, cost, noise)` takes a number from 0 to 1 for each
cell. The package draws no random numbers, so the same input always gives the same map.

A crossing takes `cost × pace` ticks, plus `cost × pace × roughness × noise[to]` rounded to a whole
tick. So keep costs in the hundreds if you use roughness, or rounding will hide it.

## Who gets a cell
A cell goes to the first front to arrive whose region still has room, and never changes hands. Fronts
only set out from their own region's cells. Those that arrive at the same tick go in this order:
1. The seed that's listed first. A seed's start counts as a front arriving at its own cell.
2. The cell with the lowest number, which decides what a nearly full region takes.

## What you get
`grow` returns an `Atlas`. It fails if a seed isn't on a cell, if the noise is missing or out of range,
or if a time is too large for an Int.

| Call | What it gives |
|-|-|
| `owner(cell)`, `owners()` | The seed that holds a cell, or none. |
| `arrival(cell)`, `arrival_times()` | Who claimed a cell, when and from which neighbor, or just every cell's time. |
| `history` | Every arrival in order, which is all that an animation needs. |
| `regions()`, `sizes` | Each seed's cells, and how many it has. |
| `fate(seed)` | `:has_room`, `:full`, `:overtaken(rival)`, or `:waiting` at a moment before its start. |
| `borders()` | For each pair of regions that touch, the crossings between them. |
| `pockets()` | Unclaimed areas that are cut off from the rim, and the regions around each. |
| `enclaves()` | Regions that can only reach the rim through one other region. |
| `at(time)` | The map as it stood then, as an Atlas with all of these calls. |

Asking about a cell or a seed that doesn't exist panics. Growing 1,000 rough seeds over a million cells
with eight neighbors each takes about a second and 330 MB.

## What's proved
Whenever `grow` returns a map:
- Every region is joined to its seed through its own cells, along links that you supplied.
- No region has more cells than its limit, and no cell is claimed twice.
- Every cell was claimed at its seed's start, or by a crossing that isn't a barrier. A smooth seed's
  crossing takes exactly `cost × pace`, and a rough one's takes at least that.
- No front is passed over. Its cell went to one that arrived no later, with ties going to the seed
  that's listed first, or else its region was full by then.
- A seed that's overtaken before its start time never grows, and no seed grows early.
- `at(time)` has exactly the cells that had been claimed by then, and is connected and within limits too.

Growth is also proved to end. The proofs are checked for kinds that are Ints, with a cost function that
reads an arbitrary table (proved.stet), and for the demo's.

## What's only tested
These are compared with slow models on thousands of small networks: the order of ties within one
region, how long noise delays a front, `regions`, `fate`, `borders`, `pockets` and `enclaves`. Other tests
cover the grids, that each of several links between two cells can be crossed, and which inputs are
refused, including times that overflow. test/large.stet runs a million cells. Indexes and arithmetic
that aren't proved safe are checked at run time.
