# territories

This Stet package grows competing regions across a network of cells, such as countries on a map, grains in metal or
patches of lichen. You supply the cells, a seed for each region, and the cost of crossing from one cell to the next.
You get back a map that says who claimed each cell and when.

It's proved that every region stays joined to its seed and within its limits, that each cell goes to the first region
that arrives with room for it, and that a seed never grows if its cell is taken before its start.
[What's proved](#whats-proved) says more, and where the proofs stop.

## Growing a map
Add the package with `stet add PATH/TO/territories local/territories`, and call `grow`.

```stet
import local/territories { Network, Seed, grow }

type People = farmers | sailors

fn main() {
  terrain = "....~~......"
  network = Network.square_grid(terrain.size, 1)
  seeds = [
    Seed { cell: 0, kind: People.farmers },
    Seed { cell: 7, kind: People.sailors, start: 150, max_cells: 6 },
  ]

  // Water is a barrier to farmers.
  atlas = grow(network, seeds, (people, step) => {
    if terrain[step.to] == '~' and people == :farmers { none } else { step.length }
  })

  Console.print("{atlas.regions()}")          // [[0, 1, 2, 3], [7, 6, 8, 5, 9, 4]]
  Console.print("{atlas.at(250).regions()}")  // [[0, 1, 2], [7, 6, 8]]
  Console.print("{atlas.fate(1)}")            // full
  for border in atlas.borders() {
    Console.print("{border.a} meets {border.b} at cell {border.crossings[0].to}")  // 0 meets 1 at cell 4
  }
}
```

Time is counted in **ticks**, which are whole numbers in any unit that you like. At its start, a seed tries to claim
its own cell. Each time a region claims a cell, it sends a **front** towards each neighbor. A front is one try for
one cell, and the more its crossing costs, the later it arrives.

A cell goes to the first front to arrive whose region has room for it, and never changes hands. Among fronts that
arrive at the same tick, the seed that's listed first goes first, and takes its lowest-numbered cell first. A seed's
start counts as a front that arrives at its own cell.

### The network
Cells are numbered from 0. `Network.square_grid(width, height)` and `Network.hex_grid(width, height)` number them
`y * width + x`, and join neighbors by links of length 100. For any other shape, pass a list of
`Link { a, b, length }` to `Network.new(cell_count, links)`.

### The seeds
A seed and its region are known by the seed's position in your list.

| Field | Default | Meaning |
|-|-|-|
| `cell` | | It starts on this cell. |
| `kind` | | This is any value of yours, and is passed to your cost function. |
| `pace` | 1 | Each unit of cost takes this many ticks, so 2 is half as fast. |
| `start` | 0 | It tries to claim its own cell at this tick. |
| `max_cells` | none | It may hold at most this many cells, including its own. |
| `max_area` | none | It may hold at most this much [area](#cells-of-different-sizes), including its own cell's. |
| `roughness` | 0.0 | A higher number makes its edge more ragged. |

### The costs
Your cost function is given a seed's kind and a `Crossing { from, to, link, length }`. It returns a whole number
that's 0 or more, or `none` for a **barrier** that this kind can't cross. Costs may differ by direction. A crossing
takes `cost × pace` ticks.

If any seed is rough, call `grow(network, seeds, cost, noise)` with a random number from 0 to 1 for each cell.
A crossing then takes an extra `cost × pace × roughness × noise[to]` ticks. That's rounded, so keep costs in the
hundreds. The package draws no random numbers itself, so the same input always gives the same map.

## Reading a map
`grow` returns the map as an `Atlas`.

| Call | The question that it answers |
|-|-|
| `owner(cell)`, `owners()` | Which seed holds a cell, if any does? |
| `arrival(cell)` | Who claimed a cell, when, and from which neighbor? |
| `arrival_times()` | When was each cell claimed? |
| `history` | What were all the arrivals, in order? |
| `regions()`, `sizes`, `areas` | Which cells does each seed hold, how many, and how much area? |
| `fate(seed)` | How has a seed fared? |
| `borders()` | Which regions touch, and by which crossings? |
| `at(time)` | How did the map stand at that tick? The answer is an `Atlas` too. |

A seed's fate is the first of these that applies:
1. It's `:full` if it has reached either of its limits exactly.
2. It's `:held_back` if it has met a free cell that didn't fit in its area limit.
3. It's `:has_room` if it holds any cells.
4. It's `:overtaken(rival)` if another seed holds its cell.
5. It's `:waiting` at a moment before its start.

demo/main.stet draws a fantasy map at three moments. Build it with `stet build demo/main.stet -o tmp/demo`, and run
`tmp/demo 7 > tmp/map.svg` with any number.

## Cells of different sizes
Each cell has an **area**, which `network.area(cell)` returns. It's 1 unless you call `with_areas` with a whole number
for each cell. A front is turned away from a free cell that doesn't fit in what's left of its region's `max_area`
when it arrives. That cell stays free for rivals, and the region's other fronts go on.

```stet
import local/territories { Link, Network, Seed, grow }

fn main() {
  // Five small cells lie around a large one, cell 2.
  ends = [(0, 1), (0, 2), (1, 2), (1, 3), (2, 3), (2, 4), (3, 5), (4, 5)]
  mesh = Network.new(6, ends.map(((a, b)) => Link { a, b }))
  network = mesh.with_areas([4, 3, 20, 2, 5, 6])
  seeds = [
    Seed { cell: 0, kind: 0, max_area: 10 },
    Seed { cell: 5, kind: 0, max_area: 11, start: 150 },
  ]

  atlas = grow(network, seeds, (_, step) => step.length)

  Console.print("{atlas.regions()}")                // [[0, 1, 3], [5, 4]]
  Console.print("{atlas.areas}")                    // [9, 11]
  Console.print("{atlas.fate(0)} {atlas.fate(1)}")  // held_back full
  Console.print("{atlas.at(99).areas}")             // [4, 0]
  Console.print("{atlas.at(99).fate(0)}")           // has_room
}
```

## Pockets and enclaves
The **rim** is the cells on the map's edge. A grid's rim is its first and last rows and columns. Any other network
has just the rim that you list, as in `Network.new(cell_count, links, rim)`.

A **pocket** is a stretch of free cells that touches a region and is cut off from the rim, such as a lake.
`pockets()` gives each one's cells, its area and the regions around it. An **enclave** is a region that can only
reach the rim through one other region, and `enclaves()` lists those.

A globe has no edge, so name all of its open ocean as the rim. A cell or two isn't safe, because **a region that
claims or surrounds every rim cell encloses the rest of the world**: the free cells beyond it are pockets, and the
other regions are enclaves.

### Handing over pockets
`with_pockets_handed_over()` fills the holes in regions. It returns a copy of the map, in which each pocket that
touches just one region belongs to that region, if it has room for all of it. Other pockets stay free.

```stet
import local/territories { Network, Seed, grow }

fn main() {
  terrain = ["....", ".~~.", "...."].join("")
  seeds = [Seed { cell: 0, kind: 0 }]
  atlas = grow(Network.square_grid(4, 3), seeds, (_, step) => {
    if terrain[step.to] == '~' { none } else { step.length }
  })

  filled = atlas.with_pockets_handed_over()

  Console.print("{atlas.pockets()}")               // [Pocket { cells: [5, 6], neighbors: [0], area: 2 }]
  Console.print("{filled.pockets()}")              // []
  Console.print("{atlas.sizes} {filled.sizes}")    // [10] [12]
  Console.print("{filled.history[10]}")            // Arrival { time: 500, seed: 0, cell: 5, from: some(1) }
  Console.print("{filled.at(499).pockets().size}") // 1
}
```

**On a network with no rim, nothing is handed over,** since nothing tells a lake from open country. There, all free
land beside a region is a pocket, and there are no enclaves. If a network is in separate pieces, give each a rim cell,
or a lone region can be handed all of its piece.

## What's proved
**Growing is fair, and keeps to the limits.**
- Every region is joined to its seed through its own cells, and is within its limits. No cell is claimed twice.
- Each cell goes to the first front with room for it, and ties go in the order above. Growth goes on until no region
  can take another cell.
- No front crosses a barrier, and each crossing takes the time given above.
- No seed grows before its start, or at all if it's overtaken before then.
- A seed is held back when one of its fronts finds a free cell that doesn't fit, and for no other reason.

**Only bad input is refused.**
- `Network.new`, `with_areas` and `grow` refuse the faults in [the fine print](#fine-print), and the reason that
  they give is true. A network has just the links, rim and areas that you gave it.
- A grid has the right number of cells and the right rim, and is never refused if it has at most 2^28 cells.
- `grow` ends if your cost function does. Valid input always gets a map if costs are at most 1,000,000, paces 100,
  roughness 10 and starts 2^61.

**A map tells the truth, at any moment.**
- `at(time)` shows exactly the cells that had been claimed, and the seeds that had been held back, by then.
- Owners, times, regions, sizes, areas and fates all agree with what happened.
- Every border and every pocket is reported once, and none is made up.

**Handing over does no harm.**
- It never fails, takes no cell from anyone, changes no claimed cell's time and holds no new seed back. Regions stay
  joined to their seeds and within their limits.
- With a rim, a pocket that touches one region goes to it whole, in the fine print's order of cells, or else stays
  free for lack of room. No other cell is handed over. With no rim, the copy is the same as the map.
- Handing over again changes neither the history nor who's held back.

### Where the proofs stop
`grow` is proved for two cost functions: the demo's, and one that stands in for yours by looking its costs up in any
table, with Ints as kinds. Only with the table is it proved to return a map and never panic, since your own function
could panic. Finding pockets and handing them over never panic. What's said of the other calls holds whenever they
return, and doesn't rule out a panic.

The delay from noise is worked out in floats. It's proved to be within 0.51 of a tick of the formula, if
`cost × pace` is at most 10^9, roughness at most 1,000 and the time at most 2^62.

No proof covers running out of memory, and all rely on the claims of Stet's own libraries. Indexes and arithmetic
that aren't proved safe are checked at run time.

## What's only tested
- Enclaves are compared with a slow, plain model on thousands of small networks. So are growth, borders, pockets and
  handing over, on top of their proofs.
- Only that comparison and a few cases show that an earlier pocket has the first call on a region's room.
- Where every area is 1, area limits are tested to give the same map and fates as cell limits.
- A grid's links are compared with the distances between its cells' centers.
- A network is tested to list a link once from each end, so that no border has a crossing twice.
- Delays from noise with larger numbers than those above are compared with exact arithmetic.
- Scripts run this page's examples, grow a million cells, and check that programs which trust the published package
  can assume its claims.

## Fine print
**Failures and panics**
- A network is refused if a link or the rim names a cell that isn't there, or if it has over 2^30 cells or links.
- `with_areas` fails with the first that applies of `:wrong_area_count`, `:negative_area(cell)` for the first such
  cell, and `:area_overflow` if an Int can't hold the total.
- `grow` fails if the noise is missing, of the wrong length or out of range, if a seed isn't on a cell, or if a cell
  would really be claimed later than an Int can hold.
- Asking about a cell or a seed that doesn't exist panics. So does a negative cost or limit, a pace below 1, or
  a roughness that's negative or isn't finite.

**Growing**
- `square_grid(width, height, diagonals: true)` adds links of length 141. They let a front slip between two cells
  that meet at a corner.
- Only fronts that have set out are in a tie. So if crossings cost 0, a cell can be claimed after one with a higher
  number at the same tick.
- Areas never change how long a crossing takes. A full region doesn't even take a cell of area 0, and a seed whose
  own cell doesn't fit never grows.
- A seed is held back from the tick at which a front is first turned away, even if a rival takes that cell later.
  A barrier, a cell that's already taken and a front that's too late for an Int hold nobody back.

**Handing over**
- Costs, barriers, pace and noise play no part. The cells count as claimed at the tick of the map's latest claim.
- They go at the end of the history, in the order of `pockets()`. Within a pocket, the next cell is the lowest that's
  linked to the region so far, and it comes from its lowest neighbor there.
- A pocket stays free if earlier ones have left too little room, or if its region would be full before the pocket's
  last cell, even one of area 0.

**Speed**
- Growing 1,000 rough seeds over a million cells with eight neighbors each takes about a second and 330 MB.
- Handing over a lake of a million cells on a grid takes about a tenth of a second.
