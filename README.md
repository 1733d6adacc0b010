# territories

A Stet package that spreads competing regions across any network of cells: countries on a map, grains
in metal or patches of lichen. You supply the cells, what each crossing costs each kind of grower, and
the seeds. You get back owners, arrival times, borders, pockets and the map at any moment.

Add it with `stet add PATH/TO/territories local/territories`, and then:

```stet
import local/territories { Network, Seed, grow }

type People = farmers | sailors

fn main() {
  terrain = "....~~......"
  network = Network.square_grid(terrain.size, 1)
  seeds = [
    Seed { cell: 0, kind: People.farmers },
    Seed { cell: 7, kind: People.sailors, start: 150, max_cells: 6 },
  ]

  // Water is a barrier to farmers.
  atlas = grow(network, seeds, (people, step) => {
    if terrain[step.to] == '~' and people == :farmers { none } else { step.length }
  })

  Console.print("{atlas.regions()}")          // [[0, 1, 2, 3], [7, 6, 8, 5, 9, 4]]
  Console.print("{atlas.at(250).regions()}")  // [[0, 1, 2], [7, 6, 8]]
  Console.print("{atlas.fate(1)}")            // full
  for border in atlas.borders() {
    Console.print("{border.a} meets {border.b} at cell {border.crossings[0].to}")  // 0 meets 1 at cell 4
  }
}
```

demo/main.stet draws a fantasy map at three moments of its history. Build it with
`stet build demo/main.stet -o tmp/demo`, and run `tmp/demo 7 > tmp/map.svg` with any number.

## What you supply
**A network.** Cells are numbered from 0. `Network.new(cell_count, links, rim)` takes any list of
`Link { a, b, length }`, such as a mesh or a Voronoi diagram. The rim is the cells on the map's edge, and
only matters to pockets and enclaves. If you leave it out, all free land beside a region is a pocket, none is
handed over, and there are no enclaves.
`Network.square_grid(width, height, diagonals)` and `Network.hex_grid(width, height)` are ready-made, with
cell `y * width + x` and sides of length 100. Diagonals have length 141, and let a front slip between two
cells that meet at a corner.

A globe has no edge, so name all of its open ocean as the rim. A cell or two isn't safe, because **a region that
claims or surrounds every rim cell encloses the rest of the world**: the free cells beyond it are pockets, and the
other regions are enclaves.

**Areas,** if cells differ in size. `network.with_areas(areas)` returns any network, a grid included, with
an area for each cell: a whole number, 0 or more, which may as well be people or farmland. Otherwise every
area is 1. It fails with an `AreaError`, the first that applies of `:wrong_area_count`,
`:negative_area(cell)` for the first such cell, and `:area_overflow` if an Int can't hold the total.
Areas never change how long a crossing takes.

**Seeds.** A seed is known by its position in your list.

| Field | Default | Meaning |
|-|-|-|
| `cell` | | Where it starts. |
| `kind` | | Any value of yours, such as a people or a crystal's angle. It's passed to your cost function. |
| `pace` | 1 | Ticks for each unit of cost, so 2 is half as fast. |
| `start` | 0 | The tick at which it tries to claim its own cell. |
| `max_cells` | none | The most cells that it may hold, including its own. |
| `max_area` | none | The most area that it may hold, including its own cell's. |
| `roughness` | 0.0 | How much noise slows it. |

**A cost function.** It's given a kind and a `Crossing { from, to, link, length }`, and returns a whole
number that's 0 or more, or `none` for a barrier. Costs can differ by direction, so it can describe
slopes, walls on single links and one-way currents, as well as terrain.

**Noise,** if any seed is rough. `grow(network, seeds, cost, noise)` takes a number from 0 to 1 for each
cell. The package draws no random numbers, so the same input always gives the same map.

A crossing takes `cost × pace` ticks, plus `cost × pace × roughness × noise[to]` rounded to a whole
tick. So keep costs in the hundreds if you use roughness, or rounding will hide it.

## Who gets a cell
A cell goes to the first front to arrive whose region isn't full and has room for all of it, and never
changes hands. Fronts only set out from their own region's cells. Those that arrive at the same tick go in
this order:
1. The seed that's listed first. A seed's start counts as a front arriving at its own cell.
2. The cell with the lowest number, which decides what a nearly full region takes.

Only fronts that have set out are in a tie. So if crossings cost 0, a cell can be claimed after one with
a higher number at the same tick.

## Area limits
A region that has reached either of its limits exactly is **full**, and doesn't even take a cell of area 0.
Otherwise a front claims a free cell if all of it fits, going by the region's area when the front arrives.
If it doesn't fit, the front is turned away and the cell stays free for any rival. The region's other fronts
go on. A seed whose own cell doesn't fit never grows.

A seed is **held back** from the tick at which one of its fronts is first turned away, even if a rival takes
that cell later. A barrier, a cell that's already taken and a front that's too late for an Int hold nobody back.

```stet
import local/territories { Link, Network, Seed, grow }

fn main() {
  // Five small cells lie around a large one, cell 2.
  ends = [(0, 1), (0, 2), (1, 2), (1, 3), (2, 3), (2, 4), (3, 5), (4, 5)]
  mesh = Network.new(6, ends.map(((a, b)) => Link { a, b }), rim: [0, 1, 3, 4, 5])
  network = mesh.with_areas([4, 3, 20, 2, 5, 6])
  seeds = [
    Seed { cell: 0, kind: 0, max_area: 10 },
    Seed { cell: 5, kind: 0, max_area: 11, start: 150 },
  ]

  atlas = grow(network, seeds, (_, step) => step.length)

  Console.print("{atlas.regions()}")                // [[0, 1, 3], [5, 4]]
  Console.print("{atlas.areas}")                    // [9, 11]
  Console.print("{atlas.fate(0)} {atlas.fate(1)}")  // held_back full
  Console.print("{atlas.at(99).areas}")             // [4, 0]
  Console.print("{atlas.at(99).fate(0)}")           // has_room
  Console.print("{atlas.pockets()}")                // [Pocket { cells: [2], neighbors: [0, 1], area: 20 }]
}
```

## What you get
`grow` returns an `Atlas`. It fails if a seed isn't on a cell, if the noise is missing or out of range,
or if a cell would be claimed later than an Int can hold.

| Call | What it gives |
|-|-|
| `owner(cell)`, `owners()` | The seed that holds a cell, or none. |
| `arrival(cell)`, `arrival_times()` | Who claimed a cell, when and from which neighbor, or just every cell's time. |
| `history` | Every arrival in order, which is all that an animation needs. |
| `regions()`, `sizes` | Each seed's cells, and how many it has. |
| `areas`, `network.area(cell)` | Each seed's area, and a cell's. |
| `fate(seed)` | The first that applies of `:full`, `:held_back`, `:has_room`, `:overtaken(rival)`, or `:waiting` at a moment before its start. |
| `borders()` | For each pair of regions that touch, the crossings between them. |
| `pockets()` | Stretches of unclaimed cells that are cut off from the rim, with the area of each and the regions around it. |
| `enclaves()` | Regions that can only reach the rim through one other region. |
| `at(time)` | The map as it stood then, as an Atlas with all of these calls. |
| `with_pockets_handed_over()` | A copy in which pockets belong to the regions around them, as an Atlas too. |

Asking about a cell or a seed that doesn't exist panics. So does a negative cost or limit, a pace below 1,
or a roughness that's negative or isn't finite. Growing 1,000 rough seeds over a million cells
with eight neighbors each takes about a second and 330 MB.

## Handing over pockets
A lake that nobody can enter is left as a hole in the country around it. `with_pockets_handed_over()` returns a
copy of any map, even one at an earlier moment, in which such holes are filled. It never fails, and doing it
again changes nothing.

```stet
import local/territories { Network, Seed, grow }

fn main() {
  terrain = ["....", ".~~.", "...."].join("")
  seeds = [Seed { cell: 0, kind: 0 }]
  atlas = grow(Network.square_grid(4, 3), seeds, (_, step) => {
    if terrain[step.to] == '~' { none } else { step.length }
  })

  filled = atlas.with_pockets_handed_over()

  Console.print("{atlas.pockets()}")               // [Pocket { cells: [5, 6], neighbors: [0], area: 2 }]
  Console.print("{filled.pockets()}")              // []
  Console.print("{atlas.sizes} {filled.sizes}")    // [10] [12]
  Console.print("{filled.history[10]}")            // Arrival { time: 500, seed: 0, cell: 5, from: some(1) }
  Console.print("{filled.at(499).pockets().size}") // 1
}
```

- A pocket that touches just one region goes to it whole. Any other pocket stays free.
- **It needs a rim,** since nothing else tells a lake from open country. On a network with no rim cell, nothing is
  handed over, and the copy is the same as the map. If a network is in separate pieces, each needs a rim cell of its
  own, or a lone region there can still be handed all of its piece.
- **Limits still hold.** A pocket stays free if its region has no room for all of it, after the pockets before it,
  or would be full before the pocket's last cell, even though that has area 0.
- This isn't growth, so costs, barriers, pace and noise play no part. The cells count as claimed at the tick of the
  map's latest claim.
- They go at the end of the history, in the order of `pockets()`. Within a pocket, the next cell is the lowest that's
  linked to the region so far, and it comes from its lowest neighbor there.

It finds the pockets, copies the map and puts each pocket's cells in order. For a lake of a million cells on a grid,
that takes up to a tenth of a second, which is two to five times as long as `pockets()`.

## What's proved
**Networks.** `Network.new` accepts exactly the links and rims that name its cells, up to 2^30 cells and
2^30 links. Each link can be crossed both ways, nothing else can, and the rim is the cells that you listed.
A refusal names a link or a rim entry that's really at fault, or a size that's really too large.
A grid has `width × height` cells, and its rim is its first and last rows and columns. One with at most
2^28 cells is never refused. Every area is 1 at first. `with_areas` gives each cell the area that you listed,
keeps the links and the rim, and refuses only a wrong count, a negative area or too large a total, in that order.

**Whenever `grow` returns a map:**
- Every region is joined to its seed through its own cells, along links that you supplied.
- No region has more cells or more area than its limits, or takes a cell once it's full. No cell is
  claimed twice.
- Every cell was claimed at its seed's start, or by a crossing that isn't a barrier and that took exactly
  the time given above. The delay from noise is worked out in floats. It's within 0.51 of a tick of
  `cost × pace × roughness × noise`, if `cost × pace` is at most 10^9, roughness at most 1,000 and the
  time at most 2^62.
- A front takes its cell, unless another got there first or won the tie, its region is full, or the cell
  doesn't fit. If only the fit stops it, its seed is held back by that tick. A front that's too late for an Int
  never arrives, and is covered below.
- A seed is only held back if one of its own fronts reached a free cell that didn't fit.
- Cells are claimed in order of time. Among fronts that have set out and can take their cells, a tie goes to
  the seed that's listed first, and then to the lowest cell.
- A seed that's overtaken before its start time never grows, and no seed grows early.

**When `grow` fails:**
- It refuses bad noise and a seed that isn't on a cell, and the reason that it gives is always true.
- It refuses a time exactly when some region could still take a cell after the last tick that an Int can hold.
  So a map is never cut short, and a crossing that no front needs can be as slow as you like.
- It always ends, if your cost function does.
- Valid input always gets a map, for any network and any number of seeds, if costs are at most 1,000,000,
  paces 100, roughness 10 and starts 2^61.

**Of every map, at any moment:**
- `at(time)` has exactly the cells that had been claimed by then, and is connected and within limits too.
  Only fronts that had been turned away by then hold a seed back.
- A region's area is the sum of its cells' areas, and so is a pocket's.
- Where every area is 1, a region's area is its number of cells, and any cell fits until it's full.
- `owners`, `arrival_times`, `regions` and `sizes` agree with the history. `fate` agrees with the history,
  the limits and the fronts that were turned away.
- `borders` has each pair of regions that a link joins, once and in order, with just the crossings
  between them.
- `pockets` has each whole stretch of unclaimed cells that touches a region and isn't on the rim, once
  and in order, with just the regions that touch it. It has nothing else.

**Handing over pockets** always ends, and never fails or panics. If the network has no rim cell, the copy is the same
as the map. Otherwise, in the copy:
- The history starts with the map's, so no claimed cell changes its owner or its time.
- Every region is joined to its seed and within its limits, and took no cell once it was full. All that's proved
  of every map holds too.
- Every other claimed cell is from a pocket that touched only its new owner, and has the tick of the latest claim.
- A pocket that touches one region goes whole, with its cells in the stated order and from the stated neighbors.
  It only stays free, all of it, if that region in the copy has no room for it or would be full before its last cell.
- Nobody is newly held back. A seed that was held back stays so, unless it's now full, or the cell that didn't fit
  was handed over at a tick before its front arrived.
- Handing over again changes neither the history nor who's held back.

**Where the proofs stop.** `grow` is proved for two cost functions: the demo's, and one that stands in for yours
by looking its costs up in any table, with Ints as kinds (proved.stet). Only with the table is it proved to return
a map and never panic, since your own cost function could panic. Apart from handing over, what's said above of the
other calls holds whenever they return, and doesn't rule out a panic. No proof covers running out of memory, and
all rely on the claims of Stet's own libraries.

## What's only tested
- `enclaves` is compared with a slow model, on thousands of small networks and on meshes of up to 144
  cells. So are borders and pockets, and on the small ones so are growth and the fates at each moment.
- Pockets are handed over in the order that they're reported, so that an earlier one has the first call on a
  region's room. The whole copy is compared with a slow model, on those small networks and on meshes.
- Where every area is 1, growing with area limits gives the same map and fates as growing with cell limits.
  The two are compared on thousands of small networks. The proof above is only about one map.
- The grids' links are compared with the distances between their cells' centers.
- A network lists a link just once from each end, so that no border has a crossing twice.
- Rough crossings whose numbers are larger than those above are compared with exact arithmetic. The
  proof only says that they follow the same formula in floats.
- test/importer.sh adds the package to a new project, runs the examples above, prints each kind of result
  and proves that project. test/large.stet runs a million cells.
- slow/publish.sh checks that programs which trust the published package can assume its claims. `stet prove` doesn't
  show that. The script takes a few minutes, so `stet test` leaves it out: run it after you change code or a proof.

Indexes and arithmetic that aren't proved safe are checked at run time.
