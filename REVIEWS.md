# Reviews
The owner has settled questions 1 to 7 below: 3, 5 and 6 are mended, and the others need no change.

## 2027-01-08, at 091d740
**No bug found.**

### What I tried
All of it was from other projects that had added the package.
- 40,000 random worlds against a new model in Python, with no difference in histories, owners, sizes, areas, fates,
  borders, pockets, enclaves or refusals. They had free crossings, many ties, one-way barriers, repeated links, cells
  of area 0, both limits, noise, and times at both ends of an Int. Each was compared at the end and at earlier moments,
  before and after handing over, and after doing that twice.
- 21 worlds with a million cells or links, such as rings, ladders, stars, a seed on every cell, a million seeds on
  one cell, and one huge lake. No call took much over 2 s. The README's rough seeds took 1.5 s and 321 MB.
- `stet release` of the README's three examples, and of six programs with other kinds and cost functions (floats,
  texts, maps, loops and an earlier atlas). All passed, in 14 to 91 s each.
- A negative cost, a pace of 0, a roughness or noise that isn't a number, and a cell that doesn't exist. Each panics
  or fails as the README says. The demo ran for 1,108 numbers.

### For the owner to decide
These follow from README.md and NOTES.md, so they aren't bugs, but they could hurt a user.
1. **A country that has grown to its limit gets none of its lakes.** On a 3 by 3 grid with water on cell 4, a seed on
   cell 0 with `max_cells: 8` still has its pocket in the copy. This is the open question in NOTES.md, and it's the
   usual case where seeds have limits: the demo's maps 1 to 20 have 301 pockets inside one country, and 291 of them
   stay free. Should handing over be allowed to break limits?
2. **A lake that fits exactly stays free if its last cell has area 0.** Three cells lie in a row, and the rim is
   cell 0. A seed on cell 0 has `max_area: 6`, and the other cells are water. With areas 1, 0, 5 it gets the lake.
   With 1, 5, 0 it doesn't, and its fate is `:has_room`. Should only the total count?
3. **With no rim, which is the default of `Network.new`, handing over can give away the whole map.** In a row of 1,000
   cells, A is on cell 0, and B is on cell 999 with start 5. In the copy of `at(0)`, A has all 1,000 cells and B is
   overtaken. Should a network with no rim hand over nothing?
4. **One huge lake takes two to six times as long to hand over as to find,** where the ticket asks for about as
   long. With a million cells, it took 120 ms against 30 on a grid, and 680 against 250 with the cells numbered at
   random. Is that close enough?

## 2027-01-08, at 504956d
**No bug found.** This review looked where the one above didn't. Its four questions are still open.

### What I tried
- Known answers: 3,000 square, diagonal and hexagonal grids of up to 90 by 90, with late starts and many ties. Every
  owner and time matched the formula for distance.
- 3,000 worlds of up to 3,600 cells and 120 seeds, some wrapped like a globe. Their 163,752 enclaves matched a flood
  fill. The maps stayed the same when I shuffled and flipped the links, scaled times and areas, moved the clock,
  added limits that are never reached, or left out the seeds that got nothing.
- Other builds: 5,000 worlds with times and areas beyond 2^53 printed the same natively, as JavaScript, as Wasm and
  from four Python threads. One network and one atlas, shared by four cores, gave the same answers as on one.
- Larger and denser input: 16.8 million hexagons (55 s to grow, 4.1 GB), 3,000 cells that are all linked to each
  other (10 s), a cube of 3.4 million cells (14 s), 4 million seeds, and a network of 2^30 cells.
- `stet release` of eight more importers. Among them, cost functions recurse, may panic, may never end, use a pure
  port or call `grow` themselves, and one program has `must only panic explicitly`. All passed. So did `stet release`
  and `stet publish` of the package, and `stet prove deps` in an importer.

### For the owner to decide
5. **On a globe, a country that claims the rim cell surrounds the whole world.** README.md says to name an ocean cell
   as the rim, but not that it should be one that nobody can enter. I wrapped a grid of 36 by 18 with three islands,
   a country on each, and one ocean cell as the rim. One country sails, and its 60 cells include that cell. The other
   516 cells of ocean are then a pocket, and both other countries are its enclaves, though neither touches it.
   Should README.md warn of that?
6. **`stet publish` passes with 11 `not-assumed` warnings,** all in twice.stet, the proof that handing over twice
   changes nothing. It says that programs which trust the package will then have to prove for themselves every claim
   that they rely on. Importers of a local copy do so already, and my slowest release of one took over two minutes.
   Should this be mended before the package is published?
7. **Results take some work to pass on.** An importer can't compare two atlases with `==`, give `history` to
   `json.encode`, or export a function to Python that fails with the package's errors. Each is refused when the
   program is checked or built, and nothing promises them. Are they wanted?
