# Notes

## Rules that must always hold
1. Every region is in one piece, joined to its seed through its own cells.
2. At every moment, a region is within its cell limit and its area limit, and its area is the sum of its
   cells' areas. Its seed's own cell counts towards both limits. A full region takes no cell, even from a pocket.
3. In growth, a cell goes to the first front to reach it whose region isn't full and has room for all of it.
   Ties go to the seed that's listed first, and then to the cell with the lowest number.
4. A claimed cell never changes its owner or its time, in growth or in handing over.
5. A seed that's overtaken before its start time never grows, and no seed grows early.
6. No front crosses a barrier, and each crossing takes the time that it costs, whatever the areas are.
7. The map at a moment shows exactly the cells that had been claimed by then, and the areas and fates
   as they stood.
8. Every border and pocket is reported, once, and none is made up.
9. A map is never cut short, and is only refused over a time if a cell would really be claimed that late.
10. Where every area is 1, an area limit gives exactly the map and the fates that the same cell limit gives.
11. A seed that isn't full is held back from the tick at which one of its fronts is first turned away from
    a free cell that doesn't fit. Nothing else holds it back.
12. Handing over makes a copy of the map, and never fails. A pocket goes whole or not at all, and only to a region
    that's the only one to touch it. Nothing changes the second time, or on a network with no rim cell.
13. Programs that trust the published package can assume all of its claims.

## Other rules
- Links may repeat, or join a cell to itself.
- Giving areas to a network that has some replaces them.
- A seed claims its own cell without a crossing, so no barrier stops that, and no noise delays it.
- A seed with either limit at 0 claims nothing, and its fate is `:full`.
- Half a tick of delay from noise rounds up.
- If a region reaches a cell by two ways at once, `from` is the neighbor with the lower number.
- If several regions could go on past the last tick, `:time_overflow` names the one that could do so
  from the cell with the lowest number.
- Free cells that touch no region aren't a pocket.
- In a piece of a network that has no path to the rim, no region is an enclave.
- A pocket that doesn't fit is skipped, holds nobody back, and doesn't stop a later one that fits.
- A seed that was held back because its own cell didn't fit is overtaken in the copy, if that cell is handed over at
  a tick before the seed's start. At the same tick or later, it stays held back.
