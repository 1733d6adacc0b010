# Notes

## Open questions about the spec
- **Is a seed overtaken if a front reaches its cell at exactly its start time?** The spec only covers
  "before". Here that's a tie like any other, so the seed that's listed first gets the cell.
- **What is an "enclosed pocket"?** It could be unclaimed land or a surrounded region, so both are
  reported, as pockets and enclaves. A network has no outside of its own, so the caller names its rim.
- **What's enclosed where there's no path to the rim,** as on a globe, on an island with no links to the
  rest, or when the caller leaves the rim out? Here every unclaimed area that touches a region is then a
  pocket, even most of the globe, and no region is an enclave, even one that lies wholly inside another.
  The alternative is to treat the largest side as the outside.
- **Is a size limit a count or an area?** Here it's a count of cells, including the seed's own.

## Rules that must always hold
1. Every region is in one piece, joined to its seed through its own cells.
2. No region has more cells than its limit.
3. A cell goes to the first front to reach it whose region still has room, and never changes hands.
   Ties go to the seed that's listed first, and then to the cell with the lowest number.
4. A seed that's overtaken before its start time never grows, and no seed grows early.
5. No front crosses a barrier, and each crossing takes the time that it costs.
6. The map at a moment shows exactly the cells that had been claimed by then.
7. Every border and pocket is reported, once, and none is made up.
8. A map is never cut short, and is only refused over a time if a cell would really be claimed that late.

## Other rules
- A seed claims its own cell without a crossing, so it does so even if every way into it is a barrier.
- A seed with a limit of 0 claims nothing, and its fate is `:full`.
- A crossing may cost 0. A tie within one region is then settled among the cells reached so far.
- If a region reaches a cell by two ways at once, `from` is the neighbor with the lower number.
- If several regions could go on past the last tick, `:time_overflow` names the one that could do so
  from the cell with the lowest number.
- Links may repeat, or join a cell to itself. A network has at most 2^30 cells and 2^30 links.
- Noise belongs to the cell that's entered, and never delays a seed's start. Half a tick of delay rounds up.
- Unclaimed cells that touch no region aren't a pocket.
