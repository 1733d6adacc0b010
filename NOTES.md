# Notes

## Open questions about the spec
- **Is a seed overtaken if a front reaches its cell at exactly its start time?** The spec only covers
  "before". Here that's a tie like any other, so the seed that's listed first gets the cell.
- **What is an "enclosed pocket"?** It could be unclaimed land or a surrounded region, so both are
  reported, as pockets and enclaves. A network has no outside of its own, so the caller names its rim.
- **Is a size limit a count or an area?** Here it's a count of cells, including the seed's own.

## Rules that must always hold
1. Every region is in one piece, joined to its seed through its own cells.
2. No region has more cells than its limit.
3. A cell goes to the first front to reach it whose region still has room, and never changes hands.
   Ties go to the seed that's listed first, and then to the cell with the lowest number.
4. A seed that's overtaken before its start time never grows, and no seed grows early.
5. No front crosses a barrier, and each crossing takes the time that it costs.
6. The map at a moment shows exactly the cells that had been claimed by then.
7. Every border and pocket is reported, once, and none is made up.

## Other rules
