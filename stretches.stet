// The definitions that the claims about pockets are written in.
part of atlas

// Whether these cells are one whole stretch of unclaimed land, with its area and just the regions
// that touch it.
spec fn Atlas.is_stretch(self, stretch: Pocket) -> Bool {
  not stretch.cells.is_empty()
    and is_ascending(stretch.cells)
    and is_ascending(stretch.neighbors)
    and (every cell in stretch.cells { @is_unclaimed(cell) })
    and stretch.area == stretch.cells.sum(cell => @network.area_or_zero(cell))
    and @is_in_one_piece(stretch.cells)
    and (every seed in stretch.neighbors { @touches(seed, stretch.cells) })
    and every cell in stretch.cells {
      every exit in 0..@network.exit_count(cell) {
        @is_listed(@network.crossing(cell, exit).to, stretch)
      }
    }
}

// Whether a stretch lists a cell's owner, or the cell itself if it has none.
spec fn Atlas.is_listed(self, cell: Size, stretch: Pocket) -> Bool {
  if @holder(cell) is some(seed) { stretch.neighbors.has(seed) } else { stretch.cells.has(cell) }
}

// Whether a stretch touches a region, and has no cell on the rim.
spec fn Atlas.is_enclosed(self, stretch: Pocket) -> Bool {
  stretch.neighbors.size > 0
    and every cell in stretch.cells { cell < @network.cell_count and not @network.is_rim(cell) }
}

spec fn Atlas.is_unclaimed(self, cell: Int) -> Bool {
  0 <= cell < @network.cell_count and @holder(cell) is none
}

spec fn Atlas.is_in_one_piece(self, cells: [Size]) -> Bool {
  any route: List<Size> { is_permutation(cells, route) and @is_route(route) }
}

// Whether each cell but the first is linked to an earlier one.
spec fn Atlas.is_route(self, cells: [Size]) -> Bool {
  every j in 1..cells.size {
    any i in 0..j { @network.is_linked(cells[i], cells[j]) }
  }
}

// Whether a link leads from one of these cells to one that the seed holds.
spec fn Atlas.touches(self, seed: Int, cells: [Size]) -> Bool {
  any cell in cells {
    cell < @network.cell_count and any exit in 0..@network.exit_count(cell) {
      @holder(@network.crossing(cell, exit).to) == seed
    }
  }
}

spec fn is_ascending(numbers: [Size]) -> Bool {
  every j, later in numbers {
    every i in 0..j { numbers[i] < later }
  }
}

spec fn are_apart_and_in_order(stretches: [Pocket]) -> Bool {
  every j, later in stretches {
    every i in 0..j {
      (stretches[i].cells.first() else 0) < (later.cells.first() else 0)
        and every cell in stretches[i].cells { not later.cells.has(cell) }
    }
  }
}

// The rest describe a search that's under way.

// Whether no link joins a marked cell to an unclaimed one that isn't marked.
spec fn Atlas.marks_whole_stretches(self, is_seen: [Bool]) -> Bool {
  is_seen.size == @network.cell_count and every cell in 0..is_seen.size {
    if is_seen[cell] {
      @is_unclaimed(cell) and every exit in 0..@network.exit_count(cell) {
        is_seen[@network.crossing(cell, exit).to]
          or @holder(@network.crossing(cell, exit).to) is not none
      }
    }
  }
}

// Whether `found` has each newly marked cell once.
spec fn Atlas.has_marked(self, found: [Size], before: [Bool], after: [Bool]) -> Bool {
  before.size == @network.cell_count
    and after.size == @network.cell_count
    and (every cell in found { @is_unclaimed(cell) and not before[cell] })
    and (every cell in 0..after.size { after[cell] == (before[cell] or found.has(cell)) })
    and every j, later in found {
      every i in 0..j { found[i] != later }
    }
}

// Whether what lies beyond a cell's first few exits has been noted.
spec fn Atlas.has_looked(
  self,
  cell: Int,
  exit_count: Int,
  is_seen: [Bool],
  neighbors: Set<Size>,
) -> Bool {
  every exit in 0..exit_count {
    @is_noted(@network.crossing(cell, exit).to, is_seen, neighbors)
  }
}

spec fn Atlas.is_noted(self, cell: Size, is_seen: [Bool], neighbors: Set<Size>) -> Bool {
  if @holder(cell) is some(seed) { neighbors.has(seed) } else { is_seen[cell] }
}
