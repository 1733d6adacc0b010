// The definitions that the claims about pockets are written in, and the lemmas about stretches.
//
// A stretch is all the unclaimed cells that can be reached from one of them without entering a
// region. A pocket is a stretch that's enclosed. A walk is a list of cells in which each but the
// first is linked to an earlier one.
part of atlas

// Whether these cells are one whole stretch of unclaimed land, with its area and just the regions
// that touch it.
spec fn Atlas.is_stretch(self, stretch: Stretch) -> Bool {
  not stretch.cells.is_empty()
    and is_ascending(stretch.cells)
    and is_ascending(stretch.neighbors)
    and (every cell in stretch.cells { @is_unclaimed(cell) })
    and stretch.area == stretch.cells.sum(cell => @network.area_or_zero(cell))
    and @is_in_one_piece(stretch.cells)
    and (every seed in stretch.neighbors { @touches(seed, stretch.cells) })
    and every cell in stretch.cells {
      every exit in 0..@network.exit_count(cell) {
        @is_listed(@network.crossing(cell, exit).to, stretch)
      }
    }
}

// Whether a stretch lists a cell's owner, or the cell itself if it has none.
spec fn Atlas.is_listed(self, cell: Size, stretch: Stretch) -> Bool {
  if @holder(cell) is some(seed) { stretch.neighbors.has(seed) } else { stretch.cells.has(cell) }
}

// Whether a stretch touches a region, and has no cell on the rim.
spec fn Atlas.is_enclosed(self, stretch: Stretch) -> Bool {
  stretch.neighbors.size > 0
    and every cell in stretch.cells { cell < @network.cell_count and not @network.is_rim(cell) }
}

spec fn Atlas.is_unclaimed(self, cell: Int) -> Bool {
  0 <= cell < @network.cell_count and @holder(cell) is none
}

spec fn Atlas.is_in_one_piece(self, cells: [Size]) -> Bool {
  any walk: List<Size> { is_permutation(cells, walk) and @is_walk(walk) }
}

spec fn Atlas.is_walk(self, cells: [Size]) -> Bool {
  every j in 1..cells.size {
    any i in 0..j { @network.is_linked(cells[i], cells[j]) }
  }
}

// Whether a link leads from one of these cells to one that the seed holds.
spec fn Atlas.touches(self, seed: Int, cells: [Size]) -> Bool {
  any cell in cells {
    cell < @network.cell_count and any exit in 0..@network.exit_count(cell) {
      @holder(@network.crossing(cell, exit).to) == seed
    }
  }
}

spec fn is_ascending(numbers: [Size]) -> Bool {
  every j, later in numbers {
    every i in 0..j { numbers[i] < later }
  }
}

spec fn are_apart_and_in_order(stretches: [Stretch]) -> Bool {
  every j, later in stretches {
    every i in 0..j {
      (stretches[i].cells.first() else 0) < (later.cells.first() else 0)
        and every cell in stretches[i].cells { not later.cells.has(cell) }
    }
  }
}

// These describe the search for stretches.

// Whether a walk has each cell of one stretch once, and these are just the seeds that touch it.
spec fn Atlas.is_whole_walk(self, walk: [Size], neighbors: Set<Size>) -> Bool {
  not walk.is_empty()
    and @is_walk(walk)
    and walk.all_distinct(cell => cell)
    and (every cell in walk { @is_unclaimed(cell) })
    and (every seed in neighbors { @touches(seed, walk) })
    and every cell in walk {
      every exit in 0..@network.exit_count(cell) {
        @is_found(@network.crossing(cell, exit).to, walk, neighbors)
      }
    }
}

spec fn Atlas.is_found(self, cell: Size, walk: [Size], neighbors: Set<Size>) -> Bool {
  if @holder(cell) is some(seed) { neighbors.has(seed) } else { walk.has(cell) }
}

// Whether no link joins a marked cell to an unclaimed one that isn't marked.
spec fn Atlas.marks_whole_stretches(self, is_seen: [Bool]) -> Bool {
  is_seen.size == @network.cell_count and every cell in 0..is_seen.size {
    if is_seen[cell] {
      @is_unclaimed(cell) and every exit in 0..@network.exit_count(cell) {
        is_seen[@network.crossing(cell, exit).to]
          or @holder(@network.crossing(cell, exit).to) is not none
      }
    }
  }
}

// Whether `found` has each newly marked cell once.
spec fn Atlas.has_marked(self, found: [Size], before: [Bool], after: [Bool]) -> Bool {
  before.size == @network.cell_count
    and after.size == @network.cell_count
    and (every cell in found { @is_unclaimed(cell) and not before[cell] })
    and (every cell in 0..after.size { after[cell] == (before[cell] or found.has(cell)) })
    and found.all_distinct(cell => cell)
}

// Whether what lies beyond a cell's first few exits has been noted.
spec fn Atlas.has_looked(
  self,
  cell: Int,
  exit_count: Int,
  is_seen: [Bool],
  neighbors: Set<Size>,
) -> Bool {
  every exit in 0..exit_count {
    @is_noted(@network.crossing(cell, exit).to, is_seen, neighbors)
  }
}

spec fn Atlas.is_noted(self, cell: Size, is_seen: [Bool], neighbors: Set<Size>) -> Bool {
  if @holder(cell) is some(seed) { neighbors.has(seed) } else { is_seen[cell] }
}

// The rest are lemmas.

// Two stretches that share a cell are the same.
proof fn Atlas.is_one_stretch(self, a: Stretch, b: Stretch, cell: Size) {
  require @is_stretch(a), @is_stretch(b), a.cells.has(cell), b.cells.has(cell)
  claim a == b

  @has_all_or_none(a.cells, b.cells)
  @has_all_or_none(b.cells, a.cells)
  same_members_sorted(a.cells, b.cells, (x, y) => x < y)
  prove every seed in a.neighbors { b.neighbors.has(seed) }
  same_members_sorted(a.neighbors, b.neighbors, (x, y) => x < y)
}

// If no link leads from some of a piece's cells to the rest of them, they're all of it or none.
proof fn Atlas.has_all_or_none(self, piece: [Size], cells: [Size]) {
  require @is_in_one_piece(piece)
  require every a in piece {
    every b in piece {
      if @network.is_linked(a, b) and cells.has(a) { cells.has(b) }
    }
  }

  claim (every cell in piece { cells.has(cell) }) or every cell in piece { not cells.has(cell) }

  prove every walk: List<Size> {
    if is_permutation(piece, walk) and @is_walk(walk) {
      every cell in piece { cells.has(cell) == cells.has(walk[0]) }
    }
  } by {
    prove every j in 0..walk.size { cells.has(walk[j]) == cells.has(walk[0]) } by {
      @goes_with_the_first(walk, cells, j)
    }
  }
}

proof fn Atlas.goes_with_the_first(self, walk: [Size], cells: [Size], j: Int) {
  require @is_walk(walk), 0 <= j < walk.size
  require every a in walk {
    every b in walk {
      if @network.is_linked(a, b) and cells.has(a) { cells.has(b) }
    }
  }

  claim cells.has(walk[j]) == cells.has(walk[0])
  decreases j

  prove every i in 0..j {
    if @network.is_linked(walk[i], walk[j]) { cells.has(walk[j]) == cells.has(walk[0]) }
  } by {
    @goes_with_the_first(walk, cells, i)
    @network.links_go_both_ways(walk[i], walk[j])
  }
}
