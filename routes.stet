// The definitions that the claims about handing over are written in, and the lemmas that their
// proofs use. A route is the list of arrivals by which a region takes a pocket's cells.
part of atlas

spec fn is_from_a_pocket(arrival: Arrival, pockets: [Pocket]) -> Bool {
  any pocket in pockets {
    pocket.neighbors == [arrival.seed] and pocket.cells.has(arrival.cell)
  }
}

// Whether a later map has all of this one's history, and perhaps more.
spec fn Atlas.is_start_of(self, later: Atlas) -> Bool {
  identical(later.network, @network)
    and later.origins == @origins
    and @history.is_prefix_of(later.history)
    and every seed in 0..@origins.size {
      @sizes[seed] <= later.sizes[seed] and @areas[seed] <= later.areas[seed]
    }
}

// Whether the copy holds back just the seeds that this map does, apart from any that it releases.
spec fn Atlas.keeps_who_is_held_back(self, filled: Atlas) -> Bool {
  every seed: Size {
    filled.turned_away.get(seed)
      == if @is_released(seed, filled) { none } else { @turned_away.get(seed) }
  }
}

// Whether the front that held a seed back arrives after the tick of handing over, and so finds its
// cell taken in the copy.
spec fn Atlas.is_released(self, seed: Size, filled: Atlas) -> Bool {
  @turned_away.get(seed) is some(front)
    and @history.last() is some(latest)
    and front.time > latest.time
    and filled.holder(front.cell) is not none
}

spec fn Atlas.has_dealt_with(self, pocket: Pocket, filled: Atlas) -> Bool {
  opaque

  pocket.neighbors.size != 1 or @has_given(pocket, filled) or @has_withheld(pocket, filled)
}

// Whether a part of the copy's history is the route through a pocket.
spec fn Atlas.has_given(self, pocket: Pocket, filled: Atlas) -> Bool {
  any start in @history.size..=filled.history.size - pocket.cells.size {
    @is_route_through(filled.history[start..start + pocket.cells.size], pocket)
      and @can_take(filled.history[start..start + pocket.cells.size], pocket)
  }
}

// Whether all of a pocket is still free in the copy, where its region has no room for it.
spec fn Atlas.has_withheld(self, pocket: Pocket, filled: Atlas) -> Bool {
  (every cell in pocket.cells { filled.is_unclaimed(cell) }) and any route: List<Arrival> {
    @is_route_through(route, pocket) and not filled.can_take(route, pocket)
  }
}

spec fn Atlas.can_take(self, route: [Arrival], pocket: Pocket) -> Bool {
  route.last() is some(last) and @can_hold(last.seed, pocket.cells.size, pocket.area, last.cell)
}

// Whether a region could gain this many cells and this much area, and not be full before the last.
spec fn Atlas.can_hold(self, seed: Int, count: Int, area: Int, last: Int) -> Bool {
  0 <= seed < @origins.size
    and (@origins[seed].max_cells is not some(max_cells) or @sizes[seed] + count <= max_cells)
    and (@origins[seed].max_area is not some(max_area)
      or (@areas[seed] + area <= max_area
        and @areas[seed] + area - @network.area_or_zero(last) < max_area))
}

// Whether these arrivals give all of a pocket to its only neighbor, in the stated order.
spec fn Atlas.is_route_through(self, route: [Arrival], pocket: Pocket) -> Bool {
  route.size == pocket.cells.size
    and (every cell in pocket.cells { visits(route, cell) })
    and @is_in_order(route, pocket)
}

spec fn Atlas.is_in_order(self, route: [Arrival], pocket: Pocket) -> Bool {
  every i, arrival in route {
    pocket.neighbors == [arrival.seed] and @comes_next(arrival, route[..i], pocket.cells)
  }
}

// Whether an arrival takes the lowest cell that's linked to the region so far, from its lowest
// neighbor there.
spec fn Atlas.comes_next(self, arrival: Arrival, so_far: [Arrival], cells: [Size]) -> Bool {
  cells.has(arrival.cell)
    and not visits(so_far, arrival.cell)
    and arrival.from is some(from)
    and @is_lowest_source(from, arrival.cell, so_far)
    and every cell in cells {
      if cell < arrival.cell and not visits(so_far, cell) { @is_out_of_reach(cell, so_far) }
    }
}

spec fn Atlas.is_lowest_source(self, from: Int, cell: Int, so_far: [Arrival]) -> Bool {
  @is_source(from, cell, so_far) and every other in 0..from { not @is_source(other, cell, so_far) }
}

spec fn Atlas.is_out_of_reach(self, cell: Int, so_far: [Arrival]) -> Bool {
  every from in 0..@network.cell_count { not @is_source(from, cell, so_far) }
}

// Whether `from` is linked to a cell, and is claimed or has been handed over.
spec fn Atlas.is_source(self, from: Int, cell: Int, so_far: [Arrival]) -> Bool {
  @network.is_linked(from, cell) and (@holder(from) is not none or visits(so_far, from))
}

spec fn visits(route: [Arrival], cell: Int) -> Bool {
  any arrival in route { arrival.cell == cell }
}

// Whether `entry` is a cell's lowest source, or none if it has no source.
spec fn Atlas.knows_source(self, entry: u32?, cell: Int, so_far: [Arrival]) -> Bool {
  if entry is some(from) {
    @is_lowest_source(from, cell, so_far)
  } else {
    @is_out_of_reach(cell, so_far)
  }
}

// Whether `shore` is a heap of the cells that have a source and aren't on the route yet.
spec fn is_shore(shore: [Size], route: [Arrival], cells: [Size], sources: [u32?]) -> Bool {
  is_heap(shore, is_lower)
    and shore.all_distinct(cell => cell)
    and (every cell in shore { cells.has(cell) and not visits(route, cell) })
    and every cell in cells {
      cell < sources.size
        and (sources[cell] is not none) == (shore.has(cell) or visits(route, cell))
    }
}

// The rest are lemmas.

// Regions only get larger, so handing over other pockets makes no room for this one.
proof fn Atlas.stays_dealt_with(self, pocket: Pocket, before: Atlas, after: Atlas) {
  require @has_dealt_with(pocket, before), before.is_start_of(after)
  require every arrival in after.history[before.history.size..] {
    not pocket.cells.has(arrival.cell)
  }

  claim @has_dealt_with(pocket, after)

  prove if @has_given(pocket, before) { @has_given(pocket, after) }
}

// A route that can go no further has been to all of its pocket.
proof fn Atlas.covers_its_pocket(self, route: [Arrival], pocket: Pocket) {
  require @is_stretch(pocket), pocket.neighbors.size > 0
  require every cell in pocket.cells { visits(route, cell) or @is_out_of_reach(cell, route) }
  claim every cell in pocket.cells { visits(route, cell) }

  spec missed = pocket.cells.filter(cell => not visits(route, cell))
  prove every cell in pocket.cells {
    every exit in 0..@network.exit_count(cell) {
      if @holder(@network.crossing(cell, exit).to) is not none { visits(route, cell) }
    }
  } by {
    @network.links_go_both_ways(cell, @network.crossing(cell, exit).to)
  }

  prove @touches(pocket.neighbors[0], pocket.cells)
  prove any cell in pocket.cells { visits(route, cell) }
  @has_all_or_none(pocket.cells, route.map(arrival => arrival.cell))
}

// A route that has each of a pocket's cells once is as large as that pocket.
proof fn Atlas.matches_its_pocket(self, route: [Arrival], pocket: Pocket) {
  require @is_stretch(pocket), @is_in_order(route, pocket)
  require every cell in pocket.cells { visits(route, cell) }
  claim route.size == pocket.cells.size
  claim route.sum(arrival => @network.area_or_zero(arrival.cell)) == pocket.area

  spec cells = route.map(arrival => arrival.cell)
  prove cells.all_distinct(cell => cell)
  prove every cell in cells + pocket.cells {
    cells.count_of(cell) == 1 and pocket.cells.count_of(cell) == 1
  }

  prove is_permutation(cells, pocket.cells)
  permutation_sum(cells, pocket.cells, cell => @network.area_or_zero(cell))
}
