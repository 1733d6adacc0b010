// The proof that handing over pockets a second time changes nothing.
part of atlas

pub proof fn Atlas.hands_over_only_once(self, once: Atlas, twice: Atlas) {
  // A call could run out of memory, so a proof for any importer has to be told that it returned.
  require @with_pockets_handed_over() returns _, once.with_pockets_handed_over() returns _
  require identical(once, @with_pockets_handed_over())
  require identical(twice, once.with_pockets_handed_over())
  claim twice.history == once.history
  claim every seed: Size { twice.turned_away.get(seed) == once.turned_away.get(seed) }

  if @network.has_rim() {
    // Each pocket that's left was one of the first map's, and still has no region with room for it.
    prove every pocket in once.pockets() {
      not once.has_given(pocket, twice) or pocket.neighbors.size != 1
    } by {
      @was_a_pocket_before(pocket, once)
      if pocket.neighbors.size == 1 { @is_withheld_again(pocket, once, twice) }
    }

    // So a pocket with one neighbor stays free, and no other could have gone.
    prove once.network.has_rim()
    prove every pocket in once.pockets() {
      pocket.neighbors.size != 1 or every cell in pocket.cells { twice.is_unclaimed(cell) }
    }

    prove twice.history.size == once.history.size
  }
}

// Whether two maps agree on who holds each of these cells' neighbors.
spec fn Atlas.agrees_around(self, cells: [Size], other: Atlas) -> Bool {
  identical(other.network, @network) and every cell in cells {
    every next in 0..@network.cell_count {
      if @network.is_linked(next, cell) { other.holder(next) == @holder(next) }
    }
  }
}

// No link joins two pockets, so handing over one doesn't change what lies around another.
proof fn Atlas.was_a_pocket_before(self, pocket: Pocket, once: Atlas) {
  require @network.has_rim(), @with_pockets_handed_over() returns _
  require identical(once, @with_pockets_handed_over())
  require once.is_stretch(pocket), once.is_enclosed(pocket)
  claim @pockets().has(pocket) and @agrees_around(pocket.cells, once)

  prove every cell in 0..@network.cell_count {
    @holder(cell) is none or once.holder(cell) == @holder(cell)
  }

  prove every cell in pocket.cells { @is_unclaimed(cell) }
  prove every arrival in once.history[@history.size..] {
    every cell in pocket.cells { not @network.is_linked(arrival.cell, cell) }
  } by {
    prove every given in @pockets() {
      if given.neighbors.size == 1 and given.cells.has(arrival.cell) {
        not @network.is_linked(arrival.cell, cell)
      }
    } by {
      prove not once.is_unclaimed(arrival.cell)
      prove @has_given(given, once)
      prove every each in given.cells { not once.is_unclaimed(each) }
      prove not @is_listed(cell, given)
    }
  }

  prove @agrees_around(pocket.cells, once)
  prove every cell in pocket.cells {
    every exit in 0..@network.exit_count(cell) {
      once.holder(@network.crossing(cell, exit).to) == @holder(@network.crossing(cell, exit).to)
    }
  } by {
    @network.links_go_both_ways(cell, @network.crossing(cell, exit).to)
  }

  prove @is_stretch(pocket) and @is_enclosed(pocket)
  prove every stretch: Pocket {
    if @is_stretch(stretch) and stretch.cells.has(pocket.cells[0]) { stretch == pocket }
  } by {
    @is_one_stretch(stretch, pocket, pocket.cells[0])
  }
}

// The route through a pocket that was left is as it was, and so is the lack of room for it.
proof fn Atlas.is_withheld_again(self, pocket: Pocket, once: Atlas, twice: Atlas) {
  require @has_dealt_with(pocket, once), @agrees_around(pocket.cells, once)
  require once.is_stretch(pocket), pocket.neighbors.size == 1
  claim not once.has_given(pocket, twice)

  prove not @has_given(pocket, once)
  prove every first: List<Arrival> {
    every start in once.history.size..=twice.history.size - pocket.cells.size {
      if @is_route_through(first, pocket)
          and once.is_route_through(twice.history[start..start + pocket.cells.size], pocket) {
        once.can_take(first, pocket)
          == once.can_take(twice.history[start..start + pocket.cells.size], pocket)
      }
    }
  } by {
    @has_one_order(
      pocket,
      once,
      first,
      twice.history[start..start + pocket.cells.size],
      pocket.cells.size,
    )
  }
}

proof fn Atlas.has_one_order(
  self,
  pocket: Pocket,
  other: Atlas,
  a: [Arrival],
  b: [Arrival],
  count: Int,
) {
  require @agrees_around(pocket.cells, other), 0 <= count <= a.size, a.size == b.size
  require @is_in_order(a, pocket), other.is_in_order(b, pocket)
  claim every i in 0..count { a[i].cell == b[i].cell and a[i].seed == b[i].seed }
  decreases count

  if count > 0 {
    spec last = count - 1
    @has_one_order(pocket, other, a, b, last)
    prove every cell: Size { visits(a[..last], cell) == visits(b[..last], cell) }

    prove @comes_next(a[last], a[..last], pocket.cells)
      and other.comes_next(b[last], b[..last], pocket.cells)
    prove a[last].cell == b[last].cell
  }
}
