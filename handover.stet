// Giving pockets to the regions around them.
part of atlas

// Returns a copy of the map, in which each pocket that touches just one region belongs to that
// region, if it has room for all of it. Those cells are claimed at the tick of the latest claim.
// On a network with no rim cell, nothing tells a lake from open country, so nothing is handed over.
pub fn Atlas.with_pockets_handed_over(self) -> Atlas {
  spec pockets = @pockets()

  // No claimed cell changes its owner or its time.
  claim identical(result.network, @network) and result.origins == @origins
  claim @history.is_prefix_of(result.history)
  claim every arrival in @history { result.arrival(arrival.cell) == arrival }

  // Any other cell is from a pocket that touches only its new owner, and it takes no time.
  claim every arrival in result.history[@history.size..] {
    arrival.time == @history.last()?.time and is_from_a_pocket(arrival, pockets)
  }

  // With a rim, each such pocket goes whole and in the stated order, or else stays free for lack of
  // room. With none, the copy is the same as the map.
  claim if @network.has_rim() {
    // Publishing needs this, to use the claims of `pockets`, which could run out of memory.
    (@history.is_empty() or @pockets() returns _)
      and (every pocket in pockets { @has_dealt_with(pocket, result) })
      and @keeps_who_is_held_back(result)
  } else {
    identical(result, self)
  }

  claim never panics
  claim terminates

  // A pocket touches a region, so a map with no claims has none.
  prove every pocket in pockets { @history.size > 0 } by {
    prove @touches(pocket.neighbors[0], pocket.cells)
  }

  time = @history.last()?.time else return self
  if not @network.has_rim() { return self }

  var filled = self, sources: List<u32?> = List.filled(@network.cell_count, none)
  for done, pocket in @pockets() {
    invariant @is_start_of(filled)
    invariant every arrival in filled.history[@history.size..] {
      arrival.time == time and is_from_a_pocket(arrival, pockets[..done])
    }

    invariant every past in pockets[..done] { @has_dealt_with(past, filled) }

    spec before = filled
    @hand_over(pocket, time, edit filled, edit sources)

    // Pockets share no cells, so this undoes nothing that was settled for an earlier one.
    prove every past in pockets[..done] { @has_dealt_with(past, filled) } by {
      @stays_dealt_with(past, before, filled)
    }
  }

  // A seed that starts after its cell is handed over finds it taken, which holds nobody back.
  filled.turned_away =
    @turned_away.filter((_, front) => front.time <= time or not filled.is_claimed(front.cell))

  filled
}

// Gives one of this map's pockets to its region in the copy, if it should have it.
fn Atlas.hand_over(self, pocket: Pocket, time: Int, edit filled: Atlas, edit sources: [u32?]) {
  proved require @is_stretch(pocket) and sources.size == @network.cell_count
  proved require @is_start_of(filled) and filled.history.last()?.time == time
  proved require every cell in pocket.cells { filled.is_unclaimed(cell) }
  claim (old filled).is_start_of(filled) and @has_dealt_with(pocket, filled)
  claim every arrival in filled.history[(old filled).history.size..] {
    arrival.time == time and pocket.neighbors == [arrival.seed] and pocket.cells.has(arrival.cell)
  }

  claim never panics
  claim terminates

  [seed] = pocket.neighbors else return
  route = @route_through(pocket, seed, time, edit sources)
  if not filled.has_room_for(seed, pocket, route[route.size - 1].cell) { return }

  proof @matches_its_pocket(route, pocket)
  prove every cell in 0..@network.cell_count {
    @holder(cell) is none or filled.holder(cell) == @holder(cell)
  }

  // Any claimed cell that the route sets out from is this region's, since no other touches it.
  prove every arrival in route {
    every from in 0..@network.cell_count {
      if @network.is_linked(from, arrival.cell) and @holder(from) is not none {
        @holder(from) == seed
      }
    }
  } by {
    @network.links_go_both_ways(from, arrival.cell)
  }

  filled.record_all(route, seed)
}

// Gives a whole route to a region that has room for it.
fn Atlas.record_all(edit self, route: [Arrival], seed: Size) {
  proved require seed < @origins.size and route.size > 0
  proved require every i, arrival in route {
    arrival.seed == seed
      and arrival.time == @history.last()?.time
      and @is_unclaimed(arrival.cell)
      and not visits(route[..i], arrival.cell)
      and arrival.from is some(from)
      and @network.is_linked(from, arrival.cell)
      and (@holder(from) == seed or visits(route[..i], from))
  }

  proved require @can_hold(
    seed,
    route.size,
    area_won(@network, route, seed),
    route[route.size - 1].cell,
  )
  claim @history == old @history + route and (old self).is_start_of(self)

  for i, arrival in route {
    invariant @history == old @history + route[..i] and (old self).is_start_of(self)
    invariant @sizes[seed] == (old @sizes)[seed] + i
    invariant @areas[seed] == (old @areas)[seed] + area_won(@network, route[..i], seed)
    invariant every cell in 0..@network.cell_count {
      @holder(cell) == if visits(route[..i], cell) { some(seed) } else { (old self).holder(cell) }
    }

    prove area_won(@network, route[i..], seed) >= @network.area(arrival.cell)
    @record(arrival)
  }
}

// Whether all of a pocket fits in a seed's limits, and the region wouldn't be full before it had
// taken the last cell.
fn Atlas.has_room_for(self, seed: Size, pocket: Pocket, last: Size) -> Bool {
  proved require seed < @origins.size and last < @network.cell_count
  claim result == @can_hold(seed, pocket.cells.size, pocket.area, last)

  if @origins[seed].max_cells is some(limit) and pocket.cells.size > limit - @sizes[seed] {
    return false
  }

  room = (@origins[seed].max_area else return true) - @areas[seed]
  pocket.area < room or (pocket.area == room and @network.area(last) > 0)
}

// Returns the arrivals by which the one region around a pocket would take it, in order.
// `sources` is working space, for each cell's lowest neighbor in the region so far.
fn Atlas.route_through(
  self,
  pocket: Pocket,
  seed: Size,
  time: Int,
  edit sources: [u32?],
) -> List<Arrival> {
  proved require @is_stretch(pocket) and pocket.neighbors == [seed]
  proved require sources.size == @network.cell_count
  claim @is_route_through(result, pocket) and every arrival in result { arrival.time == time }
  claim never panics
  claim terminates

  var route = List<Arrival>(), shore = Heap<Size>()
  for done, cell in pocket.cells {
    invariant is_heap(shore.items(), is_lower) and shore.items().all_distinct(each => each)
    invariant every other in shore.items() { pocket.cells[..done].has(other) }
    invariant every other in pocket.cells[..done] {
      @knows_source(sources[other], other, [])
        and shore.items().has(other) == (sources[other] is not none)
    }

    sources[cell] = @lowest_claimed_neighbor(cell)
    if sources[cell] is not none { shore.push(cell, is_lower) }
  }

  while shore.pop(is_lower) is some(cell) {
    decreases sources.count(source => source is none) + shore.size
    invariant @is_in_order(route, pocket) and every arrival in route { arrival.time == time }
    invariant is_shore(shore.items(), route, pocket.cells, sources)
    invariant every other in pocket.cells {
      visits(route, other) or @knows_source(sources[other], other, route)
    }

    spec work = sources.count(source => source is none) + shore.size
    spec before = route
    spec earlier = sources
    prove pocket.cells.has(cell) and not visits(route, cell)
    from = sources[cell] else panic("a cell on the shore has a source")
    route.push(Arrival { time, seed, cell, from: Size(from) })
    prove every other: Size {
      visits(route, other) == (other == cell or visits(before, other))
    }

    for exit in 0..@network.exit_count(cell) {
      invariant sources.count(source => source is none) + shore.size == work
      invariant is_shore(shore.items(), route, pocket.cells, sources)
      invariant every other in pocket.cells {
        if any tried in 0..exit { @network.crossing(cell, tried).to == other } {
          sources[other] is some(source) and source == min(cell, Int(earlier[other] else u32(cell)))
        } else {
          sources[other] == earlier[other]
        }
      }

      next = @network.crossing(cell, exit).to
      if @is_claimed(next) { continue }

      // A pocket is a whole stretch, so the route can't leave it.
      prove @is_listed(next, pocket)
      prove pocket.cells.has(next)
      if sources[next] is none { shore.push(next, is_lower) }
      if sources[next] is not some(source) or cell < source { sources[next] = u32(cell) }
    }
  }

  proof @covers_its_pocket(route, pocket)
  proof @matches_its_pocket(route, pocket)
  route
}

fn Atlas.lowest_claimed_neighbor(self, cell: Size) -> u32? {
  proved require cell < @network.cell_count
  claim @knows_source(result, cell, [])
  claim never panics

  var lowest: u32? = none
  for exit in 0..@network.exit_count(cell) {
    invariant if lowest is some(from) {
      @network.is_linked(cell, from) and @holder(from) is not none
    }

    invariant every tried in 0..exit {
      if @is_claimed(@network.crossing(cell, tried).to) {
        lowest is some(from) and from <= @network.crossing(cell, tried).to
      }
    }

    next = @network.crossing(cell, exit).to
    if @is_claimed(next) and (lowest is not some(other) or next < other) { lowest = u32(next) }
  }

  prove every from in 0..@network.cell_count {
    @network.is_linked(from, cell) == @network.is_linked(cell, from)
  }

  lowest
}

fn is_lower(a: Size, b: Size) -> Bool { a < b }
