// Giving pockets to the regions around them.
part of atlas

// Returns a copy of the map, in which each pocket that touches just one region belongs to that
// region, if it has room for all of it. Those cells are claimed at the tick of the latest claim.
pub fn Atlas.with_pockets_handed_over(self) -> Atlas {
  time = @history.last()?.time else return self
  var filled = self, sources: List<u32?> = List.filled(@network.cell_count, none)
  for pocket in @pockets() {
    [seed] = pocket.neighbors else continue
    route = @route_through(pocket, seed, time, edit sources)
    if filled.has_room_for(seed, pocket, route[route.size - 1].cell) {
      for arrival in route { filled.record(arrival) }
    }
  }

  // A seed that starts after its cell is handed over finds it taken, which holds nobody back.
  filled.turned_away =
    @turned_away.filter((_, front) => front.time <= time or not filled.is_claimed(front.cell))
  filled
}

// Whether all of a pocket fits in a seed's limits, and the region wouldn't be full before it had
// taken the last cell.
fn Atlas.has_room_for(self, seed: Size, pocket: Pocket, last: Size) -> Bool {
  if @origins[seed].max_cells is some(limit) and pocket.cells.size > limit - @sizes[seed] {
    return false
  }

  room = (@origins[seed].max_area else return true) - @areas[seed]
  pocket.area < room or (pocket.area == room and @network.area(last) > 0)
}

// Returns the arrivals by which the one region around a pocket would take it, in order.
// `sources` is working space, for each cell's lowest neighbor in the region so far.
fn Atlas.route_through(
  self,
  pocket: Pocket,
  seed: Size,
  time: Int,
  edit sources: [u32?],
) -> List<Arrival> {
  var route = List<Arrival>(), shore = Heap<Size>()
  for cell in pocket.cells {
    sources[cell] = @lowest_claimed_neighbor(cell)
    if sources[cell] is not none { shore.push(cell, is_lower) }
  }

  while shore.pop(is_lower) is some(cell) {
    from = sources[cell] else panic("a cell on the shore has a source")
    route.push(Arrival { time, seed, cell, from: Size(from) })
    for exit in 0..@network.exit_count(cell) {
      next = @network.crossing(cell, exit).to
      if @is_claimed(next) { continue }
      if sources[next] is none { shore.push(next, is_lower) }
      if sources[next] is not some(source) or cell < source { sources[next] = u32(cell) }
    }
  }

  route
}

fn Atlas.lowest_claimed_neighbor(self, cell: Size) -> u32? {
  var lowest: u32? = none
  for exit in 0..@network.exit_count(cell) {
    next = @network.crossing(cell, exit).to
    if @is_claimed(next) and (lowest is not some(other) or next < other) { lowest = u32(next) }
  }

  lowest
}

fn is_lower(a: Size, b: Size) -> Bool { a < b }
