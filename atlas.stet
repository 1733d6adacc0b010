// The result of growing: who holds each cell, and since when.

part borders, enclosures, handover, routes, stretches, twice

import graph
import ./network { Area, Crossing, Network }

// A seed's front reaches a cell. `from` is the cell that it came from, or none at the seed itself.
pub data Arrival { time: Int, seed: Size, cell: Size, from: Size? }

// How a seed has fared. An overtaken one holds the seed that got its cell first. One that's
// held back has had a front turned away, from a free cell that didn't fit in its area limit.
pub type Fate = waiting | overtaken(Size) | has_room | full | held_back

// What an atlas needs to know of a seed.
internal data Origin { cell: Size, max_cells: Size?, max_area: Area? }

pub type Atlas {
  pub readonly network: Network,
  internal readonly origins: List<Origin>,
  // The arrivals that claimed a cell, in the order that they happened.
  pub readonly history: List<Arrival>,
  // How many cells each seed holds.
  pub readonly sizes: List<Size>,
  // The area that each seed holds.
  pub readonly areas: List<Area>,
  // Where each cell is in the history.
  positions: List<u32?>,
  // For each seed that has had a front turned away, the first such front.
  internal readonly turned_away: Map<Size, Arrival>,
}
  claim @sizes.size == @origins.size and @positions.size == @network.cell_count
  claim @areas.size == @origins.size
  claim every _, front in @turned_away { front.cell < @network.cell_count }

  // The positions and the history agree, so no cell is claimed twice.
  claim every i, arrival in @history {
    arrival.seed < @origins.size
      and arrival.cell < @positions.size
      and @positions[arrival.cell] is some(at)
      and at == i
  }

  claim @history.size + @positions.count(position => position is none) == @positions.size
  claim every cell, position in @positions {
    if position is some(i) { i < @history.size and @history[i].cell == cell }
  }

  // No region has more cells than its limit.
  claim every seed, size in @sizes { size == @history.count(arrival => arrival.seed == seed) }
  claim every seed, origin in @origins {
    if origin.max_cells is some(limit) { @sizes[seed] <= limit }
  }

  // A region's area is the sum of its cells' areas.
  claim every seed, area in @areas { area == area_won(@network, @history, seed) }

  // No region has more area than its limit, or took a cell once it had reached that.
  claim every seed, origin in @origins {
    if origin.max_area is some(limit) { @areas[seed] <= limit }
  }

  claim every i, arrival in @history {
    if @origins[arrival.seed].max_area is some(limit) {
      area_won(@network, @history[..i], arrival.seed) < limit
    }
  }

  // Each cell is its seed's own, or is linked to an earlier cell of the same region. So following
  // `from` always leads back to the seed, without leaving the region.
  claim every i, arrival in @history {
    if arrival.from is some(from) {
      @network.is_linked(from, arrival.cell)
        and @positions[from] is some(earlier)
        and earlier < i
        and @history[earlier].seed == arrival.seed
    } else {
      arrival.cell == @origins[arrival.seed].cell
    }
  }

  // A seed that didn't claim its own cell has no other.
  claim every arrival in @history {
    @origins[arrival.seed].cell < @positions.size
      and @positions[@origins[arrival.seed].cell] is some(first)
      and @history[first].seed == arrival.seed
      and @history[first].from is none
  }

  claim every i, later in @history {
    every j in 0..i { @history[j].time <= later.time }
  }

// The area that a seed gained by these arrivals.
spec fn area_won(network: Network, arrivals: [Arrival], seed: Int) -> Int {
  arrivals.sum(arrival => if arrival.seed == seed { network.area_or_zero(arrival.cell) } else { 0 })
}

internal fn Atlas.blank(network: Network, origins: [Origin]) -> Atlas {
  claim identical(result.network, network)
    and result.origins == origins
    and result.history.is_empty()
    and result.turned_away.is_empty()

  Atlas {
    network,
    origins,
    history: [],
    sizes: List.filled(origins.size, 0),
    areas: List.filled(origins.size, 0),
    positions: List.filled(network.cell_count, none),
    turned_away: Map(),
  }
}

internal fn Atlas.record(edit self, arrival: Arrival) {
  proved require @adjoins(arrival)
  proved require not @is_claimed(arrival.cell) and not @is_full(arrival.seed)
  proved require @fits(arrival.seed, arrival.cell)
  proved require every earlier in @history { earlier.time <= arrival.time }
  claim @history == old @history + [arrival]
  claim @unclaimed_count() == (old self).unclaimed_count() - 1
  claim identical(@network, old @network) and @origins == old @origins
  claim identical(@turned_away, old @turned_away)
  claim every front: Arrival {
    if (old self).was_too_large(front) { @was_too_large(front) }
  }

  claim every front: Arrival {
    every count in 0..@history.size {
      @fitted(front.seed, front.cell, count) == (old self).fitted(front.seed, front.cell, count)
    }
  }

  proof @area_never_overflows(arrival)
  @positions[arrival.cell] = u32(@history.size)
  @history.push(arrival)
  @sizes[arrival.seed] += 1
  @areas[arrival.seed] += @network.area(arrival.cell)
}

proof fn Atlas.area_never_overflows(self, arrival: Arrival) {
  require @adjoins(arrival), not @is_claimed(arrival.cell)
  claim @areas[arrival.seed] + @network.area(arrival.cell) <= Int.max_value()

  spec cells = @history.map(past => past.cell)
  @network.areas_never_overflow(cells + [arrival.cell])
}

internal fn Atlas.turn_away(edit self, front: Arrival) {
  proved require @adjoins(front) and not @fits(front.seed, front.cell)
  proved require every earlier in @history { earlier.time <= front.time }
  claim identical(self, Atlas { ..old self, turned_away: @turned_away })
  claim @turned_away.get(front.seed) == ((old @turned_away).get(front.seed) else front)
  claim every other: Size {
    other == front.seed or @turned_away.get(other) == (old @turned_away).get(other)
  }

  claim @was_too_large(front)
  claim every other: Arrival {
    if (old self).was_too_large(other) { @was_too_large(other) }
  }

  claim every other: Arrival {
    every count in 0..=@history.size {
      @fitted(other.seed, other.cell, count) == (old self).fitted(other.seed, other.cell, count)
    }
  }

  prove @was_too_large(front)
  if not @turned_away.has(front.seed) { @turned_away[front.seed] = front }
}

// Whether one of a seed's fronts had been turned away by this time.
internal spec fn Atlas.was_held_back(self, seed: Size, time: Int) -> Bool {
  @turned_away.get(seed) is some(front) and front.time <= time
}

internal spec fn Atlas.unclaimed_count(self) -> Int {
  @positions.count(position => position is none)
}

// Whether a front is at its own seed, or has come along a link from a cell of its own region.
internal spec fn Atlas.adjoins(self, front: Arrival) -> Bool {
  front.seed < @origins.size
    and front.cell < @network.cell_count
    and if front.from is some(from) {
      @network.is_linked(from, front.cell) and @owner(from) == front.seed
    } else {
      front.cell == @origins[front.seed].cell
    }
}

pub fn Atlas.is_claimed(self, cell: Size) -> Bool {
  require cell < @network.cell_count

  @positions[cell] is not none
}

// Whether a cell is among the first `count` that were claimed.
internal spec fn Atlas.had_claimed(self, cell: Int, count: Int) -> Bool {
  0 <= cell < @positions.size and @positions[cell] is some(at) and at < count
}

// Whether a cell is taken, or a seed has no room for it.
internal spec fn Atlas.is_closed_to(self, seed: Size, cell: Size) -> Bool {
  seed < @origins.size
    and cell < @network.cell_count
    and (@is_full(seed) or @is_claimed(cell) or not @fits(seed, cell))
}

internal fn Atlas.has_limit(self, seed: Size) -> Bool {
  @origins[seed].max_cells is not none or @origins[seed].max_area is not none
}

internal fn Atlas.is_full(self, seed: Size) -> Bool {
  require seed < @origins.size
  claim result
    == (@origins[seed].max_cells == @sizes[seed] or @origins[seed].max_area == @areas[seed])
  claim never panics

  (@origins[seed].max_cells is some(max_cells) and @sizes[seed] >= max_cells)
    or (@origins[seed].max_area is some(max_area) and @areas[seed] >= max_area)
}

// Whether all of a cell fits in what's left of a seed's area limit.
internal fn Atlas.fits(self, seed: Size, cell: Size) -> Bool {
  require seed < @origins.size, cell < @network.cell_count
  claim result == @fitted(seed, cell, @history.size)
  claim never panics

  @origins[seed].max_area is not some(limit) or @network.area(cell) <= limit - @areas[seed]
}

// Whether it did so when `count` cells had been claimed.
internal spec fn Atlas.fitted(self, seed: Int, cell: Int, count: Int) -> Bool {
  opaque

  0 <= seed < @origins.size
    and 0 <= count <= @history.size
    and (@origins[seed].max_area is not some(limit)
      or area_won(@network, @history[..count], seed) + @network.area_or_zero(cell) <= limit)
}

// Whether a front's cell didn't fit by the time that it arrived.
internal spec fn Atlas.was_too_large(self, front: Arrival) -> Bool {
  opaque

  any count in 0..=@history.size {
    not @fitted(front.seed, front.cell, count)
      and (count == 0 or @history[count - 1].time <= front.time)
  }
}

// Where every area is 1, an area limit counts cells, and has room for any cell until it's reached.
pub proof fn Atlas.unit_areas_count_cells(self, seed: Size) {
  require seed < @origins.size, every cell in 0..@network.cell_count { @network.area(cell) == 1 }
  claim @areas[seed] == @sizes[seed]
  claim @is_full(seed) or every cell in 0..@network.cell_count { @fits(seed, cell) }
}

// A seed with a limit of 0 is full from the outset.
pub fn Atlas.fate(self, seed: Size) -> Fate {
  require seed < @sizes.size
  claim (result == :full)
    == (@origins[seed].max_cells == @sizes[seed] or @origins[seed].max_area == @areas[seed])
  claim (result == :held_back) == (result != :full and @turned_away.has(seed))
  claim match result {
    :full | :held_back => true
    :has_room => @sizes[seed] > 0
    :waiting => @sizes[seed] == 0 and @holder(@origins[seed].cell) is none
    :overtaken(rival) => @sizes[seed] == 0 and @holder(@origins[seed].cell) == rival
  }

  if @is_full(seed) { return :full }
  if @turned_away.has(seed) { return :held_back }
  owner = @owner(@origins[seed].cell) else return :waiting
  if owner == seed { :has_room } else { :overtaken(owner) }
}

// Says who claimed a cell, when and from where. It returns none if nobody did.
pub fn Atlas.arrival(self, cell: Size) -> Arrival? {
  require cell < @network.cell_count
  claim if result is some(found) {
    found.cell == cell and @history.has(found)
  } else {
    every past in @history { past.cell != cell }
  }

  @history[try @positions[cell]]
}

pub fn Atlas.owner(self, cell: Size) -> Size? {
  require cell < @network.cell_count

  @arrival(cell)?.seed
}

// The same as `owner`, but it's none for a number that isn't a cell.
spec fn Atlas.holder(self, cell: Int) -> Size? {
  if 0 <= cell < @network.cell_count { @owner(cell) } else { none }
}

// Returns each cell's owner.
pub fn Atlas.owners(self) -> List<Size?> {
  claim result.size == @network.cell_count
    and every cell, owner in result { owner == @arrival(cell)?.seed }

  List.filled_by(@network.cell_count, cell => @owner(cell))
}

// Returns the time at which each cell was claimed.
pub fn Atlas.arrival_times(self) -> List<Int?> {
  claim result.size == @network.cell_count
    and every cell, time in result { time == @arrival(cell)?.time }

  List.filled_by(@network.cell_count, cell => @arrival(cell)?.time)
}

// Returns each seed's cells, in the order that it claimed them.
pub fn Atlas.regions(self) -> List<List<Size>> {
  claim result.size == @sizes.size
  claim every seed, cells in result {
    cells == @history.filter(past => past.seed == seed).map(past => past.cell)
  }

  var regions = List.filled(@sizes.size, List<Size>())
  for at, arrival in @history {
    invariant every seed, cells in regions {
      cells == @history[..at].filter(past => past.seed == seed).map(past => past.cell)
    }

    regions[arrival.seed].push(arrival.cell)
  }

  regions
}

// Returns the map as it stood at a moment, including the cells that were claimed at just that time.
pub fn Atlas.at(self, time: Int) -> Atlas {
  claim identical(result.network, @network) and result.origins == @origins
  claim result.history == @history.filter(arrival => arrival.time <= time)
  claim every cell in 0..@network.cell_count {
    result.arrival(cell)
      == if @arrival(cell) is some(arrival) and arrival.time <= time { some(arrival) } else { none }
  }

  claim every seed: Size {
    result.turned_away.get(seed)
      == if @was_held_back(seed, time) { @turned_away.get(seed) } else { none }
  }

  var earlier = Atlas.blank(@network, @origins)
  for i, arrival in @history {
    invariant earlier.history == @history[..i]

    if arrival.time > time { break }

    // The region had room then, since it has this cell now and is within its limits.
    proof count_join(@history[..i], @history[i..], past => past.seed == arrival.seed)
    prove earlier.sizes[arrival.seed] < @sizes[arrival.seed]
    prove @history == @history[..i + 1] + @history[i + 1..]
    prove area_won(@network, @history[i + 1..], arrival.seed) >= 0
    prove area_won(@network, @history[..i + 1], arrival.seed) <= @areas[arrival.seed]
    prove earlier.areas[arrival.seed] + @network.area(arrival.cell) <= @areas[arrival.seed]
    earlier.record(arrival)
  }

  earlier.turned_away = @turned_away.filter((_, front) => front.time <= time)
  earlier
}
