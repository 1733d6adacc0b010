// The result of growing: who holds each cell, and since when.

part borders, enclosures

import graph
import ./network { Crossing, Network }

// A seed's front reaches a cell. `from` is the cell that it came from, or none at the seed itself.
pub data Arrival { time: Int, seed: Size, cell: Size, from: Size? }

// How a seed has fared. An overtaken one holds the seed that got its cell first.
pub type Fate = waiting | overtaken(Size) | has_room | full

// What an atlas needs to know of a seed.
internal data Origin { cell: Size, max_cells: Size? }

pub type Atlas {
  pub readonly network: Network,
  origins: List<Origin>,
  // The arrivals that claimed a cell, in the order that they happened.
  pub readonly history: List<Arrival>,
  // How many cells each seed holds.
  pub readonly sizes: List<Size>,
  // Where each cell is in the history.
  positions: List<u32?>,
}

internal fn Atlas.blank(network: Network, origins: [Origin]) -> Atlas {
  Atlas {
    network,
    origins,
    history: [],
    sizes: List.filled(origins.size, 0),
    positions: List.filled(network.cell_count, none),
  }
}

internal fn Atlas.record(edit self, arrival: Arrival) {
  @positions[arrival.cell] = u32(@history.size)
  @history.push(arrival)
  @sizes[arrival.seed] += 1
}

pub fn Atlas.is_claimed(self, cell: Size) -> Bool {
  require cell < @network.cell_count

  @positions[cell] is not none
}

internal fn Atlas.has_limit(self, seed: Size) -> Bool { @origins[seed].max_cells is not none }

internal fn Atlas.is_full(self, seed: Size) -> Bool {
  @origins[seed].max_cells is some(limit) and @sizes[seed] >= limit
}

// A seed with a limit of 0 is full from the outset.
pub fn Atlas.fate(self, seed: Size) -> Fate {
  require seed < @sizes.size

  if @is_full(seed) { return :full }
  owner = @owner(@origins[seed].cell) else return :waiting
  if owner == seed { :has_room } else { :overtaken(owner) }
}

// Says who claimed a cell, when and from where. It returns none if nobody did.
pub fn Atlas.arrival(self, cell: Size) -> Arrival? {
  require cell < @network.cell_count

  @history[try @positions[cell]]
}

pub fn Atlas.owner(self, cell: Size) -> Size? {
  require cell < @network.cell_count

  @arrival(cell)?.seed
}

// Returns each cell's owner.
pub fn Atlas.owners(self) -> List<Size?> {
  List.filled_by(@network.cell_count, cell => @owner(cell))
}

// Returns the time at which each cell was claimed.
pub fn Atlas.arrival_times(self) -> List<Int?> {
  List.filled_by(@network.cell_count, cell => @arrival(cell)?.time)
}

// Returns each seed's cells, in the order that it claimed them.
pub fn Atlas.regions(self) -> List<List<Size>> {
  var regions = List.filled(@sizes.size, List<Size>())
  for arrival in @history { regions[arrival.seed].push(arrival.cell) }
  regions
}

// Returns the map as it stood at a moment, including the cells that were claimed at just that time.
pub fn Atlas.at(self, time: Int) -> Atlas {
  var earlier = Atlas.blank(@network, @origins)
  for arrival in @history {
    if arrival.time > time { break }
    earlier.record(arrival)
  }

  earlier
}
