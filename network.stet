// The cells that regions spread over, and the links between them.

part grids

import graph

// Joins two cells, in both directions. The length is only passed on to the caller's cost function.
// Its default leaves room for a diagonal or a little roughness, since costs are whole numbers.
pub data Link { a: Int, b: Int, length: u32 = 100 }

// A step along a link, in one direction. `link` is its position in the list that built the network.
pub data Crossing { from: Size, to: Size, link: Size, length: u32 }

// A case holds the position of the link or the rim entry that names a cell which doesn't exist.
pub type NetworkError = bad_link(Size) | bad_rim(Size) | too_large

NetworkError is Shown {
  fn text(self) -> Text {
    match self {
      :bad_link(link) => "link {link} names a cell that isn't in the network"
      :bad_rim(entry) => "rim entry {entry} names a cell that isn't in the network"
      :too_large => "a network can have at most 2^30 cells and 2^30 links"
    }
  }
}

// How much a cell holds of whatever a region is limited in, such as land or people.
pub type Area = Int where it >= 0

// `negative_area` holds a cell.
pub type AreaError = wrong_area_count | negative_area(Size) | area_overflow

AreaError is Shown {
  fn text(self) -> Text {
    match self {
      :wrong_area_count => "there has to be one area for each cell"
      :negative_area(cell) => "the area of cell {cell} is negative"
      :area_overflow => "the areas add up to more than an Int can hold"
    }
  }
}

// Cells are numbered from 0. Copies of a network share its tables, so they cost nothing.
pub type Network {
  pub readonly cell_count: Size,
  tables: Frozen<Tables>,
  // Without these, every cell's area is 1.
  areas: Frozen<List<Area>>? = none,
} where cell_count == tables.adjacency.graph.node_count
  claim if @areas is some(areas) { areas.size == @cell_count and areas.sum() <= Int.max_value() }

type Tables { adjacency: graph.Network, lengths: List<u32>, is_rim: List<Bool> }
  where lengths.size == adjacency.edge_count, is_rim.size == adjacency.graph.node_count
  claim is_two_way(@adjacency)

// Whether every edge has one that leads back. Few proofs need this, so it's opaque.
spec fn is_two_way(adjacency: graph.Network) -> Bool {
  opaque

  every from in 0..adjacency.graph.node_count {
    every exit in 0..adjacency.successors(from).size {
      has_edge(adjacency, adjacency.successors(from)[exit], from, adjacency.out_edges(from)[exit])
    }
  }
}

spec fn has_edge(adjacency: graph.Network, from: Int, to: Int, link: Int) -> Bool {
  0 <= from < adjacency.graph.node_count and any exit in 0..adjacency.successors(from).size {
    adjacency.successors(from)[exit] == to and adjacency.out_edges(from)[exit] == link
  }
}

// `rim` lists the cells on the edge of the map, which decide what counts as enclosed.
pub fn Network.new(cell_count: Size, links: [Link], rim: [Int] = []) -> Network fails NetworkError {
  claim if succeeds { result.cell_count == cell_count }
  claim if succeeds {
    every cell in 0..cell_count { result.is_rim(cell) == rim.has(cell) }
  }

  claim if succeeds {
    every cell in 0..cell_count { result.area(cell) == 1 }
  }

  // Each link can be crossed in both directions, and nothing else can.
  claim if succeeds {
    every link in links {
      result.is_linked(link.a, link.b) and result.is_linked(link.b, link.a)
    }
  }

  claim if succeeds {
    every index, link in links {
      result.has_step(link.a, link.b, index) and result.has_step(link.b, link.a, index)
    }
  }

  claim if succeeds {
    every from in 0..cell_count {
      every exit in 0..result.exit_count(from) {
        result.crossing(from, exit).link < links.size
          and follows(result.crossing(from, exit), links[result.crossing(from, exit).link])
      }
    }
  }

  // It only refuses what it has to.
  claim succeeds
    == (cell_count <= 1 << 30
      and links.size <= 1 << 30
      and (every link in links { 0 <= link.a < cell_count and 0 <= link.b < cell_count })
      and (every cell in rim { 0 <= cell < cell_count }))

  // A refusal names an entry that's really at fault.
  claim if fails :bad_link(at) {
    at < links.size and not (0 <= links[at].a < cell_count and 0 <= links[at].b < cell_count)
  }

  claim if fails :bad_rim(at) { at < rim.size and not 0 <= rim[at] < cell_count }
  claim if fails :too_large { cell_count > 1 << 30 or links.size > 1 << 30 }

  if links.find_where(link => not (0 <= link.a < cell_count and 0 <= link.b < cell_count))
      is some(at) {
    fail :bad_link(at)
  }

  if rim.find_where(cell => not 0 <= cell < cell_count) is some(at) { fail :bad_rim(at) }
  ends = links.map(link => (link.a, link.b))
  adjacency = graph.Network.undirected(cell_count, ends) else fail :too_large
  prove every index, link in links {
    has_edge(adjacency, link.a, link.b, index) and has_edge(adjacency, link.b, link.a, index)
  }

  prove every from in 0..cell_count {
    every exit in 0..adjacency.successors(from).size {
      links.get(adjacency.out_edges(from)[exit]) is some(link)
        and ((link.a == from and link.b == adjacency.successors(from)[exit])
          or (link.b == from and link.a == adjacency.successors(from)[exit]))
    }
  }

  prove is_two_way(adjacency)

  var is_rim = List.filled(cell_count, false)
  for cell in rim { is_rim[cell] = true }
  lengths = links.map(link => link.length)
  Network { cell_count, tables: Frozen.of(Tables { adjacency, lengths, is_rim }) }
}

// Returns the same network, with an area for each cell.
pub fn Network.with_areas(self, areas: [Int]) -> Network fails AreaError {
  claim if succeeds {
    result.cell_count == @cell_count and identical(result.tables, @tables)
  }

  claim if succeeds {
    every cell in 0..@cell_count { result.area(cell) == areas[cell] }
  }

  // It only refuses what it has to, and names the first fault.
  spec is_well_formed = areas.size == @cell_count and every area in areas { area >= 0 }

  claim succeeds == (is_well_formed and areas.sum() <= Int.max_value())
  claim (fails :wrong_area_count) == (areas.size != @cell_count)
  claim (fails :area_overflow) == (is_well_formed and areas.sum() > Int.max_value())
  claim if fails :negative_area(cell) {
    cell < areas.size and areas[cell] < 0 and every earlier in 0..cell { areas[earlier] >= 0 }
  }

  if areas.size != @cell_count { fail :wrong_area_count }
  if areas.find_where(area => area < 0) is some(cell) { fail :negative_area(cell) }

  var total = 0
  for area in areas { total = total.checked_add(area) else fail :area_overflow }
  Network { ..self, areas: Frozen.of(areas.map(area => Area(area))) }
}

pub fn Network.area(self, cell: Size) -> Area {
  require cell < @cell_count

  if @areas is some(areas) { areas[cell] } else { 1 }
}

// The same as `area`, but it's 0 for a number that isn't a cell.
pub spec fn Network.area_or_zero(self, cell: Int) -> Int {
  if 0 <= cell < @cell_count { @area(cell) } else { 0 }
}

internal fn Network.total_area(self, cells: [Size]) -> Area {
  proved require cells.all_distinct(cell => cell) and every cell in cells { cell < @cell_count }
  claim result == cells.sum(cell => @area_or_zero(cell))
  claim never panics

  proof @areas_never_overflow(cells)
  var total = 0
  for at, cell in cells {
    invariant total == cells[..at].sum(done => @area_or_zero(done)) and total >= 0

    total += @area(cell)
  }

  total
}

// No set of cells has more area than an Int can hold.
pub proof fn Network.areas_never_overflow(self, cells: [Size]) {
  require cells.all_distinct(cell => cell)
  claim cells.sum(cell => @area_or_zero(cell)) <= Int.max_value()

  spec areas = range_list(0, @cell_count).map(cell => @area_or_zero(cell))
  if @areas is some(given) {
    prove areas.sum() == given.sum()
  } else {
    sum_bounds(areas, area => area, 1, 1)
  }

  part_is_within_whole(areas, cells)
}

proof fn part_is_within_whole(areas: [Int], cells: [Size]) {
  require cells.all_distinct(cell => cell), every area in areas { area >= 0 }
  claim cells.sum(cell => areas.get(cell) else 0) <= areas.sum()
  decreases cells.size

  if cells.last() is some(last) {
    spec others = cells[..cells.size - 1]
    spec rest = if last < areas.size { areas.with_item_at(last, 0) } else { areas }
    part_is_within_whole(rest, others)
  }
}

pub fn Network.is_rim(self, cell: Size) -> Bool {
  require cell < @cell_count

  @tables.is_rim[cell]
}

internal fn Network.has_rim(self) -> Bool {
  claim result == any cell in 0..@cell_count { @is_rim(cell) }

  @tables.is_rim.has(true)
}

// Returns every step that leads out of a cell.
pub fn Network.crossings(self, from: Size) -> List<Crossing> {
  require from < @cell_count
  claim result == @first_crossings(from, @exit_count(from))

  List.filled_by(@exit_count(from), exit => @crossing(from, exit))
}

// This and `crossing` give the same steps as `crossings`, without making a list.
internal fn Network.exit_count(self, from: Size) -> Size {
  require from < @cell_count

  @tables.adjacency.successors(from).size
}

internal fn Network.crossing(self, from: Size, exit: Size) -> Crossing {
  require from < @cell_count, exit < @exit_count(from)

  to = @tables.adjacency.successors(from)[exit]
  link = @tables.adjacency.out_edges(from)[exit]
  Crossing { from, to, link, length: @tables.lengths[link] }
}

pub spec fn Network.is_linked(self, from: Int, to: Int) -> Bool {
  0 <= from < @cell_count and any exit in 0..@exit_count(from) { @crossing(from, exit).to == to }
}

// Whether the link with this number leads from one cell to the other.
pub spec fn Network.has_step(self, from: Int, to: Int, link: Int) -> Bool {
  0 <= from < @cell_count and any exit in 0..@exit_count(from) {
    @crossing(from, exit).to == to and @crossing(from, exit).link == link
  }
}

pub proof fn Network.links_go_both_ways(self, from: Int, to: Int) {
  require @is_linked(from, to)
  claim @is_linked(to, from)
}

// Every step that leads out of a cell whose number is below `end`, in order of those cells.
pub spec fn Network.crossings_below(self, end: Int) -> [Crossing] {
  claim if end <= @cell_count {
    every from in 0..end {
      every exit in 0..@exit_count(from) { result.has(@crossing(from, exit)) }
    }
  }

  if not 0 < end <= @cell_count { return [] }
  @crossings_below(end - 1) + @first_crossings(end - 1, @exit_count(end - 1))
}

// The steps that leave a cell by its first few exits.
pub spec fn Network.first_crossings(self, from: Int, count: Int) -> [Crossing] {
  claim every step in result { step.from == from }
  claim if 0 <= from < @cell_count and 0 <= count <= @exit_count(from) {
    result.size == count and every exit in 0..count { result[exit] == @crossing(from, exit) }
  }

  if not (0 <= from < @cell_count and 0 < count <= @exit_count(from)) { return [] }
  @first_crossings(from, count - 1) + [@crossing(from, count - 1)]
}

spec fn follows(crossing: Crossing, link: Link) -> Bool {
  crossing.length == link.length
    and ((crossing.from == link.a and crossing.to == link.b)
      or (crossing.from == link.b and crossing.to == link.a))
}
