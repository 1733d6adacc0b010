// What regions surround.
part of atlas

// Unclaimed cells that are linked to each other, and the seeds whose regions touch them. Both lists
// are in ascending order.
pub data Pocket { cells: List<Size>, neighbors: List<Size> }

// Other packages can't print a record that holds a list, unless it has a line like this.
Pocket is Shown {
  fn text(self) -> Text { "Pocket \{ cells: {@cells}, neighbors: {@neighbors} }" }
}

// Returns each stretch of unclaimed cells that regions have cut off from the rim, in order of its
// lowest cell. Barriers play no part, so a lake that no grower can enter is a pocket too.
pub fn Atlas.pockets(self) -> List<Pocket> {
  @unclaimed_areas().filter(area => not area.neighbors.is_empty() and not @has_rim(area.cells))
}

fn Atlas.has_rim(self, cells: [Size]) -> Bool { cells.any(cell => @network.is_rim(cell)) }

// Divides all the unclaimed cells into connected areas, whether or not they're enclosed.
fn Atlas.unclaimed_areas(self) -> List<Pocket> {
  var areas = List<Pocket>(), is_seen = List.filled(@network.cell_count, false)
  for first in 0..@network.cell_count {
    if not is_seen[first] and not @is_claimed(first) { areas.push(@flood(first, edit is_seen)) }
  }

  areas
}

fn Atlas.flood(self, first: Size, edit is_seen: [Bool]) -> Pocket {
  var cells = List<Size>(), neighbors = Set<Size>(), to_visit: List<Size> = [first]
  is_seen[first] = true
  while to_visit.pop() is some(cell) {
    cells.push(cell)
    for exit in 0..@network.exit_count(cell) {
      next = @network.crossing(cell, exit).to
      if @owner(next) is some(seed) {
        neighbors.add(seed)
      } else if not is_seen[next] {
        is_seen[next] = true
        to_visit.push(next)
      }
    }
  }

  cells.sort_by_int(cell => cell)
  Pocket { cells, neighbors: neighbors.keys().sorted() }
}

// A region whose every way to the rim leads through the region of `host`.
pub data Enclave { seed: Size, host: Size }

// Returns the enclaves in order of their seeds. If they're nested, the host is the innermost one.
pub fn Atlas.enclaves(self) -> List<Enclave> {
  contacts = @contacts()
  outside = contacts.node_count - 1

  // In this tree, a node's ancestors are those that every path from the outside has to pass.
  tree = contacts.dominators(outside).tree
  var enclaves = List<Enclave>(), to_visit: List<(Size, Size?)> = [(outside, none)]
  while to_visit.pop() is some((node, host)) {
    is_region = node < @sizes.size
    if is_region and host is some(outer) { enclaves.push(Enclave { seed: node, host: outer }) }
    for inner in tree.successors(node) {
      to_visit.push((inner, if is_region { node } else { host }))
    }
  }

  enclaves.sort_by(enclave => enclave.seed)
  enclaves
}

// Says what touches what. The nodes are the regions, then the unclaimed areas, and last the
// outside.
fn Atlas.contacts(self) -> graph.Graph {
  areas = @unclaimed_areas()
  outside = @sizes.size + areas.size
  var touching = List.filled(outside + 1, List<Int>())
  for border in @borders() { join(edit touching, border.a, border.b) }
  for seed, cells in @regions() {
    if @has_rim(cells) { join(edit touching, seed, outside) }
  }

  for index, area in areas {
    node = @sizes.size + index
    for seed in area.neighbors { join(edit touching, node, seed) }
    if @has_rim(area.cells) { join(edit touching, node, outside) }
  }

  graph.Graph.of_lists(touching)
}

fn join(edit touching: [List<Int>], a: Size, b: Size) {
  touching[a].push(b)
  touching[b].push(a)
}
