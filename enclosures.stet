// What regions surround.
part of atlas

// A stretch of unclaimed cells that's cut off from the rim, and the seeds whose regions touch it.
// Both lists are in ascending order. `area` is the sum of the cells' areas.
pub data Pocket { cells: List<Size>, neighbors: List<Size>, area: Area }

// A stretch has the same fields, but needn't be a pocket: it may reach the rim, or touch no region.
type Stretch = Pocket

// Other packages can't print a record that holds a list, unless it has a line like this.
Pocket is Shown {
  fn text(self) -> Text {
    "Pocket \{ cells: {@cells}, neighbors: {@neighbors}, area: {@area} }"
  }
}

// Returns each stretch of unclaimed cells that regions have cut off from the rim, in order of its
// lowest cell. Barriers play no part, so a lake that no grower can enter is a pocket too.
pub fn Atlas.pockets(self) -> List<Pocket> {
  // No pocket is made up.
  claim every pocket in result { @is_stretch(pocket) and @is_enclosed(pocket) }

  // None is missed: each unclaimed cell is in a stretch, which is reported if it's enclosed.
  claim every cell in 0..@network.cell_count {
    if not @is_claimed(cell) {
      any stretch: Stretch {
        @is_stretch(stretch)
          and stretch.cells.has(cell)
          and (result.has(stretch) or not @is_enclosed(stretch))
      }
    }
  }

  // No cell is reported twice.
  claim are_apart_and_in_order(result)
  claim never panics
  claim terminates

  stretches = @unclaimed_stretches()
  prove every stretch in stretches {
    every cell in stretch.cells { cell < @network.cell_count }
  }

  stretches.filter(stretch => not stretch.neighbors.is_empty() and not @reaches_rim(stretch.cells))
}

fn Atlas.reaches_rim(self, cells: [Size]) -> Bool { cells.any(cell => @network.is_rim(cell)) }

// Divides all the unclaimed cells into connected stretches, whether or not they're enclosed.
fn Atlas.unclaimed_stretches(self) -> List<Stretch> {
  claim every stretch in result { @is_stretch(stretch) }
  claim every cell in 0..@network.cell_count {
    @is_claimed(cell) or any stretch in result { stretch.cells.has(cell) }
  }

  claim are_apart_and_in_order(result)
  claim terminates

  var stretches = List<Stretch>(), is_seen = List.filled(@network.cell_count, false)
  for first in 0..@network.cell_count {
    // The marked cells are those of the stretches found so far, which are whole, apart and in
    // order.
    invariant @marks_whole_stretches(is_seen)
    invariant every cell in 0..first { is_seen[cell] or @is_claimed(cell) }
    invariant every cell in 0..@network.cell_count {
      is_seen[cell] == any stretch in stretches { stretch.cells.has(cell) }
    }

    invariant every stretch in stretches { @is_stretch(stretch) and stretch.cells[0] < first }

    // A new stretch has only unmarked cells, so it overlaps none of these, and `first` is its
    // lowest.
    invariant are_apart_and_in_order(stretches)

    if not is_seen[first] and not @is_claimed(first) {
      (walk, neighbors) = @flood(first, edit is_seen)
      stretches.push(@stretch_of(walk, neighbors))
    }
  }

  stretches
}

// Marks the stretch that `first` is in. Returns a walk through it, and the seeds that touch it.
fn Atlas.flood(self, first: Size, edit is_seen: [Bool]) -> (List<Size>, Set<Size>) {
  proved require @marks_whole_stretches(is_seen)
  proved require @is_unclaimed(first) and not is_seen[first]
  claim @is_whole_walk(result.0, result.1) and result.0.has(first)
  claim @marks_whole_stretches(is_seen)
  claim every cell in result.0 { not (old is_seen)[cell] }
  claim every cell, is_marked in is_seen {
    is_marked == ((old is_seen)[cell] or result.0.has(cell))
  }

  claim never panics
  claim terminates

  var walk = List<Size>(), neighbors = Set<Size>(), to_visit: List<Size> = [first]
  is_seen[first] = true
  while to_visit.pop() is some(cell) {
    decreases is_seen.count(is_marked => not is_marked) + to_visit.size
    invariant @has_marked(walk + to_visit, old is_seen, is_seen)
    invariant if walk.is_empty() { to_visit == [first] } else { walk[0] == first }
    invariant @is_walk(walk)
    invariant walk.is_empty() or every next in to_visit {
      any done in walk { @network.is_linked(done, next) }
    }

    invariant every done in walk {
      @has_looked(done, @network.exit_count(done), is_seen, neighbors)
    }

    invariant every seed in neighbors { @touches(seed, walk) }

    spec work = is_seen.count(is_marked => not is_marked) + to_visit.size
    walk.push(cell)
    for exit in 0..@network.exit_count(cell) {
      invariant is_seen.count(is_marked => not is_marked) + to_visit.size == work
      invariant @has_marked(walk + to_visit, old is_seen, is_seen)
      invariant every next in to_visit {
        any done in walk { @network.is_linked(done, next) }
      }

      invariant every done in walk[..walk.size - 1] {
        @has_looked(done, @network.exit_count(done), is_seen, neighbors)
      }

      invariant @has_looked(cell, exit, is_seen, neighbors)
      invariant every seed in neighbors { @touches(seed, walk) }

      next = @network.crossing(cell, exit).to
      if @owner(next) is some(seed) {
        neighbors.add(seed)
      } else if not is_seen[next] {
        is_seen[next] = true
        to_visit.push(next)
      }
    }
  }

  // A link can't lead into an earlier stretch, since that stretch would then have spread back along
  // it.
  prove every cell in walk {
    every exit in 0..@network.exit_count(cell) {
      not (old is_seen)[@network.crossing(cell, exit).to]
    }
  } by {
    @network.links_go_both_ways(cell, @network.crossing(cell, exit).to)
  }

  (walk, neighbors)
}

// Sorts what `flood` found, and adds its area.
fn Atlas.stretch_of(self, take walk: List<Size>, neighbors: Set<Size>) -> Stretch {
  proved require @is_whole_walk(walk, neighbors)
  claim @is_stretch(result)
  claim every cell: Size { result.cells.has(cell) == (old walk).has(cell) }
  claim never panics
  claim terminates

  var cells = walk
  cells.sort_by_int(cell => cell)
  area = @network.total_area(cells)
  stretch = Stretch { cells, neighbors: neighbors.keys().sorted(), area }

  // Sorting loses no cell and no neighbor.
  prove every cell: Size { stretch.cells.has(cell) == (old walk).has(cell) }
  prove every seed in neighbors { stretch.neighbors.has(seed) }
  prove every cell: Size {
    if @is_found(cell, old walk, neighbors) { @is_listed(cell, stretch) }
  }

  stretch
}

// A region whose every way to the rim leads through the region of `host`.
pub data Enclave { seed: Size, host: Size }

// Returns the enclaves in order of their seeds. If they're nested, the host is the innermost one.
pub fn Atlas.enclaves(self) -> List<Enclave> {
  contacts = @contacts()
  outside = contacts.node_count - 1

  // In this tree, a node's ancestors are those that every path from the outside has to pass.
  tree = contacts.dominators(outside).tree
  var enclaves = List<Enclave>(), to_visit: List<(Size, Size?)> = [(outside, none)]
  while to_visit.pop() is some((node, host)) {
    is_region = node < @sizes.size
    if is_region and host is some(outer) { enclaves.push(Enclave { seed: node, host: outer }) }
    for inner in tree.successors(node) {
      to_visit.push((inner, if is_region { node } else { host }))
    }
  }

  enclaves.sort_by(enclave => enclave.seed)
  enclaves
}

// Says what touches what. The nodes are the regions, then the unclaimed stretches, and last the
// outside.
fn Atlas.contacts(self) -> graph.Graph {
  stretches = @unclaimed_stretches()
  outside = @sizes.size + stretches.size
  var touching = List.filled(outside + 1, List<Int>())
  for border in @borders() { join(edit touching, border.a, border.b) }
  for seed, cells in @regions() {
    if @reaches_rim(cells) { join(edit touching, seed, outside) }
  }

  for index, stretch in stretches {
    node = @sizes.size + index
    for seed in stretch.neighbors { join(edit touching, node, seed) }
    if @reaches_rim(stretch.cells) { join(edit touching, node, outside) }
  }

  graph.Graph.of_lists(touching)
}

fn join(edit touching: [List<Int>], a: Size, b: Size) {
  touching[a].push(b)
  touching[b].push(a)
}
