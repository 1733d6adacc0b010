// What regions surround.
part of atlas

// Unclaimed cells that are linked to each other, and the seeds whose regions touch them. Both lists
// are in ascending order.
pub data Pocket { cells: List<Size>, neighbors: List<Size> }

// Returns each stretch of unclaimed cells that regions have cut off from the rim, in order of its
// lowest cell. Barriers play no part, so a lake that no grower can enter is a pocket too.
pub fn Atlas.pockets(self) -> List<Pocket> {
  @unclaimed_areas().filter(area => not area.neighbors.is_empty() and not @has_rim(area.cells))
}

fn Atlas.has_rim(self, cells: [Size]) -> Bool { cells.any(cell => @network.is_rim(cell)) }

// Divides all the unclaimed cells into connected areas, whether or not they're enclosed.
fn Atlas.unclaimed_areas(self) -> List<Pocket> {
  var areas = List<Pocket>(), is_seen = List.filled(@network.cell_count, false)
  for first in 0..@network.cell_count {
    if not is_seen[first] and not @is_claimed(first) { areas.push(@flood(first, edit is_seen)) }
  }

  areas
}

fn Atlas.flood(self, first: Size, edit is_seen: [Bool]) -> Pocket {
  var cells = List<Size>(), neighbors = Set<Size>(), to_visit: List<Size> = [first]
  is_seen[first] = true
  while to_visit.pop() is some(cell) {
    cells.push(cell)
    for exit in 0..@network.exit_count(cell) {
      next = @network.crossing(cell, exit).to
      if @owner(next) is some(seed) {
        neighbors.add(seed)
      } else if not is_seen[next] {
        is_seen[next] = true
        to_visit.push(next)
      }
    }
  }

  cells.sort_by_int(cell => cell)
  Pocket { cells, neighbors: neighbors.keys().sorted() }
}
