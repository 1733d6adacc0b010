// The small rules that several slow models share. They mustn't call the package's own, since one
// slip would then change both a model and the code that it checks.
import territories { Arrival, Seed }
import ./layouts { Layout }

pub fn area_of(layout: Layout, cell: Size) -> Int {
  if layout.areas is some(areas) { areas[cell] } else { 1 }
}

pub fn area_held(layout: Layout, history: [Arrival], seed: Size) -> Int {
  history.filter(past => past.seed == seed).sum(past => area_of(layout, past.cell))
}

pub fn is_full(layout: Layout, seeds: [Seed<Int>], history: [Arrival], seed: Size) -> Bool {
  seeds[seed].max_cells == history.count(past => past.seed == seed)
    or seeds[seed].max_area == area_held(layout, history, seed)
}

// Returns the cells that can be reached from `first` without leaving the open ones.
pub fn reachable(layout: Layout, first: Size, is_open: fn(Size) -> Bool) -> Set<Size> {
  var reached = Set.of([first])
  loop {
    size = reached.size
    for link in layout.links {
      if reached.has(link.a) and is_open(link.b) { reached.add(link.b) }
      if reached.has(link.b) and is_open(link.a) { reached.add(link.a) }
    }

    if reached.size == size { return reached }
  }
}
