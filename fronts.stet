// The fronts that are on their way to a cell, in order of arrival.
//
// A cell can have several, since the first one's region may be full by the time that it arrives.
// But most fronts can be seen to be hopeless as they set out, and leaving those out of the queue
// saves about half of the time that growing takes.

import ./atlas { Arrival, Atlas }

// The earliest front that has set out for a cell.
data Leader { time: Int, seed: Size }

pub type Fronts { queue: Heap<Arrival>, leaders: List<Leader?> }

pub fn Fronts.new(cell_count: Size) -> Fronts {
  Fronts { queue: Heap(), leaders: List.filled(cell_count, none) }
}

pub fn Fronts.send(edit self, front: Arrival, atlas: Atlas) {
  if @leaders[front.cell] is some(leader) and leader.time < front.time {
    // The leader can only miss the cell by being beaten to it, or by running out of room.
    if leader.seed == front.seed or not atlas.has_limit(leader.seed) { return }
  } else {
    @leaders[front.cell] = Leader { time: front.time, seed: front.seed }
  }

  @queue.push(front, comes_before)
}

pub fn Fronts.next(edit self) -> Arrival? { @queue.pop(comes_before) }

// `from` is compared too, so that nothing depends on the order of the links.
fn comes_before(a: Arrival, b: Arrival) -> Bool {
  if a.time != b.time { return a.time < b.time }
  (a.seed, a.cell, a.from else -1) < (b.seed, b.cell, b.from else -1)
}
