// A map that's partly claimed, and the fronts that are still on their way.
//
// A cell can have several fronts, since the first one's region may have no room by the time that it
// arrives. But most can be seen to be hopeless as they set out, and leaving those out of the queue
// saves more than half of the time that growing takes.

import ./atlas { Arrival, Atlas, Origin }
import ./fronts {
  has_just_set_out, has_kept_its_turn, is_ahead, is_no_later, is_settled, was_eligible,
  was_rightly_turned_away,
}
import ./network { Network }

// The earliest front that has set out for a cell.
data Leader { time: Int, seed: Size }

pub type Race {
  pub readonly atlas: Atlas,
  pub readonly queue: Heap<Arrival>,
  leaders: List<Leader?>,
}
  claim @leaders.size == @atlas.network.cell_count
  claim is_heap(@queue.items(), comes_before)
  claim every front in @queue.items() { @atlas.adjoins(front) and is_still_to_come(front, @atlas) }
  claim every seed, front in @atlas.turned_away {
    front.seed == seed and was_rightly_turned_away(front, @atlas)
  }
  claim every cell, entry in @leaders {
    if entry is some(leader) {
      leader.seed < @atlas.origins.size
        // A leader doesn't say where it came from, so this is the last front that it could be.
        and @accounts_for(Arrival {
          time: leader.time,
          seed: leader.seed,
          cell,
          from: @leaders.size,
        })
    }
  }

pub fn Race.new(network: Network, origins: [Origin]) -> Race {
  claim identical(result.atlas.network, network) and result.atlas.origins == origins
  claim result.atlas.history.is_empty()
    and result.atlas.turned_away.is_empty()
    and result.queue.size == 0

  Race {
    atlas: Atlas.blank(network, origins),
    queue: Heap(),
    leaders: List.filled(network.cell_count, none),
  }
}

pub fn Race.send(edit self, front: Arrival) {
  proved require @atlas.adjoins(front) and is_still_to_come(front, @atlas)
  proved require has_just_set_out(front, @atlas)
  claim identical(@atlas, old @atlas)
  claim @accounts_for(front)
  claim every other: Arrival {
    if (old self).accounts_for(other) { @accounts_for(other) }
  }

  claim every other in @queue.items() { other == front or (old @queue).items().has(other) }

  if @leaders[front.cell] is some(leader) and leader.time < front.time {
    // The leader can only miss the cell by being beaten to it, or by running out of room.
    if leader.seed == front.seed or not @atlas.has_limit(leader.seed) { return }
  } else {
    @leaders[front.cell] = Leader { time: front.time, seed: front.seed }
  }

  @queue.push(front, comes_before)
}

// Lets the next front arrive, and returns it if it claimed its cell.
pub fn Race.advance(edit self) -> Arrival? {
  claim identical(@atlas.network, old @atlas.network) and @atlas.origins == old @atlas.origins
  claim if result is some(front) {
    @atlas.history == old @atlas.history + [front]
      and is_still_to_come(front, @atlas)
      and @atlas.arrival(front.cell) == front
      and not @atlas.had_claimed(front.cell, @atlas.history.size - 1)
  } else {
    @atlas.history == old @atlas.history
      and every cell in 0..@atlas.network.cell_count {
        @atlas.arrival(cell) == (old @atlas).arrival(cell)
      }
      and @atlas.unclaimed_count() == (old @atlas).unclaimed_count()
  }

  claim every seed, front in @atlas.turned_away {
    (old @atlas).turned_away.get(seed) == front or (old @queue).items().has(front)
  }

  claim if result is some(front) { (old @queue).items().has(front) }
  claim every front in @queue.items() { (old @queue).items().has(front) }
  claim every front: Arrival {
    if (old self).accounts_for(front) { @accounts_for(front) }
  }

  claim if result is not none { @atlas.unclaimed_count() < (old @atlas).unclaimed_count() }
  claim @queue.size == max(old @queue.size - 1, 0)

  front = try @queue.pop(comes_before)
  if @atlas.is_claimed(front.cell) or @atlas.is_full(front.seed) { return none }
  if not @atlas.fits(front.seed, front.cell) {
    @atlas.turn_away(front)

    // A region never shrinks, so this settles its later fronts for the cell, and upsets no others.
    prove every other: Arrival {
      if has_kept_its_turn(other, old @atlas) { has_kept_its_turn(other, @atlas) }
    }

    prove every other: Arrival {
      if is_settled(other, old @atlas) { is_settled(other, @atlas) }
    }

    prove every other: Arrival {
      if stands_in_for(front, other, @atlas.origins) { is_settled(other, @atlas) }
    }

    return none
  }

  @atlas.record(front)

  // Claiming a cell makes room for nobody, and no eligible front was ahead of this one.
  prove every other: Arrival {
    if is_settled(other, old @atlas) { is_settled(other, @atlas) }
  }

  prove every other: Arrival {
    every count in 0..@atlas.history.size {
      if was_eligible(other, @atlas, count) { was_eligible(other, old @atlas, count) }
    }
  }

  prove every other: Arrival {
    if (old self).accounts_for(other) { has_kept_its_turn(other, @atlas) }
  }

  front
}

// `from` is compared too, so that nothing depends on the order of the links.
fn comes_before(a: Arrival, b: Arrival) -> Bool {
  if a.time != b.time { return a.time < b.time }
  (a.seed, a.cell, a.from else -1) < (b.seed, b.cell, b.from else -1)
}

// The rest are the queue's own invariants.

pub spec fn is_still_to_come(front: Arrival, atlas: Atlas) -> Bool {
  (every past in atlas.history { is_no_later(past, front) })
    and every _, past in atlas.turned_away { is_no_later(past, front) }
}

// Whether `front` is sure to be settled once `leader` is.
pub spec fn stands_in_for(leader: Arrival, front: Arrival, origins: [Origin]) -> Bool {
  leader.cell == front.cell
    and not is_ahead(front, leader)
    and leader.seed < origins.size
    and front.seed < origins.size
    and (leader.seed == front.seed
      or (origins[leader.seed].max_cells is none and origins[leader.seed].max_area is none))
}

// Whether a front has kept its turn so far, and will be settled by the time that the queue is
// empty.
pub spec fn Race.accounts_for(self, front: Arrival) -> Bool {
  has_kept_its_turn(front, @atlas)
    and (is_settled(front, @atlas)
      or any leader in @queue.items() { stands_in_for(leader, front, @atlas.origins) })
}
