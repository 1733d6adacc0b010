// A map that's partly claimed, and the fronts that are still on their way.
//
// A cell can have several fronts, since the first one's region may have no room by the time that it
// arrives. But most can be seen to be hopeless as they set out, and leaving those out of the queue
// saves more than half of the time that growing takes.

import ./atlas { Arrival, Atlas, Origin }
import ./network { Network }

// The earliest front that has set out for a cell.
data Leader { time: Int, seed: Size }

pub type Race {
  pub readonly atlas: Atlas,
  pub readonly queue: Heap<Arrival>,
  leaders: List<Leader?>,
}
  claim @leaders.size == @atlas.network.cell_count
  claim is_heap(@queue.items(), comes_before)
  claim every front in @queue.items() { @atlas.adjoins(front) and is_still_to_come(front, @atlas) }
  claim every seed, front in @atlas.turned_away {
    front.seed == seed and was_rightly_turned_away(front, @atlas)
  }
  claim every cell, entry in @leaders {
    if entry is some(leader) {
      leader.seed < @atlas.origins.size
        // A leader doesn't say where it came from, so this is the last front that it could be.
        and @accounts_for(Arrival {
          time: leader.time,
          seed: leader.seed,
          cell,
          from: @leaders.size,
        })
    }
  }

pub fn Race.new(network: Network, origins: [Origin]) -> Race {
  claim identical(result.atlas.network, network) and result.atlas.origins == origins
  claim result.atlas.history.is_empty()
    and result.atlas.turned_away.is_empty()
    and result.queue.size == 0

  Race {
    atlas: Atlas.blank(network, origins),
    queue: Heap(),
    leaders: List.filled(network.cell_count, none),
  }
}

pub fn Race.send(edit self, front: Arrival) {
  proved require @atlas.adjoins(front) and is_still_to_come(front, @atlas)
  proved require has_just_set_out(front, @atlas)
  claim identical(@atlas, old @atlas)
  claim @accounts_for(front)
  claim every other: Arrival {
    if (old self).accounts_for(other) { @accounts_for(other) }
  }

  claim every other in @queue.items() { other == front or (old @queue).items().has(other) }

  if @leaders[front.cell] is some(leader) and leader.time < front.time {
    // The leader can only miss the cell by being beaten to it, or by running out of room.
    if leader.seed == front.seed or not @atlas.has_limit(leader.seed) { return }
  } else {
    @leaders[front.cell] = Leader { time: front.time, seed: front.seed }
  }

  @queue.push(front, comes_before)
}

// Lets the next front arrive, and returns it if it claimed its cell.
pub fn Race.advance(edit self) -> Arrival? {
  claim identical(@atlas.network, old @atlas.network) and @atlas.origins == old @atlas.origins
  claim if result is some(front) {
    @atlas.history == old @atlas.history + [front]
      and is_still_to_come(front, @atlas)
      and @atlas.arrival(front.cell) == front
      and not @atlas.had_claimed(front.cell, @atlas.history.size - 1)
  } else {
    @atlas.history == old @atlas.history
      and every cell in 0..@atlas.network.cell_count {
        @atlas.arrival(cell) == (old @atlas).arrival(cell)
      }
      and @atlas.unclaimed_count() == (old @atlas).unclaimed_count()
  }

  claim every seed, front in @atlas.turned_away {
    (old @atlas).turned_away.get(seed) == front or (old @queue).items().has(front)
  }

  claim if result is some(front) { (old @queue).items().has(front) }
  claim every front in @queue.items() { (old @queue).items().has(front) }
  claim every front: Arrival {
    if (old self).accounts_for(front) { @accounts_for(front) }
  }

  claim if result is not none { @atlas.unclaimed_count() < (old @atlas).unclaimed_count() }
  claim @queue.size == max(old @queue.size - 1, 0)

  front = try @queue.pop(comes_before)
  if @atlas.is_claimed(front.cell) or @atlas.is_full(front.seed) { return none }
  if not @atlas.fits(front.seed, front.cell) {
    @atlas.turn_away(front)

    // A region never shrinks, so this settles its later fronts for the cell, and upsets no others.
    prove every other: Arrival {
      if has_kept_its_turn(other, old @atlas) { has_kept_its_turn(other, @atlas) }
    }

    prove every other: Arrival {
      if is_settled(other, old @atlas) { is_settled(other, @atlas) }
    }

    prove every other: Arrival {
      if stands_in_for(front, other, @atlas.origins) { is_settled(other, @atlas) }
    }

    return none
  }

  @atlas.record(front)

  // Claiming a cell makes room for nobody, and no eligible front was ahead of this one.
  prove every other: Arrival {
    if is_settled(other, old @atlas) { is_settled(other, @atlas) }
  }

  prove every other: Arrival {
    every count in 0..@atlas.history.size {
      if was_eligible(other, @atlas, count) { was_eligible(other, old @atlas, count) }
    }
  }

  prove every other: Arrival {
    if (old self).accounts_for(other) { has_kept_its_turn(other, @atlas) }
  }

  front
}

// `from` is compared too, so that nothing depends on the order of the links.
fn comes_before(a: Arrival, b: Arrival) -> Bool {
  if a.time != b.time { return a.time < b.time }
  (a.seed, a.cell, a.from else -1) < (b.seed, b.cell, b.from else -1)
}

// Whether `a` arrives before `b`, or at the same time and from a seed that isn't listed later.
pub spec fn is_no_later(a: Arrival, b: Arrival) -> Bool {
  a.time < b.time or (a.time == b.time and a.seed <= b.seed)
}

// The whole order of fronts: by time, by seed, by cell, and last by where they came from.
pub spec fn is_ahead(a: Arrival, b: Arrival) -> Bool {
  if a.time != b.time { return a.time < b.time }
  if a.seed != b.seed { return a.seed < b.seed }
  if a.cell != b.cell { return a.cell < b.cell }
  b.from is some(later) and (a.from is not some(earlier) or earlier < later)
}

// Whether a front could have claimed its cell when `count` cells had been claimed: it had set out,
// its cell was free, and its region wasn't full and had room for all of that cell.
pub spec fn was_eligible(front: Arrival, atlas: Atlas, count: Int) -> Bool {
  (front.from is not some(from) or atlas.had_claimed(from, count))
    and not atlas.had_claimed(front.cell, count)
    and front.seed < atlas.origins.size
    and atlas.fitted(front.seed, front.cell, count)
    and (not atlas.is_full(front.seed)
      or any i in max(count, 0)..atlas.history.size { atlas.history[i].seed == front.seed })
}

// Whether no cell was claimed ahead of an eligible front by one that comes after it in the order.
pub spec fn has_kept_its_turn(front: Arrival, atlas: Atlas) -> Bool {
  opaque

  claim if has_just_set_out(front, atlas) { result }

  every count, winner in atlas.history {
    not (was_eligible(front, atlas, count) and is_ahead(front, winner))
  }
}

// Whether no cell has been claimed since a front set out.
pub spec fn has_just_set_out(front: Arrival, atlas: Atlas) -> Bool {
  atlas.history.is_empty()
    or (front.from is some(from) and not atlas.had_claimed(from, atlas.history.size - 1))
}

pub spec fn is_still_to_come(front: Arrival, atlas: Atlas) -> Bool {
  (every past in atlas.history { is_no_later(past, front) })
    and every _, past in atlas.turned_away { is_no_later(past, front) }
}

// Whether a front has had its due: its cell went to one that arrived no later, which may be itself,
// or its region was full by the time that it arrived, or the cell didn't fit and its seed was held
// back by then.
pub spec fn is_settled(front: Arrival, atlas: Atlas) -> Bool {
  front.seed < atlas.origins.size
    and front.cell < atlas.network.cell_count
    and ((atlas.arrival(front.cell) is some(winner) and is_no_later(winner, front))
      or (atlas.is_full(front.seed)
        and every past in atlas.history { past.seed != front.seed or past.time <= front.time })
      or (atlas.was_too_large(front)
        and not atlas.fits(front.seed, front.cell)
        and atlas.was_held_back(front.seed, front.time)))
}

// Whether a front's cell was still free when its turn came, and didn't fit.
pub spec fn was_rightly_turned_away(front: Arrival, atlas: Atlas) -> Bool {
  front.seed < atlas.origins.size
    and front.cell < atlas.network.cell_count
    and atlas.was_too_large(front)
    and not atlas.fits(front.seed, front.cell)
    and not (atlas.arrival(front.cell) is some(winner) and is_no_later(winner, front))
}

// Whether `front` is sure to be settled once `leader` is.
pub spec fn stands_in_for(leader: Arrival, front: Arrival, origins: [Origin]) -> Bool {
  leader.cell == front.cell
    and not is_ahead(front, leader)
    and leader.seed < origins.size
    and front.seed < origins.size
    and (leader.seed == front.seed
      or (origins[leader.seed].max_cells is none and origins[leader.seed].max_area is none))
}

// Whether a front has kept its turn so far, and will be settled by the time that the queue is
// empty.
pub spec fn Race.accounts_for(self, front: Arrival) -> Bool {
  has_kept_its_turn(front, @atlas)
    and (is_settled(front, @atlas)
      or any leader in @queue.items() { stands_in_for(leader, front, @atlas.origins) })
}
