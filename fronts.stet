// The definitions that the claims of `grow` are written in, starting with its main promise.
//
// A front is one try by a seed for one cell, and is written as the `Arrival` that it would make.

import ./atlas { Arrival, Atlas }
import ./network { Crossing, Network }
import ./seed { Cost, Seed, due_time }

// This covers each seed's first front, and each later one whose time fits in an Int.
pub spec fn every_front_had_its_turn<Kind: Owned>(
  atlas: Atlas,
  seeds: [Seed<Kind>],
  cost: fn(Kind, Crossing) -> Cost?,
  noise: [F64],
) -> Bool {
  (every index in 0..seeds.size { had_its_turn(sprout(seeds, index), atlas) })
    and every arrival in atlas.history {
      every exit in 0..atlas.network.exit_count(arrival.cell) {
        if onward(arrival, atlas.network.crossing(arrival.cell, exit), seeds, cost, noise)
            is some(front) {
          had_its_turn(front, atlas)
        }
      }
    }
}

spec fn had_its_turn(front: Arrival, atlas: Atlas) -> Bool {
  is_settled(front, atlas) and has_kept_its_turn(front, atlas)
}

// Whether a front has had its due: its cell went to one that arrived no later, which may be itself,
// or its region was full by the time that it arrived, or the cell didn't fit and its seed was held
// back by then.
pub spec fn is_settled(front: Arrival, atlas: Atlas) -> Bool {
  front.seed < atlas.origins.size
    and front.cell < atlas.network.cell_count
    and ((atlas.arrival(front.cell) is some(winner) and is_no_later(winner, front))
      or (atlas.is_full(front.seed)
        and every past in atlas.history { past.seed != front.seed or past.time <= front.time })
      or (atlas.was_too_large(front)
        and not atlas.fits(front.seed, front.cell)
        and atlas.was_held_back(front.seed, front.time)))
}

// Whether no cell was claimed ahead of an eligible front by one that comes after it in the order.
pub spec fn has_kept_its_turn(front: Arrival, atlas: Atlas) -> Bool {
  opaque

  claim if has_just_set_out(front, atlas) { result }

  every count, winner in atlas.history {
    not (was_eligible(front, atlas, count) and is_ahead(front, winner))
  }
}

// Whether a front could have claimed its cell when `count` cells had been claimed: it had set out,
// its cell was free, and its region wasn't full and had room for all of that cell.
pub spec fn was_eligible(front: Arrival, atlas: Atlas, count: Int) -> Bool {
  (front.from is not some(from) or atlas.had_claimed(from, count))
    and not atlas.had_claimed(front.cell, count)
    and front.seed < atlas.origins.size
    and atlas.fitted(front.seed, front.cell, count)
    and (not atlas.is_full(front.seed)
      or any i in max(count, 0)..atlas.history.size { atlas.history[i].seed == front.seed })
}

// Whether no cell has been claimed since a front set out.
pub spec fn has_just_set_out(front: Arrival, atlas: Atlas) -> Bool {
  atlas.history.is_empty()
    or (front.from is some(from) and not atlas.had_claimed(from, atlas.history.size - 1))
}

// Whether a front's cell was still free when its turn came, and didn't fit.
pub spec fn was_rightly_turned_away(front: Arrival, atlas: Atlas) -> Bool {
  front.seed < atlas.origins.size
    and front.cell < atlas.network.cell_count
    and atlas.was_too_large(front)
    and not atlas.fits(front.seed, front.cell)
    and not (atlas.arrival(front.cell) is some(winner) and is_no_later(winner, front))
}

// Whether `a` arrives before `b`, or at the same time and from a seed that isn't listed later.
pub spec fn is_no_later(a: Arrival, b: Arrival) -> Bool {
  a.time < b.time or (a.time == b.time and a.seed <= b.seed)
}

// The whole order of fronts: by time, by seed, by cell, and last by where they came from.
pub spec fn is_ahead(a: Arrival, b: Arrival) -> Bool {
  if a.time != b.time { return a.time < b.time }
  if a.seed != b.seed { return a.seed < b.seed }
  if a.cell != b.cell { return a.cell < b.cell }
  b.from is some(later) and (a.from is not some(earlier) or earlier < later)
}

// The front with which a seed tries for its own cell.
pub spec fn sprout<Kind: Owned>(seeds: [Seed<Kind>], index: Int) -> Arrival {
  Arrival { time: seeds[index].start, seed: index, cell: seeds[index].cell, from: none }
}

// What a crossing costs. It's none at a barrier, and where the caller's function would panic.
pub spec fn price_of<Kind: Owned>(
  kind: Kind,
  crossing: Crossing,
  cost: fn(Kind, Crossing) -> Cost?,
) -> Int? {
  if ask(cost, kind, crossing) returns _ { try ask(cost, kind, crossing) } else { none }
}

// A claim can only ask whether a call returns if its function has a name.
fn ask<Kind: Owned>(cost: fn(Kind, Crossing) -> Cost?, kind: Kind, crossing: Crossing) -> Cost? {
  cost(kind, crossing)
}

// The front that follows an arrival over a crossing, or none at a barrier or if its time overflows.
pub spec fn onward<Kind: Owned>(
  arrival: Arrival,
  crossing: Crossing,
  seeds: [Seed<Kind>],
  cost: fn(Kind, Crossing) -> Cost?,
  noise: [F64],
) -> Arrival? {
  seed = try seeds.get(arrival.seed)
  price = try price_of(seed.kind, crossing, cost)
  time =
    try due_time(arrival.time, price * seed.pace, seed.roughness, noise.get(crossing.to) else 0.0)
  Arrival { time, seed: arrival.seed, cell: crossing.to, from: arrival.cell }
}

// Whether a front is a seed's first, or follows from the claiming of the cell that it came from.
pub spec fn is_genuine<Kind: Owned>(
  front: Arrival,
  atlas: Atlas,
  seeds: [Seed<Kind>],
  cost: fn(Kind, Crossing) -> Cost?,
  noise: [F64],
) -> Bool {
  from = front.from
    else return seeds.get(front.seed) is some(seed)
      and front.time == seed.start
      and front.cell == seed.cell

  from < atlas.network.cell_count
    and atlas.arrival(from) is some(previous)
    and any exit in 0..atlas.network.exit_count(from) {
      onward(previous, atlas.network.crossing(from, exit), seeds, cost, noise) == front
    }
}

// Whether a map's origins have the seeds' cells and limits.
pub spec fn matches_seeds<Kind: Owned>(atlas: Atlas, seeds: [Seed<Kind>]) -> Bool {
  atlas.origins.size == seeds.size and every index, seed in seeds {
    atlas.origins[index].cell == seed.cell
      and atlas.origins[index].max_cells == seed.max_cells
      and atlas.origins[index].max_area == seed.max_area
  }
}

// Whether every seed is on a cell, and the noise is what the seeds need.
pub spec fn is_valid<Kind: Owned>(network: Network, seeds: [Seed<Kind>], noise: [F64]) -> Bool {
  has_right_noise_count(network, seeds, noise)
    and (every number in noise { 0.0 <= number <= 1.0 })
    and every seed in seeds { 0 <= seed.cell < network.cell_count }
}

pub spec fn has_right_noise_count<Kind: Owned>(
  network: Network,
  seeds: [Seed<Kind>],
  noise: [F64],
) -> Bool {
  noise.size == network.cell_count
    or (noise.size == 0 and every seed in seeds { not seed.roughness > 0.0 })
}

// Whether a crossing isn't a barrier, and yet has no end that an Int can hold.
pub spec fn overflows<Kind: Owned>(
  arrival: Arrival,
  crossing: Crossing,
  seeds: [Seed<Kind>],
  cost: fn(Kind, Crossing) -> Cost?,
  noise: [F64],
) -> Bool {
  seeds.get(arrival.seed) is some(seed)
    and price_of(seed.kind, crossing, cost) is not none
    and onward(arrival, crossing, seeds, cost, noise) is none
}

// Whether a map was grown by real crossings, and this seed has an open one that overflows.
pub spec fn ends_in_overflow<Kind: Owned>(
  atlas: Atlas,
  index: Int,
  network: Network,
  seeds: [Seed<Kind>],
  cost: fn(Kind, Crossing) -> Cost?,
  noise: [F64],
) -> Bool {
  identical(atlas.network, network)
    and (every arrival in atlas.history { is_genuine(arrival, atlas, seeds, cost, noise) })
    and any arrival in atlas.history {
      arrival.seed == index and any exit in 0..network.exit_count(arrival.cell) {
        is_open(atlas, arrival.seed, network.crossing(arrival.cell, exit), seeds, cost)
          and overflows(arrival, network.crossing(arrival.cell, exit), seeds, cost, noise)
      }
    }
}

// Whether a claimed cell's region isn't full, and can cross from that cell to a free one that fits.
pub spec fn can_go_on<Kind: Owned>(
  atlas: Atlas,
  arrival: Arrival,
  seeds: [Seed<Kind>],
  cost: fn(Kind, Crossing) -> Cost?,
) -> Bool {
  any exit in 0..atlas.network.exit_count(arrival.cell) {
    is_open(atlas, arrival.seed, atlas.network.crossing(arrival.cell, exit), seeds, cost)
  }
}

pub spec fn is_open<Kind: Owned>(
  atlas: Atlas,
  index: Size,
  crossing: Crossing,
  seeds: [Seed<Kind>],
  cost: fn(Kind, Crossing) -> Cost?,
) -> Bool {
  seeds.get(index) is some(seed)
    and not atlas.is_closed_to(index, crossing.to)
    and price_of(seed.kind, crossing, cost) is not none
}
