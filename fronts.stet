// The definitions that the claims of `grow` are written in.
part of territories

// The front with which a seed tries for its own cell.
spec fn sprout<Kind: Owned>(seeds: [Seed<Kind>], index: Int) -> Arrival {
  Arrival { time: seeds[index].start, seed: index, cell: seeds[index].cell, from: none }
}

// What a crossing costs. It's none at a barrier, and where the caller's function would panic.
spec fn price_of<Kind: Owned>(
  kind: Kind,
  crossing: Crossing,
  cost: fn(Kind, Crossing) -> Cost?,
) -> Int? {
  if ask(cost, kind, crossing) returns _ { try ask(cost, kind, crossing) } else { none }
}

// A claim can only ask whether a call returns if its function has a name.
fn ask<Kind: Owned>(cost: fn(Kind, Crossing) -> Cost?, kind: Kind, crossing: Crossing) -> Cost? {
  cost(kind, crossing)
}

// The front that follows an arrival over a crossing, or none at a barrier or if its time overflows.
internal spec fn onward<Kind: Owned>(
  arrival: Arrival,
  crossing: Crossing,
  seeds: [Seed<Kind>],
  cost: fn(Kind, Crossing) -> Cost?,
  noise: [F64],
) -> Arrival? {
  seed = try seeds.get(arrival.seed)
  price = try price_of(seed.kind, crossing, cost)
  time =
    try due_time(arrival.time, price * seed.pace, seed.roughness, noise.get(crossing.to) else 0.0)
  Arrival { time, seed: arrival.seed, cell: crossing.to, from: arrival.cell }
}

// Whether a front is a seed's first, or follows from the claiming of the cell that it came from.
internal spec fn is_genuine<Kind: Owned>(
  front: Arrival,
  atlas: Atlas,
  seeds: [Seed<Kind>],
  cost: fn(Kind, Crossing) -> Cost?,
  noise: [F64],
) -> Bool {
  from = front.from
    else return seeds.get(front.seed) is some(seed)
      and front.time == seed.start
      and front.cell == seed.cell

  from < atlas.network.cell_count
    and atlas.arrival(from) is some(previous)
    and any exit in 0..atlas.network.exit_count(from) {
      onward(previous, atlas.network.crossing(from, exit), seeds, cost, noise) == front
    }
}

// Whether the race accounts for the fronts that leave a claimed cell by its first few exits.
spec fn has_spread<Kind: Owned>(
  race: Race,
  arrival: Arrival,
  exit_count: Int,
  seeds: [Seed<Kind>],
  cost: fn(Kind, Crossing) -> Cost?,
  noise: [F64],
) -> Bool {
  every exit in 0..exit_count {
    if onward(arrival, race.atlas.network.crossing(arrival.cell, exit), seeds, cost, noise)
        is some(front) {
      race.accounts_for(front)
    }
  }
}

// Whether every seed is on a cell, and the noise is what the seeds need.
internal spec fn is_valid<Kind: Owned>(
  network: Network,
  seeds: [Seed<Kind>],
  noise: [F64],
) -> Bool {
  has_right_noise_count(network, seeds, noise)
    and (every number in noise { 0.0 <= number <= 1.0 })
    and every seed in seeds { 0 <= seed.cell < network.cell_count }
}

spec fn has_right_noise_count<Kind: Owned>(
  network: Network,
  seeds: [Seed<Kind>],
  noise: [F64],
) -> Bool {
  noise.size == network.cell_count
    or (noise.size == 0 and every seed in seeds { not seed.roughness > 0.0 })
}

// Whether a crossing isn't a barrier, and yet has no end that an Int can hold.
internal spec fn overflows<Kind: Owned>(
  arrival: Arrival,
  crossing: Crossing,
  seeds: [Seed<Kind>],
  cost: fn(Kind, Crossing) -> Cost?,
  noise: [F64],
) -> Bool {
  seeds.get(arrival.seed) is some(seed)
    and price_of(seed.kind, crossing, cost) is not none
    and onward(arrival, crossing, seeds, cost, noise) is none
}

// Whether a map was grown by real crossings, and this seed has an open one that overflows.
internal spec fn ends_in_overflow<Kind: Owned>(
  atlas: Atlas,
  index: Int,
  network: Network,
  seeds: [Seed<Kind>],
  cost: fn(Kind, Crossing) -> Cost?,
  noise: [F64],
) -> Bool {
  identical(atlas.network, network)
    and (every arrival in atlas.history { is_genuine(arrival, atlas, seeds, cost, noise) })
    and any arrival in atlas.history {
      arrival.seed == index and any exit in 0..network.exit_count(arrival.cell) {
        is_open(atlas, arrival.seed, network.crossing(arrival.cell, exit), seeds, cost)
          and overflows(arrival, network.crossing(arrival.cell, exit), seeds, cost, noise)
      }
    }
}

// Whether a map has the seeds' limits, and every front whose time fits in an Int has had its turn.
spec fn has_run_its_course<Kind: Owned>(
  atlas: Atlas,
  seeds: [Seed<Kind>],
  cost: fn(Kind, Crossing) -> Cost?,
  noise: [F64],
) -> Bool {
  opaque

  atlas.origins.size == seeds.size
    and (every index, seed in seeds {
      atlas.origins[index].max_cells == seed.max_cells
        and atlas.origins[index].max_area == seed.max_area
        and had_its_turn(sprout(seeds, index), atlas)
    })
    and every arrival in atlas.history {
      every exit in 0..atlas.network.exit_count(arrival.cell) {
        if onward(arrival, atlas.network.crossing(arrival.cell, exit), seeds, cost, noise)
            is some(front) {
          had_its_turn(front, atlas)
        }
      }
    }
}

spec fn had_its_turn(front: Arrival, atlas: Atlas) -> Bool {
  is_settled(front, atlas) and has_kept_its_turn(front, atlas)
}

// Whether a claimed cell's region isn't full, and can cross from that cell to a free one that fits.
spec fn can_go_on<Kind: Owned>(
  atlas: Atlas,
  arrival: Arrival,
  seeds: [Seed<Kind>],
  cost: fn(Kind, Crossing) -> Cost?,
) -> Bool {
  any exit in 0..atlas.network.exit_count(arrival.cell) {
    is_open(atlas, arrival.seed, atlas.network.crossing(arrival.cell, exit), seeds, cost)
  }
}

spec fn is_open<Kind: Owned>(
  atlas: Atlas,
  index: Size,
  crossing: Crossing,
  seeds: [Seed<Kind>],
  cost: fn(Kind, Crossing) -> Cost?,
) -> Bool {
  seeds.get(index) is some(seed)
    and not atlas.is_closed_to(index, crossing.to)
    and price_of(seed.kind, crossing, cost) is not none
}
