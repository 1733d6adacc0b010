// Spreads competing regions across any network of cells, such as countries on a map, grains in
// metal or patches of lichen.

pub module

import ./atlas { Origin }
import ./fronts {
  can_go_on, ends_in_overflow, every_front_had_its_turn, has_right_noise_count, is_genuine, is_open,
  is_valid, matches_seeds, onward, sprout, was_rightly_turned_away,
}
import ./network
import ./race { Race, is_still_to_come }
import ./seed

pub type Network = network.Network
pub type Link = network.Link
pub type Crossing = network.Crossing
pub type NetworkError = network.NetworkError
pub type Area = network.Area
pub type AreaError = network.AreaError

pub type Seed<Kind: Owned> = seed.Seed<Kind>
pub type Pace = seed.Pace
pub type Roughness = seed.Roughness
pub type Cost = seed.Cost
pub type GrowthError = seed.GrowthError

pub type Atlas = atlas.Atlas
pub type Arrival = atlas.Arrival
pub type Fate = atlas.Fate
pub type Border = atlas.Border
pub type Pocket = atlas.Pocket
pub type Enclave = atlas.Enclave

// Grows every seed until no front can move. `cost` says what a crossing costs a kind of grower, or
// returns none if it's a barrier to that kind. If any seed is rough, `noise` needs a number from 0
// to 1 for each cell.
//
// Cells are claimed in order of time. Ties go to the seed that's listed first, and then to the cell
// with the lowest number.
pub fn grow<Kind: Owned>(
  network: Network,
  seeds: [Seed<Kind>],
  cost: pure fn(Kind, Crossing) -> Cost?,
  noise: [F64] = [],
) -> Atlas fails GrowthError {
  // The main promise: no front was passed over, and cells were claimed in the stated order.
  claim if succeeds { every_front_had_its_turn(result, seeds, cost, noise) }

  // The atlas's own claims, that regions are connected and within limits, are about these inputs.
  claim if succeeds {
    identical(result.network, network) and matches_seeds(result, seeds)
  }

  // Every cell was claimed by a front that really set out, at the time that it was due.
  claim if succeeds {
    every arrival in result.history { is_genuine(arrival, result, seeds, cost, noise) }
  }

  // A seed is only held back by a front of its own, that found its cell free and too large.
  claim if succeeds {
    every index, front in result.turned_away {
      front.seed == index
        and is_genuine(front, result, seeds, cost, noise)
        and was_rightly_turned_away(front, result)
    }
  }

  // A seed that's overtaken before its start time never grows.
  claim if succeeds {
    every index, seed in seeds {
      if result.arrival(seed.cell) is some(first) and first.time < seed.start {
        result.sizes[index] == 0
      }
    }
  }

  // No region has a cell before its start time.
  claim if succeeds {
    every arrival in result.history { arrival.time >= seeds[arrival.seed].start }
  }

  // Bad seeds and bad noise are refused, and each refusal is for a fault that's really there.
  claim if succeeds { is_valid(network, seeds, noise) }
  claim if fails :no_such_cell(index) {
    index < seeds.size and not 0 <= seeds[index].cell < network.cell_count
  }

  claim if fails :wrong_noise_count { not has_right_noise_count(network, seeds, noise) }
  claim if fails :bad_noise(cell) { cell < noise.size and not 0.0 <= noise[cell] <= 1.0 }

  // A time is only refused if a cell would really be claimed later than an Int can hold.
  claim if fails :time_overflow(index) {
    any so_far: Atlas {
      matches_seeds(so_far, seeds)
        and every_front_had_its_turn(so_far, seeds, cost, noise)
        and ends_in_overflow(so_far, index, network, seeds, cost, noise)
    }
  }

  // A map is never cut short: only barriers, claimed cells and its limits stop a region.
  claim if succeeds {
    every arrival in result.history { not can_go_on(result, arrival, seeds, cost) }
  }

  claim terminates

  check_noise(noise, network.cell_count, is_needed: seeds.any(seed => seed.roughness > 0.0))
  if seeds.find_where(seed => not 0 <= seed.cell < network.cell_count) is some(index) {
    fail :no_such_cell(index)
  }

  origins = seeds.map(seed => Origin {
    cell: seed.cell,
    max_cells: seed.max_cells,
    max_area: seed.max_area,
  })

  var race = Race.new(network, origins)
  for index, seed in seeds {
    invariant every front in race.queue.items() {
      is_genuine(front, race.atlas, seeds, cost, noise)
    }

    race.send(Arrival { time: seed.start, seed: index, cell: seed.cell, from: none })
  }

  while not race.queue.is_empty() {
    decreases (race.atlas.unclaimed_count(), race.queue.size)
    invariant every index in 0..seeds.size { race.accounts_for(sprout(seeds, index)) }
    invariant every front in race.queue.items() {
      is_genuine(front, race.atlas, seeds, cost, noise)
    }

    invariant every arrival in race.atlas.history {
      is_genuine(arrival, race.atlas, seeds, cost, noise)
    }

    invariant every _, front in race.atlas.turned_away {
      is_genuine(front, race.atlas, seeds, cost, noise)
    }

    invariant every arrival in race.atlas.history {
      has_spread(race, arrival, network.exit_count(arrival.cell), seeds, cost, noise)
    }

    if race.advance() is some(arrival) { spread(edit race, arrival, seeds, cost, noise) }
  }

  // Every front that could arrive in time has done so, so any that's left would be too late.
  if find_unfinished(race.atlas, seeds, cost) is some(index) { fail :time_overflow(index) }
  race.atlas
}

// Sends a front over each crossing that leads out of a cell which has just been claimed.
fn spread<Kind: Owned>(
  edit race: Race,
  arrival: Arrival,
  seeds: [Seed<Kind>],
  cost: pure fn(Kind, Crossing) -> Cost?,
  noise: [F64],
) {
  proved require race.atlas.origins.size == seeds.size
    and arrival.cell < race.atlas.network.cell_count
  proved require race.atlas.arrival(arrival.cell) == arrival
    and is_still_to_come(arrival, race.atlas)
    and not race.atlas.had_claimed(arrival.cell, race.atlas.history.size - 1)
  proved require noise.is_empty() or noise.size == race.atlas.network.cell_count
  proved require every number in noise { 0.0 <= number <= 1.0 }
  claim identical(race.atlas, old race.atlas)
  claim every front: Arrival {
    if (old race).accounts_for(front) { race.accounts_for(front) }
  }

  claim every front in race.queue.items() {
    (old race).queue.items().has(front) or is_genuine(front, race.atlas, seeds, cost, noise)
  }

  claim has_spread(race, arrival, race.atlas.network.exit_count(arrival.cell), seeds, cost, noise)

  if race.atlas.is_full(arrival.seed) { return }
  seed = seeds[arrival.seed]
  for exit in 0..race.atlas.network.exit_count(arrival.cell) {
    invariant every front in race.queue.items() {
      (old race).queue.items().has(front) or is_genuine(front, race.atlas, seeds, cost, noise)
    }

    invariant has_spread(race, arrival, exit, seeds, cost, noise)

    crossing = race.atlas.network.crossing(arrival.cell, exit)
    if race.atlas.is_claimed(crossing.to) { continue }
    price = cost(seed.kind, crossing) else continue
    bump = if noise.is_empty() { 0.0 } else { noise[crossing.to] }

    // A front that's too late for an Int loses to all the others. `grow` fails if it's still
    // needed.
    time = seed.arrival_time(arrival.time, price, bump) else continue
    race.send(Arrival { time, seed: arrival.seed, cell: crossing.to, from: arrival.cell })
  }
}

// Whether the race accounts for the fronts that leave a claimed cell by its first few exits.
spec fn has_spread<Kind: Owned>(
  race: Race,
  arrival: Arrival,
  exit_count: Int,
  seeds: [Seed<Kind>],
  cost: fn(Kind, Crossing) -> Cost?,
  noise: [F64],
) -> Bool {
  every exit in 0..exit_count {
    if onward(arrival, race.atlas.network.crossing(arrival.cell, exit), seeds, cost, noise)
        is some(front) {
      race.accounts_for(front)
    }
  }
}

// Returns a seed whose region isn't full, and has a way into a free cell that would fit.
fn find_unfinished<Kind: Owned>(
  atlas: Atlas,
  seeds: [Seed<Kind>],
  cost: pure fn(Kind, Crossing) -> Cost?,
) -> Size? {
  proved require atlas.origins.size == seeds.size
  claim if result is some(index) {
    any arrival in atlas.history {
      arrival.seed == index and can_go_on(atlas, arrival, seeds, cost)
    }
  } else {
    every arrival in atlas.history { not can_go_on(atlas, arrival, seeds, cost) }
  }

  for cell in 0..atlas.network.cell_count {
    invariant every arrival in atlas.history {
      arrival.cell >= cell or not can_go_on(atlas, arrival, seeds, cost)
    }

    seed = atlas.owner(cell) else continue
    if atlas.is_full(seed) { continue }
    for exit in 0..atlas.network.exit_count(cell) {
      invariant every tried in 0..exit {
        not is_open(atlas, seed, atlas.network.crossing(cell, tried), seeds, cost)
      }

      crossing = atlas.network.crossing(cell, exit)
      if not atlas.is_claimed(crossing.to)
          and atlas.fits(seed, crossing.to)
          and cost(seeds[seed].kind, crossing) is not none {
        return seed
      }
    }
  }

  none
}

fn check_noise(noise: [F64], cell_count: Size, is_needed: Bool) fails GrowthError {
  if noise.is_empty() and not is_needed { return }
  if noise.size != cell_count { fail :wrong_noise_count }
  if noise.find_where(number => not 0.0 <= number <= 1.0) is some(cell) { fail :bad_noise(cell) }
}
