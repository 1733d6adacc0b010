// Advances every front in time order.

import ./atlas { Arrival, Atlas, Origin }
import ./race { Race }
import ./network { Crossing, Network }
import ./seed { Cost, GrowthError, Seed }

pub fn grow<Kind: Owned>(
  network: Network,
  seeds: [Seed<Kind>],
  cost: pure fn(Kind, Crossing) -> Cost?,
  noise: [F64],
) -> Atlas fails GrowthError {
  claim if succeeds {
    identical(result.network, network) and result.origins.size == seeds.size
  }

  claim if succeeds {
    every index, seed in seeds {
      result.origins[index].cell == seed.cell and result.origins[index].max_cells == seed.max_cells
    }
  }

  check_noise(noise, network.cell_count, is_needed: seeds.any(seed => seed.roughness > 0.0))
  if seeds.find_where(seed => not 0 <= seed.cell < network.cell_count) is some(index) {
    fail :no_such_cell(index)
  }

  origins = seeds.map(seed => Origin { cell: seed.cell, max_cells: seed.max_cells })
  var race = Race.new(network, origins)
  for index, seed in seeds {
    invariant identical(race.atlas.network, network) and race.atlas.origins == origins
    invariant race.atlas.history.is_empty()

    race.send(Arrival { time: seed.start, seed: index, cell: seed.cell, from: none })
  }

  while not race.queue.is_empty() {
    invariant identical(race.atlas.network, network) and race.atlas.origins == origins

    front = race.advance() else continue
    if race.atlas.is_full(front.seed) { continue }

    seed = seeds[front.seed]
    spec before = race.atlas
    for exit in 0..network.exit_count(front.cell) {
      invariant identical(race.atlas, before)

      crossing = network.crossing(front.cell, exit)
      if race.atlas.is_claimed(crossing.to) { continue }
      price = cost(seed.kind, crossing) else continue
      bump = if noise.is_empty() { 0.0 } else { noise[crossing.to] }
      time = seed.arrival_time(front.time, price, bump) else fail :time_overflow(front.seed)
      race.send(Arrival { time, seed: front.seed, cell: crossing.to, from: front.cell })
    }
  }

  race.atlas
}

fn check_noise(noise: [F64], cell_count: Size, is_needed: Bool) fails GrowthError {
  if noise.is_empty() and not is_needed { return }
  if noise.size != cell_count { fail :wrong_noise_count }
  if noise.find_where(number => not 0.0 <= number <= 1.0) is some(cell) { fail :bad_noise(cell) }
}
