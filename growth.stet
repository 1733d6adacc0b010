// Advances every front in time order.

import ./atlas { Arrival, Atlas, Origin }
import ./fronts { Fronts }
import ./network { Crossing, Network }
import ./seed { Cost, GrowthError, Seed }

pub fn grow<Kind: Owned>(
  network: Network,
  seeds: [Seed<Kind>],
  cost: pure fn(Kind, Crossing) -> Cost?,
  noise: [F64],
) -> Atlas fails GrowthError {
  check_noise(noise, network.cell_count, is_needed: seeds.any(seed => seed.roughness > 0.0))
  if seeds.find_where(seed => not 0 <= seed.cell < network.cell_count) is some(index) {
    fail :no_such_cell(index)
  }

  origins = seeds.map(seed => Origin { cell: seed.cell, max_cells: seed.max_cells })
  var atlas = Atlas.blank(network, origins), fronts = Fronts.new(network.cell_count)
  for index, seed in seeds {
    fronts.send(Arrival { time: seed.start, seed: index, cell: seed.cell, from: none }, atlas)
  }

  while fronts.next() is some(front) {
    if atlas.is_claimed(front.cell) or atlas.is_full(front.seed) { continue }
    atlas.record(front)
    if atlas.is_full(front.seed) { continue }

    seed = seeds[front.seed]
    for exit in 0..network.exit_count(front.cell) {
      crossing = network.crossing(front.cell, exit)
      if atlas.is_claimed(crossing.to) { continue }
      price = cost(seed.kind, crossing) else continue
      bump = if noise.is_empty() { 0.0 } else { noise[crossing.to] }
      time = seed.arrival_time(front.time, price, bump) else fail :time_overflow(front.seed)
      fronts.send(Arrival { time, seed: front.seed, cell: crossing.to, from: front.cell }, atlas)
    }
  }

  atlas
}

fn check_noise(noise: [F64], cell_count: Size, is_needed: Bool) fails GrowthError {
  if noise.is_empty() and not is_needed { return }
  if noise.size != cell_count { fail :wrong_noise_count }
  if noise.find_where(number => not 0.0 <= number <= 1.0) is some(cell) { fail :bad_noise(cell) }
}
