// Advances every front in time order.

import ./atlas { Arrival, Atlas, Origin }
import ./network { Crossing, Network }
import ./seed { Cost, GrowthError, Seed }

pub fn grow<Kind: Owned>(
  network: Network,
  seeds: [Seed<Kind>],
  cost: pure fn(Kind, Crossing) -> Cost?,
  noise: [F64],
) -> Atlas fails GrowthError {
  check_noise(noise, network.cell_count, is_needed: seeds.any(seed => seed.roughness > 0.0))

  var origins = List<Origin>(), fronts = Heap<Arrival>()
  for index, seed in seeds {
    if not 0 <= seed.cell < network.cell_count { fail :no_such_cell(index) }
    origins.push(Origin { cell: seed.cell, max_cells: seed.max_cells })
    fronts.push(
      Arrival { time: seed.start, seed: index, cell: seed.cell, from: none },
      comes_before,
    )
  }

  // A cell can have several fronts on their way to it. The later ones can't be dropped early, since
  // the first one's region may be full by the time that it arrives.
  var atlas = Atlas.blank(network, origins)
  while fronts.pop(comes_before) is some(front) {
    if atlas.is_claimed(front.cell) or atlas.is_full(front.seed) { continue }
    atlas.record(front)
    if atlas.is_full(front.seed) { continue }

    seed = seeds[front.seed]
    for exit in 0..network.exit_count(front.cell) {
      crossing = network.crossing(front.cell, exit)
      if atlas.is_claimed(crossing.to) { continue }
      price = cost(seed.kind, crossing) else continue
      bump = if noise.is_empty() { 0.0 } else { noise[crossing.to] }
      time = seed.arrival_time(front.time, price, bump) else fail :time_overflow(front.seed)
      fronts.push(
        Arrival { time, seed: front.seed, cell: crossing.to, from: front.cell },
        comes_before,
      )
    }
  }

  atlas
}

fn check_noise(noise: [F64], cell_count: Size, is_needed: Bool) fails GrowthError {
  if noise.is_empty() and not is_needed { return }
  if noise.size != cell_count { fail :wrong_noise_count }
  if noise.find_where(number => not 0.0 <= number <= 1.0) is some(cell) { fail :bad_noise(cell) }
}

// `from` is compared too, so that nothing depends on the order of the links.
fn comes_before(a: Arrival, b: Arrival) -> Bool {
  (a.time, a.seed, a.cell, a.from else -1) < (b.time, b.seed, b.cell, b.from else -1)
}
