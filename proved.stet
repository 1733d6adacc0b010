// Proves that ordinary input always gets a map. The package's users can't import this file.
//
// Valid input is only refused over a time that an Int can't hold. But an ordinary seed starts by
// tick 2^61, an ordinary crossing takes at most 2^31 ticks, and a network has at most 2^30 cells.
// So every cell is claimed by 2^61 + 2^30 × 2^31 = 2^62, which leaves room for one more crossing.
import ./fronts { ends_in_overflow, is_genuine, is_valid, onward, overflows, price_of }
import ./seed { delay_is_accurate }
import ./territories { Arrival, Atlas, Cost, Crossing, Network, Seed, grow }

// A function that takes a closure is proved for the closures that it's given. This one looks its
// answers up in a table that could hold anything, so it stands for every cost function.
pub fn grow_by_table(
  network: Network,
  seeds: [Seed<Int>],
  costs: Map<(Int, Crossing), Cost>,
  noise: [F64],
) -> Atlas {
  // Valid input always gets a map, on any network and with any number of seeds, unless its numbers
  // are huge.
  claim if is_valid(network, seeds, noise)
      and are_ordinary(seeds)
      and (every _, cost in costs { cost <= 1_000_000 }) {
    succeeds
  }

  claim never panics

  // A closure can't be given a name, so this one is written twice.
  proof never_overflows(network, seeds, (kind, step) => try costs.get((kind, step)), noise)
  grow(network, seeds, (kind, step) => try costs.get((kind, step)), noise)
}

spec fn are_ordinary(seeds: [Seed<Int>]) -> Bool {
  every seed in seeds {
    seed.start <= 1 << 61 and seed.pace <= 100 and seed.roughness <= 10.0
  }
}

spec fn has_ordinary_prices(cost: fn(Int, Crossing) -> Cost?) -> Bool {
  every kind: Int {
    every step: Crossing {
      if price_of(kind, step, cost) is some(price) { price <= 1_000_000 }
    }
  }
}

// `grow` only refuses a time if some map ends in overflow, and with ordinary input none does.
proof fn never_overflows(
  network: Network,
  seeds: [Seed<Int>],
  cost: fn(Int, Crossing) -> Cost?,
  noise: [F64],
) {
  spec is_ordinary =
    is_valid(network, seeds, noise) and are_ordinary(seeds) and has_ordinary_prices(cost)

  claim every atlas: Atlas {
    every index: Size {
      if is_ordinary {
        not ends_in_overflow(atlas, index, network, seeds, cost, noise)
      }
    }
  } by {
    if ends_in_overflow(atlas, index, network, seeds, cost, noise) {
      prove every at, arrival in atlas.history {
        every exit in 0..network.exit_count(arrival.cell) {
          not overflows(arrival, network.crossing(arrival.cell, exit), seeds, cost, noise)
        }
      } by {
        arrivals_come_early(atlas, at, seeds, cost, noise)
        crossings_end_soon(arrival, network.crossing(arrival.cell, exit), seeds, cost, noise)
      }
    }
  }
}

// Each cell that's claimed moves the clock on by at most 2^31, from the latest possible start.
proof fn arrivals_come_early(
  atlas: Atlas,
  at: Int,
  seeds: [Seed<Int>],
  cost: fn(Int, Crossing) -> Cost?,
  noise: [F64],
) {
  require 0 <= at < atlas.history.size, are_ordinary(seeds), has_ordinary_prices(cost)
  require every number in noise { 0.0 <= number <= 1.0 }
  require every arrival in atlas.history { is_genuine(arrival, atlas, seeds, cost, noise) }
  claim atlas.history[at].time <= (1 << 61) + at * (1 << 31)
  decreases at

  if atlas.history[at].from is some(from) and atlas.arrival(from) is some(previous) {
    arrivals_come_early(atlas, at - 1, seeds, cost, noise)
    prove every exit in 0..atlas.network.exit_count(from) {
      if onward(previous, atlas.network.crossing(from, exit), seeds, cost, noise) is some(front) {
        front.time <= previous.time + (1 << 31)
      }
    } by {
      crossings_end_soon(previous, atlas.network.crossing(from, exit), seeds, cost, noise)
    }
  }
}

// A crossing takes at most 10^8 ticks, and noise adds about 10^9 at worst. That's under 2^31.
proof fn crossings_end_soon(
  arrival: Arrival,
  step: Crossing,
  seeds: [Seed<Int>],
  cost: fn(Int, Crossing) -> Cost?,
  noise: [F64],
) {
  require arrival.time <= 1 << 62, are_ordinary(seeds), has_ordinary_prices(cost)
  require every number in noise { 0.0 <= number <= 1.0 }
  claim not overflows(arrival, step, seeds, cost, noise)
  claim if onward(arrival, step, seeds, cost, noise) is some(front) {
    front.time <= arrival.time + (1 << 31)
  }

  if seeds.get(arrival.seed) is some(seed) and price_of(seed.kind, step, cost) is some(price) {
    prove price * seed.pace <= 100_000_000
    delay_is_accurate(arrival.time, price * seed.pace, seed.roughness, noise.get(step.to) else 0.0)
    prove F64(price * seed.pace) * seed.roughness + 0.51 <= 1.1e9
  }
}
