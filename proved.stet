// This file is only here for its proofs. The package's users can't import it.
import ./fronts { ends_in_overflow, is_genuine, is_valid, onward, overflows }
import ./seed { delay_is_accurate }
import ./territories { Arrival, Atlas, Cost, Crossing, Network, Seed, grow }

// A function that takes a closure is proved for the closures that it's given. This one looks its
// answers up in a table that could hold anything, so it stands for every cost function.
pub fn grow_by_table(
  network: Network,
  seeds: [Seed<Int>],
  costs: Map<(Int, Crossing), Cost>,
  noise: [F64],
) -> Atlas {
  // Valid input always gets a map, on any network and with any number of seeds, unless its numbers
  // are huge.
  claim if is_valid(network, seeds, noise) and are_ordinary(seeds, costs) { succeeds }
  claim never panics

  prove every atlas: Atlas {
    every index: Size {
      if is_valid(network, seeds, noise) and are_ordinary(seeds, costs) {
        not ends_in_overflow(
          atlas,
          index,
          network,
          seeds,
          (kind, crossing) => try costs.get((kind, crossing)),
          noise,
        )
      }
    }
  } by {
    never_overflows(atlas, index, network, seeds, costs, noise)
  }

  grow(network, seeds, (kind, crossing) => try costs.get((kind, crossing)), noise)
}

spec fn are_ordinary(seeds: [Seed<Int>], costs: Map<(Int, Crossing), Cost>) -> Bool {
  (every _, cost in costs { cost <= 1_000_000 }) and every seed in seeds {
    seed.start <= 1 << 61 and seed.pace <= 100 and seed.roughness <= 10.0
  }
}

proof fn never_overflows(
  atlas: Atlas,
  index: Size,
  network: Network,
  seeds: [Seed<Int>],
  costs: Map<(Int, Crossing), Cost>,
  noise: [F64],
) {
  require is_valid(network, seeds, noise), are_ordinary(seeds, costs)
  claim not ends_in_overflow(
    atlas,
    index,
    network,
    seeds,
    (kind, crossing) => try costs.get((kind, crossing)),
    noise,
  )

  if ends_in_overflow(
    atlas,
    index,
    network,
    seeds,
    (kind, crossing) => try costs.get((kind, crossing)),
    noise,
  ) {
    prove every at, arrival in atlas.history {
      every exit in 0..network.exit_count(arrival.cell) {
        not overflows(
          arrival,
          network.crossing(arrival.cell, exit),
          seeds,
          (kind, crossing) => try costs.get((kind, crossing)),
          noise,
        )
      }
    } by {
      is_early(atlas, at, seeds, costs, noise)
      is_quick(arrival, network.crossing(arrival.cell, exit), seeds, costs, noise)
    }
  }
}

// Each cell that's claimed moves the clock on by less than 2^31.
proof fn is_early(
  atlas: Atlas,
  at: Int,
  seeds: [Seed<Int>],
  costs: Map<(Int, Crossing), Cost>,
  noise: [F64],
) {
  require 0 <= at < atlas.history.size, are_ordinary(seeds, costs)
  require every number in noise { 0.0 <= number <= 1.0 }
  require every arrival in atlas.history {
    is_genuine(arrival, atlas, seeds, (kind, crossing) => try costs.get((kind, crossing)), noise)
  }

  claim atlas.history[at].time <= (1 << 61) + at * (1 << 31)
  decreases at

  if atlas.history[at].from is some(from) and atlas.arrival(from) is some(previous) {
    is_early(atlas, at - 1, seeds, costs, noise)
    prove every exit in 0..atlas.network.exit_count(from) {
      if onward(
        previous,
        atlas.network.crossing(from, exit),
        seeds,
        (kind, crossing) => try costs.get((kind, crossing)),
        noise,
      ) is some(front) {
        front.time <= previous.time + (1 << 31)
      }
    } by {
      is_quick(previous, atlas.network.crossing(from, exit), seeds, costs, noise)
    }
  }
}

proof fn is_quick(
  arrival: Arrival,
  step: Crossing,
  seeds: [Seed<Int>],
  costs: Map<(Int, Crossing), Cost>,
  noise: [F64],
) {
  require arrival.time <= 1 << 62, are_ordinary(seeds, costs)
  require every number in noise { 0.0 <= number <= 1.0 }
  claim not overflows(
    arrival,
    step,
    seeds,
    (kind, crossing) => try costs.get((kind, crossing)),
    noise,
  )
  claim if onward(arrival, step, seeds, (kind, crossing) => try costs.get((kind, crossing)), noise)
      is some(front) {
    front.time <= arrival.time + (1 << 31)
  }

  if seeds.get(arrival.seed) is some(seed) and costs.get((seed.kind, step)) is some(price) {
    prove price * seed.pace <= 100_000_000
    delay_is_accurate(arrival.time, price * seed.pace, seed.roughness, noise.get(step.to) else 0.0)
    prove F64(price * seed.pace) * seed.roughness + 0.51 <= 1.1e9
  }
}
