// This file is only here for its proofs. The package's users can't import it.
import ./territories { Atlas, Cost, Crossing, Network, Seed, grow }

// A function that takes a closure is proved for the closures that it's given. This one looks its
// answers up in a table that could hold anything, so it stands for every cost function.
pub fn grow_by_table(
  network: Network,
  seeds: [Seed<Int>],
  costs: Map<(Int, Crossing), Cost>,
  noise: [F64],
) -> Atlas {
  grow(network, seeds, (kind, crossing) => try costs.get((kind, crossing)), noise)
}
