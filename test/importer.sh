#!/bin/sh
# Uses the package from a project that has added it, where less is allowed than in this one.
set -eu

package=$PWD
project=$(mktemp -d)
trap 'rm -rf "$project"' EXIT
cd "$project"
stet new . tool empty > /dev/null
stet add "$package" local/territories > /dev/null

# Runs the program on standard input. It has to print what the comments on its print lines say.
run_example() {
  cat > src/main.stet
  sed -n 's|^ *Console\.print(.*) *// ||p' src/main.stet > expected
  test -s expected
  stet run > printed
  diff expected printed
}

for number in $(seq "$(grep -c '^```stet$' "$package/README.md")"); do
  awk -v number="$number" '/^```/ { inside = /stet/ && ++seen == number; next } inside' \
    "$package/README.md" | run_example
done

# A negative limit of either kind panics.
for limit in max_cells max_area; do
  cat > src/main.stet <<END
import local/territories { Seed }

fn main() { Console.print("{Seed { cell: 0, kind: 0, $limit: -Env.args().size }}") }
END
  stet run | grep -q "$limit: some(0)"
  if stet run -- negative 2> logged; then exit 1; fi
  grep -q '^stopped: Where' logged
done

# So does each of these mistakes. With no argument, every number is just in range.
cat > src/main.stet <<'END'
import local/territories { Network, Seed, grow }

fn slip(mistake: Str) -> Int { Env.args().count(argument => argument == mistake) }

fn main() {
  seeds = [Seed { cell: 0, kind: 0, pace: 1 - slip("pace") }]
  cost = -slip("cost")
  atlas = grow(Network.square_grid(3, 1), seeds, (_, _) => cost)
  Console.print("{atlas.owner(2 + slip("cell")) == 0} {atlas.fate(slip("seed"))}")
}
END
test "$(stet run)" = "true has_room"
for mistake in cell:Require seed:Require pace:Where cost:Where; do
  if stet run -- "${mistake%:*}" 2> logged; then exit 1; fi
  grep -q "^stopped: ${mistake#*:}" logged
done

run_example <<'END'
import local/territories { Cost, Crossing, Link, Network, Seed, grow }

data Crystal { angle: F64 }

fn cost(crystal: Crystal, step: Crossing) -> Cost? {
  try (F64(step.length) * (2.0 + crystal.angle.cos())).to_int(low: 0)
}

fn main() {
  links = [Link { a: 0, b: 1, length: 7 }, Link { a: 1, b: 2 }]
  seeds = [0, 1].map(cell => Seed { cell, kind: Crystal { angle: 0.0 }, max_cells: 1 })
  atlas = grow(Network.new(3, links, rim: [0]), seeds, (crystal, step) => cost(crystal, step))

  Console.print("{links[0]}")  // Link { a: 0, b: 1, length: 7 }
  Console.print("{seeds[0]}")  // Seed { cell: 0, kind: Crystal { angle: 0 }, pace: 1, start: 0, max_cells: some(1), max_area: none, roughness: 0 }
  Console.print("{atlas.history[..1]}")  // [Arrival { time: 0, seed: 0, cell: 0, from: none }]
  Console.print("{atlas.borders()}")  // [Border { a: 0, b: 1, crossings: [Crossing { from: 0, to: 1, link: 0, length: 7 }] }]
  Console.print("{atlas.pockets()}")  // [Pocket { cells: [2], neighbors: [1], area: 1 }]
  Console.print("{atlas.enclaves()}")  // [Enclave { seed: 1, host: 0 }]
  _ = Network.new(1, links) catch problem {
    Console.print("{problem}")  // link 0 names a cell that isn't in the network
  }

  _ = Network.new(2, []).with_areas([1, -1]) catch problem {
    Console.print("{problem}")  // the area of cell 1 is negative
  }

  _ = grow(Network.new(1, []), seeds, (_, _) => 1) catch problem {
    Console.print("{problem}")  // seed 1 is on a cell that isn't in the network
  }
}
END

# An importer proves the claims of `grow` again, for its own kinds and costs.
stet prove
