import territories { Border, Crossing, Seed, grow }
import ./pictures { Kind, one_tick, row }
import ./worlds { World, busy_world, grown }

test "regions share a border only once they've met" {
  seeds = [5, 0].map(cell => Seed { cell, kind: Kind.walker })
  atlas = grow(row(6), seeds, one_tick)
  crossing = Crossing { from: 3, to: 2, link: 2, length: 100 }
  expect atlas.borders() == [Border { a: 0, b: 1, crossings: [crossing] }]
  expect atlas.at(1).borders().is_empty()
}

fn expect_modeled_borders(world: World) {
  atlas = grown(world)
  var expected = List<Border>()
  for a in 0..world.plants.size {
    for b in a + 1..world.plants.size {
      var crossings = List<Crossing>()
      for link, road in world.roads {
        for (from, to) in [(road.a, road.b), (road.b, road.a)] {
          if atlas.owner(from) == a and atlas.owner(to) == b {
            crossings.push(Crossing { from, to, link, length: 100 })
          }
        }
      }

      crossings.sort_by(crossing => crossing.from)
      if not crossings.is_empty() { expected.push(Border { a, b, crossings }) }
    }
  }

  expect atlas.borders() == expected
}

test "each link between two regions is in their border, once" (world: World) {
  expect_modeled_borders(world)
}

test "borders agree with the model in busy worlds" {
  for number in 0..1000 { expect_modeled_borders(busy_world(number)) }
}
