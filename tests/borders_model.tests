// Compares borders with a slow model, that's written from the rules' words.
import territories { Atlas, Border, Crossing }
import ./helpers/layouts { Layout, mesh, settled }
import ./helpers/worlds { World, busy_world, grown, layout_of }

fn expect_modeled_borders(layout: Layout, atlas: Atlas) {
  var expected = List<Border>()
  for a in 0..atlas.sizes.size {
    for b in a + 1..atlas.sizes.size {
      var crossings = List<Crossing>()
      for link, road in layout.links {
        for (from, to) in [(road.a, road.b), (road.b, road.a)] {
          if atlas.owner(from) == a and atlas.owner(to) == b {
            crossings.push(Crossing { from, to, link, length: road.length })
          }
        }
      }

      crossings.sort_by(crossing => crossing.from)
      if not crossings.is_empty() { expected.push(Border { a, b, crossings }) }
    }
  }

  expect atlas.borders() == expected
}

test "each link between two regions is in their border, once" (world: World) {
  expect_modeled_borders(layout_of(world), grown(world))
}

test "borders agree with the model in busy worlds" {
  for number in 0..1000 {
    world = busy_world(number)
    expect_modeled_borders(layout_of(world), grown(world))
  }
}

test "borders agree with the model on meshes" {
  for number in 0..200 {
    layout = mesh(number)
    expect_modeled_borders(layout, settled(layout, number))
  }
}
