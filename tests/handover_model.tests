// Compares handing over pockets with a slow model, that's written from the rules' words.
import random
import territories { Arrival, Atlas, Fate, Seed, grow }
import ./enclosures_model { expect_modeled_enclosures, modeled_pockets }
import ./helpers/layouts { Layout, mesh, network_of }
import ./helpers/rules { area_held, is_full, reachable }
import ./helpers/worlds { World, busy_world, grown, layout_of, seeds_of, uneven_world }

// Adds a pocket's cells to a history one by one, or returns none if that breaks a limit.
fn with_pocket(
  layout: Layout,
  seeds: [Seed<Int>],
  take history: List<Arrival>,
  cells: [Size],
  seed: Size,
) -> List<Arrival>? {
  time = try history.map(past => past.time).max()
  steps = layout.links.flat_map(link => [(link.a, link.b), (link.b, link.a)])
  for _ in cells {
    if is_full(layout, seeds, history, seed) { return none }
    region = Set.of(history.filter(past => past.seed == seed).map(past => past.cell))
    ways_in =
      steps.filter(((to, from)) => cells.has(to) and not region.has(to) and region.has(from))
    (cell, from) = ways_in.min() else panic("a pocket is in one piece")
    history.push(Arrival { time, seed, cell, from })
    if seeds[seed].max_area is some(limit) and area_held(layout, history, seed) > limit {
      return none
    }
  }

  history
}

fn modeled_handover(layout: Layout, seeds: [Seed<Int>], atlas: Atlas) -> List<Arrival> {
  if layout.rim.is_empty() { return atlas.history }
  var history = atlas.history
  for pocket in modeled_pockets(layout, atlas).filter(pocket => pocket.neighbors.size == 1) {
    history = with_pocket(layout, seeds, history, pocket.cells, pocket.neighbors[0]) else continue
  }

  history
}

// A seed's fate in the copy, given its history and the seed's fate in the first map.
fn modeled_fate(
  layout: Layout,
  seeds: [Seed<Int>],
  history: [Arrival],
  seed: Size,
  before: Fate,
) -> Fate {
  if is_full(layout, seeds, history, seed) { return :full }
  home = history.first_where(past => past.cell == seeds[seed].cell) else return before
  if home.time < seeds[seed].start { return :overtaken(home.seed) }
  if before == :held_back { return :held_back }
  if home.seed == seed { :has_room } else { :overtaken(home.seed) }
}

fn fates(atlas: Atlas) -> List<Fate> { List.filled_by(atlas.sizes.size, seed => atlas.fate(seed)) }

fn expect_modeled_handover(layout: Layout, seeds: [Seed<Int>], atlas: Atlas) {
  filled = atlas.with_pockets_handed_over()
  history = modeled_handover(layout, seeds, atlas)
  expect filled.history == history
  expect_modeled_enclosures(layout, filled)
  for seed, fate in fates(atlas) {
    expect filled.sizes[seed] == history.count(past => past.seed == seed)
    expect filled.areas[seed] == area_held(layout, history, seed)
    expect filled.fate(seed) == modeled_fate(layout, seeds, history, seed, fate)
  }

  // The moment before the latest claim is as it was.
  if history.last() is some(last) {
    (before, after) = (atlas.at(last.time - 1), filled.at(last.time - 1))
    expect after.history == before.history and fates(after) == fates(before)
  }

  expect_no_harm(layout, seeds, atlas, filled)
}

// These hold whatever the rule for pockets is.
fn expect_no_harm(layout: Layout, seeds: [Seed<Int>], atlas: Atlas, filled: Atlas) {
  for past in atlas.history { expect filled.arrival(past.cell) == past }
  for seed, cells in filled.regions() {
    joined = reachable(layout, seeds[seed].cell, cell => filled.owner(cell) == seed)
    expect cells.all(cell => joined.has(cell))
    if seeds[seed].max_cells is some(limit) { expect cells.size <= limit }
    if seeds[seed].max_area is some(limit) { expect filled.areas[seed] <= limit }
  }

  again = filled.with_pockets_handed_over()
  expect again.history == filled.history and fates(again) == fates(filled)
}

fn expect_handover_over_time(world: World) {
  for time in [0, 2, 4, Int.max_value()] {
    expect_modeled_handover(layout_of(world), seeds_of(world), grown(world).at(time))
  }

  // A world with no rim hands over nothing, so it's tried with one too.
  if world.rim.is_empty() and world.plants.first() is some(plant) {
    expect_handover_over_time(World { ..world, rim: [plant.cell] })
  }
}

test "handing over agrees with the model" (world: World) { expect_handover_over_time(world) }

test "handing over agrees with the model in busy and uneven worlds" {
  is_uneven = each(false, true)
  for number in 0..1000 {
    expect_handover_over_time(if is_uneven { uneven_world(number) } else { busy_world(number) })
  }
}

test "handing over agrees with the model on meshes" {
  var handed_count = 0, kept_count = 0
  for number in 0..400 {
    var rng = random.new(number)
    layout = mesh(number)
    is_lake = List.filled_by(layout.cell_count, _ => rng.chance(0.3))
    seeds = List.filled_by(rng.between(1, 4), _ => Seed {
      cell: rng.below(layout.cell_count),
      kind: 0,
      max_cells: if rng.chance(0.7) { none } else { rng.below(60) },
      max_area: if rng.chance(0.7) { none } else { rng.below(1500) },
    })

    atlas = grow(network_of(layout), seeds, (_, step) => if is_lake[step.to] { none } else { 100 })
    expect_modeled_handover(layout, seeds, atlas.at(500))
    expect_modeled_handover(layout, seeds, atlas)
    left = atlas.with_pockets_handed_over().pockets()
    handed_count += atlas.pockets().count(pocket => pocket.cells.size > 2 and not left.has(pocket))
    kept_count += left.count(pocket => pocket.neighbors.size == 1)
  }

  // The meshes have to have pockets of several cells that go, and some that don't fit.
  expect handed_count > 30 and kept_count > 10
}
