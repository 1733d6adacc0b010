// Spreads competing regions across any network of cells, such as countries on a map, grains in
// metal or patches of lichen.

pub module

import ./atlas
import ./growth
import ./network
import ./seed

pub type Network = network.Network
pub type Link = network.Link
pub type Crossing = network.Crossing
pub type NetworkError = network.NetworkError

pub type Seed<Kind: Owned> = seed.Seed<Kind>
pub type Pace = seed.Pace
pub type Roughness = seed.Roughness
pub type Cost = seed.Cost
pub type GrowthError = seed.GrowthError

pub type Atlas = atlas.Atlas
pub type Arrival = atlas.Arrival
pub type Fate = atlas.Fate
pub type Border = atlas.Border
pub type Pocket = atlas.Pocket
pub type Enclave = atlas.Enclave

// Grows every seed until no front can move. `cost` says what a crossing costs a kind of grower, or
// returns none if it's a barrier to that kind. If any seed is rough, `noise` needs a number from 0
// to 1 for each cell.
//
// Cells are claimed in order of time. Ties go to the seed that's listed first, and then to the cell
// with the lowest number.
pub fn grow<Kind: Owned>(
  network: Network,
  seeds: [Seed<Kind>],
  cost: pure fn(Kind, Crossing) -> Cost?,
  noise: [F64] = [],
) -> Atlas fails GrowthError {
  growth.grow(network, seeds, cost, noise)
}
