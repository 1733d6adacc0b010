// Spreads competing regions across any network of cells, such as countries on a map, grains in
// metal or patches of lichen.

pub module

import ./network

pub type Network = network.Network
pub type Link = network.Link
pub type Crossing = network.Crossing
pub type NetworkError = network.NetworkError
