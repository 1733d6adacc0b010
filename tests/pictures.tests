// Helpers that let a test draw its maps.
import territories { Atlas, Cost, Crossing, Network }

pub type Kind = walker | swimmer

pub fn row(cell_count: Size) -> Network { Network.square_grid(cell_count, 1) }

pub fn one_tick(_kind: Kind, _crossing: Crossing) -> Cost? { 1 }

// Draws seed 0's cells as a, seed 1's as b and so on, and an unclaimed cell as a dot.
pub fn draw(atlas: Atlas) -> Text {
  var picture = ""
  for owner in atlas.owners() {
    picture.push(if owner is some(seed) { u8('a' + seed) } else { '.' })
  }

  picture
}
