// Helpers for cases that are written by hand: small networks, plain seeds and pictures of maps.
import territories { Atlas, Cost, Crossing, Link, Network, Seed, grow }

pub type Kind = walker | swimmer

pub fn walker(cell: Int) -> Seed<Kind> { Seed { cell, kind: :walker } }

// Links each cell to the next.
pub fn row(cell_count: Size, rim: [Int] = []) -> Network {
  links = List.filled_by(max(cell_count - 1, 0), a => Link { a, b: a + 1 })
  Network.new(cell_count, links, rim)
}

pub fn one_tick(_kind: Kind, _crossing: Crossing) -> Cost? { 1 }

// Draws seed 0's cells as a, seed 1's as b and so on, and an unclaimed cell as a dot.
pub fn draw(atlas: Atlas) -> Text {
  var picture = ""
  for owner in atlas.owners() {
    picture.push(if owner is some(seed) { u8('a' + seed) } else { '.' })
  }

  picture
}

// Grows a map that looks like this picture. Each letter's cells have to be in one piece.
pub fn painted(rows: [Str]) -> Atlas {
  cells = copy rows.join("").bytes
  var seeds = List<Seed<u8>>()
  for letter in u8('a')..=u8('z') {
    seeds.push(Seed { cell: cells.find(letter) else break, kind: letter })
  }

  grow(
    Network.square_grid(rows[0].size, rows.size),
    seeds,
    (letter, step) => if cells[step.to] == letter { 1 } else { none },
  )
}

// Returns how a call's failure prints, or none if it succeeds.
pub fn refusal<T, E: Shown>(call: fn() -> T fails E) -> Text? {
  _ = call() catch problem { return "{problem}" }
  none
}
