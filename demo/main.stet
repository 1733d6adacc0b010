// Prints a fantasy map as SVG, at three moments of its history. A number as the argument picks
// another map.

import markup
import random
import shading
import territories { Atlas, Cost, Crossing, Network, Seed, grow }
import vectors { Vec2 }

const width = 120
const height = 110

table Terrain | color: Str {
  ocean       | "#9dc3d9"
  shallows    | "#bcdae6"
  plains      | "#efe6cc"
  mountains   | "#9b9383"
}

type People = farmers | sailors | miners

// How hard it is for a people to enter a kind of terrain, or none if they can't.
table effort(people: People, terrain: Terrain) -> Int? {
  _        | :ocean     => none
  :sailors | :shallows  => 1
  _        | :shallows  => none
  :miners  | :mountains => 1
  :farmers | :mountains => 9
  :sailors | :mountains => none
  :farmers | :plains    => 2
  _        | :plains    => 3
}

// The map is drawn in whole units, with each hexagon 8 wide and each row 7 below the last.
fn center(cell: Size) -> (Int, Int) { (cell % width * 8 + cell / width % 2 * 4, cell / width * 7) }

// Returns a landscape that sinks toward the edges of the map.
fn landscape(edit rng: random.Rng) -> List<Terrain> {
  shift = F32(rng.below(1000))
  List.filled_by(width * height, cell => {
    (x, y) = center(cell)
    (across, down) = (F32(x) / F32(width * 4) - 1.0, F32(y) / F32(height * 7) * 2.0 - 1.0)
    var level = 0.3 - 0.55 * (across * across + down * down)
    for scale in [F32(3), 7.0, 17.0] {
      level += (shading.noise(Vec2 { x: across * scale + shift, y: down * scale }) - 0.5) * 2.0
        / scale
    }

    if level < -0.16 {
      :ocean
    } else if level < 0.0 {
      :shallows
    } else if level < 0.4 {
      :plains
    } else {
      :mountains
    }
  })
}

fn settle(terrain: [Terrain], edit rng: random.Rng) -> Atlas {
  land = List.filled_by(terrain.size, cell => cell).filter(cell => terrain[cell] == :plains)
  seeds = rng.sample(land, 18).map(cell => Seed {
    cell,
    kind: People.all[rng.below(People.all.size)],
    start: rng.below(3000),
    max_cells: rng.between(150, 900),
    roughness: 4.0,
  })

  // A few slow cells among many quick ones make a more ragged front than even noise does.
  noise = List.filled_by(terrain.size, _ => rng.float().powi(3))
  grow(
    Network.hex_grid(width, height),
    seeds,
    (people, step) => step.length * try effort(people, terrain[step.to]),
    noise,
  )
}

fn hexagons(cells: [Size]) -> Text {
  cells
    .map(cell => {
      (x, y) = center(cell)
      "M{x} {y - 5}l4 3v4l-4 3l-4-3v-4z"
    })
    .join("")
}

// Returns the side that two hexagons share, which is at right angles to the step between them.
fn shared_side(step: Crossing) -> Text {
  ((x1, y1), (x2, y2)) = (center(step.from), center(step.to))
  (dx, dy) = (F64(y1 - y2) * 0.29, F64(x2 - x1) * 0.29)
  (x, y) = (F64(x1 + x2) / 2.0 - dx, F64(y1 + y2) / 2.0 - dy)
  "M{x.to_fixed(1)} {y.to_fixed(1)}l{(2.0 * dx).to_fixed(1)} {(2.0 * dy).to_fixed(1)}"
}

fn draw(atlas: Atlas) -> List<Html> {
  var shapes = List<Html>()
  for seed, cells in atlas.regions() {
    hue = (240 + seed * 113 % 290) % 360  // This leaves out the blues, which look like water.
    shapes.push("<path d='{hexagons(cells)}' fill='hsl({hue} 65% 52%)' opacity='0.65'/>")
  }

  pockets = atlas.pockets().flat_map(pocket => pocket.cells)
  shapes.push("<path d='{hexagons(pockets)}' fill='white' opacity='0.7'/>")
  sides = atlas.borders().flat_map(border => border.crossings).map(shared_side).join("")
  shapes.push("<path d='{sides}' stroke='#222' stroke-width='2' stroke-linecap='round'/>")
  for arrival in atlas.history {
    (x, y) = center(arrival.cell)
    if arrival.from is none {
      shapes.push("<circle cx='{x}' cy='{y}' r='5' fill='white' stroke='#222' stroke-width='2'/>")
    }
  }

  shapes
}

fn picture(number: Int) -> Html {
  var rng = random.new(number)
  terrain = landscape(edit rng)
  atlas = settle(terrain, edit rng)

  var ground = List<Html>(), panels = List<Html>()
  for kind in Terrain.all {
    cells = List.filled_by(terrain.size, cell => Size(cell)).filter(cell => terrain[cell] == kind)
    ground.push("<path d='{hexagons(cells)}' fill='{kind.color}'/>")
  }

  for index, (title, moment) in [
    ("Tick 3,000", atlas.at(3000)),
    ("Tick 5,500", atlas.at(5500)),
    ("In the end", atlas),
  ] {
    panels.push("""
      <svg y="{index * 770}" width="950" height="760">
        <use href="#ground"/>{draw(moment)}<text x="20" y="45" font-size="30">{title}</text>
      </svg>
      """)
  }

  """
    <svg xmlns="http://www.w3.org/2000/svg" width="950" height="2300" font-family="serif">
      <defs><g id="ground">{ground}</g></defs>{panels}
    </svg>
    """
}

fn main() -> u8 {
  number = match Env.args() {
    [] => some(1)
    [argument] => argument.to_int()
    else => none
  }

  Console.print(
    picture(number else {
      Log.line("usage: demo [NUMBER] > map.svg")
      return 2
    }).xml()
  )
  0
}
