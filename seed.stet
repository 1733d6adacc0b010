// Where regions start, and how long they take to move.

// Times are whole ticks of any length, so that ties are exact and the same on every machine.
pub type Cost = Int where it >= 0
pub type Pace = Int where it >= 1
pub type Roughness = F64 where 0.0 <= it <= F64.max_value()

// A seed is known by its position in the list that's given to `grow`.
pub data Seed<Kind: Owned> {
  cell: Int,
  // This is any value of the caller's, and is only passed on to the cost function.
  kind: Kind,
  // Each unit of cost takes this many ticks, so a pace of 2 is half as fast as a pace of 1.
  pace: Pace = 1,
  // When it tries to claim its own cell. If the cell has been taken by then, it never grows.
  start: Int = 0,
  // The most cells that its region may have, including its own.
  max_cells: Size? = none,
  // How much a cell's noise slows it. At 0.5, entering a cell takes up to half as long again.
  roughness: Roughness = 0.0,
}

// `bad_noise` holds a cell, and the other cases that have a number hold a seed.
pub type GrowthError =
  | no_such_cell(Size)
  | wrong_noise_count
  | bad_noise(Size)
  | time_overflow(Size)

GrowthError is Shown {
  fn text(self) -> Text {
    match self {
      :no_such_cell(seed) => "seed {seed} is on a cell that isn't in the network"
      :wrong_noise_count => "roughness needs one number of noise for each cell"
      :bad_noise(cell) => "the noise for cell {cell} isn't from 0 to 1"
      :time_overflow(seed) => "a front of seed {seed} would arrive later than an Int can hold"
    }
  }
}

// Returns when a front that sets out at `time` ends a crossing, or none if an Int can't hold that.
internal fn Seed.arrival_time(self, time: Int, cost: Cost, noise: F64) -> Int? {
  claim if result is some(end) { end >= time + cost * @pace }
  claim if result is some(end) and (@roughness == 0.0 or noise == 0.0) {
    end == time + cost * @pace
  }

  ticks = try cost.checked_mul(@pace)

  // Only the delay goes through a float, so a smooth seed's times are exact however large they are.
  delay: Cost = try (@roughness * noise * F64(ticks)).round().to_int()
  time.checked_add(try ticks.checked_add(delay))
}
