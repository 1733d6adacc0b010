// Where regions start, and how long they take to move.

// Times are whole ticks of any length, so that ties are exact and the same on every machine.
pub type Cost = Int where it >= 0
pub type Pace = Int where it >= 1

// A seed is known by its position in the list that's given to `grow`.
pub data Seed<Kind: Owned> {
  cell: Int,
  // This is any value of the caller's, and is only passed on to the cost function.
  kind: Kind,
  // Each unit of cost takes this many ticks, so a pace of 2 is half as fast as a pace of 1.
  pace: Pace = 1,
  // When it tries to claim its own cell. If the cell has been taken by then, it never grows.
  start: Int = 0,
  // The most cells that its region may have, including its own.
  max_cells: Size? = none,
}

// Each case holds the position of the seed that's at fault.
pub type GrowthError = no_such_cell(Size) | time_overflow(Size)

GrowthError is Shown {
  fn text(self) -> Text {
    match self {
      :no_such_cell(seed) => "seed {seed} is on a cell that isn't in the network"
      :time_overflow(seed) => "a front of seed {seed} would arrive later than an Int can hold"
    }
  }
}

// Returns when a front that sets out at `time` ends a crossing, or none if an Int can't hold that.
internal fn Seed.arrival_time(self, time: Int, cost: Cost) -> Int? {
  time.checked_add(try cost.checked_mul(@pace))
}
