// Where regions start, and how long they take to move.

import ./network { Area }

// Times are whole ticks of any length, so that ties are exact and the same on every machine.
pub type Cost = Int where it >= 0
pub type Pace = Int where it >= 1
pub type Roughness = F64 where 0.0 <= it <= F64.max_value()

// A seed is known by its position in the list that's given to `grow`.
pub data Seed<Kind: Owned> {
  cell: Int,
  // This is any value of the caller's, and is only passed on to the cost function.
  kind: Kind,
  // Each unit of cost takes this many ticks, so a pace of 2 is half as fast as a pace of 1.
  pace: Pace = 1,
  // When it tries to claim its own cell. If the cell has been taken by then, it never grows.
  start: Int = 0,
  // The most cells that its region may have, including its own.
  max_cells: Size? = none,
  // The most area that its region may have, including its own cell's.
  max_area: Area? = none,
  // How much a cell's noise slows it. At 0.5, entering a cell takes up to half as long again.
  roughness: Roughness = 0.0,
}

// `bad_noise` holds a cell, and the other cases that have a number hold a seed.
pub type GrowthError =
  | no_such_cell(Size)
  | wrong_noise_count
  | bad_noise(Size)
  | time_overflow(Size)

GrowthError is Shown {
  fn text(self) -> Text {
    match self {
      :no_such_cell(seed) => "seed {seed} is on a cell that isn't in the network"
      :wrong_noise_count => "roughness needs one number of noise for each cell"
      :bad_noise(cell) => "the noise for cell {cell} isn't from 0 to 1"
      :time_overflow(seed) => "a front of seed {seed} would arrive later than an Int can hold"
    }
  }
}

// Returns when a front that sets out at `time` ends a crossing, or none if an Int can't hold that.
internal fn Seed.arrival_time(self, time: Int, cost: Cost, noise: F64) -> Int? {
  proved require 0.0 <= noise <= 1.0
  claim never panics
  claim result == due_time(time, cost * @pace, @roughness, noise)
  claim if result is some(end) { end >= time + cost * @pace }
  claim if result is some(end) and (@roughness == 0.0 or noise == 0.0) {
    end == time + cost * @pace
  }

  claim if result is none and (@roughness == 0.0 or noise == 0.0) {
    time + cost * @pace > Int.max_value()
  }

  // A crossing that starts before 0 can last longer than an Int can hold, and still end in time.
  ticks = i128(cost) * @pace
  if @roughness == 0.0 or noise == 0.0 { return Int.of(time + ticks) }

  // Only the delay goes through a float, so the rest is exact however large it is.
  delay = try to_ticks((@roughness * noise * F64(ticks)).round())
  Int.of(time + ticks + delay)
}

// Converts a whole number that's from 0 to below 2^64. No two times are further apart than that.
fn to_ticks(number: F64) -> i128? {
  if number.to_int(low: 0) is some(ticks) { return ticks }

  // `to_int` stops at 2^63, but every float that large is even.
  i128(try (number / 2.0).to_int(low: 0)) * 2
}

// When a crossing ends, by README.md's rule, if it would take `ticks` without noise. It's none if
// an Int can't hold that time.
internal spec fn due_time(time: Int, ticks: Int, roughness: F64, noise: F64) -> Int? {
  opaque

  claim if result is some(end) {
    end >= time + ticks and Int.min_value() <= end <= Int.max_value()
  }

  claim if result is some(end) and (roughness == 0.0 or noise == 0.0) { end == time + ticks }

  // No two Ints are 2^64 apart, so larger numbers needn't be converted.
  if not 0 <= ticks < 1 << 64 { return none }
  is_smooth = roughness == 0.0 or noise == 0.0
  rounded = if is_smooth { 0.0 } else { (roughness * noise * F64(i128(ticks))).round() }
  delay = rounded.to_int(low: 0) else (2 * try (rounded / 2.0).to_int(low: 0))
  end = time + ticks + delay
  if Int.min_value() <= end <= Int.max_value() { end } else { none }
}

// For numbers of any ordinary size, a crossing isn't refused, its delay is right to the nearest
// tick, and no noise holds it up for longer than the roughness allows. The extra 0.01 is for the
// rounding of floats.
pub proof fn delay_is_accurate(time: Int, ticks: Int, roughness: F64, noise: F64) {
  require 0 <= ticks <= 1_000_000_000, 0.0 <= roughness <= 1000.0, 0.0 <= noise <= 1.0
  require Int.min_value() <= time <= 1 << 62
  claim due_time(time, ticks, roughness, noise) is some(end)
    and end - time - ticks <= 1 << 41
    and (F64(end - time - ticks) - F64(ticks) * roughness * noise).abs() <= 0.51
    and F64(end - time - ticks) <= F64(ticks) * roughness + 0.51

  spec exact = roughness * noise * F64(ticks)
  prove 0.0 <= exact <= 1.1e12
  prove exact.round().to_int() is some(delay)
    and 0 <= delay <= 1 << 41
    and F64(delay) == exact.round()
  prove (exact.round() - F64(ticks) * roughness * noise).abs() <= 0.51
  prove exact.round() <= F64(ticks) * roughness + 0.51
  prove exact.round().to_int() is some(delay)
      and due_time(time, ticks, roughness, noise) == time + ticks + delay by {
    unfold due_time(time, ticks, roughness, noise)
  }
}
