// The whole units that ash and time are counted in.

// This is ten times what the highest column releases in the longest time.
pub const max_kilograms = 10_000_000_000_000_000

pub const max_minutes = 366 * 24 * 60

pub type Kilograms = Int where 0 <= it <= max_kilograms

// A time since the eruption began. A minute is also the length of a step.
pub type Minute = Int where 0 <= it <= max_minutes

// Returns `part / whole` of the total, rounded down. Cutting a total at a rising series of these
// gives pieces that add up to it exactly.
pub fn portion(total: Kilograms, part: Int, whole: Int) -> Kilograms {
  require 0 <= part <= whole, whole > 0
  claim result * whole <= total * part < (result + 1) * whole

  total.mul_div(part, whole, :floor) else never
}

pub fn time_label(time: Minute) -> Text { "T+{(time / 60).zero_pad(2)}:{(time % 60).zero_pad(2)}" }

expect time_label(6 * 60 + 5) == "T+06:05"
