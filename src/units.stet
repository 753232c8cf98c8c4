// The whole units that ash and time are counted in.

// This is ten times what the highest column releases in the longest time.
pub const max_kilograms = 10_000_000_000_000_000

pub const max_minutes = 366 * 24 * 60

pub type Kilograms = Int where 0 <= it <= max_kilograms

// A time since the eruption began. A minute is also the length of a step.
pub type Minute = Int where 0 <= it <= max_minutes
