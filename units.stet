// Lengths are whole micrometres, so that no rounding builds up over a well, and steps in metres and
// in inches are both exact. The ranges are far beyond any real well, and are only here to keep the
// arithmetic within 64 bits.

pub const millimetre = 1_000
pub const metre = 1_000 * millimetre
pub const kilometre = 1_000 * metre

pub const max_length = 50 * kilometre

pub type Length = Int where 0 <= it <= max_length
pub type Step = Int where 1 <= it <= max_length
