// Lengths are whole micrometres, so that no rounding builds up over a well, and steps in metres and
// in inches are both exact. The ranges are far beyond any real well, and are only here to keep the
// arithmetic within 64 bits.

pub const millimetre = 1_000
pub const metre = 1_000 * millimetre
pub const kilometre = 1_000 * metre

pub const max_length = 50 * kilometre

pub type Length = Int where 0 <= it <= max_length
pub type Step = Int where 1 <= it <= max_length

// A true depth can be outside the range of a Length, since it allows for the cable's stretch.
pub type Depth = Int where -2_000 * kilometre <= it <= 2_000 * kilometre

pub const max_correction = 100 * metre

// The total of a log's corrections, and a Depth with that added.
pub type Correction = Int where -max_correction <= it <= max_correction
pub type CorrectedDepth = Int where -2_001 * kilometre <= it <= 2_001 * kilometre

// In newtons. A load cell can read a little below zero when the cable is slack.
pub type Tension = Int where -500_000 <= it <= 500_000

// Times are whole microseconds on one clock.
pub const millisecond = 1_000
pub const second = 1_000 * millisecond

pub type Time = Int where 0 <= it <= 1_000_000_000_000_000_000
