// A probe whose true depth a test chooses, on a cable that gives the tension to match. It knows the
// cable's physics, and nothing of the rule for judging it.
import depth_aligner { Aligner, Settings, metre }
import random
import ./run { bottom, steady }

// The cable's true stretch at the bottom, whatever the settings say.
pub const micrometres_per_newton = 540

// Unlike a Run's, a Rig's lengths and depths are in micrometres, since they're drawn that finely.
pub data Rig {
  settings: Settings,
  aligner: Aligner,
  length: Int = bottom,
  depth: Int = bottom,
  // The most that a noisy sample adds to the length.
  jitter: Int = 0,
}

pub fn Rig.new(settings: Settings) -> Rig {
  Rig { settings, aligner: Aligner.new(settings, bottom, steady) }
}

// The winch winds in this much and the probe rises by this much. The sample has these errors.
pub fn Rig.wind_in(
  edit self,
  amount: Int,
  travel: Int,
  tension_error: Int = 0,
  length_error: Int = 0,
) {
  @length -= amount
  @depth -= travel
  lost_weight = @wound_in() * @settings.cable.weight / (1_000 * metre)
  overpull = @stretch() * bottom / (@length * micrometres_per_newton)
  @aligner.move_to(@length + length_error, steady - lost_weight + overpull + tension_error)
}

// The same, with a length that jitters and a tension that's up to 10 N off.
pub fn Rig.wind_in_noisily(edit self, amount: Int, travel: Int, edit rng: random.Rng) {
  length_error = rng.below(@jitter + 1)
  @wind_in(amount, travel, rng.below(21) - 10, length_error)
}

// These are totals since the start.
pub fn Rig.wound_in(self) -> Int { bottom - @length }
pub fn Rig.travel(self) -> Int { bottom - @depth }
pub fn Rig.stretch(self) -> Int { @depth - @length }
