// A simulated well, which stands in for a real winch. Its cable stretches, and its probe drags on
// the wall and can catch on a snag.
import depth_aligner { Cable, metre, millimetre }

pub const cable = Cable { stretch: 180, weight: 4_000 }

const probe_weight = 3_000

// The furthest that the probe can fly between two samples.
const top_speed = 250 * millimetre

// Holds the probe at this depth until the pull on it is this many newtons more than usual.
pub data Snag { depth: Int, strength: Int }

pub type Well { pub readonly length: Int, pub readonly probe_depth: Int, snag: Snag?, drag: Int }

// The drag is the newtons that it takes to slide the probe along the wall.
pub fn Well.new(depth: Int, snag: Snag?, drag: Int = 60) -> Well {
  Well { length: depth, probe_depth: depth, snag, drag }
}

pub fn Well.tension(self) -> Int {
  probe_weight + @drag + @length * cable.weight / (1_000 * metre) + @overpull(@probe_depth)
}

// Winds in this much cable, or pays it out if the amount is negative.
pub fn Well.wind_in(edit self, amount: Int) {
  @length -= amount

  // The probe doesn't slide back until its drag has changed direction.
  slack = 2 * @drag * @nanometres_per_newton() / 1_000
  @probe_depth = max(@probe_depth, @length - slack)
  if @probe_depth <= @length { return }

  @probe_depth = max(@length, @probe_depth - top_speed)
  if @snag is some(snag) and @probe_depth < snag.depth {
    if @overpull(snag.depth) < snag.strength { @probe_depth = snag.depth } else { @snag = none }
  }
}

fn Well.overpull(self, probe_depth: Int) -> Int {
  (probe_depth - @length) * 1_000 / @nanometres_per_newton()
}

fn Well.nanometres_per_newton(self) -> Int { @length * cable.stretch / metre }
