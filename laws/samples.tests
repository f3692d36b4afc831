// A law says nothing if no samples can meet its conditions, so each is run on some that do.
import ../depth_aligner { Aligner, Cable, Settings, Timing, metre, millimetre }
import ../motion { Winch }

// At this depth, the cable stretches by about a millimetre for each newton.
pub fn sample(millimetres: Int, newtons: Int) -> Winch {
  Winch { length: 5_000 * metre - millimetres * millimetre, tension: 20_000 + newtons }
}

pub const usual = Settings {
  offsets: [0, 300 * millimetre],
  step: 100 * millimetre,
  reversal_margin: 0,
  cable: Cable { stretch: 200, weight: 0 },
  sticking_rise: 200,
}

pub const timing = Timing { start_time: 0, kept_samples: 2, max_waiting: 1, max_gap: 10 }

pub fn started(settings: Settings = usual) -> Aligner {
  Aligner.new(settings, sample(0, 0).length, sample(0, 0).tension)
}
