// Draws ways for a snagged probe to get away, or not to, and checks the aligner against how far the
// probe really went. These know the cable's physics, and nothing of the rule for judging it.
import depth_aligner { Aligner, Cable, Settings, metre, millimetre }
import random

const bottom = 3_000 * metre
const micrometres_per_newton = 540

// Twice the stretch of the sticking rise. README.md gives this as how far a held probe travels.
const travel_to_free = 216 * millimetre

// The probe is caught at the bottom. The data sheet is up to a fifth off, and the samples are
// noisy.
data Rig {
  aligner: Aligner,
  data_sheet: Cable,
  rng: random.Rng,
  jitter: Int,
  wound_in: Int = 0,
  travel: Int = 0,
}

fn Rig.snagged(seed: u64) -> Rig {
  var rng = random.new(seed)
  settings = Settings {
    offsets: [0],
    step: 50 * millimetre,
    reversal_margin: metre,
    cable: Cable { stretch: 144 + rng.below(73), weight: 4_000 },
    sticking_rise: 200,
  }

  jitter = rng.below(2) * rng.below(millimetre)
  var rig = Rig {
    aligner: Aligner.new(settings, bottom, 15_000),
    data_sheet: settings.cable,
    rng,
    jitter,
  }

  for _ in 0..200 + rig.rng.below(200) { rig.sample(5 * millimetre, 0) }
  expect rig.aligner.is_stuck()
  rig
}

// The winch winds in this much, and the probe rises by this much.
fn Rig.sample(edit self, wound_in: Int, travel: Int) {
  @wound_in += wound_in
  @travel += travel
  tension = 15_000 - @wound_in * 4 / metre + @stretch() / micrometres_per_newton
  @aligner.move_to(bottom - @wound_in + @rng.below(@jitter + 1), tension + @rng.below(21) - 10)
}

fn Rig.stretch(self) -> Int { @wound_in - @travel }

test "a probe that slides off isn't held for far, whether the winch stands or pays out" (
  seed: u64,
) {
  var rig = Rig.snagged(seed)
  for _ in 0..rig.rng.below(100) { rig.sample(-5 * millimetre, 0) }

  speed = millimetre * (1 + rig.rng.below(rig.rng.below(300) + 1))
  paid_out = rig.rng.below(2) * rig.rng.below(speed / 5)
  while rig.aligner.is_stuck() {
    expect rig.travel <= travel_to_free
    rig.sample(-paid_out, speed)
  }
}

test "a probe that's worked loose isn't held for far, however little each pull gains" (seed: u64) {
  var rig = Rig.snagged(seed)

  // This is by the data sheet, and allows for the noise.
  limit = 2 * (200 + 20) * 3 * rig.data_sheet.stretch + rig.jitter
  while rig.aligner.is_stuck() {
    expect rig.travel <= limit
    strokes = rig.rng.below(150)
    for stroke in 0..2 * strokes {
      rig.sample(if stroke < strokes { -5 * millimetre } else { 5 * millimetre }, 0)
      if not rig.aligner.is_stuck() { return }
    }

    gain = millimetre * (1 + rig.rng.below(100))
    rig.sample(gain, gain)
  }
}

test "a probe that doesn't move keeps its depth, however it's pulled and eased" (seed: u64) {
  var rig = Rig.snagged(seed)
  held = rig.aligner.depth()
  for _ in 0..20 {
    target = 100 * millimetre + rig.rng.below(2 * metre)
    speed = millimetre * (1 + rig.rng.below(100))
    while rig.wound_in != target {
      rig.sample((target - rig.wound_in).clamp(-speed, speed), 0)
      expect rig.aligner.is_stuck() and rig.aligner.depth() == held
    }
  }
}

// Without the smoothing, jitter that's this much more than a sample's travel can hide the snag.
test "a slow pull on a snag is judged stuck in time, if jitter is smoothed as README.md says" (
  seed: u64,
) {
  cable = Cable { stretch: 180, weight: 0 }
  settings = Settings { offsets: [0], step: metre, reversal_margin: 0, cable, sticking_rise: 200 }
  jitter = 2 * millimetre
  var rng = random.new(seed), aligner = Aligner.new(settings, bottom, 15_000), length = bottom
  var wound_in = 0
  while not aligner.is_stuck() {
    wound_in += 10
    overpull = wound_in / micrometres_per_newton
    expect overpull <= 200 + 21
    measured = bottom - wound_in + rng.below(jitter + 1)
    if measured < length or measured > length + jitter { length = measured }
    aligner.move_to(length, 15_000 + overpull + rng.below(21) - 10)
  }
}
