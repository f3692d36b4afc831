// Draws ways for a snagged probe to get away, or not to, and checks the aligner against how far the
// probe really went. These know the cable's physics, and nothing of the rule for judging it.
import depth_aligner { Aligner, Cable, Settings, metre, millimetre }
import random
import ./rig { Rig, micrometres_per_newton }
import ./run { bottom, steady, usual }

// Twice the stretch of the sticking rise. README.md gives this as how far a held probe travels.
const travel_to_free = 216 * millimetre

// The probe is caught at the bottom, and the data sheet is up to a fifth off.
fn snagged(edit rng: random.Rng) -> Rig {
  cable = Cable { stretch: 144 + rng.below(73), weight: 4_000 }
  var rig = Rig.new(Settings { ..usual, step: 50 * millimetre, cable })
  rig.jitter = rng.below(2) * rng.below(millimetre)
  for _ in 0..200 + rng.below(200) { rig.wind_in_noisily(5 * millimetre, 0, edit rng) }
  expect rig.aligner.is_stuck()
  rig
}

test "a probe that slides off isn't held for far, whether the winch stands or pays out" (
  seed: u64,
) {
  var rng = random.new(seed), rig = snagged(edit rng)
  for _ in 0..rng.below(100) { rig.wind_in_noisily(-5 * millimetre, 0, edit rng) }

  speed = millimetre * (1 + rng.below(rng.below(300) + 1))
  paid_out = rng.below(2) * rng.below(speed / 5)
  while rig.aligner.is_stuck() {
    expect rig.travel() <= travel_to_free
    rig.wind_in_noisily(-paid_out, speed, edit rng)
  }
}

test "a probe that's worked loose isn't held for far, however little each pull gains" (seed: u64) {
  var rng = random.new(seed), rig = snagged(edit rng)

  // This is by the data sheet, and allows for the noise.
  limit = 2 * (200 + 20) * 3 * rig.settings.cable.stretch + rig.jitter
  while rig.aligner.is_stuck() {
    expect rig.travel() <= limit
    strokes = rng.below(150)
    for stroke in 0..2 * strokes {
      rig.wind_in_noisily(
        if stroke < strokes { -5 * millimetre } else { 5 * millimetre },
        0,
        edit rng,
      )
      if not rig.aligner.is_stuck() { return }
    }

    gain = millimetre * (1 + rng.below(100))
    rig.wind_in_noisily(gain, gain, edit rng)
  }
}

test "a probe that doesn't move keeps its depth, however it's pulled and eased" (seed: u64) {
  var rng = random.new(seed), rig = snagged(edit rng)
  held = rig.aligner.depth()
  for _ in 0..20 {
    target = 100 * millimetre + rng.below(2 * metre)
    speed = millimetre * (1 + rng.below(100))
    while rig.wound_in() != target {
      rig.wind_in_noisily((target - rig.wound_in()).clamp(-speed, speed), 0, edit rng)
      expect rig.aligner.is_stuck() and rig.aligner.depth() == held
    }
  }
}

// Without the smoothing, jitter that's this much more than a sample's travel can hide the snag.
test "a slow pull on a snag is judged stuck in time, if jitter is smoothed as README.md says" (
  seed: u64,
) {
  settings = Settings { ..usual, step: metre, reversal_margin: 0 }
  jitter = 2 * millimetre
  var rng = random.new(seed), aligner = Aligner.new(settings, bottom, steady), length = bottom
  var wound_in = 0
  while not aligner.is_stuck() {
    wound_in += 10
    overpull = wound_in / micrometres_per_newton
    expect overpull <= 200 + 21
    measured = bottom - wound_in + rng.below(jitter + 1)
    if measured < length or measured > length + jitter { length = measured }
    aligner.move_to(length, steady + overpull + rng.below(21) - 10)
  }
}
