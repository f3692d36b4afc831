// When a free probe is judged stuck, and where it's then held.
import depth_aligner { Cable, Settings, metre, millimetre, millisecond, second }
import random
import ./rig { Rig, micrometres_per_newton }
import ./run { Run, bottom, doubting, steady, timing }

// Reports a sample that has to be believed, and returns whether the probe is then judged stuck.
fn Run.sticks(edit self, length: Int, tension: Int = steady) -> Bool {
  @sample(length, tension)
  expect not @aligner.is_doubted()
  @aligner.is_stuck()
}

test "a probe that hangs up in a reversal, and then slides down, is followed" {
  var run = Run.new(doubting)
  expect not run.sticks(3_000_540, 14_000)
  expect run.read(1.0) == :filed
  expect not run.sticks(3_000_540)
  expect run.read(9.0) == :filed
  expect not run.sticks(3_000_440)
  expect run.read(8.0) == :filed
  expect run.finish()
    == [(3_000_500, :measured(9.0)), (3_000_400, :measured(8.0)), (3_000_000, :measured(1.0))]
}

test "a probe that slides down slowly is followed" {
  var run = Run.new(doubting)
  for count in 0..=50 {
    expect not run.sticks(3_000_540, 14_000 + 20 * count)
    if count == 25 { expect run.is_near(3_000_270) }
  }

  expect run.is_near(3_000_540)
}

test "a probe that flies off a snag and settles back isn't judged stuck again" {
  var run = Run.new(doubting)
  expect run.sticks(2_999_460, 16_000)
  expect not run.sticks(2_999_450, 14_260)
  expect not run.sticks(2_999_440, 14_700)
  for index, length in [2_999_430, 2_999_330, 2_999_230] {
    expect not run.sticks(length)
    expect run.read(F32(index + 1)) == :filed
  }

  expect run.finish()
    == [(2_999_400, :measured(1.0)), (2_999_300, :measured(2.0)), (2_999_200, :measured(3.0))]
}

test "one low tension doesn't misplace the readings after it" {
  var run = Run.new(doubting)
  expect not run.sticks(2_999_900, 13_600)
  for index, length in [2_999_800, 2_999_700, 2_999_600, 2_999_500] {
    expect not run.sticks(length)
    expect run.read(F32(index + 2)) == :filed
  }

  expect run.finish() == [
    (2_999_800, :measured(2.0)),
    (2_999_700, :measured(3.0)),
    (2_999_600, :measured(4.0)),
    (2_999_500, :measured(5.0)),
  ]
}

test "one low tension on a snag doesn't split its readings" {
  var run = Run.new(doubting)
  expect run.sticks(2_998_920, 17_000) and run.is_near(3_000_000)
  expect run.read(1.0) == :filed
  expect not run.sticks(2_998_920, 15_600)
  expect not run.sticks(2_998_920, 17_000)
  expect run.sticks(2_998_380, 18_000) and run.is_near(3_000_000)
  expect run.read(5.0) == :filed
  expect run.finish() == [(3_000_000, :stuck(3.0))]
}

test "a probe that slides down after a short pull isn't judged stuck" {
  var run = Run.new(doubting)
  expect not run.sticks(3_000_540, 14_000)
  expect not run.sticks(3_000_440, 14_185)

  // The winch stops, or pays a little out.
  length = each(3_000_440, 3_000_450)
  for tension in 14_200..=steady by each(20, 160) { expect not run.sticks(length, tension) }
  expect run.is_near(length)
}

test "a probe that catches between two samples is held where it caught" {
  shift = each(0, -300, 300)
  var run = Run.new(doubting)
  run.aligner.correct_depth(shift * millimetre)
  expect not run.sticks(2_999_900)
  expect run.read(1.0) == :filed
  for (length, tension) in [(2_998_900, 16_112), (2_998_890, 16_130)] {
    expect run.sticks(length, tension) and run.is_near(2_999_500 + shift)
    expect run.read(9.0) == :filed
  }

  expect run.finish() == [(2_999_900 + shift, :measured(1.0)), (2_999_500 + shift, :stuck(9.0))]
}

test "rows fall due as if the probe had moved to where it's held" {
  margin = each(400, 500)
  var run = Run.new(Settings { ..doubting, reversal_margin: margin * millimetre })
  expect run.read(1.0) == :filed
  expect run.sticks(2_998_900, 16_112)
  expect run.values().size == if margin == 400 { 1 } else { 0 }
}

fn Run.catch_between_timed_samples(edit self) {
  for index, (length, tension) in [(2_999_900, steady), (2_998_900, 16_112), (2_998_890, 16_130)] {
    @sample_at((index + 1) * second, length, tension)
  }
}

test "timed readings follow the probe to where it caught, whenever they arrive" {
  var run = Run.new(Settings { ..doubting, timing })
  are_late = each(false, true)
  if are_late { run.catch_between_timed_samples() }
  for (time, reading) in [(1_000, 1), (1_500, 5), (2_000, 8), (2_500, 10)] {
    expect run.read_at(time * millisecond, F32(reading)) == if are_late { :filed } else { :waiting }
  }

  if not are_late { run.catch_between_timed_samples() }
  expect run.finish()
    == [(2_999_900, :measured(1.0)), (2_999_700, :measured(5.0)), (2_999_500, :stuck(9.0))]
  expect run.aligner.lost_count() == 0
}

test "a probe is held at the depth just before, if that's the shallower" {
  var run = Run.new(doubting)
  expect run.sticks(2_999_500, 16_300) and run.aligner.depth() == bottom

  run = Run.new(doubting)
  expect not run.sticks(2_999_900, 14_000) and not run.sticks(2_999_800, 14_000)
  expect run.sticks(2_999_530, 14_500) and run.is_near(2_999_260)
}

test "a probe that comes free and catches again between two samples stays held at the first snag" {
  var run = Run.new(doubting)
  expect run.sticks(2_999_460, 16_000)

  // This sample's length plus stretch is 2,999.2 m.
  expect run.sticks(2_997_300, 18_522) and run.is_near(3_000_000)
}

test "a pull that reaches the sticking rise in a pause is judged once more is wound in" {
  var run = Run.new(doubting)
  expect not run.sticks(2_999_900, 15_185)
  expect not run.sticks(2_999_900, 15_205) and run.aligner.depth() == 3_000_010_696
  expect run.read(1.0) == :filed
  expect run.sticks(2_999_880, 15_250) and run.aligner.depth() == 3_000_010_696
  expect run.read(3.0) == :filed
  expect run.finish() == [(3_000_000, :stuck(2.0))]
}

test "a steep rise that falls back counts toward the pull that goes on" {
  var run = Run.new(doubting)
  expect not run.sticks(2_999_990, 15_250) and run.aligner.depth() == 3_000_124_999
  expect not run.sticks(2_999_950, 15_090) and run.aligner.depth() == 2_999_998_599
  expect run.sticks(2_999_880, 15_220) and run.aligner.depth() == 2_999_998_599
  expect run.finish().is_empty()
}

test "a correction just before the probe catches moves the way there, and where it's held" {
  var run = Run.new(Settings { ..doubting, timing })
  run.sample_at(second, 2_999_900)
  expect run.read_at(second, 1.0) == :filed
  run.correct(-300)
  expect run.read_at(1_500 * millisecond, 5.0) == :waiting
  run.sample_at(2 * second, 2_998_900, 16_112)
  expect run.aligner.is_stuck() and run.aligner.depth() == 2_999_200_259
  expect run.read_at(2 * second, 9.0) == :filed
  expect run.finish()
    == [(2_999_900, :measured(1.0)), (2_999_400, :measured(5.0)), (2_999_200, :stuck(9.0))]
  expect run.counts() == (0, 0)
}

test "a load cell that drops out on a snag costs just the readings around it" {
  var run = Run.new(Settings { ..doubting, timing })
  for (time, length, tension) in [
    (1_000, 2_999_800, 15_400),
    (1_500, 2_999_800, 0),
    (2_000, 2_999_700, 15_600),
  ] {
    run.sample_at(time * millisecond, length, tension)
    expect run.aligner.is_doubted() == (tension == 0)
    expect run.aligner.is_stuck() and run.is_at(3_000_000)
  }

  expect run.read_at(second, 1.0) == :filed
  expect run.read_at(1_200 * millisecond, 50.0) == :no_depth
  expect run.read_at(2 * second, 3.0) == :filed
  expect run.read_at(2_500 * millisecond, 70.0) == :waiting
  expect run.finish() == [(3_000_000, :stuck(2.0))]
  expect run.counts() == (0, 1)
}

test "a false high tension that's believed misplaces just its own reading" {
  var run = Run.new(doubting)
  expect not run.sticks(2_999_900)
  expect run.read(1.0) == :filed
  expect not run.sticks(2_999_890, 16_400) and run.aligner.depth() == 3_000_645_972
  expect run.read(2.0) == :filed
  expect not run.sticks(2_999_800)
  expect run.read(3.0) == :filed
  expect run.finish()
    == [(3_000_600, :measured(2.0)), (2_999_900, :measured(1.0)), (2_999_800, :measured(3.0))]
}

test "of two sensors halfway between rows, only the one that read while stuck is marked" {
  var run = Run.new(Settings { ..doubting, offsets: [250 * millimetre, 250 * millimetre] })
  expect run.read(1.0) == :filed and run.read(2.0, sensor: 1) == :filed
  expect run.sticks(2_999_800, 15_400) and run.is_at(3_000_000)
  expect run.read(4.0, sensor: 1) == :filed
  expect run.finish() == [(2_999_800, :measured(1.0))]
  expect run.values(sensor: 1) == [(2_999_800, :stuck(3.0))]
}

// The tests below know the cable's physics, and nothing of the rule for judging it.

// Rounding the tension to a newton moves the depth by less than this.
const rounding = millimetre

fn Rig.is_followed(self) -> Bool {
  not @aligner.is_stuck() and (@aligner.depth() - @depth).abs() < rounding
}

test "a probe that sinks is followed, whatever the winch is doing" (seed: u64) {
  var rng = random.new(seed), rig = Rig.new(doubting)

  // The winch pays out, stands or winds in, more slowly than the probe sinks.
  speed = millimetre * (2 + rng.below(rng.below(500) + 1))
  winding = each(-1, 0, 1) * rng.below(speed / 2)
  count = 1 + rng.below(800 * millimetre / (speed + winding))
  rig.wind_in(-count * (speed + winding), 0)
  for _ in 0..count {
    rig.wind_in(winding, -speed)
    expect rig.is_followed()
  }

  logging = rng.below(100 * millimetre)
  for _ in 0..100 {
    rig.wind_in(logging, logging)
    expect rig.is_followed()
  }
}

test "one false tension, low or high, misplaces no later sample" (seed: u64) {
  var rng = random.new(seed), rig = Rig.new(doubting)
  error = 1 + rng.below(1_200)

  // At any higher speed, the winch can't tell the rise from a snag and a wrong data sheet.
  speed = rng.below(error * (micrometres_per_newton - 1) / 2)
  rig.wind_in(speed, speed, each(-error, error))
  for _ in 0..100 {
    rig.wind_in(speed, speed)
    expect rig.is_followed()
  }
}

test "a snag is noticed through any noise that's allowed, with a data sheet that's a fifth off" (
  seed: u64,
) {
  cable = Cable { stretch: each(144, 180, 216), weight: 0 }
  var rng = random.new(seed), rig = Rig.new(Settings { ..doubting, cable })
  swing = each(20, 100, 199)
  while not rig.aligner.is_stuck() {
    expect rig.stretch() <= (200 + swing) * micrometres_per_newton
    rig.wind_in(20, 0, rng.below(swing + 1))
  }
}

test "sinking under a still winch doesn't count toward a later rise" (seed: u64) {
  var rng = random.new(seed), rig = Rig.new(doubting)
  lag = 150 + rng.below(600)
  rig.wind_in(-lag * millimetre, 0)
  for count in 0..lag + 300 {
    if count < lag {
      rig.wind_in(0, -millimetre, rng.below(21))
    } else {
      rig.wind_in(60 * millimetre, 60 * millimetre, rng.below(21))
    }

    expect not rig.aligner.is_stuck()
  }
}

test "a probe is held where it caught, however far it had gone since the last sample" (seed: u64) {
  var rng = random.new(seed), rig = Rig.new(doubting)
  travel = rng.below(2 * metre)
  rig.wind_in(2 * travel + 110 * millimetre + rng.below(metre), travel)

  // After a long gap, it's the third sample that's believed.
  for _ in 0..2 { rig.wind_in(10 * millimetre, 0) }
  expect rig.aligner.is_stuck() and (rig.aligner.depth() - rig.depth).abs() < rounding
}

// Pulls slowly on a snag, up to 3,000 N. The noise is 90 N either way, and the length is in steps.
fn is_noticed(seed: u64, length_step: Int) -> Bool {
  var rng = random.new(seed), rig = Rig.new(doubting)
  speed = 200
  while rig.stretch() < 3_000 * micrometres_per_newton {
    rig.wind_in(speed, 0, rng.below(181) - 90, (rig.wound_in() + speed) % length_step)
    if rig.aligner.is_stuck() { return true }
  }

  false
}

test "heavy noise can hide a snag if the length is coarse" {
  seeds = List.filled_by(120, seed => u64(seed))
  expect seeds.all(seed => is_noticed(seed, 10 * millimetre))
  expect seeds.any(seed => not is_noticed(seed, 40 * millimetre))
}
