// Draws logs with faults in them, and checks the rows against what really happened in the well.
// These know nothing of the rule for doubting a sample.
import depth_aligner { Aligner, Settings, Value, metre, millimetre }
import random
import ../demo/well { Snag, Well, cable }

const bottom = 3_000 * metre

const trusting = Settings {
  offsets: [0, 1_234 * millimetre],
  step: 50 * millimetre,
  reversal_margin: 500 * millimetre,
  cable,
  sticking_rise: 200,
}

// What the winch reports at one moment, and what the sensors then read.
data Sample { length: Int, tension: Int, reading: Int }

// The first sample starts the log.
fn rows_of(settings: Settings, samples: [Sample]) -> List<(Int, List<Value>)> {
  var aligner = Aligner.new(settings, samples[0].length, samples[0].tension)
  var rows = List<(Int, List<Value>)>(), values = aligner.blank_row()
  for sample in samples {
    aligner.move_to(sample.length, sample.tension)
    while aligner.next_row(edit values) is some(depth) { rows.push((depth, values)) }
    for sensor in 0..values.size { _ = aligner.record(sensor, F32(sample.reading)) }
  }

  aligner.finish()
  while aligner.next_row(edit values) is some(depth) { rows.push((depth, values)) }
  rows
}

// About 10 m of the simulated well, with changes of speed, reversals, a snag and noise.
fn true_log(edit rng: random.Rng) -> List<Sample> {
  var well = Well.new(bottom, Snag { depth: bottom - 4 * metre, strength: 3_000 })
  var samples = List<Sample>()
  for leg in 0..15 {
    speed = if leg % 5 == 4 { -rng.below(8) } else { 10 + rng.below(20) }
    for _ in 0..45 {
      tension = well.tension() + rng.below(21) - 10
      samples.push(Sample { length: well.length, tension, reading: rng.below(100) })
      well.wind_in(speed * millimetre)
    }
  }

  samples
}

// Puts a burst of faults after about one true sample in ten.
fn expect_no_trace(
  settings: Settings,
  seed: u64,
  burst: fn(edit random.Rng, Sample) -> List<Sample>,
) {
  var rng = random.new(seed), spoiled = List<Sample>()
  clean = true_log(edit rng)
  for sample in clean {
    spoiled.push(sample)
    if rng.below(10) == 0 { spoiled.append(burst(edit rng, sample)) }
  }

  expect rows_of(settings, spoiled) == rows_of(trusting, clean)
}

fn cable_weight(length: Int) -> Int { length * cable.weight / (1_000 * metre) }

// Up to 20 m more is paid out, and the winch holds nothing but cable.
fn slack_spell(edit rng: random.Rng, real: Sample) -> List<Sample> {
  List.filled_by(1 + rng.below(30), _ => Sample {
    length: real.length + rng.below(20 * metre),
    tension: cable_weight(real.length) - rng.below(1_000),
    reading: 999,
  })
}

test "spells of slack leave no trace, however long they are" (seed: u64) {
  expect_no_trace(Settings { ..trusting, slack_drop: 2_000 }, seed, slack_spell)
}

test "a probe that's set down on a ledge and picked up only has values at the ledge" (seed: u64) {
  var rng = random.new(seed), samples = List<Sample>()
  probe_weight = 1_000 + rng.below(5_000)
  speed = millimetre * (20 + rng.below(100))
  for moment in 0..=600 {
    paid_out = min(moment, 600 - moment) * speed

    // The cable gives up its stretch, at 540 micrometres a newton, and then piles up.
    held = max(probe_weight - paid_out / 540, 0)
    tension = cable_weight(bottom) + held + rng.below(21) - 10
    samples.push(Sample { length: bottom + paid_out, tension, reading: 7 })
  }

  settings = Settings {
    ..trusting,
    offsets: [0],
    reversal_margin: 40 * metre,
    slack_drop: probe_weight * (1 + rng.below(9)) / 10,
  }

  filled = rows_of(settings, samples).filter(row => row.1[0] is not :missing)
  expect filled.map(row => row.0) == [bottom]

  // The pick-up is judged stuck if it raises the tension by the sticking rise.
  expect filled[0].1[0] is :measured(mean) | :stuck(mean) and mean == 7.0
}

// The length or the tension is wrong, either way, by enough to move the depth well over a metre.
fn false_sample(edit rng: random.Rng, real: Sample) -> Sample {
  sign = 2 * rng.below(2) - 1
  if rng.below(2) == 0 {
    Sample { ..real, length: real.length + sign * (2 + rng.below(100)) * metre, reading: 999 }
  } else {
    Sample { ..real, tension: real.tension + sign * (3_000 + rng.below(20_000)), reading: 999 }
  }
}

// One false sample, the same one twice, or two different ones.
fn glitch(edit rng: random.Rng, real: Sample) -> List<Sample> {
  first = false_sample(edit rng, real)
  match rng.below(3) {
    0 => [first]
    1 => [first, first]
    else => [first, false_sample(edit rng, real)]
  }
}

test "false samples leave no trace, whether the probe is free or stuck" (seed: u64) {
  expect_no_trace(Settings { ..trusting, max_jump: metre }, seed, glitch)
}

test "false samples and slack together leave no trace" (seed: u64) {
  expect_no_trace(Settings { ..trusting, max_jump: metre, slack_drop: 2_000 }, seed, mixed_faults)
}

fn mixed_faults(edit rng: random.Rng, real: Sample) -> List<Sample> {
  repeated = glitch(edit rng, real)
  repeated + slack_spell(edit rng, real) + repeated
}

// This keeps doubt from being the answer to everything.
test "a gap in the telemetry costs at most the two samples after it" (seed: u64) {
  var rng = random.new(seed)
  whole = true_log(edit rng)
  lost = 1 + rng.below(300)
  back = lost + rng.below(300)
  rows = rows_of(Settings { ..trusting, max_jump: metre }, whole[..lost] + whole[back..])
  expect [0, 1, 2].any(cost => rows == rows_of(trusting, whole[..lost] + whole[back + cost..]))
}
