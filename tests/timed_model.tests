// Adds times to the plain version. It keeps every sample for good, doubted or not, and searches
// them all for each reading.
import depth_aligner { Aligner, Settings, TimedFiling, Timing }
import random
import ./model {
  Model, cable, compare_correction, compare_probe, compare_readings, compare_row, least_offset,
  start,
}

// `shift` is the sum of the corrections that were made while this was the last believed sample.
data Sample { time: Int, is_believed: Bool, depth: Int, spell: Int?, shift: Int = 0 }
data Taken { time: Int, sensor: Int, value: F32 }

data TimedModel {
  plain: Model,
  timing: Timing,
  samples: List<Sample>,
  waiting: List<Taken> = [],
  lost: Int = 0,
}

fn TimedModel.new(settings: Settings, timing: Timing) -> TimedModel {
  first = Sample { time: timing.start_time, is_believed: true, depth: start, spell: none }
  TimedModel { plain: Model.new(settings, start), timing, samples: [first] }
}

fn TimedModel.kept_times(self) -> List<Int> {
  @samples
    .filter(sample => sample.is_believed)
    .last_items(@timing.kept_samples)
    .map(sample => sample.time)
}

fn TimedModel.now(self) -> Int { @kept_times().max() else panic("the start is believed") }

fn TimedModel.move_at(edit self, time: Int, length: Int, tension: Int) {
  @plain.move_to(length, tension)
  judge = @plain.judge
  is_believed = not judge.is_doubted()
  @samples.push(Sample { time, is_believed, depth: @plain.depth(), spell: judge.spell() })
  for reading in replace(edit @waiting, []) {
    if @record(reading) is :too_late | :no_depth { @lost += 1 }
  }
}

fn TimedModel.record(edit self, reading: Taken) -> TimedFiling {
  if reading.time > @now() {
    if @waiting.size == @timing.max_waiting { return :no_room }
    @waiting.push(reading)
    return :waiting
  }

  if @kept_times().all(time => time > reading.time) { return :too_late }
  (depth, spell) = @place(reading.time) else return :no_depth
  if @plain.file(reading.sensor, reading.value, depth, spell) is :filed {
    :filed
  } else {
    :too_late
  }
}

fn TimedModel.place(self, time: Int) -> (Int, Int?)? {
  first = @samples.find_last_where(sample => sample.is_believed and sample.time <= time)
    else panic("too early")
  last =
    @samples.find_where(sample => sample.is_believed and sample.time >= time) else panic("too late")
  (before, after) = (@samples[first], @samples[last])
  if first == last { return (before.depth, before.spell) }
  if after.time - before.time > @timing.max_gap or last > first + 1 { return none }
  corrected = before.depth + before.shift
  if before.spell is not none { return (corrected, before.spell) }
  weighted = corrected * (after.time - time) + after.depth * (time - before.time)
  (weighted.floor_div(after.time - before.time), none)
}

fn draw_settings(edit rng: random.Rng, timing: Timing) -> Settings {
  Settings {
    offsets: List.filled_by(1 + rng.below(3), _ => least_offset + rng.below(31)),
    step: 1 + rng.below(12),
    reversal_margin: rng.below(4) * rng.below(20),
    cable,
    sticking_rise: 10,
    slack_drop: if rng.below(2) == 0 { 15 } else { none },
    max_jump: if rng.below(2) == 0 { 45 } else { none },
    timing,
  }
}

// Times are a few microseconds apart, so that they often tie or land exactly on a limit.
test "a timed log agrees with a plain list of samples and readings" (seed: u64) {
  var rng = random.new(seed)
  timing = Timing {
    start_time: 100,
    kept_samples: 2 + rng.below(6),
    max_waiting: rng.below(12),
    max_gap: 1 + rng.below(10),
  }

  settings = draw_settings(edit rng, timing)
  var aligner = Aligner.new(settings, start, 0), timed = TimedModel.new(settings, timing)
  var length = start
  has_corrections = each(false, true)
  for _ in 0..60 {
    time = timed.now() + 1 + rng.below(8)
    length -= rng.below(50) - 15
    tension = rng.below(60) - 20
    aligner.move_at(time, length, tension)
    timed.move_at(time, length, tension)

    // The rows are usually all taken, but sometimes some are left for a later sample.
    for _ in 0..if rng.below(4) == 0 { rng.below(3) } else { Int.max_value() } {
      if not compare_row(edit aligner, edit timed.plain) { break }
    }

    if rng.below(4) == 0 {
      compare_readings(edit aligner, edit timed.plain, F32(rng.below(1_000)))
    }

    for _ in 0..rng.below(10) {
      if has_corrections and rng.below(8) == 0 { correct_both(edit aligner, edit timed, edit rng) }
      reading = Taken {
        time: time + rng.below(41) - 20,
        sensor: rng.below(settings.offsets.size),
        value: F32(rng.below(1_000)),
      }

      compare_timed_reading(edit aligner, edit timed, reading)
    }

    compare_probe(aligner, timed.plain)
    expect aligner.waiting_count() == timed.waiting.size and aligner.lost_count() == timed.lost
  }

  aligner.finish()
  timed.plain.is_finished = true
  while compare_row(edit aligner, edit timed.plain) {}
  expect aligner.waiting_count() == 0 and aligner.lost_count() == timed.lost + timed.waiting.size
}

fn correct_both(edit aligner: Aligner, edit timed: TimedModel, edit rng: random.Rng) {
  amount = (rng.below(9) - 4) * (1 + rng.below(2) * rng.below(12))
  if compare_correction(edit aligner, edit timed.plain, amount) {
    edit last =
      timed.samples.last_where(sample => sample.is_believed) else panic("the start is believed")
    last.shift += amount
  }

  compare_probe(aligner, timed.plain)
  if rng.below(4) > 0 {
    while compare_row(edit aligner, edit timed.plain) {}
  }
}

fn compare_timed_reading(edit aligner: Aligner, edit timed: TimedModel, reading: Taken) {
  if timed.plain.has_row() {
    expect aligner.record_at(reading.time, reading.sensor, reading.value) fails :rows_waiting
  } else {
    expect aligner.record_at(reading.time, reading.sensor, reading.value) == timed.record(reading)
  }
}
