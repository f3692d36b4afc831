// The log that the worked examples are written in terms of.
import depth_aligner {
  Aligner, Cable, Filing, Settings, TimedFiling, Timing, Value, metre, millimetre, second,
}

// The length and the tension that a log starts at.
pub const bottom = 3_000 * metre
pub const steady = 15_000

// At the bottom, this cable stretches by 0.54 mm for each newton.
pub const usual = Settings {
  offsets: [0],
  step: 100 * millimetre,
  reversal_margin: metre,
  cable: Cable { stretch: 180, weight: 0 },
  sticking_rise: 200,
}

pub const doubting = Settings { ..usual, slack_drop: 1_500, max_jump: metre }

pub const timing = Timing { start_time: 0, kept_samples: 4, max_waiting: 4, max_gap: 2 * second }
pub const timed = Settings { ..usual, timing }

// An aligner, and the rows that it has released. A Run's lengths and depths are all in millimetres.
// Its times are in microseconds, like the aligner's.
pub data Run { aligner: Aligner, rows: List<(Int, List<Value>)> = [] }

pub fn Run.new(settings: Settings) -> Run { Run { aligner: Aligner.new(settings, bottom, steady) } }

pub fn Run.take_rows(edit self) {
  var values = @aligner.blank_row()
  while @aligner.next_row(edit values) is some(depth) { @rows.push((depth / millimetre, values)) }
}

pub fn Run.sample(edit self, length: Int, tension: Int = steady) {
  @aligner.move_to(length * millimetre, tension)
  @take_rows()
}

pub fn Run.sample_at(edit self, time: Int, length: Int, tension: Int = steady) {
  @aligner.move_at(time, length * millimetre, tension)
  @take_rows()
}

pub fn Run.correct(edit self, amount: Int) {
  @aligner.correct_depth(amount * millimetre)
  @take_rows()
}

pub fn Run.read(edit self, reading: F32, sensor: Int = 0) -> Filing {
  @aligner.record(sensor, reading)
}

pub fn Run.read_at(edit self, time: Int, reading: F32, sensor: Int = 0) -> TimedFiling {
  @aligner.record_at(time, sensor, reading)
}

// Whether the probe is at this depth to the micrometre.
pub fn Run.is_at(self, depth: Int) -> Bool { @aligner.depth() == depth * millimetre }

// Whether it's less than a millimetre away.
pub fn Run.is_near(self, depth: Int) -> Bool {
  (@aligner.depth() - depth * millimetre).abs() < millimetre
}

// How many readings are waiting, and how many have been lost.
pub fn Run.counts(self) -> (Int, Int) { (@aligner.waiting_count(), @aligner.lost_count()) }

// A sensor's values in the rows so far, without those that are missing.
pub fn Run.values(self, sensor: Int = 0) -> List<(Int, Value)> {
  @rows.map(row => (row.0, row.1[sensor])).filter(row => row.1 is not :missing)
}

// Finishes the log, and returns the values that a sensor has in it.
pub fn Run.finish(edit self, sensor: Int = 0) -> List<(Int, Value)> {
  @aligner.finish()
  @take_rows()
  @values(sensor)
}
