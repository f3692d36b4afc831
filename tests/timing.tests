// Samples and readings that come with their times.
import depth_aligner { Aligner, Cable, Settings, Timing, Value, metre, millimetre, second }

const bottom = 3_000 * metre
const steady = 15_000
const last_time = 1_000_000_000_000_000_000

const timing = Timing { start_time: 0, kept_samples: 4 }

const usual = Settings {
  offsets: [0],
  step: 100 * millimetre,
  reversal_margin: metre,
  cable: Cable { stretch: 180, weight: 0 },
  sticking_rise: 200,
  timing,
}

// An aligner, and the rows that it has released. Lengths and depths here are in millimetres.
data Run { aligner: Aligner, rows: List<(Int, List<Value>)> = [] }

fn Run.new(settings: Settings = usual) -> Run {
  Run { aligner: Aligner.new(settings, bottom, steady) }
}

fn Run.take_rows(edit self) {
  var values = @aligner.blank_row()
  while @aligner.next_row(edit values) is some(depth) { @rows.push((depth / millimetre, values)) }
}

fn Run.sample(edit self, time: Int, length: Int, tension: Int = steady) {
  @aligner.move_at(time, length * millimetre, tension)
  @take_rows()
}

test "a timed sample moves the probe and makes rows due" {
  var run = Run.new()
  run.sample(second, 2_999_800)
  expect run.aligner.depth() == 2_999_800 * millimetre
  expect run.rows.map(row => row.0) == [3_001_000, 3_000_900]
}

test "a sample needs a time that's in range, and later than the last believed one" {
  var run = Run.new()
  expect run.aligner.move_to(0, steady) fails :time_needed
  expect run.aligner.move_at(each(-1, last_time + 1), 0, steady) fails :time_out_of_range
  expect run.aligner.move_at(0, 0, steady) fails :time_not_later
  run.sample(last_time, 3_000_000)
  expect run.aligner.move_at(each(1, last_time), 0, steady) fails :time_not_later
  expect run.aligner.depth() == bottom
}

test "without timing, a timed sample fails" {
  var run = Run.new(Settings { ..usual, timing: none })
  expect run.aligner.move_at(each(-1, second), bottom, steady) fails :no_timing
}

test "a sample's other failures come before those of timing" {
  var run = Run.new(each(usual, Settings { ..usual, timing: none }))
  expect run.aligner.move_to(-1, steady) fails :length_out_of_range
  expect run.aligner.move_at(-1, -1, steady) fails :length_out_of_range
  expect run.aligner.move_at(-1, bottom, 500_001) fails :tension_out_of_range
  run.aligner.finish()
  expect run.aligner.move_to(bottom, steady) fails :finished
  expect run.aligner.move_at(-1, bottom, steady) fails :finished
}

test "a doubted sample's time is forgotten, and a sample that fails doesn't add to a run" {
  var run = Run.new(Settings { ..usual, max_jump: metre })
  run.sample(last_time, 2_950_000)
  expect run.sample(0, 2_950_000) fails :time_not_later
  run.sample(2 * second, 2_950_000)
  expect run.aligner.is_doubted()
  run.sample(second, 2_950_000)
  expect not run.aligner.is_doubted()
}
