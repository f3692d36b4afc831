// Samples that shouldn't be believed, and the readings that are taken under them.
import depth_aligner { Aligner, Cable, Settings, Value, metre, millimetre }

const bottom = 3_000 * metre
const steady = 15_000

// At the bottom, this cable stretches by 0.54 mm for each newton.
const usual = Settings {
  offsets: [0],
  step: 100 * millimetre,
  reversal_margin: 100 * millimetre,
  cable: Cable { stretch: 180, weight: 0 },
  sticking_rise: 200,
  slack_drop: 3_000,
  max_jump: metre,
}

const heavy = Cable { stretch: 180, weight: 4_000 }

// An aligner, and the rows that it has released. Their depths are in millimetres.
data Run { aligner: Aligner, rows: List<(Int, Value)> = [] }

fn Run.new(settings: Settings) -> Run { Run { aligner: Aligner.new(settings, bottom, steady) } }

fn Run.take_rows(edit self) {
  var values = @aligner.blank_row()
  while @aligner.next_row(edit values) is some(depth) {
    @rows.push((depth / millimetre, values[0]))
  }
}

// Reports a sample, takes the rows, and returns whether the sample was believed.
fn Run.believes(edit self, length: Int, tension: Int = steady) -> Bool {
  @aligner.move_to(length, tension)
  @take_rows()
  not @aligner.is_doubted()
}

fn Run.finish(edit self) {
  @aligner.finish()
  @take_rows()
}

fn Run.filled_rows(self) -> List<(Int, Value)> { @rows.filter(row => row.1 is not :missing) }

test "a probe that sits on a ledge files nothing while its cable is slack" {
  var run = Run.new(Settings { ..usual, reversal_margin: 10 * metre, max_jump: none })
  for (millimetres, tension, reading) in [
    (3_001_080, 13_000, 1),
    (3_002_160, 11_000, 2),
    (3_007_160, 11_000, 3),
    (3_001_080, 13_000, 10),
  ] {
    is_taut = tension == 13_000
    expect run.believes(millimetres * millimetre, tension) == is_taut
    expect run.aligner.record(0, F32(reading)) == if is_taut { :filed } else { :no_depth }
  }

  run.finish()
  expect run.filled_rows() == [(3_000_000, :measured(5.5))]
}

test "picking a probe up from a ledge is judged stuck there, like any pull that doesn't move it" {
  var run = Run.new(usual)
  expect not run.believes(3_007_160 * millimetre, 11_000)
  expect run.believes(3_001_080 * millimetre, 13_000) and not run.aligner.is_stuck()
  expect run.believes(3_000_540 * millimetre, 14_000) and run.aligner.is_stuck()
  expect run.aligner.depth() == 2_999_999_612
}

test "slack is measured from what the start and the cable's weight explain" {
  var run = Run.new(Settings { ..usual, cable: heavy, max_jump: none })
  expect run.believes(3_001 * metre, 12_005) and run.aligner.depth() == 2_999_380_001
  expect not run.believes(3_001 * metre, 12_004) and run.aligner.depth() == 2_999_380_001
}

test "a fraction of a newton of cable counts toward slack" {
  var run = Run.new(Settings { ..usual, cable: heavy, max_jump: none })

  // These lengths explain 14,999.6 N and 15,000.4 N.
  expect run.believes(2_999_900 * millimetre, 12_000)
  expect not run.believes(2_999_900 * millimetre, 11_999)
  expect run.believes(3_000_100 * millimetre, 12_001)
  expect not run.believes(3_000_100 * millimetre, 12_000)
}

test "a doubted sample doesn't free a stuck probe" {
  var run = Run.new(usual)
  expect run.believes(2_999_838 * millimetre, 15_300)
  expect run.aligner.is_stuck() and run.aligner.depth() == 2_999_999_991
  expect run.aligner.record(0, 1.0) == :filed

  expect not run.believes(2_999_838 * millimetre, 0) and run.aligner.is_stuck()
  expect run.aligner.record(0, 50.0) == :no_depth

  expect run.believes(2_999_784 * millimetre, 15_400)
  expect run.aligner.is_stuck() and run.aligner.depth() == 2_999_999_991
  expect run.aligner.record(0, 3.0) == :filed
  run.finish()
  expect run.rows.last() == (3_000_000, :stuck(2.0))
}

test "a reading that would be too late has no depth while in doubt" {
  var run = Run.new(usual)
  expect run.believes(3_001 * metre) and run.aligner.record(0, 1.0) == :too_late
  expect not run.believes(3_001 * metre, 0) and run.aligner.record(0, 1.0) == :no_depth
}

test "failures, rows that were already due and finishing are as usual while in doubt" {
  var run = Run.new(usual)
  expect run.aligner.record(0, 1.0) == :filed
  run.aligner.move_to(2_999_900 * millimetre, steady)
  run.aligner.move_to(2_999_900 * millimetre, 0)
  expect run.aligner.record(0, 2.0) fails :rows_waiting
  run.take_rows()
  expect run.rows == [(3_000_100, :missing)]
  expect run.aligner.record(0, F32.infinity()) fails :not_finite

  run.finish()
  expect run.rows[1..] == [(3_000_000, :measured(1.0)), (2_999_900, :missing)]
  expect run.aligner.record(0, 2.0) fails :finished
  expect run.aligner.move_to(bottom, steady) fails :finished
  expect run.aligner.is_doubted()
}

test "one false length or tension costs no real reading" {
  var run = Run.new(Settings { ..usual, slack_drop: none })
  (length, tension) = each((2_950 * metre, steady), (bottom, 0))
  _ = run.believes(length, tension)
  expect run.believes(2_999_900 * millimetre)
  expect run.aligner.record(0, 2.0) == :filed
}

test "a false length is doubted, and the log goes on from the next sample" {
  var run = Run.new(usual)
  expect not run.aligner.is_doubted()
  expect not run.believes(2_950 * metre)
  expect run.aligner.depth() == bottom and run.rows.is_empty()
  expect run.aligner.record(0, 1.0) == :no_depth
  expect run.aligner.record(1, 1.0) fails :no_such_sensor

  expect run.believes(2_999_900 * millimetre)
  expect run.rows == [(3_000_100, :missing)]
  expect run.aligner.record(0, 2.0) == :filed
  run.finish()
  expect run.rows[1..] == [(3_000_000, :missing), (2_999_900, :measured(2.0))]
}

test "slack is doubted however long it lasts, and a spike after it isn't sticking" {
  var run = Run.new(usual)
  for tension in [0, 0, 0, 0, 30_000] {
    expect not run.believes(bottom, tension) and not run.aligner.is_stuck()
  }

  expect run.believes(bottom) and not run.aligner.is_stuck() and run.rows.is_empty()
}

test "with no slack drop, a false tension that lasts three samples is believed" {
  var run = Run.new(Settings { ..usual, slack_drop: none })
  for count in 1..=3 { expect run.believes(bottom, 0) == (count == 3) }
  expect run.aligner.depth() == 2_991_900 * millimetre
}

test "a jump is more than the limit above or below the last believed sample" {
  var run = Run.new(usual)
  expect run.believes(2_999_000_000)
  expect not run.believes(2_997_999_999)
  expect not run.believes(3_000_000_001)
}

test "the third sample after a gap is believed, and a call that fails counts for nothing" {
  var run = Run.new(usual)
  expect not run.believes(2_990 * metre) and not run.believes(2_989_900 * millimetre)
  expect run.aligner.move_to(-1, steady) fails :length_out_of_range
  expect run.aligner.is_doubted()
  expect run.believes(2_989_800 * millimetre)
  expect run.rows == List.filled_by(102, index => (3_000_100 - 100 * index, Value.missing))
}

test "a jump that's too far from the one before begins a new run" {
  var run = Run.new(usual)
  for index, millimetres in [2_990_000, 2_980_000, 2_979_900, 2_979_800] {
    expect run.believes(millimetres * millimetre) == (index == 3)
  }
}

test "a believed sample or a slack one ends a run" {
  var run = Run.new(usual)
  for index, metres in [2_990, 2_990, 3_000, 2_990, 2_990, 3_000, 2_990] {
    expect run.believes(metres * metre, if index == 5 { 0 } else { steady }) == (index == 2)
  }
}

test "a stuck probe's jumps are measured from the last sample's own depth, not the held one" {
  var run = Run.new(usual)
  length = 2_999_800 * millimetre
  expect run.believes(length, 15_400)

  // Each 1,500 N adds 810 mm to a sample's own depth.
  for pull in 1..=3 { expect run.believes(length, 15_400 + pull * 1_500) }
  expect run.aligner.is_stuck() and run.aligner.depth() == bottom
  expect not run.believes(bottom)
}

test "a false length that gets through can have the next two true samples doubted" {
  var run = Run.new(Settings { ..usual, reversal_margin: metre, slack_drop: 1_500 })
  expect run.believes(3_000_950 * millimetre)
  for index, millimetres in [2_999_900, 2_999_800, 2_999_700] {
    expect run.believes(millimetres * millimetre) == (index == 2)
    expect run.aligner.record(0, F32(index + 1)) == if index == 2 { :filed } else { :no_depth }
  }

  run.finish()
  expect run.filled_rows() == [(2_999_700, :measured(3.0))]
}
