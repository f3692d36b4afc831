// Samples that shouldn't be believed, and the readings that are taken under them.
import depth_aligner { Cable, Settings, metre, millimetre }
import ./run { Run, bottom, doubting, steady, usual }

// The margin is short, so that a false sample would release rows if it were believed.
const guarded = Settings {
  ..usual,
  reversal_margin: 100 * millimetre,
  slack_drop: 3_000,
  max_jump: metre,
}

const heavy = Cable { stretch: 180, weight: 4_000 }

// Reports a sample, and returns whether it was believed.
fn Run.believes(edit self, length: Int, tension: Int = steady) -> Bool {
  @sample(length, tension)
  not @aligner.is_doubted()
}

test "a probe that sits on a ledge files nothing while its cable is slack" {
  var run = Run.new(Settings { ..guarded, reversal_margin: 10 * metre, max_jump: none })
  for (millimetres, tension, reading) in [
    (3_001_080, 13_000, 1),
    (3_002_160, 11_000, 2),
    (3_007_160, 11_000, 3),
    (3_001_080, 13_000, 10),
  ] {
    is_taut = tension == 13_000
    expect run.believes(millimetres, tension) == is_taut
    expect run.read(F32(reading)) == if is_taut { :filed } else { :no_depth }
  }

  expect run.finish() == [(3_000_000, :measured(5.5))]
}

test "picking a probe up from a ledge is judged stuck there, like any pull that doesn't move it" {
  var run = Run.new(guarded)
  expect not run.believes(3_007_160, 11_000)
  expect run.believes(3_001_080, 13_000) and not run.aligner.is_stuck()
  expect run.believes(3_000_540, 14_000) and run.aligner.is_stuck()
  expect run.aligner.depth() == 2_999_999_612
}

test "slack is measured from what the start and the cable's weight explain" {
  var run = Run.new(Settings { ..guarded, cable: heavy, max_jump: none })
  expect run.believes(3_001_000, 12_005) and run.aligner.depth() == 2_999_380_001
  expect not run.believes(3_001_000, 12_004) and run.aligner.depth() == 2_999_380_001
}

test "a fraction of a newton of cable counts toward slack" {
  var run = Run.new(Settings { ..guarded, cable: heavy, max_jump: none })

  // These lengths explain 14,999.6 N and 15,000.4 N.
  expect run.believes(2_999_900, 12_000)
  expect not run.believes(2_999_900, 11_999)
  expect run.believes(3_000_100, 12_001)
  expect not run.believes(3_000_100, 12_000)
}

test "a doubted sample doesn't free a stuck probe" {
  var run = Run.new(guarded)
  expect run.believes(2_999_838, 15_300)
  expect run.aligner.is_stuck() and run.aligner.depth() == 2_999_999_991
  expect run.read(1.0) == :filed

  expect not run.believes(2_999_838, 0) and run.aligner.is_stuck()
  expect run.read(50.0) == :no_depth

  expect run.believes(2_999_784, 15_400)
  expect run.aligner.is_stuck() and run.aligner.depth() == 2_999_999_991
  expect run.read(3.0) == :filed
  _ = run.finish()
  expect run.rows.last() == (3_000_000, [:stuck(2.0)])
}

test "a reading that would be too late has no depth while in doubt" {
  var run = Run.new(guarded)
  expect run.believes(3_001_000) and run.read(1.0) == :too_late
  expect not run.believes(3_001_000, 0) and run.read(1.0) == :no_depth
}

test "failures, rows that were already due and finishing are as usual while in doubt" {
  var run = Run.new(guarded)
  expect run.read(1.0) == :filed
  run.aligner.move_to(2_999_900 * millimetre, steady)
  run.aligner.move_to(2_999_900 * millimetre, 0)
  expect run.read(2.0) fails :rows_waiting
  run.take_rows()
  expect run.rows == [(3_000_100, [:missing])]
  expect run.read(F32.infinity()) fails :not_finite

  _ = run.finish()
  expect run.rows[1..] == [(3_000_000, [:measured(1.0)]), (2_999_900, [:missing])]
  expect run.read(2.0) fails :finished
  expect run.aligner.move_to(bottom, steady) fails :finished
  expect run.aligner.is_doubted()
}

test "one false length or tension costs no real reading" {
  var run = Run.new(Settings { ..guarded, slack_drop: none })
  (length, tension) = each((2_950_000, steady), (3_000_000, 0))
  _ = run.believes(length, tension)
  expect run.believes(2_999_900)
  expect run.read(2.0) == :filed
}

test "a false length is doubted, and the log goes on from the next sample" {
  var run = Run.new(guarded)
  expect not run.aligner.is_doubted()
  expect not run.believes(2_950_000)
  expect run.aligner.depth() == bottom and run.rows.is_empty()
  expect run.read(1.0) == :no_depth
  expect run.read(1.0, sensor: 1) fails :no_such_sensor

  expect run.believes(2_999_900)
  expect run.rows == [(3_000_100, [:missing])]
  expect run.read(2.0) == :filed
  _ = run.finish()
  expect run.rows[1..] == [(3_000_000, [:missing]), (2_999_900, [:measured(2.0)])]
}

test "slack is doubted however long it lasts, and a spike after it isn't sticking" {
  var run = Run.new(guarded)
  for tension in [0, 0, 0, 0, 30_000] {
    expect not run.believes(3_000_000, tension) and not run.aligner.is_stuck()
  }

  expect run.believes(3_000_000) and not run.aligner.is_stuck() and run.rows.is_empty()
}

test "with no slack drop, a false tension that lasts three samples is believed" {
  var run = Run.new(Settings { ..guarded, slack_drop: none })
  for count in 1..=3 { expect run.believes(3_000_000, 0) == (count == 3) }
  expect run.aligner.depth() == 2_991_900 * millimetre
}

test "a jump is more than the limit above or below the last believed sample" {
  var run = Run.new(guarded)
  expect run.believes(2_999_000)
  for length in [2_998 * metre - 1, 3_000 * metre + 1] {
    run.aligner.move_to(length, steady)
    expect run.aligner.is_doubted()
  }
}

test "the third sample after a gap is believed, and a call that fails counts for nothing" {
  var run = Run.new(guarded)
  expect not run.believes(2_990_000) and not run.believes(2_989_900)
  expect run.aligner.move_to(-1, steady) fails :length_out_of_range
  expect run.aligner.is_doubted()
  expect run.believes(2_989_800)
  expect run.rows.map(row => row.0) == List.filled_by(102, index => 3_000_100 - 100 * index)
  expect run.values().is_empty()
}

test "a jump that's too far from the one before begins a new run" {
  var run = Run.new(guarded)
  for index, millimetres in [2_990_000, 2_980_000, 2_979_900, 2_979_800] {
    expect run.believes(millimetres) == (index == 3)
  }
}

test "a believed sample or a slack one ends a run" {
  var run = Run.new(guarded)
  for index, metres in [2_990, 2_990, 3_000, 2_990, 2_990, 3_000, 2_990] {
    expect run.believes(metres * 1_000, if index == 5 { 0 } else { steady }) == (index == 2)
  }
}

test "a stuck probe's jumps are measured from the last sample's own depth, not the held one" {
  var run = Run.new(guarded)
  length = 2_999_800
  expect run.believes(length, 15_400)

  // Each 1,500 N adds 810 mm to a sample's own depth.
  for pull in 1..=3 { expect run.believes(length, 15_400 + pull * 1_500) }
  expect run.aligner.is_stuck() and run.aligner.depth() == bottom
  expect not run.believes(3_000_000)
}

test "a false length that gets through can have the next two true samples doubted" {
  var run = Run.new(doubting)
  expect run.believes(3_000_950)
  for index, millimetres in [2_999_900, 2_999_800, 2_999_700] {
    expect run.believes(millimetres) == (index == 2)
    expect run.read(F32(index + 1)) == if index == 2 { :filed } else { :no_depth }
  }

  expect run.finish() == [(2_999_700, :measured(3.0))]
}
