// Corrections to the depth in mid-log.
import depth_aligner { Settings, metre, millimetre, millisecond, second }
import ./run { Run, bottom, timed, usual }

test "a correction moves the probe at once, and is added to later samples" {
  var run = Run.new(usual)
  run.sample(2_999_800)
  expect run.read(1.0) == :filed
  run.correct(-200)
  expect run.is_at(2_999_600)
  expect run.read(2.0) == :filed
  run.sample(2_999_700)
  expect run.is_at(2_999_500)
  expect run.read(3.0) == :filed
  expect run.finish()
    == [(2_999_800, :measured(1.0)), (2_999_600, :measured(2.0)), (2_999_500, :measured(3.0))]
}

test "a deeper correction goes back over rows, as a reversal does" {
  var run = Run.new(usual)
  run.sample(2_999_800)
  expect run.read(1.0) == :filed
  run.sample(2_999_500)
  expect run.read(5.0) == :filed
  run.correct(270)
  expect run.is_at(2_999_770)
  expect run.read(3.0) == :filed
  expect run.finish() == [(2_999_800, :measured(2.0)), (2_999_500, :measured(5.0))]
  expect run.rows.last() == (2_999_500, [:measured(5.0)])
}

test "the rows that a correction makes due have to be taken before a reading" {
  var run = Run.new(Settings { ..usual, offsets: [0, 200 * millimetre], reversal_margin: 0 })
  var values = run.aligner.blank_row()
  run.aligner.correct_depth(-500 * millimetre)
  for taken in 0..5 {
    expect run.read(1.0) fails :rows_waiting
    expect run.aligner.next_row(edit values) == bottom - taken * usual.step
  }

  expect run.read(1.0) == :filed
  expect run.read(2.0, sensor: 1) == :filed
  expect run.finish() == [(2_999_500, :measured(1.0))]
  expect run.finish(sensor: 1) == [(2_999_300, :measured(2.0))]
}

test "a correction is refused beyond a total of 100 m, and after the log is finished" {
  var run = Run.new(Settings { ..usual, reversal_margin: 200 * metre })
  run.correct(60_000)
  run.correct(40_000)
  expect run.is_at(3_100_000)
  expect run.aligner.correct_depth(1) fails :correction_out_of_range
  run.correct(-200_000)
  for amount in [-1, Int.max_value(), Int.min_value()] {
    expect run.aligner.correct_depth(amount) fails :correction_out_of_range
    expect run.is_at(2_900_000)
  }

  expect run.correct(0) succeeds
  expect run.finish().is_empty()
  expect run.aligner.correct_depth(each(0, Int.max_value())) fails :finished
}

test "a jump is measured without the correction" {
  var run = Run.new(Settings { ..usual, max_jump: metre })
  run.correct(-5_000)
  run.sample(2_999_900)
  expect not run.aligner.is_doubted() and run.is_at(2_994_900)
  run.sample(2_994_900)
  expect run.aligner.is_doubted()
  expect run.finish().is_empty()
}

test "stretch is worked out from the winch's own length" {
  var run = Run.new(usual)
  run.correct(-100_000)
  run.sample(3_000_000, 15_100)
  expect run.is_at(2_900_054)
  expect run.finish().is_empty()
}

test "a correction in doubt moves the probe, and ends neither the doubt nor a run of jumps" {
  var run = Run.new(Settings { ..usual, max_jump: metre })
  run.sample(2_990_000)
  run.sample(2_990_000)
  run.correct(-10_000)
  expect run.is_at(2_990_000) and run.rows.size == 100
  expect run.read(1.0) == :no_depth
  run.sample(2_990_000)
  expect not run.aligner.is_doubted() and run.is_at(2_980_000)
}

test "undoing a correction doesn't bring back the rows that it released" {
  var run = Run.new(usual)
  run.correct(-1_100)
  run.correct(1_100)
  expect run.is_at(3_000_000)
  expect run.read(1.0) == :too_late
}

test "a reading between the last sample and the next is placed as if both were corrected" {
  var run = Run.new(timed)
  run.sample_at(second, 2_999_800)
  expect run.read_at(1_250 * millisecond, 1.0) == :waiting
  run.correct(-1_000)
  expect run.read_at(1_500 * millisecond, 2.0) == :waiting
  run.sample_at(2 * second, 2_999_400)
  expect run.read_at(1_750 * millisecond, 3.0) == :filed
  expect run.finish()
    == [(2_998_700, :measured(1.0)), (2_998_600, :measured(2.0)), (2_998_500, :measured(3.0))]
  expect run.aligner.lost_count() == 0
}

test "a reading from the last sample's time or before isn't corrected, whenever it arrives" {
  (time, depth) = each((1_000, 2_999_800), (500, 2_999_900))
  var run = Run.new(timed)
  run.sample_at(second, 2_999_800)
  expect run.read_at(time * millisecond, 1.0) == :filed
  run.correct(-500)
  expect run.read_at(time * millisecond, 2.0) == :filed
  run.sample_at(2 * second, 2_999_600)
  expect run.read_at(time * millisecond, 6.0) == :filed
  expect run.finish() == [(depth, :measured(3.0))]
}

test "a late reading gets just the corrections that were made before the sample after it" {
  var run = Run.new(timed)
  run.correct(300)
  run.correct(-100)
  run.sample_at(second, 2_999_800)
  run.correct(-500)
  run.sample_at(2 * second, 2_999_600)
  run.correct(700)
  expect run.read_at(500 * millisecond, 1.0) == :filed
  expect run.read_at(1_500 * millisecond, 2.0) == :filed
  expect run.read(3.0) == :filed
  expect run.finish()
    == [(3_000_100, :measured(1.0)), (3_000_000, :measured(3.0)), (2_999_400, :measured(2.0))]
}

// With the cable at 2,999.8 m, this leaves the probe stuck at the bottom.
const pulling = 15_400

test "a correction that would spread a stuck probe's readings is refused until it's free" {
  var run = Run.new(usual)
  run.sample(2_999_800, pulling)
  expect run.read(1.0) == :filed
  expect run.correct(each(-300, -51, 50)) fails :probe_stuck
  expect run.correct(100_001) fails :correction_out_of_range
  expect run.aligner.is_stuck() and run.is_at(3_000_000)
  expect run.read(3.0) == :filed

  run.sample(2_999_800)
  run.correct(-300)
  expect run.read(5.0) == :filed
  expect run.finish() == [(3_000_000, :stuck(2.0)), (2_999_500, :measured(5.0))]
}

test "a stuck probe can be corrected until it has taken a reading" {
  var run = Run.new(usual)
  expect run.read(1.0) == :filed
  run.sample(2_999_800, pulling)
  run.correct(-300)
  expect run.aligner.is_stuck() and run.is_at(2_999_700)
  expect run.read(2.0) == :filed
  expect run.finish() == [(3_000_000, :measured(1.0)), (2_999_700, :stuck(2.0))]
}

test "a stuck probe can be corrected within the row of each sensor that has read" {
  var run = Run.new(Settings { ..usual, offsets: [0, 230 * millimetre] })
  run.sample(2_999_800, pulling)
  expect run.read(1.0, sensor: 1) == :filed
  run.correct(0)
  run.correct(-20)
  expect run.aligner.correct_depth(-1) fails :probe_stuck
  expect run.read(3.0, sensor: 1) == :filed
  expect run.finish(sensor: 1) == [(2_999_800, :stuck(2.0))]
}

test "a probe that sticks again at a row that has gone can be corrected" {
  var run = Run.new(Settings { ..usual, reversal_margin: 0 })
  run.sample(2_999_800, pulling)
  expect run.read(1.0) == :filed
  run.sample(2_999_800)
  run.sample(3_000_000)
  run.sample(2_999_800, pulling)
  expect run.read(2.0) == :too_late
  run.correct(-300)
  expect run.read(3.0) == :filed
  expect run.finish() == [(3_000_000, :stuck(1.0)), (2_999_700, :stuck(3.0))]
}

test "with timing, a stuck probe keeps its row for the readings that are yet to arrive" {
  var run = Run.new(timed)
  run.sample_at(second, 2_999_800, pulling)
  expect run.correct(-300) fails :probe_stuck
  run.correct(each(0, -50))
  run.sample_at(2 * second, 2_999_800, pulling)
  run.sample_at(3 * second, 2_999_800)
  run.correct(-300)
  for time in [1_000, 1_500, 2_000, 2_500] {
    expect run.read_at(time * millisecond, F32(time)) == :filed
  }

  expect run.finish() == [(3_000_000, :stuck(1_750.0))]
}

test "for a probe's length after a correction, a row's sensors show different rock, unmarked" {
  var run = Run.new(Settings { ..usual, offsets: [0, metre] })

  // Each sensor reads how far it really is above the bottom.
  for risen in 0..=4_000 by 100 {
    if risen == 2_000 { run.correct(-200) }
    run.sample(3_000_000 - risen)
    expect run.read(F32(risen)) == :filed and run.read(F32(risen + 1_000), sensor: 1) == :filed
  }

  _ = run.finish()
  mixed = run.rows.filter(row => row.1 is [:measured(lower), :measured(upper)] and lower != upper)
  expect mixed.map(row => row.0) == List.filled_by(8, index => 2_997_800 - 100 * index)
}
