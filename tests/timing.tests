// Samples and readings that come with their times.
import depth_aligner { Settings, Timing, Value, metre, millimetre, millisecond, second }
import ./run { Run, bottom, steady, timed, timing, usual }

const last_time = 1_000_000_000_000_000_000

test "a timed sample moves the probe and makes rows due" {
  var run = Run.new(timed)
  run.sample_at(second, 2_999_800)
  expect run.aligner.depth() == 2_999_800 * millimetre
  expect run.rows.map(row => row.0) == [3_001_000, 3_000_900]
}

test "a sample needs a time that's in range, and later than the last believed one" {
  var run = Run.new(timed)
  expect run.aligner.move_to(0, steady) fails :time_needed
  expect run.aligner.move_at(each(-1, last_time + 1), 0, steady) fails :time_out_of_range
  expect run.aligner.move_at(0, 0, steady) fails :time_not_later
  run.sample_at(last_time, 3_000_000)
  expect run.aligner.move_at(each(1, last_time), 0, steady) fails :time_not_later
  expect run.aligner.depth() == bottom
}

test "without timing, both timed calls fail" {
  var run = Run.new(usual)
  expect run.aligner.move_at(each(-1, second), bottom, steady) fails :no_timing
  expect run.read_at(each(-1, 0), 1.0) fails :no_timing
}

test "a sample's other failures come before those of timing" {
  var run = Run.new(each(timed, usual))
  expect run.aligner.move_to(-1, steady) fails :length_out_of_range
  expect run.aligner.move_at(-1, -1, steady) fails :length_out_of_range
  expect run.aligner.move_at(-1, bottom, 500_001) fails :tension_out_of_range
  run.aligner.finish()
  expect run.aligner.move_to(bottom, steady) fails :finished
  expect run.aligner.move_at(-1, bottom, steady) fails :finished
}

test "a doubted sample's time is forgotten, and a sample that fails doesn't add to a run" {
  var run = Run.new(Settings { ..timed, max_jump: metre })
  run.sample_at(last_time, 2_950_000)
  expect run.sample_at(0, 2_950_000) fails :time_not_later
  run.sample_at(2 * second, 2_950_000)
  expect run.aligner.is_doubted()
  run.sample_at(second, 2_950_000)
  expect not run.aligner.is_doubted()
}

test "a reading's other failures come before those of timing" {
  var run = Run.new(each(timed, usual))
  expect run.read_at(-1, 1.0, sensor: each(-1, 1)) fails :no_such_sensor
  expect run.read_at(-1, F32.infinity()) fails :not_finite
  run.aligner.finish()
  expect run.read_at(-1, 1.0) fails :finished
}

const quarters: List<(Int, F32)> = [(1_000, 4.0), (250, 1.0), (750, 3.0), (500, 2.0)]

const quarter_rows: List<(Int, Value)> = [
  (2_999_900, :measured(1.0)),
  (2_999_800, :measured(2.0)),
  (2_999_700, :measured(3.0)),
  (2_999_600, :measured(4.0)),
]

test "readings in any order are spread between two samples by their times" {
  var run = Run.new(timed)
  run.sample_at(second, 2_999_600)
  for (time, reading) in quarters { expect run.read_at(time * millisecond, reading) == :filed }
  expect run.finish() == quarter_rows
}

test "a depth is rounded to the shallower micrometre, however late the clock" {
  start_time = each(0, last_time - second)
  var run = Run.new(Settings { ..timed, timing: Timing { ..timing, start_time } })
  run.sample_at(start_time + second, 2_999_900)
  expect run.read_at(start_time + 500_000, 1.0) == :filed
  expect run.read_at(start_time + 500_001, 2.0) == :filed
  expect run.finish() == [(3_000_000, :measured(1.0)), (2_999_900, :measured(2.0))]
}

test "a depth is rounded the same way on a reversal" {
  var run = Run.new(timed)
  run.sample_at(second, 3_000_100)
  expect run.read_at(499_999, 1.0) == :filed
  expect run.read_at(500_000, 2.0) == :filed
  expect run.finish() == [(3_000_100, :measured(2.0)), (3_000_000, :measured(1.0))]
}

test "the start is a believed sample, and a reading from before it is too late" {
  var run = Run.new(Settings { ..timed, timing: Timing { ..timing, start_time: 5 } })
  expect run.read_at(4, 1.0) == :too_late
  expect run.read_at(5, 2.0) == :filed
  expect run.finish() == [(3_000_000, :measured(2.0))]
}

test "a reading needs kept samples on either side, within the longest gap" {
  var run = Run.new(timed)
  for count in 1..=4 { run.sample_at(count * second, 3_000_000 - count * 100) }
  expect run.read_at(second - 1, 9.0) == :too_late
  expect run.read_at(second, 1.0) == :filed
  expect run.sample_at(4 * second, 2_999_500) fails :time_not_later
  expect run.aligner.move_to(bottom, steady) fails :time_needed
  expect run.read_at(each(-1, last_time + 1), 9.0) fails :time_out_of_range

  run.sample_at(6 * second, 2_999_500)
  run.sample_at(8 * second + 1, 2_999_400)
  expect run.read_at(5_500 * millisecond, 2.0) == :filed
  expect run.read_at(7 * second, 9.0) == :no_depth
  expect run.read_at(8 * second + 1, 3.0) == :filed
  expect run.counts() == (0, 0)
  expect run.finish()
    == [(2_999_900, :measured(1.0)), (2_999_500, :measured(2.0)), (2_999_400, :measured(3.0))]
}

test "readings taken while stuck stay at one depth, though they arrive after the probe is free" {
  var run = Run.new(timed)
  run.sample_at(second, 2_999_838, 15_300)
  expect run.aligner.is_stuck() and run.aligner.depth() == 2_999_999_991
  run.sample_at(2 * second, 2_999_600)
  run.sample_at(3 * second, 2_999_400)
  for (time, reading) in [(1_250, 1), (1_750, 3), (2_000, 5), (2_500, 7)] {
    expect run.read_at(time * millisecond, F32(reading)) == :filed
  }

  expect run.finish()
    == [(3_000_000, :stuck(2.0)), (2_999_600, :measured(5.0)), (2_999_500, :measured(7.0))]
}

test "a reading is only marked from the time of the sample that judged the probe stuck" {
  var run = Run.new(timed)
  run.sample_at(second, 2_999_838, 15_300)
  time = each(500 * millisecond, second)
  expect run.read_at(time, 1.0) == :filed
  expect run.finish() == [(3_000_000, if time == second { :stuck(1.0) } else { :measured(1.0) })]
}

test "an untimed reading goes where the latest timed sample put the probe" {
  var run = Run.new(timed)
  run.sample_at(10 * second, 2_999_600)
  expect run.aligner.record(0, 1.0) == :filed
  expect run.finish() == [(2_999_600, :measured(1.0))]
}

test "readings wait for their sample while there's room, and go to the same rows" {
  var run = Run.new(timed)
  for (time, reading) in quarters { expect run.read_at(time * millisecond, reading) == :waiting }
  expect run.read_at(500 * millisecond, 9.0) == :no_room
  expect run.counts() == (4, 0)
  run.sample_at(second, 2_999_600)
  expect run.counts() == (0, 0)
  expect run.finish() == quarter_rows
}

test "with no room to wait, only readings up to the last sample are taken" {
  var run = Run.new(Settings { ..timed, timing: Timing { ..timing, max_waiting: 0 } })
  expect run.read_at(1, 1.0) == :no_room
  expect run.read_at(0, 1.0) == :filed
}

test "a reading that waited is in time however far the probe has moved" {
  var run = Run.new(Settings { ..timed, offsets: [0, 200 * millimetre], reversal_margin: 0 })
  for (time, reading, sensor) in [(10, 1, 0), (500, 2, 0), (1_000, 3, 1), (1_500, 4, 1)] {
    expect run.read_at(time * millisecond, F32(reading), sensor) == :waiting
  }

  run.sample_at(second, 2_990_000)
  expect run.counts() == (1, 0)
  expect run.rows.map(row => row.0) == List.filled_by(100, index => 3_000_000 - 100 * index)
  expect run.read_at(500 * millisecond, 9.0) == :too_late

  expect run.finish() == [(2_999_900, :measured(1.0)), (2_995_000, :measured(2.0))]
  expect run.finish(sensor: 1) == [(2_989_800, :measured(3.0))]
  expect run.rows.last() == (2_989_800, [:missing, :measured(3.0)])
  expect run.counts() == (0, 1)
}

test "only the readings between the believed samples around a doubted one have no depth" {
  var run = Run.new(Settings { ..timed, max_jump: metre })
  run.sample_at(second, 2_999_800)
  run.sample_at(each(1_500 * millisecond, last_time), 2_950_000)
  expect run.aligner.record(0, 9.0) == :no_depth
  expect run.read_at(500 * millisecond, 1.0) == :filed
  expect run.read_at(1_200 * millisecond, 2.0) == :waiting
  expect run.read_at(2 * second, 3.0) == :waiting

  run.sample_at(2 * second, 2_999_600)
  expect run.read_at(1_900 * millisecond, 9.0) == :no_depth
  expect run.counts() == (0, 1)
  expect run.finish() == [(2_999_900, :measured(1.0)), (2_999_600, :measured(3.0))]
}

test "a reading that waited is lost if a reversal took it to a row that has gone" {
  var run = Run.new(Settings { ..timed, reversal_margin: 100 * millimetre })
  run.sample_at(second, 2_999_000)
  expect run.rows.map(row => row.0) == List.filled_by(10, index => 3_000_100 - 100 * index)
  expect run.read_at(1_250 * millisecond, 1.0) == :waiting
  expect run.read_at(1_750 * millisecond, 2.0) == :waiting
  run.sample_at(2 * second, 2_999_400)
  expect run.counts() == (0, 1)
  expect run.finish() == [(2_999_100, :measured(1.0))]
}

test "settled readings keep until their rows are taken, even if their samples aren't kept" {
  var run = Run.new(Settings {
    ..timed,
    reversal_margin: 0,
    timing: Timing { ..timing, kept_samples: each(2, 4) },
  })

  expect run.read_at(500 * millisecond, 1.0) == :waiting
  expect run.read_at(1_500 * millisecond, 2.0) == :waiting
  run.aligner.move_at(second, 2_990 * metre, steady)
  run.aligner.move_at(2 * second, 2_980 * metre, steady)
  expect run.counts() == (0, 0)
  expect run.read_at(2_500 * millisecond, 9.0) fails :rows_waiting

  expect run.finish() == [(2_995_000, :measured(1.0)), (2_985_000, :measured(2.0))]
  expect run.rows.size == 201 and run.counts() == (0, 0)
}

test "a false time within the longest gap has samples refused, and readings misplaced" {
  var run = Run.new(timed)

  // The probe rises 50 mm in each tenth of a second, and this sample is really from the first.
  run.sample_at(1_600 * millisecond, 2_999_950)
  for tenths in 2..=16 {
    time = tenths * 100 * millisecond
    expect run.sample_at(time, 3_000_000 - 50 * tenths) fails :time_not_later
    expect run.read_at(time, 1.0) == :filed
  }

  // This reading was taken at 2,999.175 m, but the line to the next sample starts at the false one.
  run.sample_at(1_700 * millisecond, 2_999_150)
  expect run.read_at(1_650 * millisecond, 2.0) == :filed
  expect run.finish() == [(3_000_000, :measured(1.0)), (2_999_600, :measured(2.0))]
  expect run.counts() == (0, 0)
}
