// To keep the numbers small, these tests use a probe that's a few micrometres long.

const steady = 10_000
const weightless = Cable { stretch: 200, weight: 0 }

data Row { depth: Int, values: List<Value> }

fn probe(offsets: List<Length>, reversal_margin: Length = 0) -> Settings {
  Settings { offsets, step: 10, reversal_margin, cable: weightless, sticking_rise: 200 }
}

fn Aligner.drain(edit self) -> List<Row> {
  var rows = List<Row>(), values = @blank_row()
  while @next_row(edit values) is some(depth) { rows.push(Row { depth, values }) }
  rows
}

// Stops at each of these cable lengths, where every sensor reads its own depth.
fn Aligner.visit(edit self, cables: [Int]) -> List<Row> {
  var rows = List<Row>()
  for cable in cables {
    @move_to(cable, steady)
    rows.append(@drain())
    for index in 0..@sensors.size {
      expect @record(index, F32(cable - @sensors[index].offset)) == :filed
    }
  }

  rows
}

test "sensors that pass the same rock at different times share a row" {
  var aligner = Aligner.new(probe([20, 0]), 100, steady)
  expect aligner.visit([100, 90, 80, 70, 60]) == [
    Row { depth: 100, values: [:missing, :measured(100.0)] },
    Row { depth: 90, values: [:missing, :measured(90.0)] },
    Row { depth: 80, values: [:measured(80.0), :measured(80.0)] },
    Row { depth: 70, values: [:measured(70.0), :measured(70.0)] },
  ]
}

test "a slow probe's readings are averaged, and a fast one leaves depths missing" {
  var aligner = Aligner.new(probe([0]), 104, steady)
  expect aligner.visit([104, 98, 95, 70, 60]) == [
    Row { depth: 100, values: [:measured(99.0)] },
    Row { depth: 90, values: [:missing] },
    Row { depth: 80, values: [:missing] },
    Row { depth: 70, values: [:measured(70.0)] },
  ]
}

test "a row waits until the lowest sensor has cleared it by the margin" {
  var aligner = Aligner.new(probe([50, 3], reversal_margin: 20), 103, steady)

  // The first row is at 120, and reaches up to 115.
  expect aligner.visit([98]).is_empty()
  expect aligner.visit([97]).map(row => row.depth) == [120]
}

test "a reversal within the margin adds to the rows that it goes back over" {
  var aligner = Aligner.new(probe([0], reversal_margin: 20), 102, steady)
  rows = aligner.visit([102, 80, 100, 70])
  expect rows.last() == Row { depth: 100, values: [:measured(101.0)] }
}

test "after a longer reversal, only readings for released rows are turned away" {
  var aligner = Aligner.new(probe([0, 30], reversal_margin: 10), 100, steady)
  _ = aligner.visit([50])
  aligner.move_to(80, steady)
  expect aligner.drain().is_empty()
  expect aligner.record(0, 1.0) == :too_late
  expect aligner.record(1, 2.0) == :filed
  expect aligner.visit([30]) == [
    Row { depth: 60, values: [:missing, :missing] },
    Row { depth: 50, values: [:measured(50.0), :measured(2.0)] },
  ]
}

test "a jump that's longer than the probe leaves nothing behind in the rings" {
  var aligner = Aligner.new(probe([0, 10]), 1000, steady)
  rows = aligner.visit([1000, 100])
  expect rows.size == 90
  expect rows[1] == Row { depth: 990, values: [:missing, :measured(990.0)] }
  expect rows[2..].all(row => row.values == [:missing, :missing])
}

test "bad calls are refused, and change nothing" {
  expect Aligner.new(probe([]), 100, steady) fails :no_sensors
  expect Aligner.new(probe([0]), -1, steady) fails :length_out_of_range

  var aligner = Aligner.new(probe([0]), 100, steady)
  expect aligner.move_to(each(-1, units.max_length + 1), steady) fails :length_out_of_range
  expect aligner.move_to(50, each(-500_001, 500_001)) fails :tension_out_of_range
  expect aligner.record(each(-1, 1), 1.0) fails :no_such_sensor
  expect aligner.record(0, each(F32.infinity(), F32(0.0 / 0.0))) fails :not_finite
  expect aligner.depth() == 100

  aligner.move_to(90, steady)
  expect aligner.record(0, 1.0) fails :rows_waiting
  expect aligner.visit([80]).all(row => row.values == [:missing])
}

test "settings that would use up the memory are refused" {
  huge = Settings { ..probe([0], reversal_margin: units.max_length), step: 1 }
  expect Aligner.new(huge, 100, steady) fails :too_many_cells
  expect Aligner.new(
    Settings { ..probe([0, units.max_length]), step: 1 },
    100,
    steady,
  ) fails :too_many_cells
}

test "the limit on cells is on all of the rings together, and the caller can set it" {
  // These rings have 6, 3 and 4 cells.
  settings = probe([130, 100, 101], reversal_margin: 20)
  expect Aligner.new(Settings { ..settings, max_cells: 13 }, 500, steady) succeeds
  expect Aligner.new(Settings { ..settings, max_cells: 12 }, 500, steady) fails :too_many_cells
}

test "finishing releases the rows that only the upper sensors have reached" {
  var aligner = Aligner.new(probe([0, 20]), 10, steady)
  expect aligner.visit([10]).is_empty()
  aligner.finish()
  expect aligner.drain() == [
    Row { depth: 10, values: [:measured(10.0), :missing] },
    Row { depth: 0, values: [:missing, :missing] },
    Row { depth: -10, values: [:missing, :measured(-10.0)] },
  ]

  aligner.finish()
  expect aligner.drain().is_empty()
  expect aligner.move_to(0, steady) fails :finished
  expect aligner.record(0, 1.0) fails :finished
}

test "cable that only takes up stretch doesn't move the readings" {
  var aligner = Aligner.new(Settings { ..probe([0]), step: 10 * millimetre }, 5_000 * metre, steady)

  // At this depth, the cable stretches by a millimetre for each newton.
  aligner.move_to(5_000 * metre - 100 * millimetre, steady + 100)
  expect aligner.drain().is_empty()
  expect aligner.record(0, 1.0) == :filed
  aligner.finish()
  expect aligner.drain() == [Row { depth: 5_000 * metre, values: [:measured(1.0)] }]
}

test "readings taken while stuck go to one depth, and those that the probe jumps are missing" {
  step = 250 * millimetre
  var aligner = Aligner.new(Settings { ..probe([0]), step }, 5_000 * metre, steady)

  // The tension rises faster than the data sheet says, so the stretch alone would misplace these.
  for pull in 1..=3 {
    aligner.move_to(5_000 * metre - pull * step, steady + pull * 400)
    expect aligner.is_stuck() and aligner.drain().is_empty()
    expect aligner.record(0, F32(pull)) == :filed
  }

  aligner.move_to(5_000 * metre - 3 * step, steady)
  expect not aligner.is_stuck()
  expect aligner.drain().map(row => row.values[0]) == [:stuck(2.0), :missing, :missing]
}
