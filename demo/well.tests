// Runs the aligner on the simulated well, and checks it against where the probe really was. Each
// sensor reads its own true depth, so every value shows how far it was misplaced.
import depth_aligner { Aligner, Rise, Settings, Value }
import random

const bottom = 3_000 * metre
const step = 50 * millimetre
const snag = Snag { depth: bottom - 25 * metre, strength: 3_000 }

data Row { depth: Int, values: List<Value> }

// A probe that's given slack is judged free, so one snag can make it stick several times.
data Run {
  rows: List<Row>,
  times_stuck: Int,
  // The furthest that the probe really was from the depth that was held for it.
  worst_hold: Int,
}

// Logs about 50 m at a speed that keeps changing, with reversals and a noisy load cell.
fn log_well(seed: u64, data_sheet: Cable, drag: Int = 60, sticking_rise: Rise = 200) -> Run {
  settings = Settings {
    offsets: [0, 9_130 * millimetre, 4_321 * millimetre],
    step,
    reversal_margin: 500 * millimetre,
    cable: data_sheet,
    sticking_rise,
  }

  var rng = random.new(seed), well = Well.new(bottom, snag, drag), rows = List<Row>()
  var aligner = Aligner.new(settings, well.length, well.tension()), values = aligner.blank_row()
  var times_stuck = 0, worst_hold = 0
  for leg in 0..80 {
    speed = if leg % 5 == 4 { -rng.below(8) } else { 10 + rng.below(20) }
    for _ in 0..45 {
      well.wind_in(speed * millimetre)
      was_stuck = aligner.is_stuck()
      aligner.move_to(well.length, well.tension() + rng.below(21) - 10)
      if aligner.is_stuck() and not was_stuck { times_stuck += 1 }
      if aligner.is_stuck() {
        worst_hold = max(worst_hold, (well.probe_depth - aligner.depth()).abs())
      }

      while aligner.next_row(edit values) is some(depth) { rows.push(Row { depth, values }) }
      for sensor, offset in settings.offsets {
        expect aligner.record(sensor, F32(well.probe_depth - offset - bottom)) == :filed
      }
    }
  }

  Run { rows, times_stuck, worst_hold }
}

fn is_close(row: Row, mean: F32) -> Bool {
  (F64(mean) - F64(row.depth - bottom)).abs() <= F64(tolerance)
}

fn expect_measured_in_place(rows: [Row]) {
  for row in rows {
    for value in row.values {
      if value is :measured(mean) { expect is_close(row, mean) }
    }
  }
}

// The load cell's noise is worth about 6 mm of stretch.
const tolerance = step / 2 + 10 * millimetre

test "every value is filed where it was read, through changes of speed, reversals and a snag" (
  seed: u64,
) {
  rows = log_well(seed, cable).rows
  expect_measured_in_place(rows)

  // The probe only skips depths while it flies from the snag, which stretched 1.6 m of cable.
  for row in rows {
    if row.values[0] is :missing and row.depth < bottom {
      expect snag.depth - 2 * metre < row.depth < snag.depth
    }
  }

  stuck = rows.filter(row => row.values[0] is :stuck(_))
  expect stuck.map(row => row.depth) == [snag.depth]
}

test "a data sheet that's a fifth off gives one depth each time that the probe sticks" (seed: u64) {
  check_snag(log_well(seed, Cable { ..cable, stretch: each(144, 216) }))
}

test "a probe that's given slack and sticks again is still placed at the snag" {
  run = log_well(13, Cable { ..cable, stretch: 144 })
  expect run.times_stuck == 2
  check_snag(run)
}

fn check_snag(run: Run) {
  stuck = run.rows.filter(row => row.values[0] is :stuck(_))
  expect 1 <= stuck.size <= run.times_stuck
  expect stuck.all(row => (row.depth - snag.depth).abs() <= step)
}

// Turning round takes up the drag twice over, and the probe stands still meanwhile. So with this
// much, a pick-up after a reversal looks just like a snag that gives way gently.
const heavy_drag = 400

// Twice the stretch of the sticking rise, which is 200 N on 3 km of this cable.
const travel_to_free = 216 * millimetre

test "a pick-up against heavy drag is judged stuck, until the probe has travelled 216 mm" {
  settings = Settings { offsets: [0], step, reversal_margin: metre, cable, sticking_rise: 200 }
  var well = Well.new(bottom, none, heavy_drag)
  var aligner = Aligner.new(settings, well.length, well.tension())
  for _ in 0..600 {
    well.wind_in(-millimetre)
    aligner.move_to(well.length, well.tension())
    expect not aligner.is_stuck()
  }

  turned_at = well.probe_depth
  var travel_while_held = 0
  for _ in 0..2_000 {
    well.wind_in(millimetre)
    aligner.move_to(well.length, well.tension())
    if aligner.is_stuck() { travel_while_held = turned_at - well.probe_depth }
    expected = if aligner.is_stuck() { turned_at } else { well.probe_depth }
    expect (aligner.depth() - expected).abs() <= 2 * millimetre
  }

  expect not aligner.is_stuck()
  expect (travel_while_held - travel_to_free).abs() <= 3 * millimetre
}

test "with heavy drag, only values that are marked stuck are misplaced, and not far" (seed: u64) {
  run = log_well(seed, cable, heavy_drag)
  expect run.times_stuck > 1

  // The tension is taken to be rising for one more sample, in which the probe can go nearly half
  // as far as the winch's 29 mm. Noise adds up to 20 N, which counts twice, and 6 mm at the start.
  expect run.worst_hold <= travel_to_free + (15 + 22 + 6) * millimetre
  expect_measured_in_place(run.rows)

  // Rows are only skipped where the depth catches up, just above one that was held.
  held = run.rows.filter(row => row.values[0] is :stuck(_)).map(row => row.depth)
  for row in run.rows {
    if row.values[0] is :missing and row.depth < bottom {
      expect snag.depth - 2 * metre < row.depth < snag.depth
        or held.any(depth => 0 < depth - row.depth <= run.worst_hold + 2 * step)
    }
  }
}

test "a sticking rise above twice the drag tells a snag from a pick-up" (seed: u64) {
  run = log_well(seed, cable, heavy_drag, sticking_rise: 2 * heavy_drag + 50)
  expect_measured_in_place(run.rows)
  expect run.rows.filter(row => row.values[0] is :stuck(_)).map(row => row.depth) == [snag.depth]
}

test "correcting by a marker's known depth less its logged depth puts the next one in place" {
  data_sheet = Cable { ..cable, weight: each(3_600, 4_400) }
  settings = Settings {
    offsets: [2 * metre],
    step,
    reversal_margin: metre,
    cable: data_sheet,
    sticking_rise: 200,
  }

  collars = [1_500 * metre, 1_488 * metre]
  var well = Well.new(bottom, none), errors = List<Int>()
  var aligner = Aligner.new(settings, well.length, well.tension()), values = aligner.blank_row()
  while well.length > 1_480 * metre {
    well.wind_in(step)
    aligner.move_to(well.length, well.tension())
    while aligner.next_row(edit values) is some(depth) {
      if values[0] is :measured(mean) and mean > 0.0 {
        error = collars[errors.size] - depth
        aligner.correct_depth(error)
        errors.push(error)
      }
    }

    is_at_collar = collars.has(well.probe_depth - 2 * metre)
    expect aligner.record(0, if is_at_collar { 1.0 } else { 0.0 }) == :filed
  }

  expect errors.map(error => error.abs()) == [150 * millimetre, 0]
}

test "correcting by just one collar can make the top of the log worse" {
  data_sheet = Cable { ..cable, weight: each(3_600, 4_400) }
  settings = Settings {
    offsets: [0],
    step,
    reversal_margin: metre,
    cable: data_sheet,
    sticking_rise: 200,
  }

  is_corrected = each(false, true)
  var well = Well.new(bottom, none)
  var aligner = Aligner.new(settings, well.length, well.tension())
  while well.length > 50 * metre {
    well.wind_in(step)
    aligner.move_to(well.length, well.tension())
    if is_corrected and well.length == 1_500 * metre {
      aligner.correct_depth(well.probe_depth - aligner.depth())
    }
  }

  expect (aligner.depth() - well.probe_depth).abs() / millimetre
    == if is_corrected { 151 } else { 10 }
}
