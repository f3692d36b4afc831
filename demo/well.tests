// Runs the aligner on the simulated well, and checks it against where the probe really was. Each
// sensor reads its own true depth, so every value shows how far it was misplaced.
import depth_aligner { Aligner, Settings, Value }
import random

const bottom = 3_000 * metre
const step = 50 * millimetre
const snag = Snag { depth: bottom - 25 * metre, strength: 3_000 }

data Row { depth: Int, values: List<Value> }

// A probe that's given slack is judged free, so one snag can make it stick several times.
data Run { rows: List<Row>, times_stuck: Int }

// Logs about 50 m at a speed that keeps changing, with reversals and a noisy load cell.
fn log_well(seed: u64, data_sheet: Cable) -> Run {
  settings = Settings {
    offsets: [0, 9_130 * millimetre, 4_321 * millimetre],
    step,
    reversal_margin: 500 * millimetre,
    cable: data_sheet,
    sticking_rise: 200,
  }

  var rng = random.new(seed), well = Well.new(bottom, snag), rows = List<Row>()
  var aligner = Aligner.new(settings, well.length, well.tension()), values = aligner.blank_row()
  var times_stuck = 0
  for leg in 0..80 {
    speed = if leg % 5 == 4 { -rng.below(8) } else { 10 + rng.below(20) }
    for _ in 0..45 {
      well.wind_in(speed * millimetre)
      was_stuck = aligner.is_stuck()
      aligner.move_to(well.length, well.tension() + rng.below(21) - 10)
      if aligner.is_stuck() and not was_stuck { times_stuck += 1 }
      while aligner.next_row(edit values) is some(depth) { rows.push(Row { depth, values }) }
      for sensor, offset in settings.offsets {
        expect aligner.record(sensor, F32(well.probe_depth - offset - bottom)) == :filed
      }
    }
  }

  Run { rows, times_stuck }
}

fn is_close(row: Row, mean: F32) -> Bool {
  (F64(mean) - F64(row.depth - bottom)).abs() <= F64(tolerance)
}

// The load cell's noise is worth about 6 mm of stretch.
const tolerance = step / 2 + 10 * millimetre

test "every value is filed where it was read, through changes of speed, reversals and a snag" (
  seed: u64,
) {
  rows = log_well(seed, cable).rows
  for row in rows {
    for value in row.values {
      if value is :measured(mean) { expect is_close(row, mean) }
    }
  }

  // The probe only skips depths while it flies from the snag, which stretched 1.6 m of cable.
  for row in rows {
    if row.values[0] is :missing and row.depth < bottom {
      expect snag.depth - 2 * metre < row.depth < snag.depth
    }
  }

  stuck = rows.filter(row => row.values[0] is :stuck(_))
  expect stuck.map(row => row.depth) == [snag.depth]
}

test "a data sheet that's a fifth off gives one depth each time that the probe sticks" (seed: u64) {
  check_snag(log_well(seed, Cable { ..cable, stretch: each(144, 216) }))
}

test "a probe that's given slack and sticks again is still placed at the snag" {
  run = log_well(13, Cable { ..cable, stretch: 144 })
  expect run.times_stuck == 2
  check_snag(run)
}

fn check_snag(run: Run) {
  stuck = run.rows.filter(row => row.values[0] is :stuck(_))
  expect 1 <= stuck.size <= run.times_stuck
  expect stuck.all(row => (row.depth - snag.depth).abs() <= step)
}
