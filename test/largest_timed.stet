// Logs the deepest well with the most samples kept, the most readings waiting and the longest gap,
// up to the last time that's allowed. Each row's reading is its own number, so one in the wrong row
// would show.
import depth_aligner {
  Aligner, Cable, Length, Settings, TimedFiling, Timing, metre, millimetre, second,
}

const bottom = 50_000 * metre
const step = 50 * millimetre
const tension = 500_000
const samples = 100_000
const readings = 1_000_000
const gap = 60 * second
const start_time = 1_000_000_000_000_000_000 - samples * gap

fn started(reversal_margin: Length) -> Aligner {
  settings = Settings {
    offsets: [0],
    step,
    reversal_margin,
    cable: Cable { stretch: 10_000, weight: 0 },
    sticking_rise: 200,
    timing: Timing { start_time, kept_samples: samples, max_waiting: readings, max_gap: gap },
  }

  Aligner.new(settings, bottom, tension)
}

// No row is taken on the way.
fn wind_in(edit aligner: Aligner) {
  for count in 1..=samples {
    aligner.move_at(start_time + count * gap, bottom - count * 10 * step, tension)
  }
}

// Gives a reading for each row above the bottom, in a scrambled order.
fn read_all(edit aligner: Aligner, expected: fn(Int) -> TimedFiling) {
  for index in 0..readings {
    risen = 1 + index * 618_033 % readings
    if aligner.record_at(start_time + risen * gap / 10, 0, F32(risen)) != expected(risen) {
      panic("reading {risen} got the wrong answer")
    }
  }
}

fn check_rows(edit aligner: Aligner, first_filed: Int, shift: Int = 0) {
  aligner.finish()
  var values = aligner.blank_row(), risen = 0
  while aligner.next_row(edit values) is some(depth) {
    risen = (bottom + shift - depth) / step
    if values[0] != if risen >= first_filed { :measured(F32(risen)) } else { :missing } {
      panic("the row at {depth} has the wrong value")
    }
  }

  if risen != readings { panic("the log ended at the wrong row") }
  if aligner.lost_count() != 0 { panic("a reading was lost") }
}

fn log_readings_first(shift: Int) {
  var aligner = started(reversal_margin: 0)
  read_all(edit aligner, _ => :waiting)
  if aligner.record_at(start_time + 1, 0, 0.0) is not :no_room { panic("one too many waited") }
  aligner.correct_depth(shift)
  wind_in(edit aligner)
  check_rows(edit aligner, first_filed: 1, shift: shift)
}

// The start is the one sample that's no longer kept.
fn log_samples_first() {
  var aligner = started(reversal_margin: bottom), values = aligner.blank_row()
  wind_in(edit aligner)
  while aligner.next_row(edit values) is not none {}
  read_all(edit aligner, risen => if risen < 10 { :too_late } else { :filed })
  check_rows(edit aligner, first_filed: 10)
}

fn main() {
  log_readings_first(shift: 0)
  log_readings_first(shift: -100 * metre)
  log_samples_first()
}
