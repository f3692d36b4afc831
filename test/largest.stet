// Logs the deepest well that's allowed, with rings of as many cells as the default limit allows.
// Each sensor reads its own depth, so a reading in the wrong row would show.
import depth_aligner { Aligner, Cable, Settings, metre, millimetre }

const bottom = 50_000 * metre
const step = 4 * millimetre
const tension = 500_000

// The two rings have 2 cells and 9,999,998.
const height = 9_999_996 * step

fn settings(upper_offset: Int) -> Settings {
  Settings {
    offsets: [0, upper_offset],
    step,
    reversal_margin: step,
    cable: Cable { stretch: 10_000, weight: 0 },
    sticking_rise: 200,
  }
}

fn is_refused(upper_offset: Int) -> Bool {
  _ = Aligner.new(settings(upper_offset), bottom, tension) catch problem {
    return problem is :too_many_cells
  }

  false
}

// Takes the rows that are ready, and returns the depth that the next one should have.
fn check_rows(edit aligner: Aligner, first: Int, shift: Int) -> Int {
  var expected = first, values = aligner.blank_row()
  while aligner.next_row(edit values) is some(depth) {
    if depth != expected { panic("the row at {expected} didn't come next") }
    for sensor, offset in [0, height] {
      was_visited = 0 <= depth + offset - shift <= bottom
      if values[sensor] != if was_visited { :measured(F32(depth / step)) } else { :missing } {
        panic("sensor {sensor} has the wrong value at {depth}")
      }
    }

    expected -= step
  }

  expected
}

fn main() {
  if not is_refused(height + 1) { panic("one cell too many wasn't refused") }
  log_well(settings(height), has_faults: false)
  log_well(Settings { ..settings(height), slack_drop: 500_000, max_jump: step }, has_faults: true)
  log_well(settings(height), has_faults: false, shift: -100 * metre)
}

// A jump to the far end of the well, and then the slackest cable that there can be.
fn report_faults(edit aligner: Aligner, length: Int) {
  far_end = if length > bottom / 2 { 0 } else { bottom }
  for false_tension in [tension, -tension] {
    aligner.move_to(far_end, false_tension)
    if aligner.record(0, 0.0) is not :no_depth { panic("a fault was believed at {length}") }
  }
}

// With a shift, the total of the corrections swings from that to its opposite and back at each
// sample.
fn log_well(chosen: Settings, has_faults: Bool, shift: Int = 0) {
  var aligner = Aligner.new(chosen, bottom, tension), next = bottom + step
  aligner.correct_depth(shift)
  for wound_in in 0..=bottom by step {
    length = bottom - wound_in
    if has_faults { report_faults(edit aligner, length) }
    if shift != 0 { aligner.correct_depth(-2 * shift) }
    aligner.move_to(length, tension)
    if shift != 0 { aligner.correct_depth(2 * shift) }
    next = check_rows(edit aligner, next, shift)
    for sensor, offset in [0, height] {
      if aligner.record(sensor, F32((length + shift - offset) / step)) is :too_late {
        panic("a reading was lost at {length}")
      }
    }
  }

  aligner.finish()
  if check_rows(edit aligner, next, shift) != shift - height - step {
    panic("the log ended at the wrong row")
  }
}
