// Laws about any series of calls. This file is only here for its proofs, and the package's users
// can't import it.
import ./depth_aligner { Aligner, Settings }
import ./laws/caller { Call, Row, call_for_row, has_no_timed_readings, make_call, refuses_move_to }
import ./laws/sticking
import ./motion { Tracker, Winch }
import ./trail { Leg, Spot }
import ./units { Depth }

// No row is repeated, left out or released out of order.
pub fn released_depths(edit aligner: Aligner, calls: [Call]) -> List<Int> {
  claim every index in 1..result.size { result[index] == result[index - 1] - aligner.step }

  var depths = List<Int>(), values = aligner.blank_row()
  for call in calls {
    invariant depths.is_empty() or depths[depths.size - 1] == (aligner.next + 1) * aligner.step

    if make_call(edit aligner, call, edit values) is some(depth) { depths.push(depth) }
  }

  depths
}

// A reading that's filed is never lost, whatever calls follow: its row comes out with a value for
// its sensor, at the latest when the log is finished. Returns the depths that had one.
pub fn after_filing(
  edit aligner: Aligner,
  sensor: Size,
  reading: F32,
  calls: [Call],
) -> List<Int>? {
  require sensor < aligner.sensor_count()
  spec row = (old aligner).row_of(sensor)
  spec wanted = row * old aligner.step
  claim if succeeds and row <= old aligner.next and not (old aligner).is_doubted() {
    result is some(depths) and depths.has(wanted)
  }

  if aligner.record(sensor, reading) is not :filed { return none }
  depths_with_values(edit aligner, sensor, calls)
}

// The same holds for every reading that a row has counted, whether it was timed or not.
pub fn depths_with_values(edit aligner: Aligner, sensor: Size, calls: [Call]) -> List<Int> {
  require sensor < aligner.sensor_count()
  claim every row: Int {
    if (old aligner).cell(sensor, row).count > 0 { result.has(row * old aligner.step) }
  }

  var depths = List<Int>(), values = aligner.blank_row()
  for call in calls {
    // A call can add readings to a row, but only takes them away by releasing it.
    invariant keeps_readings(aligner, old aligner, sensor, depths)

    if make_call(edit aligner, call, edit values) is some(depth)
        and values[sensor] is not :missing {
      depths.push(depth)
    }
  }

  aligner.finish()
  loop {
    invariant keeps_readings(aligner, old aligner, sensor, depths)

    prove every row: Int {
      aligner.cell(sensor, row).count == 0 or (row <= aligner.next and aligner.is_reached(row))
    }

    depth = aligner.next_row(edit values) else return depths
    if values[sensor] is not :missing { depths.push(depth) }
  }
}

// Whether each row that had a reading has either come out with its value, or still holds one.
spec fn keeps_readings(aligner: Aligner, before: Aligner, sensor: Size, depths: [Int]) -> Bool {
  sensor < min(aligner.sensor_count(), before.sensor_count())
    and aligner.step == before.step
    and every row: Int {
      if before.cell(sensor, row).count > 0 {
        depths.has(row * before.step) or aligner.cell(sensor, row).count > 0
      }
    }
}

// For as long as the probe is judged stuck and isn't corrected, all of a sensor's untimed readings
// go to the row where it was. A timed one goes by whether the probe was stuck when it was taken, as
// Leg.place_at claims.
pub fn while_stuck(edit aligner: Aligner, calls: [Call], sensor: Size, row: Int) {
  require sensor < aligner.sensor_count()
  proved require aligner.is_stuck()
    and aligner.waiting_count() == 0
    and has_no_timed_readings(calls)
  proved require every call in calls { call is not :correct_depth(_) }
  claim if row <= aligner.next and row != (old aligner).row_of(sensor) {
    identical(aligner.cell(sensor, row), (old aligner).cell(sensor, row))
  }

  var values = aligner.blank_row()
  for call in calls {
    invariant aligner.is_stuck() and aligner.waiting_count() == 0
    invariant aligner.row_of(sensor) == (old aligner).row_of(sensor)
    invariant if row <= aligner.next and row != aligner.row_of(sensor) {
      identical(aligner.cell(sensor, row), (old aligner).cell(sensor, row))
    }

    _ = make_call(edit aligner, call, edit values)
    if not aligner.is_stuck() { return }
  }
}

// Whatever corrections are tried, those readings still share a row. Returns the probe's depth for
// each that was filed before it was free.
pub fn depths_while_stuck(edit aligner: Aligner, calls: [Call], sensor: Size) -> List<Int> {
  require sensor < aligner.sensor_count()
  claim every depth in result {
    row_from_depth(old aligner, sensor, depth) == row_from_depth(old aligner, sensor, result[0])
  }

  var depths = List<Int>()
  for call in calls {
    invariant every depth in depths {
      row_from_depth(old aligner, sensor, depth) == aligner.row_of(sensor)
    }

    invariant depths.is_empty() or is_pinned(aligner, sensor)

    if files_reading(edit aligner, call, sensor) { depths.push(aligner.depth()) }
    if not aligner.is_stuck() { break }
  }

  depths
}

// Makes the call, and returns whether it filed an untimed reading for this sensor.
fn files_reading(edit aligner: Aligner, call: Call, sensor: Size) -> Bool {
  require sensor < aligner.sensor_count()
  spec was_pinned = is_pinned(old aligner, sensor)
  claim aligner.has_same_settings(old aligner)
  claim if result or (was_pinned and aligner.is_stuck()) {
    aligner.row_of(sensor) == (old aligner).row_of(sensor)
  } by {
    cases call
  }

  claim if (result or was_pinned) and aligner.is_stuck() { is_pinned(aligner, sensor) }

  if call is :record(index, reading) and index == sensor {
    filing = aligner.record(sensor, reading) catch _ { return false }
    return filing is :filed
  }

  _ = call_for_row(edit aligner, call)
  false
}

spec fn row_from_depth(aligner: Aligner, sensor: Size, depth: Int) -> Int {
  require sensor < aligner.sensor_count()

  aligner.row_for(sensor, Spot { depth, is_stuck: true })
}

spec fn is_pinned(aligner: Aligner, sensor: Size) -> Bool {
  require sensor < aligner.sensor_count()

  aligner.is_stuck()
    and (aligner.is_finished
      or (aligner.cell(sensor, aligner.row_of(sensor)).was_stuck
        and not aligner.is_cleared(aligner.row_of(sensor))))
}

// The rows that came out, and where the probe was judged to be at the end.
pub data Outcome { rows: List<Row>, tracker: Tracker }

// Doubted samples, and the readings taken under them, leave no trace. This gives the outcome of the
// calls, and then that of the same calls with those left out and neither setting given.
pub fn with_and_without_doubt(
  settings: Settings,
  start: Winch,
  calls: [Call],
) -> (Outcome, Outcome) {
  proved require has_no_timed_readings(calls)
  claim if succeeds { identical(result.0, result.1) }

  trusting = Settings { ..settings, slack_drop: none, max_jump: none }
  var aligner = Aligner.new(settings, start.length, start.tension), rows = List<Row>()
  var plain = Aligner.new(trusting, start.length, start.tension), plain_rows = List<Row>()
  for call in calls {
    invariant aligner.matches_but_for_doubt(plain)
      and believes_all(plain)
      and identical(rows, plain_rows)

    (row, plain_row) = call_both(edit aligner, edit plain, call)
    if row is some(released) { rows.push(released) }
    if plain_row is some(released) { plain_rows.push(released) }
  }

  (Outcome { rows, tracker: aligner.tracker }, Outcome { rows: plain_rows, tracker: plain.tracker })
}

fn call_both(edit aligner: Aligner, edit plain: Aligner, call: Call) -> (Row?, Row?) {
  proved require aligner.matches_but_for_doubt(plain) and believes_all(plain)
  proved require call is not :record_at(_, _, _)
  claim aligner.matches_but_for_doubt(plain) by { cases call }
  claim believes_all(plain) and identical(result.0, result.1)

  // The proof is too long unless these two kinds of call have their own.
  match call {
    :move_at(time, length, tension) => sample_both(edit aligner, edit plain, time, length, tension)
    :correct_depth(amount) => correct_both(edit aligner, edit plain, amount)
    else => {
      row = call_for_row(edit aligner, call)
      is_left_out = aligner.is_doubted() and call is :move_to(_, _) | :record(_, _)
      return (row, if is_left_out { none } else { call_for_row(edit plain, call) })
    }
  }

  (none, none)
}

fn sample_both(edit aligner: Aligner, edit plain: Aligner, time: Int, length: Int, tension: Int) {
  proved require aligner.matches_but_for_doubt(plain) and believes_all(plain)
  claim aligner.matches_but_for_doubt(plain) and believes_all(plain)

  aligner.move_at(time, length, tension) catch _ {}
  if aligner.is_doubted() { return }
  plain.move_at(time, length, tension) catch _ {}
  prove aligner.trail?.latest().time == plain.trail?.latest().time
  prove identical(aligner.tracker, plain.tracker)
}

fn correct_both(edit aligner: Aligner, edit plain: Aligner, amount: Int) {
  proved require aligner.matches_but_for_doubt(plain)
  claim aligner.matches_but_for_doubt(plain) and identical(plain.screen, old plain.screen)

  prove aligner.is_pinned_against(amount) == plain.is_pinned_against(amount)
  aligner.correct_depth(amount) catch _ {}
  plain.correct_depth(amount) catch _ {}
}

spec fn believes_all(aligner: Aligner) -> Bool {
  aligner.screen.slack_drop is none and aligner.screen.max_jump is none
}

// A timed sample is judged as an untimed one is, and makes the same rows due. So the laws below,
// which call move_to, hold for a log with timing too.
pub fn with_and_without_time(edit timed: Aligner, edit plain: Aligner, time: Int, sample: Winch) {
  proved require timed.matches_but_for_timing_and_readings(plain)
  claim if succeeds { timed.matches_but_for_timing_and_readings(plain) }

  timed.move_at(time, sample.length, sample.tension)
  plain.move_to(sample.length, sample.tension)

  // Without this step, the search is long.
  prove identical(timed.tracker, plain.tracker)
}

// A correction never changes which samples are doubted, or when the probe is judged stuck. The
// second log is given the same calls, but for the corrections.
pub fn with_and_without_corrections(edit aligner: Aligner, edit plain: Aligner, calls: [Call]) {
  proved require aligner.judges_samples_like(plain)
  claim aligner.is_doubted() == plain.is_doubted() and aligner.is_stuck() == plain.is_stuck()
  claim aligner.depth() - aligner.correction == plain.depth() - old plain.correction

  for call in calls { judge_both(edit aligner, edit plain, call) }
}

fn judge_both(edit aligner: Aligner, edit plain: Aligner, call: Call) {
  proved require aligner.judges_samples_like(plain)
  claim aligner.judges_samples_like(plain)
  claim plain.correction == old plain.correction

  if call is :move_at(time, length, tension) {
    return judge_both_at(edit aligner, edit plain, time, length, tension)
  }

  _ = call_for_row(edit aligner, call)
  if call is not :correct_depth(_) { _ = call_for_row(edit plain, call) }
}

fn judge_both_at(edit aligner: Aligner, edit plain: Aligner, time: Int, length: Int, tension: Int) {
  proved require aligner.judges_samples_like(plain)
  claim aligner.judges_samples_like(plain) and plain.correction == old plain.correction

  aligner.move_at(time, length, tension) catch _ {}
  plain.move_at(time, length, tension) catch _ {}
  prove identical(aligner.tracker, plain.tracker)
}

// The line from one believed sample to the next starts at the first one's depth, plus just the
// corrections that came between them. Returns that leg, if this sample and a later one are
// believed.
pub fn leg_from(edit aligner: Aligner, time: Int, sample: Winch, calls: [Call]) -> Leg? {
  claim if succeeds and result is some(leg) {
    leg.earlier.time == time
      and leg.later.departure == leg.earlier.depth + aligner.correction - old aligner.correction
      and leg.later.depth == aligner.depth()
  }

  aligner.move_at(time, sample.length, sample.tension)
  if aligner.is_doubted() { return none }
  earlier = try aligner.trail?.latest()
  for call in calls {
    invariant aligner.trail?.latest() == earlier
    invariant aligner.depth() == earlier.depth + aligner.correction - old aligner.correction

    _ = call_for_row(edit aligner, call)
    if aligner.trail is some(kept) and kept.latest().time > time {
      return Leg { earlier, later: kept.latest(), max_gap: kept.max_gap }
    }
  }

  none
}

// Exactly which samples are doubted. These come after the start or a believed sample, and it
// returns how many go by before the next that's believed.
pub fn one_doubt(edit aligner: Aligner, samples: [Winch]) -> Size {
  proved require not aligner.is_doubted()
  claim succeeds or refuses_move_to(aligner)
  claim if succeeds {
    result <= samples.size
      and (result == samples.size or is_credible(old aligner, samples, result))
      and every index in 0..result { not is_credible(old aligner, samples, index) }
  }

  for index, sample in samples {
    invariant aligner.screen.believed_depth == old aligner.screen.believed_depth
    invariant aligner.screen.verdict
      == if index == 0 {
        :believed
      } else if is_slack(old aligner, samples[index - 1]) {
        :slack
      } else if agrees_with_last(old aligner, samples, index - 1) {
        :second_jump(own_depth(old aligner, samples[index - 1]))
      } else {
        :first_jump(own_depth(old aligner, samples[index - 1]))
      }

    aligner.move_to(sample.length, sample.tension)
    if not aligner.is_doubted() { return index }
  }

  samples.size
}

// It isn't slack, and it's either near the last believed sample or the third running to agree.
spec fn is_credible(aligner: Aligner, samples: [Winch], index: Int) -> Bool {
  0 <= index < samples.size
    and not is_slack(aligner, samples[index])
    and (is_within_jump(aligner, aligner.screen.believed_depth, samples[index])
      or (agrees_with_last(aligner, samples, index - 1)
        and agrees_with_last(aligner, samples, index)))
}

spec fn agrees_with_last(aligner: Aligner, samples: [Winch], index: Int) -> Bool {
  1 <= index < samples.size
    and not is_slack(aligner, samples[index - 1])
    and is_within_jump(aligner, own_depth(aligner, samples[index - 1]), samples[index])
}

spec fn is_within_jump(aligner: Aligner, depth: Int, sample: Winch) -> Bool {
  limit = aligner.screen.max_jump else return true
  depth - limit <= own_depth(aligner, sample) <= depth + limit
}

spec fn is_slack(aligner: Aligner, sample: Winch) -> Bool {
  aligner.screen.slack_drop is some(drop)
    and aligner.tracker.cable.overpull_nanonewtons(aligner.tracker.start, sample)
      <= -drop * 1_000_000_000
}

spec fn own_depth(aligner: Aligner, sample: Winch) -> Depth {
  aligner.tracker.cable.true_depth(aligner.tracker.start, sample)
}
