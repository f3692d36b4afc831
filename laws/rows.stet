// Laws on which rows come out, and which of them the readings go to.
import ../depth_aligner { Aligner }
import ../trail { Spot }
import ./caller { Call, call_for_row, make_call }

// No row is repeated, left out or released out of order.
pub fn released_depths(edit aligner: Aligner, calls: [Call]) -> List<Int> {
  claim every index in 1..result.size { result[index] == result[index - 1] - aligner.step }

  var depths = List<Int>(), values = aligner.blank_row()
  for call in calls {
    invariant depths.is_empty() or depths[depths.size - 1] == (aligner.next + 1) * aligner.step

    if make_call(edit aligner, call, edit values) is some(depth) { depths.push(depth) }
  }

  depths
}

// A reading that's filed is never lost, whatever calls follow: its row comes out with a value for
// its sensor, at the latest when the log is finished. Returns the depths that had one.
pub fn after_filing(
  edit aligner: Aligner,
  sensor: Size,
  reading: F32,
  calls: [Call],
) -> List<Int>? {
  require sensor < aligner.sensor_count()
  spec row = (old aligner).row_of(sensor)
  spec wanted = row * old aligner.step
  claim if succeeds and row <= old aligner.next and not (old aligner).is_doubted() {
    result is some(depths) and depths.has(wanted)
  }

  if aligner.record(sensor, reading) is not :filed { return none }
  depths_with_values(edit aligner, sensor, calls)
}

// The same holds for every reading that a row has counted, whether it was timed or not.
pub fn depths_with_values(edit aligner: Aligner, sensor: Size, calls: [Call]) -> List<Int> {
  require sensor < aligner.sensor_count()
  claim every row: Int {
    if (old aligner).cell(sensor, row).count > 0 { result.has(row * old aligner.step) }
  }

  var depths = List<Int>(), values = aligner.blank_row()
  for call in calls {
    // A call can add readings to a row, but only takes them away by releasing it.
    invariant keeps_readings(aligner, old aligner, sensor, depths)

    if make_call(edit aligner, call, edit values) is some(depth)
        and values[sensor] is not :missing {
      depths.push(depth)
    }
  }

  aligner.finish()
  loop {
    invariant keeps_readings(aligner, old aligner, sensor, depths)

    prove every row: Int {
      aligner.cell(sensor, row).count == 0 or (row <= aligner.next and aligner.is_reached(row))
    }

    depth = aligner.next_row(edit values) else return depths
    if values[sensor] is not :missing { depths.push(depth) }
  }
}

// Whether each row that had a reading has either come out with its value, or still holds one.
spec fn keeps_readings(aligner: Aligner, before: Aligner, sensor: Size, depths: [Int]) -> Bool {
  sensor < min(aligner.sensor_count(), before.sensor_count())
    and aligner.step == before.step
    and every row: Int {
      if before.cell(sensor, row).count > 0 {
        depths.has(row * before.step) or aligner.cell(sensor, row).count > 0
      }
    }
}

// For as long as the probe is judged stuck, all of a sensor's untimed readings go to one row,
// whatever corrections are tried. Returns the probe's depth for each that was filed before it was
// free. A timed one goes by whether the probe was stuck when it was taken, as Leg.place_at claims.
pub fn while_stuck(edit aligner: Aligner, calls: [Call], sensor: Size) -> List<Int> {
  require sensor < aligner.sensor_count()
  claim every depth in result {
    sensor_row_at(old aligner, sensor, depth) == sensor_row_at(old aligner, sensor, result[0])
  }

  // With no corrections or timed readings, it's the row where the sensor was, and no other changes.
  spec is_undisturbed = (old aligner).is_stuck()
    and (old aligner).waiting_count() == 0
    and every call in calls { call is not (:correct_depth(_) | :record_at(_, _, _)) }
  claim if is_undisturbed { keeps_other_rows(aligner, old aligner, sensor) }

  var depths = List<Int>()
  for call in calls {
    // The readings so far are all in the row where the sensor is now, and they pin it there.
    invariant every depth in depths {
      sensor_row_at(old aligner, sensor, depth) == aligner.row_of(sensor)
    }

    invariant depths.is_empty() or is_pinned(aligner, sensor)
    invariant if is_undisturbed {
      aligner.is_stuck()
        and aligner.waiting_count() == 0
        and aligner.row_of(sensor) == (old aligner).row_of(sensor)
        and keeps_other_rows(aligner, old aligner, sensor)
    }

    if files_reading(edit aligner, call, sensor) { depths.push(aligner.depth()) }
    if not aligner.is_stuck() { break }
  }

  depths
}

// Whether the sensor's open rows are all unchanged, but for the one that it was at.
spec fn keeps_other_rows(aligner: Aligner, before: Aligner, sensor: Size) -> Bool {
  sensor < min(aligner.sensor_count(), before.sensor_count()) and every row: Int {
    if row <= aligner.next and row != before.row_of(sensor) {
      identical(aligner.cell(sensor, row), before.cell(sensor, row))
    }
  }
}

// Makes the call, and returns whether it filed an untimed reading for this sensor.
fn files_reading(edit aligner: Aligner, call: Call, sensor: Size) -> Bool {
  require sensor < aligner.sensor_count()
  spec was_pinned = is_pinned(old aligner, sensor)
  claim aligner.has_same_settings(old aligner)
  claim if result or (was_pinned and aligner.is_stuck()) {
    aligner.row_of(sensor) == (old aligner).row_of(sensor)
  } by {
    cases call
  }

  claim if (result or was_pinned) and aligner.is_stuck() { is_pinned(aligner, sensor) }

  if call is :record(index, reading) and index == sensor {
    filing = aligner.record(sensor, reading) catch _ { return false }
    return filing is :filed
  }

  _ = call_for_row(edit aligner, call)
  false
}

spec fn sensor_row_at(aligner: Aligner, sensor: Size, depth: Int) -> Int {
  require sensor < aligner.sensor_count()

  aligner.row_for(sensor, Spot { depth, is_stuck: true })
}

spec fn is_pinned(aligner: Aligner, sensor: Size) -> Bool {
  require sensor < aligner.sensor_count()

  aligner.is_stuck()
    and (aligner.is_finished
      or (aligner.cell(sensor, aligner.row_of(sensor)).was_stuck
        and not aligner.is_cleared(aligner.row_of(sensor))))
}
