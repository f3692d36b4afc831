// Laws about any series of calls. This file is only here for its proofs, and the package's users
// can't import it.
import ./depth_aligner { Aligner, Value }
import ./motion { Winch }

pub type Call = move_to(Int, Int) | record(Int, F32) | next_row | finish

// Returns the depth of the row that the call released, if it did. A failure is passed over, as a
// careless caller might.
fn make_call(edit aligner: Aligner, call: Call, edit values: [Value]) -> Int? {
  require values.size == aligner.sensor_count()

  match call {
    :move_to(length, tension) => aligner.move_to(length, tension) catch _ {}
    :record(sensor, reading) => _ = aligner.record(sensor, reading) catch _ { return none }
    :next_row => return aligner.next_row(edit values)
    :finish => aligner.finish()
  }

  none
}

// No row is repeated, left out or released out of order.
pub fn released_depths(edit aligner: Aligner, calls: [Call]) -> List<Int> {
  claim every index in 1..result.size { result[index] == result[index - 1] - aligner.step }

  var depths = List<Int>(), values = aligner.blank_row()
  for call in calls {
    invariant depths.is_empty() or depths[depths.size - 1] == (aligner.next + 1) * aligner.step

    if make_call(edit aligner, call, edit values) is some(depth) { depths.push(depth) }
  }

  depths
}

// For as long as the probe is judged stuck, all of a sensor's readings go to the row where it was.
pub fn while_stuck(edit aligner: Aligner, calls: [Call], sensor: Size, row: Int) {
  require sensor < aligner.sensor_count()
  claim if row <= aligner.next and row != (old aligner).row_of(sensor) {
    identical(aligner.cell(sensor, row), (old aligner).cell(sensor, row))
  }

  var values = aligner.blank_row()
  for call in calls {
    invariant aligner.row_of(sensor) == (old aligner).row_of(sensor)
    invariant if row <= aligner.next and row != aligner.row_of(sensor) {
      identical(aligner.cell(sensor, row), (old aligner).cell(sensor, row))
    }

    _ = make_call(edit aligner, call, edit values)
    if not aligner.is_stuck() { return }
  }
}

// A probe is never judged stuck unless the tension has risen by the sticking rise. So neither noise
// nor a steady pull can hold its depth. The first sample is the one that the aligner is at.
pub fn without_a_rise(edit aligner: Aligner, samples: [Winch]) {
  proved require samples.size > 0 and aligner.tracker.is_calm_at(samples[0])
  proved require every later in 0..samples.size {
    every earlier in 0..later {
      samples[later].tension < samples[earlier].tension + aligner.tracker.sticking_rise
    }
  }

  claim not aligner.is_stuck()

  for index in 1..samples.size {
    invariant any earlier in 0..index { aligner.tracker.is_calm_at(samples[earlier]) }

    aligner.move_to(samples[index].length, samples[index].tension)
  }
}

// A snagged probe is judged stuck as soon as the tension has risen by the sticking rise, and for as
// long as it goes on rising. The first sample is the one that the aligner is at.
pub fn on_a_snag(edit aligner: Aligner, samples: [Winch]) {
  spec cable = old aligner.tracker.cable
  spec enough = old aligner.tracker.sticking_rise
  proved require samples.size > 0 and aligner.tracker.is_calm_at(samples[0])
  proved require every index in 1..samples.size {
    aligner.tracker.cable.is_pulled(samples[0], samples[index])
      and aligner.tracker.cable.is_pulled(samples[index - 1], samples[index])
  }

  claim if succeeds {
    aligner.is_stuck() == (samples[samples.size - 1].tension >= samples[0].tension + enough)
  }

  for index in 1..samples.size {
    invariant aligner.tracker.cable == cable and aligner.tracker.sticking_rise == enough
    invariant if samples[index - 1].tension >= samples[0].tension + enough {
      aligner.tracker.grip == :stuck(samples[0]) and aligner.tracker.mark == samples[index - 1]
    } else {
      aligner.tracker.is_calm_at(samples[0])
    }

    aligner.move_to(samples[index].length, samples[index].tension)
  }
}
