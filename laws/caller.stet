// The calls that a program can make, as data, so that a law can be about any series of them.
import ../depth_aligner { Aligner, Value }

pub type Call =
  | move_to(Int, Int)
  | record(Int, F32)
  | move_at(Int, Int, Int)
  | record_at(Int, Int, F32)
  | correct_depth(Int)
  | next_row
  | finish

// Returns the depth of the row that the call released, if it did. A failure is passed over, as a
// careless caller might.
pub fn make_call(edit aligner: Aligner, call: Call, edit values: [Value]) -> Int? {
  require values.size == aligner.sensor_count()

  match call {
    :move_to(length, tension) => aligner.move_to(length, tension) catch _ {}
    :record(sensor, reading) => _ = aligner.record(sensor, reading) catch _ { return none }
    :move_at(time, length, tension) => aligner.move_at(time, length, tension) catch _ {}
    :record_at(time, sensor, reading) => _ = aligner.record_at(time, sensor, reading) catch _ {
      return none
    }
    :correct_depth(amount) => aligner.correct_depth(amount) catch _ {}
    :next_row => return aligner.next_row(edit values)
    :finish => aligner.finish()
  }

  none
}

pub data Row { depth: Int, values: List<Value> }

// The same, but it returns the whole row.
pub fn call_for_row(edit aligner: Aligner, call: Call) -> Row? {
  var values = aligner.blank_row()
  depth = try make_call(edit aligner, call, edit values)
  Row { depth, values }
}

pub spec fn refuses_move_to(aligner: Aligner) -> Bool {
  aligner.is_finished or aligner.trail is not none
}
