import ../depth_aligner { Settings, metre, millimetre }
import ./samples { sample, started, timing, usual }

test "a reading comes out during the log, or when it's finished" {
  var aligner = started()
  moved = sample(each(0, 1_000), 0)
  calls: List<Call> = [:move_to(moved.length, moved.tension)] + List.filled(5, Call.next_row)
  expect after_filing(edit aligner, 1, 7.0, calls) == [5_000 * metre - 300 * millimetre]
}

test "a reading that waited comes out when the log is finished" {
  var aligner = started(Settings { ..usual, timing })
  moved = sample(1_000, 0)
  calls: List<Call> = [:record_at(5, 0, 7.0), :move_at(10, moved.length, moved.tension)]
  expect depths_with_values(edit aligner, 0, calls) == [5_000 * metre - 500 * millimetre]
}

test "a stuck probe's readings share a row through corrections" {
  var aligner = started()
  pulled = sample(300, 300)
  var calls: List<Call> = [:move_to(pulled.length, pulled.tension)]
  for amount in [200, 10, 200] {
    calls += [:correct_depth(amount * millimetre), :record(1, 7.0)]
  }

  expect while_stuck(edit aligner, calls, 1) == [5_000_199_982, 5_000_209_982, 5_000_209_982]
}

test "with no corrections, a stuck probe's readings stay where it was until it's free" {
  var aligner = started()
  (pulled, harder) = (sample(300, 300), sample(600, 700))
  aligner.move_to(pulled.length, pulled.tension)
  calls: List<Call> = [
    :record(1, 7.0),
    :move_to(harder.length, harder.tension),
    :record(1, 7.0),
    :move_to(harder.length, sample(0, 0).tension),
    :record(1, 7.0),
  ]
  expect while_stuck(edit aligner, calls, 1) == [4_999_999_982, 4_999_999_982]
}
