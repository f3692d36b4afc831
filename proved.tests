// A law says nothing if no samples can meet its conditions, so each is run on some that do.
import ./depth_aligner { metre, millimetre }
import ./laws/samples { sample, started, timing, usual }

test "a reading comes out during the log, or when it's finished" {
  var aligner = started()
  moved = sample(each(0, 1_000), 0)
  calls: List<Call> = [:move_to(moved.length, moved.tension)] + List.filled(5, Call.next_row)
  expect after_filing(edit aligner, 1, 7.0, calls) == [5_000 * metre - 300 * millimetre]
}

test "a doubt lasts through slack, until three jumps agree" {
  var aligner = started(Settings { ..usual, slack_drop: 3_000, max_jump: metre })
  far = sample(9_000, 0)
  expect one_doubt(edit aligner, [far, far, sample(0, -3_000), far, far, far, far]) == 5
}

test "a doubted sample and its reading are left out of the other log" {
  (start, far) = (sample(0, 0), sample(9_000, 0))
  calls: List<Call> = [
    :record(0, 1.0),
    :move_to(far.length, far.tension),
    :record(0, 2.0),
    :finish,
    :next_row,
  ]
  (doubting, plain) = with_and_without_doubt(Settings { ..usual, max_jump: metre }, start, calls)
  expect doubting.rows == [Row { depth: start.length, values: [:measured(1.0), :missing] }]
  expect plain.rows == doubting.rows
}

test "a timed sample and an untimed one are judged alike" {
  var timed = started(Settings { ..usual, timing }), plain = started()
  with_and_without_time(edit timed, edit plain, 10, sample(300, 300))
  expect timed.is_stuck() and plain.is_stuck()
}

test "a reading that waited comes out when the log is finished" {
  var aligner = started(Settings { ..usual, timing })
  moved = sample(1_000, 0)
  calls: List<Call> = [:record_at(5, 0, 7.0), :move_at(10, moved.length, moved.tension)]
  expect depths_with_values(edit aligner, 0, calls) == [5_000 * metre - 500 * millimetre]
}

test "a stuck probe's readings share a row through corrections" {
  var aligner = started()
  pulled = sample(300, 300)
  var calls: List<Call> = [:move_to(pulled.length, pulled.tension)]
  for amount in [200, 10, 200] {
    calls += [:correct_depth(amount * millimetre), :record(1, 7.0)]
  }

  expect depths_while_stuck(edit aligner, calls, 1) == [5_000_199_982, 5_000_209_982, 5_000_209_982]
}

test "a corrected log and a plain one are judged alike" {
  settings = Settings { ..usual, max_jump: metre }
  var aligner = started(settings), plain = started(settings)
  pulled = sample(300, 300)
  calls: List<Call> = [:correct_depth(-5 * metre), :move_to(pulled.length, pulled.tension)]
  with_and_without_corrections(edit aligner, edit plain, calls)
  expect aligner.is_stuck() and aligner.depth() == plain.depth() - 5 * metre
}

test "a leg starts where the corrections left the probe" {
  var aligner = started(Settings { ..usual, timing })
  moved = sample(200, 0)
  calls: List<Call> = [:correct_depth(-metre), :move_at(10, moved.length, moved.tension)]
  expect leg_from(edit aligner, 5, sample(100, 0), calls)?.later.departure == 4_998_900 * millimetre
}
