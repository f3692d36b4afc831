import ../depth_aligner { metre }
import ./samples { sample, started, usual }

test "a doubt lasts through slack, until three jumps agree" {
  var aligner = started(Settings { ..usual, slack_drop: 3_000, max_jump: metre })
  far = sample(9_000, 0)
  expect one_doubt(edit aligner, [far, far, sample(0, -3_000), far, far, far, far]) == 5
}

test "a doubted sample and its reading are left out of the other log" {
  (start, far) = (sample(0, 0), sample(9_000, 0))
  calls: List<Call> = [
    :record(0, 1.0),
    :move_to(far.length, far.tension),
    :record(0, 2.0),
    :finish,
    :next_row,
  ]
  (doubting, plain) = with_and_without_doubt(Settings { ..usual, max_jump: metre }, start, calls)
  expect doubting.rows == [Row { depth: start.length, values: [:measured(1.0), :missing] }]
  expect plain.rows == doubting.rows
}
