import ../depth_aligner { Settings, metre, millimetre }
import ./samples { sample, started, timing, usual }

test "a corrected log and a plain one are judged alike" {
  settings = Settings { ..usual, max_jump: metre }
  var aligner = started(settings), plain = started(settings)
  pulled = sample(300, 300)
  calls: List<Call> = [:correct_depth(-5 * metre), :move_to(pulled.length, pulled.tension)]
  with_and_without_corrections(edit aligner, edit plain, calls)
  expect aligner.is_stuck() and aligner.depth() == plain.depth() - 5 * metre
}

test "a leg starts where the corrections left the probe" {
  var aligner = started(Settings { ..usual, timing })
  moved = sample(200, 0)
  calls: List<Call> = [:correct_depth(-metre), :move_at(10, moved.length, moved.tension)]
  expect leg_from(edit aligner, 5, sample(100, 0), calls)?.later.departure == 4_998_900 * millimetre
}
