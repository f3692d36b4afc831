import ../depth_aligner { Settings }
import ./samples { sample, started, timing, usual }

test "a timed sample and an untimed one are judged alike" {
  var timed = started(Settings { ..usual, timing }), plain = started()
  with_and_without_time(edit timed, edit plain, 10, sample(300, 300))
  expect timed.is_stuck() and plain.is_stuck()
}
