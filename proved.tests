// A law says nothing if no samples can meet its conditions, so each is run on some that do.
import ./depth_aligner { Timing, metre, millimetre }

// At this depth, the cable stretches by about a millimetre for each newton.
fn sample(millimetres: Int, newtons: Int) -> Winch {
  Winch { length: 5_000 * metre - millimetres * millimetre, tension: 20_000 + newtons }
}

const usual = Settings {
  offsets: [0, 300 * millimetre],
  step: 100 * millimetre,
  reversal_margin: 0,
  cable: Cable { stretch: 200, weight: 0 },
  sticking_rise: 200,
}

fn started(settings: Settings = usual) -> Aligner {
  Aligner.new(settings, sample(0, 0).length, sample(0, 0).tension)
}

test "the tension can swing by just under the sticking rise" {
  var aligner = started()
  without_a_rise(edit aligner, [sample(0, 0), sample(1, 199), sample(2, 0), sample(2, 199)])
  expect not aligner.is_stuck()
}

test "a rise only ends by sticking if the winch explains it" {
  wound_in = each(100, 300)
  expect ends_by_sticking(usual, [sample(0, 0), sample(50, 50)], sample(wound_in, 300))
    == (wound_in == 300)
}

test "a snag is judged stuck at the sticking rise" {
  var aligner = started()
  rise = each(199, 200, 900)
  on_a_snag(edit aligner, [sample(0, 0), sample(100, 100), sample(rise, rise)])
  expect aligner.is_stuck() == (rise >= 200)
}

test "a probe is held for nearly all of the travel that's allowed" {
  var aligner = started()
  travel = each(399, 400)
  expect moving_on(edit aligner, sample(300, 300), [sample(300 + travel, 300)]) == (travel == 400)
}

test "easing between pulls doesn't add to the travel that's allowed" {
  var aligner = started()
  travel = each(399, 400)
  later = [
    sample(1_100, 1_000),
    sample(500, 400),
    sample(1_100, 1_000),
    sample(1_000 + travel, 1_000),
  ]
  held = after_hardest_pull(edit aligner, [sample(500, 500)], sample(1_000, 1_000), later)
  expect held == if travel == 400 { 3 } else { 4 }
}

test "a spell lasts through easing, until the cable is paid out past its start" {
  var aligner = started()
  samples = [sample(300, 300), sample(10, 10), sample(-1, 10)]
  expect one_spell(edit aligner, sample(100, 100), samples) == 2
}

test "a reading comes out during the log, or when it's finished" {
  var aligner = started()
  moved = sample(each(0, 1_000), 0)
  calls: List<Call> = [:move_to(moved.length, moved.tension)] + List.filled(5, Call.next_row)
  expect after_filing(edit aligner, 1, 7.0, calls) == [5_000 * metre - 300 * millimetre]
}

test "a doubt lasts through slack, until three jumps agree" {
  var aligner = started(Settings { ..usual, slack_drop: 3_000, max_jump: metre })
  far = sample(9_000, 0)
  expect one_doubt(edit aligner, [far, far, sample(0, -3_000), far, far, far, far]) == 5
}

test "a doubted sample and its reading are left out of the other log" {
  (start, far) = (sample(0, 0), sample(9_000, 0))
  calls: List<Call> = [
    :record(0, 1.0),
    :move_to(far.length, far.tension),
    :record(0, 2.0),
    :finish,
    :next_row,
  ]
  (doubting, plain) = with_and_without_doubt(Settings { ..usual, max_jump: metre }, start, calls)
  expect doubting.rows == [Row { depth: start.length, values: [:measured(1.0), :missing] }]
  expect plain.rows == doubting.rows
}

const timing = Timing { start_time: 0, kept_samples: 2, max_waiting: 1, max_gap: 10 }

test "a timed sample and an untimed one are judged alike" {
  var timed = started(Settings { ..usual, timing }), plain = started()
  with_and_without_time(edit timed, edit plain, 10, sample(300, 300))
  expect timed.is_stuck() and plain.is_stuck()
}

test "a reading that waited comes out when the log is finished" {
  var aligner = started(Settings { ..usual, timing })
  moved = sample(1_000, 0)
  calls: List<Call> = [:record_at(5, 0, 7.0), :move_at(10, moved.length, moved.tension)]
  expect depths_with_values(edit aligner, 0, calls) == [5_000 * metre - 500 * millimetre]
}

test "a stuck probe's readings share a row through corrections" {
  var aligner = started()
  pulled = sample(300, 300)
  var calls: List<Call> = [:move_to(pulled.length, pulled.tension)]
  for amount in [200, 10, 200] {
    calls += [:correct_depth(amount * millimetre), :record(1, 7.0)]
  }

  expect depths_while_stuck(edit aligner, calls, 1) == [5_000_199_982, 5_000_209_982, 5_000_209_982]
}

test "a corrected log and a plain one are judged alike" {
  settings = Settings { ..usual, max_jump: metre }
  var aligner = started(settings), plain = started(settings)
  pulled = sample(300, 300)
  calls: List<Call> = [:correct_depth(-5 * metre), :move_to(pulled.length, pulled.tension)]
  with_and_without_corrections(edit aligner, edit plain, calls)
  expect aligner.is_stuck() and aligner.depth() == plain.depth() - 5 * metre
}

test "a leg starts where the corrections left the probe" {
  var aligner = started(Settings { ..usual, timing })
  moved = sample(200, 0)
  calls: List<Call> = [:correct_depth(-metre), :move_at(10, moved.length, moved.tension)]
  expect leg_from(edit aligner, 5, sample(100, 0), calls)?.later.departure == 4_998_900 * millimetre
}
