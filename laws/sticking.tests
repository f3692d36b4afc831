import ./samples { sample, started, usual }

test "the tension can swing by just under the sticking rise" {
  var aligner = started()
  without_a_rise(edit aligner, [sample(0, 0), sample(1, 199), sample(2, 0), sample(2, 199)])
  expect not aligner.is_stuck()
}

test "a rise only ends by sticking if the winch explains it" {
  wound_in = each(100, 300)
  expect ends_by_sticking(usual, [sample(0, 0), sample(50, 50)], sample(wound_in, 300))
    == (wound_in == 300)
}

test "a snag is judged stuck at the sticking rise" {
  var aligner = started()
  rise = each(199, 200, 900)
  on_a_snag(edit aligner, [sample(0, 0), sample(100, 100), sample(rise, rise)])
  expect aligner.is_stuck() == (rise >= 200)
}

test "a probe is held for nearly all of the travel that's allowed" {
  var aligner = started()
  travel = each(399, 400)
  expect moving_on(edit aligner, sample(300, 300), [sample(300 + travel, 300)]) == (travel == 400)
}

test "easing between pulls doesn't add to the travel that's allowed" {
  var aligner = started()
  travel = each(399, 400)
  later = [
    sample(1_100, 1_000),
    sample(500, 400),
    sample(1_100, 1_000),
    sample(1_000 + travel, 1_000),
  ]
  held = after_hardest_pull(edit aligner, [sample(500, 500)], sample(1_000, 1_000), later)
  expect held == if travel == 400 { 3 } else { 4 }
}

test "a spell lasts through easing, until the cable is paid out past its start" {
  var aligner = started()
  samples = [sample(300, 300), sample(10, 10), sample(-1, 10)]
  expect one_spell(edit aligner, sample(100, 100), samples) == 2
}
