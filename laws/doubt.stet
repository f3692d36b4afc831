// Laws on which samples are doubted, and that those leave no trace.
import ../depth_aligner { Aligner, Settings }
import ../motion { Tracker, Winch }
import ../units { Depth }
import ./caller { Call, Row, call_for_row, refuses_move_to }

// Exactly which samples are doubted. These come after the start or a believed sample, and it
// returns how many go by before the next that's believed.
pub fn one_doubt(edit aligner: Aligner, samples: [Winch]) -> Size {
  proved require not aligner.is_doubted()
  claim succeeds or refuses_move_to(aligner)
  claim if succeeds {
    result <= samples.size
      and (result == samples.size or is_credible(old aligner, samples, result))
      and every index in 0..result { not is_credible(old aligner, samples, index) }
  }

  for index, sample in samples {
    invariant aligner.screen.believed_depth == old aligner.screen.believed_depth
    invariant aligner.screen.verdict
      == if index == 0 {
        :believed
      } else if is_slack(old aligner, samples[index - 1]) {
        :slack
      } else if agrees_with_last(old aligner, samples, index - 1) {
        :second_jump(own_depth(old aligner, samples[index - 1]))
      } else {
        :first_jump(own_depth(old aligner, samples[index - 1]))
      }

    aligner.move_to(sample.length, sample.tension)
    if not aligner.is_doubted() { return index }
  }

  samples.size
}

// It isn't slack, and it's either near the last believed sample or the third running to agree.
spec fn is_credible(aligner: Aligner, samples: [Winch], index: Int) -> Bool {
  0 <= index < samples.size
    and not is_slack(aligner, samples[index])
    and (is_within_jump(aligner, aligner.screen.believed_depth, samples[index])
      or (agrees_with_last(aligner, samples, index - 1)
        and agrees_with_last(aligner, samples, index)))
}

spec fn agrees_with_last(aligner: Aligner, samples: [Winch], index: Int) -> Bool {
  1 <= index < samples.size
    and not is_slack(aligner, samples[index - 1])
    and is_within_jump(aligner, own_depth(aligner, samples[index - 1]), samples[index])
}

spec fn is_within_jump(aligner: Aligner, depth: Int, sample: Winch) -> Bool {
  limit = aligner.screen.max_jump else return true
  depth - limit <= own_depth(aligner, sample) <= depth + limit
}

spec fn is_slack(aligner: Aligner, sample: Winch) -> Bool {
  aligner.screen.slack_drop is some(drop)
    and aligner.tracker.cable.overpull_nanonewtons(aligner.tracker.start, sample)
      <= -drop * 1_000_000_000
}

spec fn own_depth(aligner: Aligner, sample: Winch) -> Depth {
  aligner.tracker.cable.true_depth(aligner.tracker.start, sample)
}

// The rows that came out, and where the probe was judged to be at the end.
pub data Outcome { rows: List<Row>, tracker: Tracker }

// Doubted samples, and the readings taken under them, leave no trace. This gives the outcome of the
// calls, and then that of the same calls with those left out and neither setting given.
pub fn with_and_without_doubt(
  settings: Settings,
  start: Winch,
  calls: [Call],
) -> (Outcome, Outcome) {
  proved require has_no_timed_readings(calls)
  claim if succeeds { identical(result.0, result.1) }

  trusting = Settings { ..settings, slack_drop: none, max_jump: none }
  var aligner = Aligner.new(settings, start.length, start.tension), rows = List<Row>()
  var plain = Aligner.new(trusting, start.length, start.tension), plain_rows = List<Row>()
  for call in calls {
    invariant aligner.matches_but_for_doubt(plain)
      and believes_all(plain)
      and identical(rows, plain_rows)

    (row, plain_row) = call_with_and_without_doubt(edit aligner, edit plain, call)
    if row is some(released) { rows.push(released) }
    if plain_row is some(released) { plain_rows.push(released) }
  }

  (Outcome { rows, tracker: aligner.tracker }, Outcome { rows: plain_rows, tracker: plain.tracker })
}

fn call_with_and_without_doubt(
  edit aligner: Aligner,
  edit plain: Aligner,
  call: Call,
) -> (Row?, Row?) {
  proved require aligner.matches_but_for_doubt(plain) and believes_all(plain)
  proved require call is not :record_at(_, _, _)
  claim aligner.matches_but_for_doubt(plain)
  claim believes_all(plain) and identical(result.0, result.1)

  // The proof is too long unless these three kinds of call have their own.
  match call {
    :move_to(length, tension) =>
      move_to_with_and_without_doubt(edit aligner, edit plain, length, tension)
    :move_at(time, length, tension) =>
      move_at_with_and_without_doubt(edit aligner, edit plain, time, length, tension)
    :correct_depth(amount) => correct_with_and_without_doubt(edit aligner, edit plain, amount)
    else => {
      row = call_for_row(edit aligner, call)
      is_left_out = aligner.is_doubted() and call is :record(_, _)
      return (row, if is_left_out { none } else { call_for_row(edit plain, call) })
    }
  }

  (none, none)
}

fn move_to_with_and_without_doubt(
  edit aligner: Aligner,
  edit plain: Aligner,
  length: Int,
  tension: Int,
) {
  proved require aligner.matches_but_for_doubt(plain) and believes_all(plain)
  claim aligner.matches_but_for_doubt(plain) and believes_all(plain)

  aligner.move_to(length, tension) catch _ {}
  if aligner.is_doubted() { return }
  plain.move_to(length, tension) catch _ {}
  prove identical(aligner.tracker, plain.tracker)
}

fn move_at_with_and_without_doubt(
  edit aligner: Aligner,
  edit plain: Aligner,
  time: Int,
  length: Int,
  tension: Int,
) {
  proved require aligner.matches_but_for_doubt(plain) and believes_all(plain)
  claim aligner.matches_but_for_doubt(plain) and believes_all(plain)

  aligner.move_at(time, length, tension) catch _ {}
  if aligner.is_doubted() { return }
  plain.move_at(time, length, tension) catch _ {}
  prove aligner.trail?.latest().time == plain.trail?.latest().time
  prove identical(aligner.tracker, plain.tracker)
}

fn correct_with_and_without_doubt(edit aligner: Aligner, edit plain: Aligner, amount: Int) {
  proved require aligner.matches_but_for_doubt(plain)
  claim aligner.matches_but_for_doubt(plain) and identical(plain.screen, old plain.screen)

  prove aligner.is_pinned_against(amount) == plain.is_pinned_against(amount)
  aligner.correct_depth(amount) catch _ {}
  plain.correct_depth(amount) catch _ {}
}

spec fn has_no_timed_readings(calls: [Call]) -> Bool {
  every call in calls { call is not :record_at(_, _, _) }
}

spec fn believes_all(aligner: Aligner) -> Bool {
  aligner.screen.slack_drop is none and aligner.screen.max_jump is none
}
