// Laws on what a correction moves, and what it leaves alone.
import ../depth_aligner { Aligner }
import ../motion { Winch }
import ../trail { Leg }
import ./caller { Call, call_for_row }

// A correction never changes which samples are doubted, or when the probe is judged stuck. The
// second log is given the same calls, but for the corrections.
pub fn with_and_without_corrections(edit aligner: Aligner, edit plain: Aligner, calls: [Call]) {
  proved require aligner.judges_samples_like(plain)
  claim aligner.is_doubted() == plain.is_doubted() and aligner.is_stuck() == plain.is_stuck()
  claim aligner.depth() - aligner.correction == plain.depth() - old plain.correction

  for call in calls {
    call_with_and_without_corrections(edit aligner, edit plain, call)
  }
}

fn call_with_and_without_corrections(edit aligner: Aligner, edit plain: Aligner, call: Call) {
  proved require aligner.judges_samples_like(plain)
  claim aligner.judges_samples_like(plain)
  claim plain.correction == old plain.correction

  if call is :move_at(time, length, tension) {
    return move_at_with_and_without_corrections(edit aligner, edit plain, time, length, tension)
  }

  _ = call_for_row(edit aligner, call)
  if call is not :correct_depth(_) { _ = call_for_row(edit plain, call) }
}

fn move_at_with_and_without_corrections(
  edit aligner: Aligner,
  edit plain: Aligner,
  time: Int,
  length: Int,
  tension: Int,
) {
  proved require aligner.judges_samples_like(plain)
  claim aligner.judges_samples_like(plain) and plain.correction == old plain.correction

  aligner.move_at(time, length, tension) catch _ {}
  plain.move_at(time, length, tension) catch _ {}
  prove identical(aligner.tracker, plain.tracker)
}

// The line from one believed sample to the next starts at the first one's depth, plus just the
// corrections that came between them. Returns that leg, if this sample and a later one are
// believed.
pub fn leg_from(edit aligner: Aligner, time: Int, sample: Winch, calls: [Call]) -> Leg? {
  claim if succeeds and result is some(leg) {
    leg.earlier.time == time
      and leg.later.departure == leg.earlier.depth + aligner.correction - old aligner.correction
      and leg.later.depth == aligner.depth()
  }

  aligner.move_at(time, sample.length, sample.tension)
  if aligner.is_doubted() { return none }
  earlier = try aligner.trail?.latest()
  for call in calls {
    invariant aligner.trail?.latest() == earlier
    invariant aligner.depth() == earlier.depth + aligner.correction - old aligner.correction

    _ = call_for_row(edit aligner, call)
    if aligner.trail is some(kept) and kept.latest().time > time {
      return Leg { earlier, later: kept.latest(), max_gap: kept.max_gap }
    }
  }

  none
}
