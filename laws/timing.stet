// The law that ties a log with timing to one without.
import ../depth_aligner { Aligner }
import ../motion { Winch }

// A timed sample is judged as an untimed one is, and makes the same rows due. So the laws on doubt
// and sticking, which call move_to, hold for a log with timing too.
pub fn with_and_without_time(edit timed: Aligner, edit plain: Aligner, time: Int, sample: Winch) {
  proved require timed.matches_but_for_timing_and_readings(plain)
  claim if succeeds { timed.matches_but_for_timing_and_readings(plain) }

  timed.move_at(time, sample.length, sample.tension)
  plain.move_to(sample.length, sample.tension)

  // Without this step, the search is long.
  prove identical(timed.tracker, plain.tracker)
}
