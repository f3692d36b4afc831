// The ways in which a claim can say that two aligners are alike.

part of depth_aligner

// Each of these compares one side of an aligner.

// The start, and the settings that have no default.
spec fn Aligner.has_same_required_settings(self, other: Aligner) -> Bool {
  @step == other.step
    and @reversal_margin == other.reversal_margin
    and @tracker.cable == other.tracker.cable
    and @tracker.sticking_rise == other.tracker.sticking_rise
    and @tracker.start == other.tracker.start
    and @sensors.size == other.sensors.size
    and every index, sensor in @sensors { sensor.offset == other.sensors[index].offset }
}

// Those, and the settings for doubt and timing.
internal spec fn Aligner.has_same_settings(self, other: Aligner) -> Bool {
  @has_same_required_settings(other)
    and @screen.slack_drop == other.screen.slack_drop
    and @screen.max_jump == other.screen.max_jump
    and @trail?.capacity == other.trail?.capacity
    and @trail?.max_gap == other.trail?.max_gap
    and @queue.room == other.queue.room
}

// Where the sensors are and have been, whether the probe is stuck, and which rows are due or gone.
spec fn Aligner.has_same_travel(self, other: Aligner) -> Bool {
  @has_same_required_settings(other)
    and @lowest_offset == other.lowest_offset
    and @highest_offset == other.highest_offset
    and identical(@tracker, other.tracker)
    and @correction == other.correction
    and @progress.highest == other.progress.highest
    and @progress.first_not_due == other.progress.first_not_due
    and @next == other.next
    and @is_finished == other.is_finished
}

// The readings that have been filed in the rows that are still to come.
spec fn Aligner.has_same_cells(self, other: Aligner) -> Bool {
  @sensors.size == other.sensors.size and every sensor in 0..@sensors.size {
    every row: Int { identical(@cell(sensor, row), other.cell(sensor, row)) }
  }
}

// The time of the last believed sample, or that neither has timing.
spec fn Aligner.has_same_time(self, other: Aligner) -> Bool {
  @trail?.latest().time == other.trail?.latest().time
}

// Each of these is what one law or loop keeps the same.

// Their screens may differ, and so may the older samples that they've kept. No reading is waiting.
internal spec fn Aligner.matches_but_for_doubt(self, other: Aligner) -> Bool {
  @has_same_travel(other)
    and @has_same_cells(other)
    and @has_same_time(other)
    and @waiting_count() + other.waiting_count() == 0
}

internal spec fn Aligner.matches_but_for_timing_and_readings(self, other: Aligner) -> Bool {
  @has_same_travel(other) and identical(@screen, other.screen)
}

spec fn Aligner.matches_but_for_readings(self, other: Aligner) -> Bool {
  @matches_but_for_timing_and_readings(other)
    and identical(@trail, other.trail)
    and @queue.room == other.queue.room
}

// They'd refuse, doubt and stick at the same samples, whatever their rows and corrections.
internal spec fn Aligner.judges_samples_like(self, other: Aligner) -> Bool {
  identical(@screen, other.screen)
    and identical(@tracker, other.tracker)
    and @is_finished == other.is_finished
    and @has_same_time(other)
}
