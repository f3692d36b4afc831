// Lines up the readings of sensors that are spaced along a well probe, and so pass the same rock at
// different times. It gives one row for each step of depth, as the probe is pulled up the well.
//
// Depths and lengths are in micrometres, and depth grows downward. Tension is in newtons, and times
// are in microseconds.

pub module

must only panic explicitly

part alike, timing

import ./doubt { Screen }
import ./grid { Distance, Split, locate, nearest_row, row_at, split }
import ./motion { Tracker, Winch }
import ./ring { Cell, Ring }
import ./trail { Fix, Leg, Place, Spot, Trail, as_spot }
import ./units { CorrectedDepth, Correction, Depth, Tension }
import ./waiting { Queue, Reading }

pub const millimetre = units.millimetre
pub const metre = units.metre
pub const millisecond = units.millisecond
pub const second = units.second

pub type Length = units.Length
pub type Step = units.Step
pub type Cable = motion.Cable
pub type Stretch = motion.Stretch
pub type Weight = motion.Weight
pub type Rise = motion.Rise
pub type Fall = motion.Fall
pub type Value = ring.Value
pub type Time = units.Time
pub type KeptSamples = trail.KeptSamples
pub type Gap = trail.Gap
pub type Room = waiting.Room

pub data Timing {
  start_time: Time,
  // How many of the latest believed samples are kept. The start counts as one. A reading that's
  // older than all of them is too late.
  kept_samples: KeptSamples,
  // How many readings can wait for a believed sample at or after their time.
  max_waiting: Room,
  // A reading has no depth if the believed samples on either side of it are further apart than
  // this.
  max_gap: Gap,
}

pub data Settings {
  // How far each sensor is above the point on the probe whose depth the cable measures. A sensor is
  // known by its position in this list, which can be in any order.
  offsets: List<Length>,
  // The distance between rows.
  step: Step,
  // How far the probe may go back down without losing a reading.
  reversal_margin: Length,
  cable: Cable,
  // The rise in tension at which the probe is judged stuck. It has to be more than the whole swing
  // of the load cell's noise.
  sticking_rise: Rise,
  // The most cells that the rings may have in all, so that a slip in the step or the margin is
  // refused and doesn't use up the program's memory.
  max_cells: Size = 10_000_000,
  // The cable is slack if its tension is this much or more below what the start and its weight
  // explain. It has to be less than the probe weighs, and more than drag can take off.
  slack_drop: Fall? = none,
  // A sample that puts the probe further than this from the last believed one is doubted, unless
  // it's the third running to agree. It has to be more than the probe can go between two samples.
  max_jump: Length? = none,
  // With this, samples are reported by move_at and not by move_to, and record_at can be used.
  timing: Timing? = none,
}

// A reading is too late if its row has been released, or is deeper than the start of the log. It
// has no depth if the latest sample was doubted.
pub type Filing = filed | too_late | no_depth

// A timed reading is also too late if it's older than the oldest kept sample. It has no depth if it
// was taken in too long a gap, or between believed samples that had a doubted one between them. One
// that's later than the last believed sample waits, or is refused if there's no room for it to.
pub type TimedFiling = filed | too_late | no_depth | waiting | no_room

// A call that fails changes nothing.
pub type Problem =
  | no_sensors
  | too_many_cells
  | length_out_of_range
  | tension_out_of_range
  | no_such_sensor
  | not_finite
  | rows_waiting
  | finished
  | time_needed
  | no_timing
  | time_out_of_range
  | time_not_later
  | correction_out_of_range
  | probe_stuck

Problem is Shown {
  fn text(self) -> Text {
    match self {
      :no_sensors => "the probe has no sensors"
      :too_many_cells => "the probe and the margin need more than max_cells cells at this step"
      :length_out_of_range => "the cable's length isn't between 0 and 50 km"
      :tension_out_of_range => "the cable's tension isn't between -500 and 500 kN"
      :no_such_sensor => "the probe has no such sensor"
      :not_finite => "the reading isn't a finite number"
      :rows_waiting => "rows have to be taken with next_row before another reading is recorded"
      :finished => "the log has been finished"
      :time_needed => "a log with timing has to be given its samples by move_at"
      :no_timing => "a timed call needs the timing setting"
      :time_out_of_range => "the time isn't between 0 and 10^18 microseconds"
      :time_not_later => "the sample is no later than the last one that was believed"
      :correction_out_of_range => "the corrections would add up to more than 100 m either way"
      :probe_stuck => "the correction has to wait until the probe is no longer judged stuck"
    }
  }
}

type Sensor { offset: Length, split_offset: Split, ring: Ring }

// Cells, by sensor and row.
type Overflow = Map<(Int, Int), Cell>

// How far the probe has got. It's kept up to date as the depth changes, so that a reading or a row
// needs no division.
type Progress {
  // Where the probe's depth is among the rows.
  position: Split,
  // The shallowest depth that the probe has reached.
  highest: CorrectedDepth,
  // The number of the deepest row that isn't due yet.
  first_not_due: Distance,
}

// Rows are numbered by their depth in steps, so their numbers fall as the log goes on.
pub unique type Aligner {
  internal readonly step: Step,
  reversal_margin: Length,
  sensors: List<Sensor>,
  // The offset of the sensor that passes each depth last.
  lowest_offset: Length,
  // The offset of the one that passes it first.
  highest_offset: Length,
  // The tracker only sees the samples that the screen believes.
  internal readonly screen: Screen,
  internal readonly tracker: Tracker,
  // What's added to the tracker's depth to give the probe's. Neither the screen nor the tracker
  // sees it.
  internal readonly correction: Correction = 0,
  progress: Progress,
  // The number of the row that will be released next.
  internal readonly next: Distance,
  internal readonly is_finished: Bool = false,
  // Only a log with timing has one.
  internal readonly trail: Trail?,
  internal readonly queue: Queue,
  // A sample can settle readings at rows that their rings won't reach until the rows that are due
  // have been taken. Those cells are kept here. No reading can begin to wait while rows are due, so
  // this needs no more room than the queue has.
  overflow: Overflow,
  lost: Int = 0,
}
  claim every sensor in @sensors {
    @lowest_offset <= sensor.offset <= @highest_offset
      and sensor.split_offset.is_of(sensor.offset, @step)
      and sensor.ring.size()
        == (sensor.offset - @lowest_offset + @reversal_margin).ceil_div(@step) + 1
  }

  claim any sensor in @sensors { sensor.offset == @lowest_offset }
  claim any sensor in @sensors { sensor.offset == @highest_offset }
  claim @progress.position.is_of(@tracker.depth + @correction + @step / 2, @step)
  claim @progress.highest <= @tracker.depth + @correction
  claim @progress.first_not_due
    == if @is_finished {
      nearest_row(@progress.highest - @highest_offset, @step) - 1
    } else {
      nearest_row(@progress.highest - @lowest_offset + @reversal_margin, @step)
    }

  claim @progress.first_not_due <= @next and @next * @step <= 3 * units.max_length

  claim if @trail is some(kept) {
    kept.stays_below(@progress.highest) and every reading in @queue.readings() {
      reading.sensor < @sensors.size and reading.time > kept.latest().time
    }
  } else {
    @queue.room == 0
  }

  claim every key, _ in @overflow {
    0 <= key.0 < @sensors.size
      and nearest_row(@progress.highest - @sensors[key.0].offset, @step)
        <= key.1
        <= @next - @sensors[key.0].ring.size()
  }

  // No reading is beyond the rows that finish makes due.
  claim every sensor in @sensors {
    every ahead: Int {
      sensor.ring.at(ahead).count == 0
        or nearest_row(@progress.highest - sensor.offset, @step) <= @next - ahead
    }
  }

  claim @queue.size() + @overflow.size <= @queue.room
  claim 0 <= @lost <= @queue.arrivals - @queue.size()

  // The settings and the start never change, and only next_row moves on to another row.
  claim every pub method { @has_same_settings(old self) }
  claim every pub method except [next_row] { @next == old @next }
  claim every pub method except [correct_depth] { @correction == old @correction }
  claim every pub method except [move_at] { identical(@trail, old @trail) }
  claim every pub method except [move_at, record_at, finish] { identical(@queue, old @queue) }

  // A probe is never first held deeper than the sample that judged it stuck puts it.
  claim every pub method {
    if @is_stuck() and not (old self).is_stuck() {
      @depth() <= @screen.believed_depth + @correction
    }
  }

  // A row keeps its readings and its mark until it's released.
  claim every pub method {
    every sensor in 0..min(@sensors.size, old @sensors.size) {
      every row: Int {
        row > @next
          or (@cell(sensor, row).count >= (old self).cell(sensor, row).count
            and (@cell(sensor, row).was_stuck or not (old self).cell(sensor, row).was_stuck))
      }
    }
  }

// Starts a log with this length of cable in the well, which is taken as the probe's true depth. The
// tension should be that of a probe that's moving freely. All of the memory is allocated here.
pub fn Aligner.new(settings: Settings, length: Int, tension: Int) -> Aligner fails Problem {
  claim succeeds
    == (settings.offsets.min() is some(lowest)
      and settings.cells_needed(lowest) <= settings.max_cells
      and is_in_range(length, tension))
  claim if succeeds {
    result.sensors.sum(sensor => sensor.ring.size()) <= settings.max_cells
  }

  claim if succeeds {
    result.step == settings.step
      and result.reversal_margin == settings.reversal_margin
      and result.sensors.size == settings.offsets.size
      and every index, offset in settings.offsets { result.sensors[index].offset == offset }
  }

  claim if succeeds {
    result.tracker.cable == settings.cable
      and result.tracker.sticking_rise == settings.sticking_rise
      and result.tracker.start.length == length
      and result.tracker.start.tension == tension
      and result.tracker.is_calm_at(result.tracker.start)
  }

  claim if succeeds {
    result.screen.slack_drop == settings.slack_drop
      and result.screen.max_jump == settings.max_jump
      and result.screen.believed_depth == length
      and not result.is_doubted()
  }

  claim if succeeds {
    result.depth() == length
      and result.correction == 0
      and result.progress.highest == length
      and not result.has_row()
      and not result.is_finished
  }

  claim if succeeds {
    every sensor in 0..result.sensors.size {
      every row: Int { result.cell(sensor, row).count == 0 }
    }
  }

  claim if succeeds { result.waiting_count() == 0 and result.lost_count() == 0 }
  claim if succeeds and settings.timing is none { result.trail is none }
  claim if succeeds and settings.timing is some(timing) {
    result.trail is some(kept)
      and kept.fixes.items() == [result.fix_after(result, timing.start_time)]
      and kept.capacity == timing.kept_samples
      and kept.max_gap == timing.max_gap
      and result.queue.room == timing.max_waiting
  }

  lowest_offset = settings.offsets.min() else fail :no_sensors
  highest_offset = settings.offsets.max() else fail :no_sensors
  start = checked_winch(length, tension)

  cells = settings.offsets.sum(offset => i128(settings.ring_size(offset - lowest_offset)))
  prove cells == settings.cells_needed(lowest_offset)
  if cells > settings.max_cells { fail :too_many_cells }

  sensors = settings.offsets.map(offset => Sensor {
    offset,
    split_offset: split(offset, settings.step),
    ring: Ring.new(settings.ring_size(offset - lowest_offset)),
  })

  room: Room = settings.timing?.max_waiting else 0
  var overflow = Overflow()
  overflow.reserve(room)

  first_row = row_at(start.length - lowest_offset + settings.reversal_margin, settings.step)
  Aligner {
    step: settings.step,
    reversal_margin: settings.reversal_margin,
    sensors,
    lowest_offset,
    highest_offset,
    screen: Screen.new(settings.slack_drop, settings.max_jump, start),
    tracker: Tracker.new(settings.cable, settings.sticking_rise, start),
    progress: Progress {
      position: locate(start.length, settings.step),
      highest: start.length,
      first_not_due: first_row,
    },
    next: first_row,
    trail: settings.timing.map(timing => timing.trail_from(start.length)),
    queue: Queue.new(room),
    overflow,
  }
}

pub fn Aligner.sensor_count(self) -> Size { @sensors.size }

// The probe's true depth, which is that of a sensor whose offset is 0. It includes any corrections.
pub fn Aligner.depth(self) -> Int { @tracker.depth + @correction }

pub fn Aligner.is_stuck(self) -> Bool { @tracker.is_stuck() }

// Whether the latest sample was doubted. If so, depth and is_stuck go by the last that wasn't.
pub fn Aligner.is_doubted(self) -> Bool { @screen.is_doubted() }

// Makes a list of the right size for next_row to write to.
pub fn Aligner.blank_row(self) -> List<Value> { List.filled(@sensors.size, Value.missing) }

// Reports the length of cable that's now in the well, and its tension. Call next_row after this
// until it returns none. A sample that's doubted doesn't move the probe.
pub fn Aligner.move_to(edit self, length: Int, tension: Int) fails Problem {
  claim never allocates
  claim succeeds == (not old @is_finished and is_in_range(length, tension) and @trail is none)
  claim if succeeds { @has_followed(old self, length, tension) } else { identical(self, old self) }
  claim identical(@sensors, old @sensors) and identical(@overflow, old @overflow)
  claim @lost == old @lost

  if @is_finished { fail :finished }
  now = checked_winch(length, tension)
  if @trail is not none { fail :time_needed }
  @follow(now)
}

// Judges a sample, and moves the probe if it's believed.
fn Aligner.follow(edit self, now: Winch) {
  proved require not @is_finished
  claim identical(self, Aligner {
    ..old self,
    screen: @screen,
    tracker: @tracker,
    progress: @progress,
  })

  claim @progress.highest == min(old @progress.highest, @depth())

  @screen.update(@tracker.cable, @tracker.start, now)
  if @screen.is_doubted() { return }

  @tracker.update(now, @screen.believed_depth)
  @progress.move_to(@tracker.depth + @correction, @step, @reversal_margin - @lowest_offset)
}

// Adds this much to the probe's depth from now on, so a positive amount is deeper. Call next_row
// after this until it returns none, as after a move.
pub fn Aligner.correct_depth(edit self, amount: Int) fails Problem {
  claim never allocates
  claim succeeds
    == (not old @is_finished
      and (old @correction + amount).abs() <= 100_000_000
      and not (old self).is_pinned_against(amount))
  claim if fails or amount == 0 { identical(self, old self) }
  claim if succeeds {
    @correction == old @correction + amount and @depth() == (old self).depth() + amount
  }

  claim @progress.highest == min(old @progress.highest, @depth())

  // No reading is moved, and nothing that samples are judged by is touched.
  claim identical(self, Aligner { ..old self, correction: @correction, progress: @progress })

  // A reading from any time in this spell would go to the same row.
  claim if @is_stuck() and @trail is not none {
    every sensor in 0..@sensors.size { @row_of(sensor) == (old self).row_of(sensor) }
  }

  if @is_finished { fail :finished }
  total = Correction.of(i128(@correction) + amount) else fail :correction_out_of_range
  depth = @tracker.depth + total
  if @would_spread_stuck_readings(depth) { fail :probe_stuck }

  @correction = total
  @progress.move_to(depth, @step, @reversal_margin - @lowest_offset)
}

// A sample and a correction both move the probe by this. Rows stay open down to `lag` below its
// highest point.
fn Progress.move_to(edit self, depth: CorrectedDepth, step: Step, lag: Int) {
  proved require lag.abs() <= units.max_length
  proved require @first_not_due == nearest_row(@highest + lag, step)
  claim @first_not_due == nearest_row(@highest + lag, step)

  @position = locate(depth, step)
  @highest = min(@highest, depth)

  // A move that clears no row needs no division here.
  edge = @highest + lag
  if edge + step / 2 < @first_not_due * step { @first_not_due = row_at(edge, step) }
}

// The readings that a sensor takes while the probe is judged stuck have to share a row, so it can't
// leave one that has any. With timing, such a reading may always be yet to arrive.
fn Aligner.would_spread_stuck_readings(self, depth: CorrectedDepth) -> Bool {
  claim result == @is_pinned_against(depth - @depth())

  @is_stuck() and @sensors.any(sensor => {
    row = row_at(@depth() - sensor.offset, @step)
    row != row_at(depth - sensor.offset, @step)
      and (@trail is not none or sensor.ring.has_stuck_reading(@next - row))
  })
}

// Files a reading at the depth where its sensor is now.
pub fn Aligner.record(edit self, sensor: Int, reading: F32) -> Filing fails Problem {
  claim never allocates
  claim succeeds
    == (0 <= sensor < @sensors.size and reading.is_finite() and not @is_finished and not @has_row())
  claim identical(self, Aligner { ..old self, sensors: @sensors })
  claim if fails or result is not :filed { identical(self, old self) }
  claim if succeeds { (result is :no_depth) == @is_doubted() }
  claim if succeeds and not @is_doubted() { (result is :too_late) == (@row_of(sensor) > @next) }
  claim if succeeds and result is :filed {
    identical(
      @cell(sensor, @row_of(sensor)),
      (old self).cell(sensor, @row_of(sensor)).plus(reading, @is_stuck()),
    )
  }

  // No other depth or sensor gets any of it.
  claim every other in 0..@sensors.size {
    every row: Int {
      (other == sensor and row == @row_of(sensor))
        or identical(@cell(other, row), (old self).cell(other, row))
    }
  }

  // A reversal within the margin loses nothing.
  claim if succeeds and not @is_doubted() and @depth() <= @progress.highest + @reversal_margin {
    result is :filed
  }

  @check_reading(sensor, reading)
  if @is_doubted() { return :no_depth }

  proof grid.row_above_is_nearest(
    @progress.position,
    @sensors[sensor].split_offset,
    @depth(),
    @sensors[sensor].offset,
    @step,
  )
  ahead = @next - @progress.position.row_above(@sensors[sensor].split_offset)
  if ahead < 0 { return :too_late }
  @sensors[sensor].ring.add(ahead, reading, @is_stuck())
  :filed
}

fn Aligner.check_reading(self, sensor: Int, reading: F32) fails Problem {
  claim if succeeds { 0 <= sensor < @sensors.size }

  if @is_finished { fail :finished }
  if not 0 <= sensor < @sensors.size { fail :no_such_sensor }
  if not reading.is_finite() { fail :not_finite }

  // Until those rows are taken, their slots aren't free for the new depths.
  if @has_row() { fail :rows_waiting }
}

// Releases the deepest row that's left, if every sensor has cleared it by the reversal margin. It
// returns the row's depth, and writes what each sensor found within half a step of there.
pub fn Aligner.next_row(edit self, edit values: [Value]) -> Int? {
  require values.size == @sensor_count()
  claim never allocates
  claim (result is not none)
    == if @is_finished { @is_reached(old @next) } else { @is_cleared(old @next) }
  claim identical(self, Aligner { ..old self, sensors: @sensors, overflow: @overflow, next: @next })
  claim if result is some(depth) {
    depth == old @next * @step and @next == old @next - 1 and every sensor, value in values {
      identical(value, (old self).cell(sensor, old @next).value())
    }
  } else {
    identical(self, old self) and identical(values, old values)
  }

  // The rows that are left keep what they had, so none inherits the released row's readings.
  claim every sensor in 0..@sensors.size {
    every row: Int {
      row > @next or identical(@cell(sensor, row), (old self).cell(sensor, row))
    }
  }

  if not @has_row() { return none }
  for index in 0..values.size { values[index] = @sensors[index].ring.advance().value() }

  // Only a log with timing overflows. Testing for that first makes one without it faster.
  if @trail is not none and not @overflow.is_empty() {
    refill(edit @sensors, edit @overflow, @next)
  }

  depth = @next * @step
  @next -= 1
  depth
}

// Ends the log. Since no more readings can come, next_row then releases the rest of the rows, up to
// the shallowest that any sensor has reached. The readings that are still waiting are lost.
pub fn Aligner.finish(edit self) {
  claim never allocates
  claim identical(self, Aligner {
    ..old self,
    is_finished: true,
    progress: Progress { ..old @progress, first_not_due: @progress.first_not_due },
    queue: @queue,
    lost: @lost,
  })

  claim @waiting_count() == 0 and @lost_count() == old @lost + (old @queue).readings().size

  @lost += @queue.size()
  @queue.clear()
  @is_finished = true
  @progress.first_not_due = row_at(@progress.highest - @highest_offset, @step) - 1
}

fn Aligner.has_row(self) -> Bool { @next > @progress.first_not_due }

// A ring has to reach from its sensor, which is this high above the lowest one, down to the margin
// below that one.
fn Settings.ring_size(self, height: Length) -> Int {
  (height + @reversal_margin).ceil_div(@step) + 1
}

fn checked_winch(length: Int, tension: Int) -> Winch fails Problem {
  Winch {
    length: Length.of(length) else fail :length_out_of_range,
    tension: Tension.of(tension) else fail :tension_out_of_range,
  }
}

// The claims above are written in terms of these definitions.

spec fn is_in_range(length: Int, tension: Int) -> Bool {
  0 <= length <= 50_000 * metre and -500_000 <= tension <= 500_000
}

spec fn Settings.cells_needed(self, lowest_offset: Int) -> Int {
  @offsets.sum(offset => (offset - lowest_offset + @reversal_margin).ceil_div(@step) + 1)
}

// Whether this sample has been judged and has moved the probe, as both move_to and move_at promise.
spec fn Aligner.has_followed(self, before: Aligner, length: Int, tension: Int) -> Bool {
  if not is_in_range(length, tension) { return false }
  now = Winch { length, tension }
  @is_finished == before.is_finished
    and @progress.highest == min(before.progress.highest, @depth())
    and @has_screen_after(before, now)
    and if @is_doubted() {
      identical(self, Aligner { ..before, screen: @screen })
    } else {
      @has_believed(before, now)
    }
}

// Whether the sample was judged by the screen alone.
spec fn Aligner.has_screen_after(self, before: Aligner, now: Winch) -> Bool {
  var screen = before.screen
  screen.update(before.tracker.cable, before.tracker.start, now)
  identical(@screen, screen)
}

// Whether the next jump would be measured from this sample's own depth, and the probe is judged
// stuck or free as the rule says, at the depth that goes with that.
spec fn Aligner.has_believed(self, before: Aligner, now: Winch) -> Bool {
  @screen.believed_depth == @tracker.cable.true_depth(@tracker.start, now)
    and @tracker.follows_from(before.tracker, now)
    and if @is_stuck() { @is_held_after(before) } else { @has_depth_of(now) }
}

// Whether the depth is the sample's length, plus its stretch and the corrections.
spec fn Aligner.has_depth_of(self, now: Winch) -> Bool {
  @depth() == @tracker.cable.true_depth(@tracker.start, now) + @correction
    and @tracker.cable.puts_probe_at(@depth() - @correction, @tracker.start, now)
}

// Whether the depth is unchanged, or as a spell begins, is the shallower of that and the sample's.
spec fn Aligner.is_held_after(self, before: Aligner) -> Bool {
  own_depth = @screen.believed_depth + @correction
  @depth() == if before.is_stuck() { before.depth() } else { min(before.depth(), own_depth) }
}

// The row that a sensor is at now.
internal spec fn Aligner.row_of(self, sensor: Int) -> Int {
  require 0 <= sensor < @sensors.size

  nearest_row(@depth() - @sensors[sensor].offset, @step)
}

// The readings that are held for a sensor at a row.
internal spec fn Aligner.cell(self, sensor: Int, row: Int) -> Cell {
  require 0 <= sensor < @sensors.size

  if @next - row < @sensors[sensor].ring.size() { return @sensors[sensor].ring.at(@next - row) }
  @overflow.get((sensor, row)) else Cell {}
}

// Whether the probe is stuck, and moving it this far would take a sensor off a row that has a stuck
// reading, or may be given a timed one.
internal spec fn Aligner.is_pinned_against(self, amount: Int) -> Bool {
  @is_stuck() and any index, sensor in @sensors {
    nearest_row(@depth() + amount - sensor.offset, @step) != @row_of(index)
      and (@trail is not none or @cell(index, @row_of(index)).was_stuck)
  }
}

// Whether every sensor has been more than the margin above the row's upper edge.
internal spec fn Aligner.is_cleared(self, row: Int) -> Bool {
  every sensor in @sensors {
    2 * (row * @step - (@progress.highest - sensor.offset) - @reversal_margin) > @step
  }
}

// Whether some sensor has been above the row's lower edge.
internal spec fn Aligner.is_reached(self, row: Int) -> Bool {
  any sensor in @sensors {
    2 * (@progress.highest - sensor.offset - row * @step) < @step
  }
}
