// Lines up the readings of sensors that are spaced along a well probe, and so pass the same rock at
// different times. It gives one row for each step of depth, as the probe is pulled up the well.
//
// Depths and lengths are in micrometres, and depth grows downward. Tension is in newtons, and times
// are in microseconds.

pub module

must only panic explicitly

import hint
import ./doubt { Screen }
import ./grid { Distance, Split, locate, nearest_row, row_at, split }
import ./motion { Tracker, Winch }
import ./ring { Cell, Ring }
import ./trail { Fix, Leg, Place, Spot, Trail, as_spot }
import ./units { Depth, Tension }
import ./waiting { Queue, Reading }

pub const millimetre = units.millimetre
pub const metre = units.metre
pub const millisecond = units.millisecond
pub const second = units.second

pub type Length = units.Length
pub type Step = units.Step
pub type Cable = motion.Cable
pub type Stretch = motion.Stretch
pub type Weight = motion.Weight
pub type Rise = motion.Rise
pub type Fall = motion.Fall
pub type Value = ring.Value
pub type Time = units.Time
pub type KeptSamples = trail.KeptSamples
pub type Gap = trail.Gap
pub type Room = waiting.Room

pub data Timing {
  start_time: Time,
  // How many of the latest believed samples are kept. The start counts as one. A reading that's
  // older than all of them is too late.
  kept_samples: KeptSamples,
  // How many readings can wait for a believed sample at or after their time.
  max_waiting: Room,
  // A reading has no depth if the believed samples on either side of it are further apart than
  // this.
  max_gap: Gap,
}

pub data Settings {
  // How far each sensor is above the point on the probe whose depth the cable measures. A sensor is
  // known by its position in this list, which can be in any order.
  offsets: List<Length>,
  // The distance between rows.
  step: Step,
  // How far the probe may go back down without losing a reading.
  reversal_margin: Length,
  cable: Cable,
  // The rise in tension at which the probe is judged stuck. It has to be more than the whole swing
  // of the load cell's noise.
  sticking_rise: Rise,
  // The most cells that the rings may have in all, so that a slip in the step or the margin is
  // refused and doesn't use up the program's memory.
  max_cells: Size = 10_000_000,
  // The cable is slack if its tension is this much or more below what the start and its weight
  // explain. It has to be less than the probe weighs, and more than drag can take off.
  slack_drop: Fall? = none,
  // A sample that puts the probe further than this from the last believed one is doubted, unless
  // it's the third running to agree. It has to be more than the probe can go between two samples.
  max_jump: Length? = none,
  // With this, samples are reported by move_at and not by move_to, and record_at can be used.
  timing: Timing? = none,
}

// A reading is too late if its row has been released, or is deeper than the start of the log. It
// has no depth if the latest sample was doubted.
pub type Filing = filed | too_late | no_depth

// A timed reading is also too late if it's older than the oldest kept sample. It has no depth if it
// was taken in too long a gap, or between believed samples that had a doubted one between them. One
// that's later than the last believed sample waits, or is refused if there's no room for it to.
pub type TimedFiling = filed | too_late | no_depth | waiting | no_room

// A call that fails changes nothing.
pub type Problem =
  | no_sensors
  | too_many_cells
  | length_out_of_range
  | tension_out_of_range
  | no_such_sensor
  | not_finite
  | rows_waiting
  | finished
  | time_needed
  | no_timing
  | time_out_of_range
  | time_not_later

Problem is Shown {
  fn text(self) -> Text {
    match self {
      :no_sensors => "the probe has no sensors"
      :too_many_cells => "the probe and the margin need more than max_cells cells at this step"
      :length_out_of_range => "the cable's length isn't between 0 and 50 km"
      :tension_out_of_range => "the cable's tension isn't between -500 and 500 kN"
      :no_such_sensor => "the probe has no such sensor"
      :not_finite => "the reading isn't a finite number"
      :rows_waiting => "rows have to be taken with next_row before another reading is recorded"
      :finished => "the log has been finished"
      :time_needed => "a log with timing has to be given its samples by move_at"
      :no_timing => "a timed call needs the timing setting"
      :time_out_of_range => "the time isn't between 0 and 10^18 microseconds"
      :time_not_later => "the sample is no later than the last one that was believed"
    }
  }
}

type Sensor { offset: Length, split_offset: Split, ring: Ring }

// Cells, by sensor and row.
type Overflow = Map<(Int, Int), Cell>

// Rows are numbered by their depth in steps, so their numbers fall as the log goes on.
pub unique type Aligner {
  internal readonly step: Step,
  reversal_margin: Length,
  sensors: List<Sensor>,
  // The offset of the sensor that passes each depth last.
  lowest_offset: Length,
  // The offset of the one that passes it first.
  highest_offset: Length,
  // The tracker only sees the samples that the screen believes.
  internal readonly screen: Screen,
  internal readonly tracker: Tracker,
  // Where the tracker's depth is among the rows.
  position: Split,
  // The shallowest depth that the probe has reached.
  highest: Depth,
  // The number of the row that will be released next.
  internal readonly next: Distance,
  // The number of the deepest row that can't be released yet.
  held: Distance,
  internal readonly is_finished: Bool = false,
  // Only a log with timing has one.
  internal readonly trail: Trail?,
  internal readonly queue: Queue,
  // A sample can settle readings at rows that their rings won't reach until the rows that are due
  // have been taken. Those cells are kept here. No reading can begin to wait
  // while rows are due, so this needs no more room than the queue has.
  overflow: Overflow,
  lost: Int = 0,
}
  claim every sensor in @sensors {
    @lowest_offset <= sensor.offset <= @highest_offset
      and sensor.split_offset.is_of(sensor.offset, @step)
      and sensor.ring.size()
        == (sensor.offset - @lowest_offset + @reversal_margin).ceil_div(@step) + 1
  }

  claim any sensor in @sensors { sensor.offset == @lowest_offset }
  claim any sensor in @sensors { sensor.offset == @highest_offset }
  claim @position.is_of(@tracker.depth + @step / 2, @step) and @highest <= @tracker.depth
  claim @held
    == if @is_finished {
      nearest_row(@highest - @highest_offset, @step) - 1
    } else {
      nearest_row(@highest - @lowest_offset + @reversal_margin, @step)
    }

  claim @held <= @next and @next * @step <= 3 * units.max_length

  claim if @trail is some(kept) {
    kept.stays_below(@highest) and every reading in @queue.readings() {
      reading.sensor < @sensors.size and reading.time > kept.latest().time
    }
  } else {
    @queue.room == 0
  }

  claim every key, _ in @overflow {
    0 <= key.0 < @sensors.size
      and nearest_row(@highest - @sensors[key.0].offset, @step)
        <= key.1
        <= @next - @sensors[key.0].ring.size()
  }

  claim @queue.size() + @overflow.size <= @queue.room
  claim 0 <= @lost <= @queue.arrivals - @queue.size()

  // The settings and the start never change, and only next_row moves on to another row.
  claim every pub method { @has_setup_of(old self) }
  claim every pub method {
    @screen.slack_drop == old @screen.slack_drop and @screen.max_jump == old @screen.max_jump
  }

  claim every pub method except [next_row] { @next == old @next }

// Starts a log with this length of cable in the well, which is taken as the probe's true depth. The
// tension should be that of a probe that's moving freely. All of the memory is allocated here.
pub fn Aligner.new(settings: Settings, length: Int, tension: Int) -> Aligner fails Problem {
  claim succeeds
    == (settings.offsets.min() is some(lowest)
      and settings.cells_needed(lowest) <= settings.max_cells
      and is_in_range(length, tension))
  claim if succeeds {
    result.sensors.sum(sensor => sensor.ring.size()) <= settings.max_cells
  }

  claim if succeeds {
    result.step == settings.step
      and result.reversal_margin == settings.reversal_margin
      and result.sensors.size == settings.offsets.size
      and every index, offset in settings.offsets { result.sensors[index].offset == offset }
  }

  claim if succeeds {
    result.tracker.cable == settings.cable
      and result.tracker.sticking_rise == settings.sticking_rise
      and result.tracker.start.length == length
      and result.tracker.start.tension == tension
      and result.tracker.is_calm_at(result.tracker.start)
  }

  claim if succeeds {
    result.screen.slack_drop == settings.slack_drop
      and result.screen.max_jump == settings.max_jump
      and result.screen.believed_depth == length
      and not result.is_doubted()
  }

  claim if succeeds {
    result.depth() == length
      and result.highest == length
      and not result.has_row()
      and not result.is_finished
  }

  claim if succeeds {
    every sensor in 0..result.sensors.size {
      every row: Int { result.cell(sensor, row).count == 0 }
    }
  }

  claim if succeeds { result.waiting_count() == 0 and result.lost_count() == 0 }
  claim if succeeds and settings.timing is none { result.trail is none }
  claim if succeeds and settings.timing is some(timing) {
    result.trail is some(kept)
      and kept.fixes.items() == [result.fix_after(result, timing.start_time)]
      and kept.capacity == timing.kept_samples
      and kept.max_gap == timing.max_gap
      and result.queue.room == timing.max_waiting
  }

  lowest_offset = settings.offsets.min() else fail :no_sensors
  highest_offset = settings.offsets.max() else fail :no_sensors
  start = checked_winch(length, tension)

  cells = settings.offsets.sum(offset => i128(settings.ring_size(offset - lowest_offset)))
  prove cells == settings.cells_needed(lowest_offset)
  if cells > settings.max_cells { fail :too_many_cells }

  sensors = settings.offsets.map(offset => Sensor {
    offset,
    split_offset: split(offset, settings.step),
    ring: Ring.new(settings.ring_size(offset - lowest_offset)),
  })

  room: Room = settings.timing?.max_waiting else 0
  var overflow = Overflow()
  overflow.reserve(room)

  first_row = row_at(start.length - lowest_offset + settings.reversal_margin, settings.step)
  Aligner {
    step: settings.step,
    reversal_margin: settings.reversal_margin,
    sensors,
    lowest_offset,
    highest_offset,
    screen: Screen.new(settings.slack_drop, settings.max_jump, start),
    tracker: Tracker.new(settings.cable, settings.sticking_rise, start),
    position: locate(start.length, settings.step),
    highest: start.length,
    next: first_row,
    held: first_row,
    trail: settings.timing.map(timing => timing.trail_from(start.length)),
    queue: Queue.new(room),
    overflow,
  }
}

pub fn Aligner.sensor_count(self) -> Size { @sensors.size }

// The probe's true depth, which is that of a sensor whose offset is 0.
pub fn Aligner.depth(self) -> Int { @tracker.depth }

pub fn Aligner.is_stuck(self) -> Bool { @tracker.is_stuck() }

// Whether the latest sample was doubted. If so, depth and is_stuck are as of the last that wasn't.
pub fn Aligner.is_doubted(self) -> Bool { @screen.is_doubted() }

pub fn Aligner.waiting_count(self) -> Size { @queue.size() }

// How many readings waited, and then had no depth, were too late or were left when the log
// finished.
pub fn Aligner.lost_count(self) -> Int { @lost }

// Makes a list of the right size for next_row to write to.
pub fn Aligner.blank_row(self) -> List<Value> { List.filled(@sensors.size, Value.missing) }

// Reports the length of cable that's now in the well, and its tension. Call next_row after this
// until it returns none. A sample that's doubted doesn't move the probe.
pub fn Aligner.move_to(edit self, length: Int, tension: Int) fails Problem {
  claim never allocates
  claim succeeds == (not old @is_finished and is_in_range(length, tension) and @trail is none)
  claim if fails { identical(self, old self) }
  claim identical(@sensors, old @sensors) and @is_finished == old @is_finished
  claim identical(@overflow, old @overflow) and @lost == old @lost
  claim @highest == min(old @highest, @depth())
  claim if @is_stuck() { @depth() == (old self).depth() }
  claim if @is_doubted() { identical(self, Aligner { ..old self, screen: @screen }) }
  claim if succeeds and not @is_doubted() and not @is_stuck() { @has_depth_of(length, tension) }
  claim if succeeds and not @is_doubted() {
    @has_grip_after(old self, length, tension) and @measures_jumps_from(length, tension)
  }

  if @is_finished { fail :finished }
  now = checked_winch(length, tension)
  if @trail is not none { fail :time_needed }
  @follow(now)
}

// In a log with timing, this takes the place of move_to. A sample that's believed also settles the
// waiting readings up to its time, each of which is filed or else counted as lost.
pub fn Aligner.move_at(edit self, time: Int, length: Int, tension: Int) fails Problem {
  claim succeeds
    == (not old @is_finished
      and is_in_range(length, tension)
      and is_time(time)
      and old @trail is some(kept)
      and time > kept.latest().time)
  claim if fails { identical(self, old self) }
  claim @is_finished == old @is_finished and @highest == min(old @highest, @depth())
  claim if @is_stuck() { @depth() == (old self).depth() }
  claim if @is_doubted() { identical(self, Aligner { ..old self, screen: @screen }) }
  claim if succeeds and not @is_doubted() {
    old @trail is some(before)
      and @trail is some(kept)
      and kept.follows_from(before, @fix_after(old self, time))
  }

  claim if succeeds and not @is_doubted() and old @trail is some(before) {
    @has_settled(old self, Leg {
      earlier: before.latest(),
      later: @fix_after(old self, time),
      max_gap: before.max_gap,
    })
  }

  if @is_finished { fail :finished }
  now = checked_winch(length, tension)
  before = @trail else fail :no_timing
  (earlier, max_gap) = (before.latest(), before.max_gap)
  moment = Time.of(time) else fail :time_out_of_range
  if moment <= earlier.time { fail :time_not_later }

  follows_doubt = @is_doubted()
  @follow(now)
  if @is_doubted() { return }

  place = Place { depth: @tracker.depth, is_stuck: @is_stuck() }
  later = Fix { time: moment, place, follows_doubt }
  @settle(Leg { earlier, later, max_gap })
  if edit @trail is some(kept) { kept.add(later) }
}

// Files or loses each waiting reading that was taken on this leg.
fn Aligner.settle(edit self, leg: Leg) {
  proved require @trail?.latest() == leg.earlier and @highest <= leg.later.place.depth
  claim @differs_by_readings_from(old self) and @has_settled(old self, leg)

  spec var done = List<Reading>()
  loop {
    invariant @differs_by_readings_from(old self)
    invariant is_permutation(@queue.readings() + done, (old @queue).readings())
    invariant every reading in done { reading.time <= leg.later.time }
    invariant @has_counted(old self, leg, done)

    reading = @queue.pop_until(leg.later.time) else break
    if @file(reading.sensor, reading.value, leg.place_at(reading.time)) is not :filed { @lost += 1 }
    spec done = done + [reading]
  }

  proof later_readings_add_nothing(self, old self, leg, done)
}

// Judges a sample, and moves the probe if it's believed.
fn Aligner.follow(edit self, now: Winch) {
  proved require not @is_finished
  claim identical(self, Aligner {
    ..old self,
    screen: @screen,
    tracker: @tracker,
    position: @position,
    highest: @highest,
    held: @held,
  })

  claim @highest == min(old @highest, @depth())

  @screen.update(@tracker.cable, @tracker.start, now)
  if @screen.is_doubted() { return }

  @tracker.update(now, @screen.believed_depth)
  @position = locate(@tracker.depth, @step)
  @highest = min(@highest, @tracker.depth)
  @held = row_at(@highest - @lowest_offset + @reversal_margin, @step)
}

// Files a reading at the depth where its sensor is now.
pub fn Aligner.record(edit self, sensor: Int, reading: F32) -> Filing fails Problem {
  claim never allocates
  claim succeeds
    == (0 <= sensor < @sensors.size and reading.is_finite() and not @is_finished and not @has_row())
  claim identical(self, Aligner { ..old self, sensors: @sensors })
  claim if fails or result is not :filed { identical(self, old self) }
  claim if succeeds { (result is :no_depth) == @is_doubted() }
  claim if succeeds and not @is_doubted() { (result is :too_late) == (@row_of(sensor) > @next) }
  claim if succeeds and result is :filed {
    identical(
      @cell(sensor, @row_of(sensor)),
      (old self).cell(sensor, @row_of(sensor)).plus(reading, @is_stuck()),
    )
  }

  // No other depth or sensor gets any of it.
  claim every other in 0..@sensors.size {
    every row: Int {
      (other == sensor and row == @row_of(sensor))
        or identical(@cell(other, row), (old self).cell(other, row))
    }
  }

  // A reversal within the margin loses nothing.
  claim if succeeds and not @is_doubted() and @depth() <= @highest + @reversal_margin {
    result is :filed
  }

  @check_reading(sensor, reading)
  if @is_doubted() { return :no_depth }

  proof grid.row_above_is_nearest(
    @position,
    @sensors[sensor].split_offset,
    @tracker.depth,
    @sensors[sensor].offset,
    @step,
  )
  ahead = @next - @position.row_above(@sensors[sensor].split_offset)
  if ahead < 0 { return :too_late }
  @sensors[sensor].ring.add(ahead, reading, @is_stuck())
  :filed
}

// Files a reading at the depth where its sensor was at this time. Readings can come in any order.
pub fn Aligner.record_at(edit self, time: Int, sensor: Int, reading: F32) -> TimedFiling
    fails Problem {
  claim succeeds
    == (0 <= sensor < @sensors.size
      and reading.is_finite()
      and not @is_finished
      and not @has_row()
      and @trail is not none
      and is_time(time))
  claim identical(self, Aligner {
    ..old self,
    sensors: @sensors,
    overflow: @overflow,
    queue: @queue,
  })

  claim if fails or result is :too_late | :no_depth | :no_room { identical(self, old self) }
  claim if succeeds and @trail is some(kept) {
    if time > kept.latest().time {
      result == if (old self).waiting_count() < @queue.room { :waiting } else { :no_room }
    } else if time < kept.oldest().time {
      result is :too_late
    } else {
      result == @filing_of(sensor, kept.spot_at(time))
        and @has_filed(old self, sensor, reading, kept.spot_at(time))
        and identical(@queue, old @queue)
    }
  }

  claim if succeeds and result is :waiting {
    identical(self, Aligner { ..old self, queue: @queue })
      and @queue.has_added(old @queue, time, sensor, reading)
  }

  @check_reading(sensor, reading)
  kept = @trail else fail :no_timing
  moment = Time.of(time) else fail :time_out_of_range

  proof overflow_needs_due_rows(self)
  if moment > kept.latest().time {
    return if @queue.add(moment, sensor, reading) { :waiting } else { :no_room }
  }

  if moment < kept.oldest().time { return :too_late }
  @file(sensor, reading, kept.place_at(moment))
}

fn Aligner.file(edit self, sensor: Size, reading: F32, place: Place?) -> TimedFiling {
  proved require sensor < @sensors.size
  proved require if place is some(found) { @highest <= found.depth }
  proved require not @has_row() or @queue.size() + @overflow.size < @queue.room
  claim identical(self, Aligner { ..old self, sensors: @sensors, overflow: @overflow })
    and @has_setup_of(old self)
  claim result == @filing_of(sensor, as_spot(place))
    and @has_filed(old self, sensor, reading, as_spot(place))
  claim result is :filed or identical(self, old self)
  claim @overflow.size <= old @overflow.size + 1

  proof overflow_needs_due_rows(self)
  Place { depth, is_stuck } = place else return :no_depth
  row = row_at(depth - @sensors[sensor].offset, @step)
  ahead = @next - row
  if ahead < 0 { return :too_late }

  if ahead < @sensors[sensor].ring.size() {
    @sensors[sensor].ring.add(ahead, reading, is_stuck)
  } else {
    edit cell = @overflow.get_or_insert((sensor, row), Cell {})
    cell = cell.plus(reading, is_stuck)
  }

  :filed
}

fn Aligner.check_reading(self, sensor: Int, reading: F32) fails Problem {
  claim if succeeds { 0 <= sensor < @sensors.size }

  if @is_finished { fail :finished }
  if not 0 <= sensor < @sensors.size { fail :no_such_sensor }
  if not reading.is_finite() { fail :not_finite }

  // Until those rows are taken, their slots aren't free for the new depths.
  if @has_row() { fail :rows_waiting }
}

// Releases the deepest row that's left, if every sensor has cleared it by the reversal margin. It
// returns the row's depth, and writes what each sensor found within half a step of there.
pub fn Aligner.next_row(edit self, edit values: [Value]) -> Int? {
  require values.size == @sensor_count()
  claim never allocates
  claim (result is not none)
    == if @is_finished { @is_reached(old @next) } else { @is_cleared(old @next) }
  claim identical(self, Aligner { ..old self, sensors: @sensors, overflow: @overflow, next: @next })
  claim if result is some(depth) {
    depth == old @next * @step and @next == old @next - 1 and every sensor, value in values {
      identical(value, (old self).cell(sensor, old @next).value())
    }
  } else {
    identical(self, old self) and identical(values, old values)
  }

  // The rows that are left keep what they had, so none inherits the released row's readings.
  claim every sensor in 0..@sensors.size {
    every row: Int {
      row > @next or identical(@cell(sensor, row), (old self).cell(sensor, row))
    }
  }

  if not @has_row() { return none }
  for index in 0..values.size { values[index] = @sensors[index].ring.advance().value() }
  if not @overflow.is_empty() { refill(edit @sensors, edit @overflow, @next) }
  depth = @next * @step
  @next -= 1
  depth
}

// Releasing a row brings one more within each ring's reach. This moves in any cells that those
// have.
fn refill(edit sensors: [Sensor], edit overflow: Overflow, released: Distance) {
  claim is_refilled(sensors, overflow, old sensors, old overflow, released, sensors.size)

  // Inlined, this slows the caller's loop even in a log without timing.
  hint.no_inline()
  for index in 0..sensors.size {
    invariant is_refilled(sensors, overflow, old sensors, old overflow, released, index)

    row = released - sensors[index].ring.size()
    if overflow.swap_remove((index, row)) is some(cell) { sensors[index].ring.set_furthest(cell) }
  }
}

// Ends the log. Since no more readings can come, next_row then releases the rest of the rows, up to
// the shallowest that any sensor has reached. The readings that are still waiting are lost.
pub fn Aligner.finish(edit self) {
  claim never allocates
  claim identical(self, Aligner {
    ..old self,
    is_finished: true,
    held: @held,
    queue: @queue,
    lost: @lost,
  })

  claim @waiting_count() == 0 and @lost_count() == old @lost + (old @queue).readings().size

  @lost += @queue.size()
  @queue.clear()
  @is_finished = true
  @held = row_at(@highest - @highest_offset, @step) - 1
}

fn Aligner.has_row(self) -> Bool { @next > @held }

// A ring has to reach from its sensor, which is this high above the lowest one, down to the margin
// below that one.
fn Settings.ring_size(self, height: Length) -> Int {
  (height + @reversal_margin).ceil_div(@step) + 1
}

fn Timing.trail_from(self, depth: Depth) -> Trail {
  start = Fix { time: @start_time, place: Place { depth, is_stuck: false } }
  Trail.new(@kept_samples, @max_gap, start)
}

fn checked_winch(length: Int, tension: Int) -> Winch fails Problem {
  Winch {
    length: Length.of(length) else fail :length_out_of_range,
    tension: Tension.of(tension) else fail :tension_out_of_range,
  }
}

// The claims above are written in terms of these definitions.

spec fn is_in_range(length: Int, tension: Int) -> Bool {
  0 <= length <= 50_000 * metre and -500_000 <= tension <= 500_000
}

spec fn is_time(time: Int) -> Bool { 0 <= time <= 1_000_000_000 * 1_000_000_000 }

spec fn Settings.cells_needed(self, lowest_offset: Int) -> Int {
  @offsets.sum(offset => (offset - lowest_offset + @reversal_margin).ceil_div(@step) + 1)
}

// Whether the depth is this length of cable, plus its stretch under this tension.
spec fn Aligner.has_depth_of(self, length: Int, tension: Int) -> Bool {
  is_in_range(length, tension)
    and @tracker.depth == @tracker.cable.true_depth(@tracker.start, Winch { length, tension })
    and @tracker.cable.puts_probe_at(@tracker.depth, @tracker.start, Winch { length, tension })
}

// Whether the probe is judged stuck or free as the rule says, after this move.
spec fn Aligner.has_grip_after(self, before: Aligner, length: Int, tension: Int) -> Bool {
  is_in_range(length, tension) and @tracker.follows_from(before.tracker, Winch { length, tension })
}

// Whether the next jump would be measured from this sample's own depth.
spec fn Aligner.measures_jumps_from(self, length: Int, tension: Int) -> Bool {
  is_in_range(length, tension)
    and @screen.believed_depth
      == @tracker.cable.true_depth(@tracker.start, Winch { length, tension })
}

// What becomes of a reading that was taken here.
spec fn Aligner.filing_of(self, sensor: Int, spot: Spot?) -> TimedFiling {
  require 0 <= sensor < @sensors.size

  found = spot else return :no_depth
  if @row_for(sensor, found) <= @next { :filed } else { :too_late }
}

// Whether the reading has been added to its own row, if that's still open, and to no other.
spec fn Aligner.has_filed(self, before: Aligner, sensor: Int, reading: F32, spot: Spot?) -> Bool {
  @sensors.size == before.sensors.size and every other in 0..@sensors.size {
    every row: Int {
      if spot is some(found)
          and other == sensor
          and row == @row_for(other, found)
          and row <= @next {
        identical(@cell(other, row), before.cell(other, row).plus(reading, found.is_stuck))
      } else {
        identical(@cell(other, row), before.cell(other, row))
      }
    }
  }
}

// What a sample at this time has left, if it was believed.
spec fn Aligner.fix_after(self, before: Aligner, time: Time) -> Fix {
  place = Place { depth: @tracker.depth, is_stuck: @tracker.grip is not :free }
  Fix { time, place, follows_doubt: before.screen.verdict is not :believed }
}

// Whether the readings up to the end of this leg have been counted, and just the rest still wait.
spec fn Aligner.has_settled(self, before: Aligner, leg: Leg) -> Bool {
  waited = before.queue.readings()
  @has_counted(before, leg, waited)
    and is_permutation(@queue.readings(), waited.filter(reading => reading.time > leg.later.time))
}

// Whether each of these readings up to the end of the leg has counted once, in its row or as lost.
spec fn Aligner.has_counted(self, before: Aligner, leg: Leg, readings: [Reading]) -> Bool {
  @lost == before.lost + readings.count(reading => before.loses(leg, reading))
    and @sensors.size == before.sensors.size
    and every sensor in 0..@sensors.size {
      every row: Int {
        has_gained(
          @cell(sensor, row),
          before.cell(sensor, row),
          before.gain(leg, readings, sensor, row, false),
          before.gain(leg, readings, sensor, row, true),
        )
      }
    }
}

spec fn Aligner.loses(self, leg: Leg, reading: Reading) -> Bool {
  reading.time <= leg.later.time
    and reading.sensor < @sensors.size
    and @filing_of(reading.sensor, leg.spot_at(reading.time)) is not :filed
}

// How many of these readings belong in this cell, with this judgement of sticking.
spec fn Aligner.gain(
  self,
  leg: Leg,
  readings: [Reading],
  sensor: Int,
  row: Int,
  is_stuck: Bool,
) -> Int {
  claim result >= 0

  readings.count(reading => @files(leg, reading, sensor, row, is_stuck))
}

spec fn Aligner.files(
  self,
  leg: Leg,
  reading: Reading,
  sensor: Int,
  row: Int,
  is_stuck: Bool,
) -> Bool {
  reading.sensor == sensor
    and sensor < @sensors.size
    and leg.spot_at(reading.time) is some(spot)
    and spot.is_stuck == is_stuck
    and row == @row_for(sensor, spot)
    and row <= @next
}

spec fn has_gained(cell: Cell, before: Cell, free: Int, stuck: Int) -> Bool {
  cell.count == before.count + free + stuck
    and cell.was_stuck == (before.was_stuck or stuck > 0)
    and (free + stuck > 0 or identical(cell, before))
}

spec fn Aligner.differs_by_readings_from(self, other: Aligner) -> Bool {
  @has_setup_of(other)
    and @lowest_offset == other.lowest_offset
    and @highest_offset == other.highest_offset
    and identical(@screen, other.screen)
    and identical(@tracker, other.tracker)
    and identical(@trail, other.trail)
    and @highest == other.highest
    and @next == other.next
    and @is_finished == other.is_finished
}

// The row that a sensor is at when the probe is here.
internal spec fn Aligner.row_for(self, sensor: Int, spot: Spot) -> Int {
  require 0 <= sensor < @sensors.size

  nearest_row(spot.depth - @sensors[sensor].offset, @step)
}

// Whether the first `done` sensors have taken their furthest cells, and nothing else has changed.
spec fn is_refilled(
  sensors: [Sensor],
  overflow: Overflow,
  before: [Sensor],
  had: Overflow,
  released: Distance,
  done: Int,
) -> Bool {
  sensors.size == before.size
    and overflow.size <= had.size
    and (every index, sensor in sensors {
      size = before[index].ring.size()
      sensor.offset == before[index].offset
        and sensor.split_offset == before[index].split_offset
        and sensor.ring.size() == size
        and every ahead: Int {
          identical(
            sensor.ring.at(ahead),
            if index < done
                and ahead == size - 1
                and had.get((index, released - size)) is some(cell) {
              cell
            } else {
              before[index].ring.at(ahead)
            },
          )
        }
    })
    and every key: (Int, Int) {
      if 0 <= key.0 < min(done, before.size) and key.1 == released - before[key.0].ring.size() {
        not overflow.has(key)
      } else {
        identical(overflow.get(key), had.get(key))
      }
    }
}

// The row that a sensor is at now.
internal spec fn Aligner.row_of(self, sensor: Int) -> Int {
  require 0 <= sensor < @sensors.size

  nearest_row(@tracker.depth - @sensors[sensor].offset, @step)
}

// The readings that are held for a sensor at a row.
internal spec fn Aligner.cell(self, sensor: Int, row: Int) -> Cell {
  require 0 <= sensor < @sensors.size

  if @next - row < @sensors[sensor].ring.size() { return @sensors[sensor].ring.at(@next - row) }
  @overflow.get((sensor, row)) else Cell {}
}

// Whether every sensor has been more than the margin above the row's upper edge.
spec fn Aligner.is_cleared(self, row: Int) -> Bool {
  every sensor in @sensors {
    2 * (row * @step - (@highest - sensor.offset) - @reversal_margin) > @step
  }
}

// Whether some sensor has been above the row's lower edge.
internal spec fn Aligner.is_reached(self, row: Int) -> Bool {
  any sensor in @sensors { 2 * (@highest - sensor.offset - row * @step) < @step }
}

spec fn Aligner.has_setup_of(self, other: Aligner) -> Bool {
  @step == other.step
    and @reversal_margin == other.reversal_margin
    and @tracker.cable == other.tracker.cable
    and @tracker.sticking_rise == other.tracker.sticking_rise
    and @tracker.start == other.tracker.start
    and @trail?.capacity == other.trail?.capacity
    and @trail?.max_gap == other.trail?.max_gap
    and @queue.room == other.queue.room
    and @sensors.size == other.sensors.size
    and every index, sensor in @sensors { sensor.offset == other.sensors[index].offset }
}

// Whether the two differ in nothing but their screens.
internal spec fn Aligner.has_log_of(self, other: Aligner) -> Bool {
  @has_setup_of(other)
    and @lowest_offset == other.lowest_offset
    and @highest_offset == other.highest_offset
    and identical(@tracker, other.tracker)
    and @highest == other.highest
    and @next == other.next
    and @is_finished == other.is_finished
    and every sensor in 0..@sensors.size {
      every row: Int { identical(@cell(sensor, row), other.cell(sensor, row)) }
    }
}

// Once the rows that are due have been taken, each ring reaches every row that its sensor has.
proof fn overflow_needs_due_rows(aligner: Aligner) {
  claim aligner.has_row() or every sensor in aligner.sensors {
    aligner.next - sensor.ring.size() < nearest_row(aligner.highest - sensor.offset, aligner.step)
  }

  claim aligner.has_row() or aligner.overflow.is_empty()

  prove aligner.overflow.is_empty() or aligner.overflow.has(aligner.overflow.key_at(0))
}

proof fn later_readings_add_nothing(after: Aligner, before: Aligner, leg: Leg, done: [Reading]) {
  spec left = after.queue.readings()
  spec waited = before.queue.readings()

  require is_permutation(left + done, waited), after.has_counted(before, leg, done)
  require every reading in done { reading.time <= leg.later.time }
  require every reading in left { reading.time > leg.later.time }

  claim after.has_settled(before, leg)

  permutation_filter(left + done, waited, reading => reading.time > leg.later.time)
  prove waited.count(reading => before.loses(leg, reading))
    == done.count(reading => before.loses(leg, reading))
  prove every sensor: Int {
    every row: Int {
      before.gain(leg, waited, sensor, row, false) == before.gain(leg, done, sensor, row, false)
        and before.gain(leg, waited, sensor, row, true) == before.gain(leg, done, sensor, row, true)
    }
  } by {
    count_is_of_part(left, done, waited, reading => before.files(leg, reading, sensor, row, false))
    count_is_of_part(left, done, waited, reading => before.files(leg, reading, sensor, row, true))
  }
}

proof fn count_is_of_part(
  rest: [Reading],
  part: [Reading],
  all: [Reading],
  counts: fn(Reading) -> Bool,
) {
  require is_permutation(rest + part, all), every reading in rest { not counts(reading) }
  claim all.count(counts) == part.count(counts)

  permutation_filter(rest + part, all, counts)
  prove (rest + part).filter(counts).size == all.filter(counts).size
  count_join(rest, part, counts)
  count_range(rest, counts)
}
