// Lines up the readings of sensors that are spaced along a well probe, and so pass the same rock at
// different times. It gives one row for each step of depth, as the probe is pulled up the well.
//
// Depths and lengths are in micrometres, and depth grows downward. Tension is in newtons.

pub module

must only panic explicitly

import ./grid { Distance, Split, locate, nearest_row, row_at, split }
import ./motion { Tracker, Winch }
import ./ring { Cell, Ring }
import ./units { Depth, Tension }

pub const millimetre = units.millimetre
pub const metre = units.metre

pub type Length = units.Length
pub type Step = units.Step
pub type Cable = motion.Cable
pub type Stretch = motion.Stretch
pub type Weight = motion.Weight
pub type Rise = motion.Rise
pub type Value = ring.Value

pub data Settings {
  // How far each sensor is above the point on the probe whose depth the cable measures. A sensor is
  // known by its position in this list, which can be in any order.
  offsets: List<Length>,
  // The distance between rows.
  step: Step,
  // How far the probe may go back down without losing a reading.
  reversal_margin: Length,
  cable: Cable,
  // The rise in tension at which the probe is judged stuck. It has to be more than the whole swing
  // of the load cell's noise.
  sticking_rise: Rise,
}

// A reading is too late if its row has been released, or is deeper than the start of the log.
pub type Filing = filed | too_late

// A call that fails changes nothing.
pub type Problem =
  | no_sensors
  | length_out_of_range
  | tension_out_of_range
  | no_such_sensor
  | not_finite
  | rows_waiting
  | finished

Problem is Shown {
  fn text(self) -> Text {
    match self {
      :no_sensors => "the probe has no sensors"
      :length_out_of_range => "the cable's length isn't between 0 and 50 km"
      :tension_out_of_range => "the cable's tension isn't between -500 and 500 kN"
      :no_such_sensor => "the probe has no such sensor"
      :not_finite => "the reading isn't a finite number"
      :rows_waiting => "rows have to be taken with next_row before another reading is recorded"
      :finished => "the log has been finished"
    }
  }
}

type Sensor { offset: Length, split_offset: Split, ring: Ring }

// Rows are numbered by their depth in steps, so their numbers fall as the log goes on.
pub unique type Aligner {
  step: Step,
  reversal_margin: Length,
  sensors: List<Sensor>,
  // The offset of the sensor that passes each depth last.
  lowest_offset: Length,
  // The offset of the one that passes it first.
  highest_offset: Length,
  tracker: Tracker,
  // Where the tracker's depth is among the rows.
  position: Split,
  // The shallowest depth that the probe has reached.
  highest: Depth,
  // The number of the row that will be released next.
  next: Distance,
  // The number of the deepest row that can't be released yet.
  held: Distance,
  is_finished: Bool = false,
}
  claim every sensor in @sensors {
    @lowest_offset <= sensor.offset <= @highest_offset
      and sensor.split_offset.is_of(sensor.offset, @step)
      and sensor.ring.size()
        == (sensor.offset - @lowest_offset + @reversal_margin).ceil_div(@step) + 1
  }

  claim any sensor in @sensors { sensor.offset == @lowest_offset }
  claim any sensor in @sensors { sensor.offset == @highest_offset }
  claim @position.is_of(@tracker.depth + @step / 2, @step) and @highest <= @tracker.depth
  claim @held
    == if @is_finished {
      nearest_row(@highest - @highest_offset, @step) - 1
    } else {
      nearest_row(@highest - @lowest_offset + @reversal_margin, @step)
    }

  claim @held <= @next and @next * @step <= 3 * units.max_length

// Starts a log with this length of cable in the well, which is taken as the probe's true depth. The
// tension should be that of a probe that's moving freely. All of the memory is allocated here.
pub fn Aligner.new(settings: Settings, length: Int, tension: Int) -> Aligner fails Problem {
  lowest_offset = settings.offsets.min() else fail :no_sensors
  highest_offset = settings.offsets.max() else fail :no_sensors
  start = checked_winch(length, tension)

  // A ring has to reach from its sensor down to the margin below the lowest one.
  sensors = settings.offsets.map(offset => {
    span = offset - lowest_offset + settings.reversal_margin
    Sensor {
      offset,
      split_offset: split(offset, settings.step),
      ring: Ring.new(span.ceil_div(settings.step) + 1),
    }
  })

  first_row = row_at(start.length - lowest_offset + settings.reversal_margin, settings.step)
  Aligner {
    step: settings.step,
    reversal_margin: settings.reversal_margin,
    sensors,
    lowest_offset,
    highest_offset,
    tracker: Tracker.new(settings.cable, settings.sticking_rise, start),
    position: locate(start.length, settings.step),
    highest: start.length,
    next: first_row,
    held: first_row,
  }
}

pub fn Aligner.sensor_count(self) -> Size { @sensors.size }

// The probe's true depth, which is that of a sensor whose offset is 0.
pub fn Aligner.depth(self) -> Int { @tracker.depth }

pub fn Aligner.is_stuck(self) -> Bool { @tracker.is_stuck() }

// Makes a list of the right size for next_row to write to.
pub fn Aligner.blank_row(self) -> List<Value> { List.filled(@sensors.size, Value.missing) }

// Reports the length of cable that's now in the well, and its tension. Call next_row after this
// until it returns none.
pub fn Aligner.move_to(edit self, length: Int, tension: Int) fails Problem {
  if @is_finished { fail :finished }
  @tracker.update(checked_winch(length, tension))
  @position = locate(@tracker.depth, @step)
  @highest = min(@highest, @tracker.depth)
  @held = row_at(@highest - @lowest_offset + @reversal_margin, @step)
  proof grid.rows_keep_order(
    @highest - @lowest_offset + @reversal_margin,
    old @highest - @lowest_offset + @reversal_margin,
    @step,
  )
}

// Files a reading at the depth where its sensor is now.
pub fn Aligner.record(edit self, sensor: Int, reading: F32) -> Filing fails Problem {
  if @is_finished { fail :finished }
  if not 0 <= sensor < @sensors.size { fail :no_such_sensor }
  if not reading.is_finite() { fail :not_finite }

  // Until those rows are taken, their slots aren't free for the new depths.
  if @has_row() { fail :rows_waiting }

  spec offset = @sensors[sensor].offset
  proof grid.row_above_is_nearest(
    @position,
    @sensors[sensor].split_offset,
    @tracker.depth,
    offset,
    @step,
  )
  proof grid.rows_keep_order(@highest - offset, @tracker.depth - offset, @step)
  proof grid.rows_in_span(@highest - offset, offset - @lowest_offset + @reversal_margin, @step)
  ahead = @next - @position.row_above(@sensors[sensor].split_offset)
  if ahead < 0 { return :too_late }
  @sensors[sensor].ring.add(ahead, reading, @is_stuck())
  :filed
}

// Releases the deepest row that's left, if every sensor has cleared it by the reversal margin. It
// returns the row's depth, and writes what each sensor found within half a step of there.
pub fn Aligner.next_row(edit self, edit values: [Value]) -> Int? {
  require values.size == @sensor_count()

  if not @has_row() { return none }
  for index in 0..values.size { values[index] = @sensors[index].ring.advance().value() }
  depth = @next * @step
  @next -= 1
  depth
}

// Ends the log. Since no more readings can come, next_row then releases the rest of the rows, up to
// the shallowest that any sensor has reached.
pub fn Aligner.finish(edit self) {
  proof grid.rows_keep_order(
    @highest - @highest_offset,
    @highest - @lowest_offset + @reversal_margin,
    @step,
  )
  @is_finished = true
  @held = row_at(@highest - @highest_offset, @step) - 1
}

fn Aligner.has_row(self) -> Bool { @next > @held }

fn checked_winch(length: Int, tension: Int) -> Winch fails Problem {
  Winch {
    length: Length.of(length) else fail :length_out_of_range,
    tension: Tension.of(tension) else fail :tension_out_of_range,
  }
}
