// The calls of a log with timing, which places each reading by the time that it was taken.

part of depth_aligner

pub fn Aligner.waiting_count(self) -> Size { @queue.size() }

// How many readings waited, and then had no depth, were too late or were left when the log
// finished.
pub fn Aligner.lost_count(self) -> Int { @lost }

// In a log with timing, this takes the place of move_to. A sample that's believed also settles the
// waiting readings up to its time, each of which is filed or else counted as lost.
pub fn Aligner.move_at(edit self, time: Int, length: Int, tension: Int) fails Problem {
  claim succeeds
    == (not old @is_finished
      and is_in_range(length, tension)
      and is_time(time)
      and old @trail is some(kept)
      and time > kept.latest().time)
  claim if succeeds { @has_followed(old self, length, tension) } else { identical(self, old self) }
  claim if succeeds and not @is_doubted() {
    old @trail is some(before)
      and @trail is some(kept)
      and kept.follows_from(before, @fix_after(old self, time))
      and kept.latest().time == time
  }

  claim if (old self).waiting_count() == 0 { @waiting_count() == 0 and @has_same_cells(old self) }

  claim if succeeds and not @is_doubted() and old @trail is some(before) {
    @has_settled(old self, Leg {
      earlier: before.latest(),
      later: @fix_after(old self, time),
      max_gap: before.max_gap,
    })
  }

  if @is_finished { fail :finished }
  now = checked_winch(length, tension)
  before = @trail else fail :no_timing
  (earlier, max_gap) = (before.latest(), before.max_gap)
  moment = Time.of(time) else fail :time_out_of_range
  if moment <= earlier.time { fail :time_not_later }

  (departure, follows_doubt) = (@depth(), @is_doubted())
  @follow(now)
  if @is_doubted() { return }

  later = Fix { time: moment, departure, depth: @depth(), is_stuck: @is_stuck(), follows_doubt }
  @settle(Leg { earlier, later, max_gap })
  if edit @trail is some(kept) { kept.add(later) }
}

// Files a reading at the depth where its sensor was at this time. Readings can come in any order.
pub fn Aligner.record_at(edit self, time: Int, sensor: Int, reading: F32) -> TimedFiling
    fails Problem {
  claim succeeds
    == (0 <= sensor < @sensors.size
      and reading.is_finite()
      and not @is_finished
      and not @has_row()
      and @trail is not none
      and is_time(time))
  claim identical(self, Aligner {
    ..old self,
    sensors: @sensors,
    overflow: @overflow,
    queue: @queue,
  })

  claim if fails or result is :too_late | :no_depth | :no_room { identical(self, old self) }
  claim if succeeds and @trail is some(kept) {
    if time > kept.latest().time {
      result == if (old self).waiting_count() < @queue.room { :waiting } else { :no_room }
    } else if time < kept.oldest().time {
      result is :too_late
    } else {
      result == @filing_of(sensor, kept.spot_at(time))
        and @has_filed(old self, sensor, reading, kept.spot_at(time))
        and identical(@queue, old @queue)
    }
  }

  // Nothing is lost to a delay that the margin and the kept samples cover.
  claim if succeeds
      and @trail is some(kept)
      and kept.spot_at(time) is some(spot)
      and spot.depth <= @progress.highest + @reversal_margin {
    result is :filed
  }

  claim if succeeds and result is :waiting {
    identical(self, Aligner { ..old self, queue: @queue })
      and @queue.has_added(old @queue, time, sensor, reading)
  }

  @check_reading(sensor, reading)
  kept = @trail else fail :no_timing
  moment = Time.of(time) else fail :time_out_of_range

  proof overflow_needs_due_rows(self)
  if moment > kept.latest().time {
    return if @queue.add(moment, sensor, reading) { :waiting } else { :no_room }
  }

  if moment < kept.oldest().time { return :too_late }
  @file(sensor, reading, kept.place_at(moment))
}

// Files or loses each waiting reading that was taken on this leg.
fn Aligner.settle(edit self, leg: Leg) {
  proved require @trail?.latest() == leg.earlier and @progress.highest <= leg.highest()
  claim @matches_but_for_readings(old self) and @has_settled(old self, leg)

  spec var done = List<Reading>()
  loop {
    // The readings that have left the queue were all due, and each has counted once. Nothing
    // else changes, and the proof is unsteady if that's left for the prover to find.
    invariant @matches_but_for_readings(old self)
    invariant every reading in done { reading.time <= leg.later.time }
    invariant is_permutation(@queue.readings() + done, (old @queue).readings())
    invariant @has_counted(old self, leg, done)

    reading = @queue.pop_until(leg.later.time) else break
    spec sooner = self
    if @file(reading.sensor, reading.value, leg.place_at(reading.time)) is not :filed { @lost += 1 }
    proof one_more_counts(self, sooner, old self, leg, done, reading)
    spec done = done + [reading]
  }

  proof later_readings_add_nothing(self, old self, leg, done)
}

fn Aligner.file(edit self, sensor: Size, reading: F32, place: Place?) -> TimedFiling {
  proved require sensor < @sensors.size
  proved require if place is some(found) { @progress.highest <= found.depth }
  proved require not @has_row() or @queue.size() + @overflow.size < @queue.room
  claim identical(self, Aligner { ..old self, sensors: @sensors, overflow: @overflow })
    and @has_same_settings(old self)
  claim result == @filing_of(sensor, as_spot(place))
    and @has_filed(old self, sensor, reading, as_spot(place))
  claim result is :filed or identical(self, old self)
  claim @overflow.size <= old @overflow.size + 1

  proof overflow_needs_due_rows(self)
  Place { depth, is_stuck } = place else return :no_depth
  row = row_at(depth - @sensors[sensor].offset, @step)
  ahead = @next - row
  if ahead < 0 { return :too_late }

  if ahead < @sensors[sensor].ring.size() {
    @sensors[sensor].ring.add(ahead, reading, is_stuck)
  } else {
    edit cell = @overflow.get_or_insert((sensor, row), Cell {})
    cell = cell.plus(reading, is_stuck)
  }

  :filed
}

// Releasing a row brings one more within each ring's reach. This moves in any cells that those
// have.
fn refill(edit sensors: [Sensor], edit overflow: Overflow, released: Distance) {
  claim is_refilled(sensors, overflow, old sensors, old overflow, released, sensors.size)

  for index in 0..sensors.size {
    invariant is_refilled(sensors, overflow, old sensors, old overflow, released, index)

    row = released - sensors[index].ring.size()
    if overflow.swap_remove((index, row)) is some(cell) { sensors[index].ring.set_furthest(cell) }
  }
}

fn Timing.trail_from(self, depth: Depth) -> Trail {
  Trail.new(@kept_samples, @max_gap, Fix { time: @start_time, departure: depth, depth })
}

// The claims above are written in terms of these definitions.

spec fn is_time(time: Int) -> Bool { 0 <= time <= 1_000_000_000 * 1_000_000_000 }

// The row that a sensor is at when the probe is here.
internal spec fn Aligner.row_for(self, sensor: Int, spot: Spot) -> Int {
  require 0 <= sensor < @sensors.size

  nearest_row(spot.depth - @sensors[sensor].offset, @step)
}

// What becomes of a reading that was taken here.
spec fn Aligner.filing_of(self, sensor: Int, spot: Spot?) -> TimedFiling {
  require 0 <= sensor < @sensors.size

  found = spot else return :no_depth
  if @row_for(sensor, found) <= @next { :filed } else { :too_late }
}

// Whether the reading has been added to its own row, if that's still open, and to no other.
spec fn Aligner.has_filed(self, before: Aligner, sensor: Int, reading: F32, spot: Spot?) -> Bool {
  @sensors.size == before.sensors.size and every other in 0..@sensors.size {
    every row: Int {
      if spot is some(found)
          and other == sensor
          and row == @row_for(other, found)
          and row <= @next {
        identical(@cell(other, row), before.cell(other, row).plus(reading, found.is_stuck))
      } else {
        identical(@cell(other, row), before.cell(other, row))
      }
    }
  }
}

// What a sample at this time has left, if it was believed.
spec fn Aligner.fix_after(self, before: Aligner, time: Time) -> Fix {
  Fix {
    time,
    departure: before.depth(),
    depth: @depth(),
    is_stuck: @tracker.grip is not :free(_),
    follows_doubt: before.screen.verdict is not :believed,
  }
}

// Whether the readings up to the end of this leg have been counted, and just the rest still wait.
spec fn Aligner.has_settled(self, before: Aligner, leg: Leg) -> Bool {
  waited = before.queue.readings()
  @has_counted(before, leg, waited)
    and is_permutation(@queue.readings(), waited.filter(reading => reading.time > leg.later.time))
}

// Whether each of these readings up to the end of the leg has counted once, in its row or as lost.
spec fn Aligner.has_counted(self, before: Aligner, leg: Leg, readings: [Reading]) -> Bool {
  @lost == before.lost + readings.count(reading => before.loses(leg, reading))
    and @sensors.size == before.sensors.size
    and every sensor in 0..@sensors.size {
      every row: Int {
        has_gained(
          @cell(sensor, row),
          before.cell(sensor, row),
          before.gain(leg, readings, sensor, row, false),
          before.gain(leg, readings, sensor, row, true),
        )
      }
    }
}

spec fn Aligner.loses(self, leg: Leg, reading: Reading) -> Bool {
  reading.time <= leg.later.time
    and reading.sensor < @sensors.size
    and @filing_of(reading.sensor, leg.spot_at(reading.time)) is not :filed
}

// How many of these readings belong in this cell, with this judgement of sticking.
spec fn Aligner.gain(
  self,
  leg: Leg,
  readings: [Reading],
  sensor: Int,
  row: Int,
  is_stuck: Bool,
) -> Int {
  claim result >= 0

  readings.count(reading => @files(leg, reading, sensor, row, is_stuck))
}

spec fn Aligner.files(
  self,
  leg: Leg,
  reading: Reading,
  sensor: Int,
  row: Int,
  is_stuck: Bool,
) -> Bool {
  reading.sensor == sensor
    and sensor < @sensors.size
    and leg.spot_at(reading.time) is some(spot)
    and spot.is_stuck == is_stuck
    and row == @row_for(sensor, spot)
    and row <= @next
}

spec fn has_gained(cell: Cell, before: Cell, free: Int, stuck: Int) -> Bool {
  cell.count == before.count + free + stuck
    and cell.was_stuck == (before.was_stuck or stuck > 0)
    and (free + stuck > 0 or identical(cell, before))
}

// Whether the first `done` sensors have taken their furthest cells, and nothing else has changed.
spec fn is_refilled(
  sensors: [Sensor],
  overflow: Overflow,
  before: [Sensor],
  had: Overflow,
  released: Distance,
  done: Int,
) -> Bool {
  sensors.size == before.size
    and overflow.size <= had.size
    and (every index, sensor in sensors {
      size = before[index].ring.size()
      sensor.offset == before[index].offset
        and sensor.split_offset == before[index].split_offset
        and sensor.ring.size() == size
        and every ahead: Int {
          identical(
            sensor.ring.at(ahead),
            if index < done
                and ahead == size - 1
                and had.get((index, released - size)) is some(cell) {
              cell
            } else {
              before[index].ring.at(ahead)
            },
          )
        }
    })
    and every key: (Int, Int) {
      if 0 <= key.0 < min(done, before.size) and key.1 == released - before[key.0].ring.size() {
        not overflow.has(key)
      } else {
        identical(overflow.get(key), had.get(key))
      }
    }
}

// Once the rows that are due have been taken, each ring reaches every row that its sensor has.
proof fn overflow_needs_due_rows(aligner: Aligner) {
  claim aligner.has_row() or every sensor in aligner.sensors {
    aligner.next - sensor.ring.size()
      < nearest_row(aligner.progress.highest - sensor.offset, aligner.step)
  }

  claim aligner.has_row() or aligner.overflow.is_empty()
}

proof fn one_more_counts(
  after: Aligner,
  sooner: Aligner,
  before: Aligner,
  leg: Leg,
  done: [Reading],
  reading: Reading,
) {
  require after.sensors.size == before.sensors.size
  require sooner.has_counted(before, leg, done)
  require every sensor in 0..after.sensors.size {
    every row: Int {
      has_gained(
        after.cell(sensor, row),
        sooner.cell(sensor, row),
        Int(before.files(leg, reading, sensor, row, false)),
        Int(before.files(leg, reading, sensor, row, true)),
      )
    }
  }

  require after.lost == sooner.lost + Int(before.loses(leg, reading))
  claim after.has_counted(before, leg, done + [reading])
}

proof fn later_readings_add_nothing(after: Aligner, before: Aligner, leg: Leg, done: [Reading]) {
  spec left = after.queue.readings()
  spec waited = before.queue.readings()

  require is_permutation(left + done, waited), after.has_counted(before, leg, done)
  require every reading in done { reading.time <= leg.later.time }
  require every reading in left { reading.time > leg.later.time }

  claim after.has_settled(before, leg)

  permutation_filter(left + done, waited, reading => reading.time > leg.later.time)
  prove waited.count(reading => before.loses(leg, reading))
    == done.count(reading => before.loses(leg, reading))
  prove every sensor: Int {
    every row: Int {
      before.gain(leg, waited, sensor, row, false) == before.gain(leg, done, sensor, row, false)
        and before.gain(leg, waited, sensor, row, true) == before.gain(leg, done, sensor, row, true)
    }
  } by {
    count_is_of_part(left, done, waited, reading => before.files(leg, reading, sensor, row, false))
    count_is_of_part(left, done, waited, reading => before.files(leg, reading, sensor, row, true))
  }
}

proof fn count_is_of_part(
  rest: [Reading],
  part: [Reading],
  all: [Reading],
  counts: fn(Reading) -> Bool,
) {
  require is_permutation(rest + part, all), every reading in rest { not counts(reading) }
  claim all.count(counts) == part.count(counts)

  permutation_filter(rest + part, all, counts)
}
