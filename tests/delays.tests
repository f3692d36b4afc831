// Draws timed logs of the simulated well, with readings that arrive early and late. These know
// nothing of the rule for placing a reading.
import depth_aligner { Aligner, Settings, Timing, Value, metre, millimetre, millisecond, second }
import random
import sim
import ../demo/well { Snag, Well, cable }

const bottom = 3_000 * metre
const period = 100 * millisecond
const timing = Timing { start_time: 0, kept_samples: 12, max_waiting: 200, max_gap: second }

const usual = Settings {
  offsets: [0],
  step: 2_500,
  reversal_margin: 2 * metre,
  cable,
  sticking_rise: 200,
  timing,
}

type Report = sample(Int, Int) | reading(F32)
data Event { time: Int, report: Report }

// The rows that have a value, the events that weren't refused, and how many readings were lost.
data Outcome { rows: List<(Int, Value)> = [], accepted: List<Event> = [], lost: Int = 0 }

fn started(settings: Settings) -> Aligner {
  Aligner.new(settings, bottom, Well.new(bottom, none).tension())
}

fn Outcome.take_rows(edit self, edit aligner: Aligner) {
  var values = aligner.blank_row()
  while aligner.next_row(edit values) is some(depth) {
    if values[0] is not :missing { @rows.push((depth, values[0])) }
  }
}

fn play(settings: Settings, events: [Event]) -> Outcome {
  var aligner = started(settings), outcome = Outcome {}
  for event in events {
    match event.report {
      :sample(length, tension) => aligner.move_at(event.time, length, tension)
      :reading(value) => if aligner.record_at(event.time, 0, value) is not (:filed | :waiting) {
        continue
      }
    }

    outcome.accepted.push(event)
    outcome.take_rows(edit aligner)
  }

  aligner.finish()
  outcome.take_rows(edit aligner)
  Outcome { ..outcome, lost: aligner.lost_count() }
}

// Four seconds at a steady speed. The sensor reads how far it has risen, 200 times a second.
fn steady_log(speed: Int, delay: Int) -> List<Event> {
  var well = Well.new(bottom, none), events = List<Event>()
  for time in 5 * millisecond..=4 * second by 5 * millisecond {
    events.push(Event { time, report: :reading(F32(speed * time / second)) })
    if time % period == 0 {
      well.wind_in(speed * period / second)
      events.push(Event { time, report: :sample(well.length, well.tension()) })
    }
  }

  events.sorted_by(event => event.time + if event.report is :reading(_) { delay } else { 0 })
}

test "a fast sensor fills every row with its own rock, whether it lags the winch or leads it" {
  speed = each(150, 500) * millimetre
  rows = play(usual, steady_log(speed, each(-500, 0, 500) * millisecond)).rows
  expect rows.count(row => row.0 < bottom) == 4 * speed / usual.step
  for (depth, value) in rows {
    expect value is :measured(risen) and (risen - F32(bottom - depth)).abs() <= 1_250.0
  }
}

// Changes of speed, reversals and a snag, in order of time. Readings often share a time.
fn true_log(edit rng: random.Rng, values: [F32]) -> List<Event> {
  var well = Well.new(bottom, Snag { depth: bottom - 300 * millimetre, strength: 800 })
  var events = List<Event>()
  for count in 1..=100 {
    for _ in 0..8 {
      time = count * period - rng.below(4) * period / 4
      events.push(Event { time, report: :reading(values[rng.below(values.size)]) })
    }

    well.wind_in((rng.below(50) - 10) * millimetre)
    events.push(Event { time: count * period, report: :sample(well.length, well.tension()) })
  }

  events.sorted_by(event => event.time)
}

// Each reading arrives up to this much before or after a sample of the same time would.
fn scatter(edit rng: random.Rng, events: [Event], spread: Int) -> List<Event> {
  arrivals = events.map(event => {
    delay = if event.report is :reading(_) { rng.below(2 * spread + 1) - spread } else { 0 }
    (event.time + delay, event)
  })

  arrivals.sorted_by(arrival => arrival.0).map(arrival => arrival.1)
}

test "when readings arrive changes no row or mark" (seed: u64) {
  var rng = random.new(seed)
  events = true_log(edit rng, List.filled_by(1_000, value => F32(value)))
  prompt = play(usual, events)
  scattered = play(usual, scatter(edit rng, events, second))
  expect scattered.rows == prompt.rows
  expect scattered.accepted.size == events.size and scattered.lost == 0
  expect prompt.rows.any(row => row.1 is :stuck(_))
}

// A sum of these depends on the order that they're added in.
const awkward: List<F32> = [1.0e30, -1.0e30, 1.0, 3.0]

test "doubt leaves no trace in a timed log, even in how a mean is rounded" (seed: u64) {
  var rng = random.new(seed)
  events = true_log(edit rng, awkward)

  // A false sample is reported just before each of the true ones at these times.
  spoiled_times = List.filled_by(15, _ => (1 + rng.below(100)) * period)
  var spoiled = List<Event>()
  for event in scatter(edit rng, events, second) {
    if event.report is :sample(length, _) and spoiled_times.has(event.time) {
      spoiled.push(Event { time: event.time - 1, report: :sample(length, 0) })
    }

    spoiled.push(event)
  }

  trusting = Settings { ..usual, timing: Timing { ..timing, max_waiting: 10 + rng.below(30) } }
  doubting = play(
    each(Settings { ..trusting, max_jump: metre }, Settings { ..trusting, slack_drop: 2_000 }),
    spoiled,
  )
  rest = doubting.accepted.filter(event => {
    not spoiled_times.any(time => time - period < event.time < time)
  })

  expect doubting.lost > 0
  expect doubting.rows == play(trusting, rest).rows
}

test "nothing is allocated after the start, though the samples and the room are used up" {
  room = each(1, 7, 8, 100, 128)
  full = Timing { ..timing, kept_samples: each(2, 5, 16), max_waiting: room }
  var aligner = started(Settings { ..usual, reversal_margin: 0, timing: full })
  var well = Well.new(bottom, none), values = aligner.blank_row(), waited = 0
  allocated = sim.bytes_allocated(() => {
    for count in 1..=50 {
      // Each of these goes to a row of its own, beyond the ring's reach.
      for index in 0..room {
        if aligner.record_at(count * second - index * second / room, 0, 1.0) is :waiting {
          waited += 1
        }
      }

      for _ in 0..4 { well.wind_in(100 * millimetre) }
      aligner.move_at(count * second, well.length, well.tension())
      while aligner.next_row(edit values) is not none {}
    }

    aligner.finish()
  })

  expect allocated == 0 and waited == 50 * room and aligner.lost_count() == 0
}
