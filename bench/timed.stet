// Times main.stet's well and probe with timing. The probe rises at 0.2 m/s, the winch reports ten
// times a second, and each sensor is read 200 times a second, which is once for each millimetre.
// The arguments are the readings' delay in milliseconds, and the well's depth in metres.
import depth_aligner { Aligner, Cable, Settings, Timing, metre, millimetre, millisecond, second }

const sensor_count = 32
const tick = 5 * millisecond

fn main() -> u8 {
  milliseconds = Env.args().get(0).map(arg => arg.to_int()) else 0
  metres = Env.args().get(1).map(arg => arg.to_int()) else 10_000
  delay = (milliseconds else return 2) * millisecond
  bottom = (metres else return 2) * metre
  settings = Settings {
    offsets: List.filled_by(sensor_count, index => index * 1_000_700),
    step: 2_500,
    reversal_margin: metre,
    cable: Cable { stretch: 180, weight: 4_000 },
    sticking_rise: 200,
    timing: Timing { start_time: 0, kept_samples: 20, max_waiting: 2_000, max_gap: second },
  }

  started = Clock.monotonic()
  var aligner = Aligner.new(settings, bottom, tension_at(bottom)), values = aligner.blank_row()
  var readings = 0, rows = 0, measured = 0
  for ticks in 1..=bottom / millimetre {
    if ticks % 20 == 0 {
      length = bottom - ticks * millimetre
      aligner.move_at(ticks * tick, length, tension_at(length))
      while aligner.next_row(edit values) is not none {
        rows += 1
        measured += values.count(value => value is :measured(mean) and mean >= 0.0)
      }
    }

    taken = ticks * tick - delay
    if taken < 0 { continue }
    for sensor in 0..sensor_count {
      if aligner.record_at(taken, sensor, F32(readings % 1024)) is :filed | :waiting {
        readings += 1
      }
    }
  }

  elapsed = Clock.monotonic() - started
  Console.print(
    "{readings - aligner.lost_count()} readings, {rows} rows and {measured} values in {elapsed}"
  )
  0
}

fn tension_at(length: Int) -> Int { 3_000 + length * 4 / metre }
