// Logs three metres of a simulated well. The winch changes speed and backs up, and the probe sticks
// on the way. Its sensors meet the same bed of sand at different times, and it lines up in the
// rows.
import depth_aligner { Aligner, Settings, Value, metre, millimetre }
import ./well { Snag, Well }

// What a sensor reads in each kind of rock.
data Sensor { name: Str, offset: Int, shale: F32, sand: F32 }

const sensors = [
  Sensor { name: "gamma ray", offset: 1_200 * millimetre, shale: 120.0, sand: 30.0 },
  Sensor { name: "density", offset: 500 * millimetre, shale: 2.55, sand: 2.25 },
  Sensor { name: "resistivity", offset: 0, shale: 2.0, sand: 40.0 },
]

// The winch's moves, as a number of samples and the millimetres that it winds in for each.
const moves = [(40, 10), (12, 50), (15, -10), (110, 20)]

fn Sensor.read_at(self, depth: Int) -> F32 {
  if 2_998_250 * millimetre <= depth < 2_998_650 * millimetre { @sand } else { @shale }
}

fn main() {
  settings = Settings {
    offsets: sensors.map(sensor => sensor.offset),
    step: 100 * millimetre,
    reversal_margin: 200 * millimetre,
    cable: well.cable,
    sticking_rise: 200,
  }

  var hole =
    Well.new(3_000_005 * millimetre, Snag { depth: 2_998_100 * millimetre, strength: 1_200 })
  var aligner = Aligner.new(settings, hole.length, hole.tension())
  var values = aligner.blank_row()
  print_line("depth", sensors.map(sensor => "{sensor.name} "))
  for (samples, speed) in moves {
    for _ in 0..samples {
      hole.wind_in(speed * millimetre)
      aligner.move_to(hole.length, hole.tension())
      while aligner.next_row(edit values) is some(depth) { print_row(depth, values) }
      for index, sensor in sensors {
        if aligner.record(index, sensor.read_at(hole.probe_depth - sensor.offset)) is :too_late {
          Log.line("the probe went back too far, and a reading was lost")
        }
      }
    }
  }

  aligner.finish()
  while aligner.next_row(edit values) is some(depth) { print_row(depth, values) }
  Console.print("- is missing, and * was read while the probe was stuck")
}

fn print_row(depth: Int, values: [Value]) {
  print_line(
    (F64(depth) / F64(metre)).to_fixed(1),
    values.map(value => match value {
      :missing => "- "
      :measured(mean) => "{mean.to_fixed(2)} "
      :stuck(mean) => "{mean.to_fixed(2)}*"
    }),
  )
}

fn print_line(depth: Str, columns: [Text]) {
  Console.print(
    "{depth.pad_start(6)}{columns.map(column => column.pad_start(14)).join("")}".trim_end()
  )
}
