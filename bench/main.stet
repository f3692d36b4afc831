// Times a log of a very deep well, with 32 sensors on a 31 m probe. It takes a sample for each
// millimetre, and makes a row for each 2.5 mm. An argument gives the well's depth in metres.
import depth_aligner { Aligner, Cable, Settings, metre, millimetre }

const sensor_count = 32

fn main() -> u8 {
  metres = Env.args().first().map(arg => arg.to_int()) else 10_000
  bottom = (metres else return 2) * metre
  settings = Settings {
    offsets: List.filled_by(sensor_count, index => index * 1_000_700),
    step: 2_500,
    reversal_margin: metre,
    cable: Cable { stretch: 180, weight: 4_000 },
    sticking_rise: 200,
  }

  started = Clock.monotonic()
  var aligner = Aligner.new(settings, bottom, tension_at(bottom)), values = aligner.blank_row()
  var readings = 0, rows = 0, measured = 0
  for wound_in in 0..bottom by millimetre {
    length = bottom - wound_in
    aligner.move_to(length, tension_at(length))
    while aligner.next_row(edit values) is not none {
      rows += 1
      measured += values.count(value => value is :measured(mean) and mean >= 0.0)
    }

    for sensor in 0..sensor_count {
      if aligner.record(sensor, F32(readings % 1024)) is :filed { readings += 1 }
    }
  }

  elapsed = Clock.monotonic() - started
  Console.print("{readings} readings, {rows} rows and {measured} values in {elapsed}")
  0
}

fn tension_at(length: Int) -> Int { 3_000 + length * 4 / metre }
