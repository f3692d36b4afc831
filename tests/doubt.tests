// Samples that shouldn't be believed, and the readings that are taken under them.
import depth_aligner { Aligner, Cable, Settings, Value, metre, millimetre }

const bottom = 3_000 * metre
const steady = 15_000

// At the bottom, this cable stretches by 0.54 mm for each newton.
const usual = Settings {
  offsets: [0],
  step: 100 * millimetre,
  reversal_margin: 100 * millimetre,
  cable: Cable { stretch: 180, weight: 0 },
  sticking_rise: 200,
  slack_drop: 3_000,
}

// An aligner, and the rows that it has released. Their depths are in millimetres.
data Run { aligner: Aligner, rows: List<(Int, Value)> = [] }

fn Run.new(settings: Settings) -> Run { Run { aligner: Aligner.new(settings, bottom, steady) } }

fn Run.take_rows(edit self) {
  var values = @aligner.blank_row()
  while @aligner.next_row(edit values) is some(depth) {
    @rows.push((depth / millimetre, values[0]))
  }
}

fn Run.move_to(edit self, length: Int, tension: Int = steady) {
  @aligner.move_to(length, tension)
  @take_rows()
}

fn Run.finish(edit self) {
  @aligner.finish()
  @take_rows()
}

fn Run.filled_rows(self) -> List<(Int, Value)> { @rows.filter(row => row.1 is not :missing) }

test "a probe that sits on a ledge files nothing while its cable is slack" {
  var run = Run.new(Settings { ..usual, reversal_margin: 10 * metre })
  for (millimetres, tension, reading) in [
    (3_001_080, 13_000, 1),
    (3_002_160, 11_000, 2),
    (3_007_160, 11_000, 3),
    (3_001_080, 13_000, 10),
  ] {
    run.move_to(millimetres * millimetre, tension)
    _ = run.aligner.record(0, F32(reading))
  }

  run.finish()
  expect run.filled_rows() == [(3_000_000, :measured(5.5))]
}
