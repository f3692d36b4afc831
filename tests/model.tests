// Compares the aligner with a plain version that has no rings. That one keeps every reading for
// good, and searches them all for each row. It has its own judge of where the probe is and
// whether it's stuck.
import depth_aligner { Aligner, Cable, Filing, Settings, Value }
import ./judge { Judge }

pub data Reading { sensor: Int, depth: Int, value: F32, spell: Int? }

pub data Model {
  settings: Settings,
  judge: Judge,
  corrections: List<Int> = [],
  // Every depth that the probe has been at.
  path: List<Int>,
  readings: List<Reading> = [],
  // The depth of the deepest row that hasn't been released.
  open: Int,
  is_finished: Bool = false,
}

// A row covers the depths from half a step above it to just short of half a step below it.
fn Model.is_above(self, depth: Int, row: Int) -> Bool { 2 * (row - depth) > @settings.step }
fn Model.is_below(self, depth: Int, row: Int) -> Bool { 2 * (depth - row) >= @settings.step }

fn Model.is_cleared(self, row: Int) -> Bool {
  @path.any(depth => {
    @settings.offsets.all(offset => @is_above(depth - offset + @settings.reversal_margin, row))
  })
}

fn Model.is_reached(self, row: Int) -> Bool {
  @path.any(depth => @settings.offsets.any(offset => not @is_below(depth - offset, row)))
}

pub fn Model.has_row(self) -> Bool {
  if @is_finished { @is_reached(@open) } else { @is_cleared(@open) }
}

// The log begins with the deepest row that isn't cleared already.
pub fn Model.new(settings: Settings, depth: Int) -> Model {
  var model = Model {
    settings,
    judge: Judge.new(settings, depth, 0),
    path: [depth],
    open: 100 * settings.step + 200.round_up(settings.step),
  }

  while model.has_row() { model.open -= settings.step }
  model
}

pub fn Model.move_to(edit self, length: Int, tension: Int) {
  @judge.move_to(length, tension)
  @path.push(@depth())
}

pub fn Model.depth(self) -> Int { @judge.depth() + @corrections.sum() }

fn Model.share_a_row(self, one: Int, other: Int) -> Bool {
  step = @settings.step
  (2 * one + step).floor_div(2 * step) == (2 * other + step).floor_div(2 * step)
}

fn Model.refuses(self, amount: Int) -> Bool {
  for sensor, offset in @settings.offsets {
    depth = @depth() - offset
    is_pinned = @settings.timing is not none or @readings.any(reading => {
      reading.sensor == sensor
        and reading.spell is not none
        and @share_a_row(reading.depth, depth)
        and not @is_below(depth, @open)
    })

    if @judge.is_stuck() and is_pinned and not @share_a_row(depth, depth + amount) { return true }
  }

  false
}

fn Model.record(edit self, sensor: Int, value: F32) -> Filing {
  if @judge.is_doubted() { return :no_depth }
  @file(sensor, value, @path[@path.size - 1], @judge.spell())
}

pub fn Model.file(edit self, sensor: Int, value: F32, probe_depth: Int, spell: Int?) -> Filing {
  depth = probe_depth - @settings.offsets[sensor]
  if @is_below(depth, @open) { return :too_late }

  // Whatever was accepted, one spell's readings mustn't be spread.
  expect spell is none or @readings.all(other => {
    other.sensor != sensor or other.spell != spell or @share_a_row(other.depth, depth)
  })

  @readings.push(Reading { sensor, depth, value, spell })
  :filed
}

fn Model.value(self, sensor: Int, row: Int) -> Value {
  found = @readings.filter(reading => {
    reading.sensor == sensor
      and not @is_above(reading.depth, row)
      and not @is_below(reading.depth, row)
  })

  if found.is_empty() { return :missing }
  var sum = 0.0
  for reading in found { sum += F64(reading.value) }
  mean = F32(sum / F64(found.size))
  if found.any(reading => reading.spell is not none) { :stuck(mean) } else { :measured(mean) }
}

// Asks for one row, and returns whether there was one.
pub fn compare_row(edit aligner: Aligner, edit model: Model) -> Bool {
  var values = aligner.blank_row()
  depth = aligner.next_row(edit values)
  if not model.has_row() {
    expect depth is none
    return false
  }

  expect depth == model.open
  expect values
    == List.filled_by(model.settings.offsets.size, sensor => model.value(sensor, model.open))
  model.open -= model.settings.step
  true
}

pub fn compare_readings(edit aligner: Aligner, edit model: Model, value: F32) {
  for sensor in 0..model.settings.offsets.size {
    if model.has_row() {
      expect aligner.record(sensor, value) fails :rows_waiting
    } else {
      expect aligner.record(sensor, value + F32(sensor))
        == model.record(sensor, value + F32(sensor))
    }
  }
}

// Returns whether the correction was accepted.
pub fn compare_correction(edit aligner: Aligner, edit model: Model, amount: Int) -> Bool {
  if model.refuses(amount) {
    expect aligner.correct_depth(amount) fails :probe_stuck
    return false
  }

  aligner.correct_depth(amount)
  model.corrections.push(amount)
  model.path.push(model.depth())
  true
}

// The judge is never told of a correction.
pub fn compare_probe(aligner: Aligner, model: Model) {
  expect aligner.depth() == model.depth()
  expect aligner.is_stuck() == model.judge.is_stuck()
  expect aligner.is_doubted() == model.judge.is_doubted()
}

// A metre of this cable stretches by a micrometre for each newton. The sensors start nearly a metre
// above the probe's depth, so that they often rise past a depth of zero.
pub const cable = Cable { stretch: 1_000, weight: 0 }
pub const start = 1_000_000
pub const least_offset = start - 150

type Short = Int where 0 <= it <= 30
type Offsets = List<Short> where 1 <= it.size <= 4
type ShortStep = Int where 1 <= it <= 12
type SmallDrop = Int where 1 <= it <= 30
type Shift = Int where -40 <= it <= 40
type Rise = Int where -20 <= it <= 40

// How much cable is wound in, and how much the tension goes up.
data Pull { length: Rise, tension: Rise }

// A sample is what a caller usually does: it moves, takes every row and reads every sensor.
type Action = sample(Pull, u8) | move(Pull) | read(u8) | take_row | correct(Shift)

test "it agrees with a plain list of readings" (
  offsets: Offsets,
  step: ShortStep,
  reversal_margin: Short,
  slack_drop: SmallDrop?,
  max_jump: Short?,
  actions: List<Action>,
) {
  settings = Settings {
    offsets: offsets.map(offset => least_offset + offset),
    step,
    reversal_margin,
    cable,
    sticking_rise: 10,
  }

  uncorrected = actions.filter(action => action is not :correct(_))
  for chosen in [settings, Settings { ..settings, slack_drop, max_jump }] {
    compare_logs(chosen, actions)
    compare_logs(chosen, uncorrected)
  }
}

fn compare_logs(settings: Settings, actions: [Action]) {
  var aligner = Aligner.new(settings, start, 0), model = Model.new(settings, start)
  var length = start, tension = 0
  for action in actions {
    if action is :sample(pull, _) | :move(pull) {
      length -= pull.length
      tension += pull.tension
      aligner.move_to(length, tension)
      model.move_to(length, tension)
    }

    match action {
      :sample(_, value) => {
        while compare_row(edit aligner, edit model) {}
        compare_readings(edit aligner, edit model, F32(value))
      }
      :move(_) => {}
      :read(value) => compare_readings(edit aligner, edit model, F32(value))
      :take_row => _ = compare_row(edit aligner, edit model)
      :correct(amount) => _ = compare_correction(edit aligner, edit model, amount)
    }

    compare_probe(aligner, model)
  }

  aligner.finish()
  model.is_finished = true
  while compare_row(edit aligner, edit model) {}
}
