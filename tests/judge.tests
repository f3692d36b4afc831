// A plain version of what to believe, where the probe is and whether it's stuck. It keeps lists of
// samples, shares no code with the package, and is compared with it here on cables and pulls of a
// real size.
import depth_aligner { Aligner, Cable, Settings, metre, millimetre }
import random

data Sample { length: Int, tension: Int }

pub data Judge {
  cable: Cable,
  sticking_rise: Int,
  slack_drop: Int?,
  max_jump: Int?,
  // The samples since the last that was believed.
  doubted: List<Sample> = [],
  // Those that were believed.
  samples: List<Sample>,
  // The rest are positions in that list. The tension began to rise just after this one.
  calm: Int = 0,
  // Where a rise began that was no snag's, for as long as the tension stays up from it.
  set_aside: Int? = none,
  // The last at which the probe was free.
  free: Int = 0,
  // While it's stuck, the last at which the tension kept up with the winch.
  pulled: Int = 0,
  // While it's stuck, the hardest pull.
  hardest: Int = 0,
}

pub fn Judge.new(settings: Settings, length: Int, tension: Int) -> Judge {
  Judge {
    cable: settings.cable,
    sticking_rise: settings.sticking_rise,
    slack_drop: settings.slack_drop,
    max_jump: settings.max_jump,
    samples: [Sample { length, tension }],
  }
}

pub fn Judge.is_stuck(self) -> Bool { @free < @samples.size - 1 }

// While the probe is stuck, a number that's different for each spell.
pub fn Judge.spell(self) -> Int? {
  if @is_stuck() { @free } else { none }
}

pub fn Judge.is_doubted(self) -> Bool { not @doubted.is_empty() }

pub fn Judge.depth(self) -> Int {
  last_free = @own_depth(@samples[@free])
  if @is_stuck() { min(last_free, @own_depth(@samples[@free + 1])) } else { last_free }
}

fn Judge.own_depth(self, sample: Sample) -> Int {
  first = @samples[0]
  added_weight = (sample.length - first.length) * @cable.weight / (1_000 * metre)
  sample.length + @stretch(sample, sample.tension - first.tension - added_weight) / 1_000_000
}

fn Judge.is_slack(self, sample: Sample) -> Bool {
  first = @samples[0]
  added_weight = ((sample.length - first.length) * @cable.weight).floor_div(1_000 * metre)
  @slack_drop is some(drop) and sample.tension <= first.tension + added_weight - drop
}

fn Judge.are_far_apart(self, one: Sample, other: Sample) -> Bool {
  @max_jump is some(limit) and (@own_depth(one) - @own_depth(other)).abs() > limit
}

fn Judge.is_jump(self, sample: Sample) -> Bool {
  not @is_slack(sample) and @are_far_apart(@samples[@samples.size - 1], sample)
}

fn Judge.doubts(self, now: Sample) -> Bool {
  is_third_running = @doubted.last_items(2) is [first, second]
    and @is_jump(first)
    and @is_jump(second)
    and not @are_far_apart(first, second)
    and not @are_far_apart(second, now)
  @is_slack(now) or (@is_jump(now) and not is_third_running)
}

// In picometres.
fn Judge.stretch(self, at: Sample, newtons: Int) -> Int {
  at.length / millimetre * @cable.stretch * newtons
}

// Compares the cable that was wound in since a sample with twice the stretch that it gained, had
// the tension risen by this much more.
fn Judge.is_mostly_stretch(self, since: Int, now: Sample, extra: Int = 0) -> Bool {
  then = @samples[since]
  (then.length - now.length) * 1_000_000 < 2 * @stretch(now, now.tension - then.tension + extra)
}

// The same if cable was wound in. If it was paid out, twice that much stretch may be lost.
fn Judge.keeps_up(self, since: Int, now: Sample, extra: Int = 0) -> Bool {
  then = @samples[since]
  paid_out = now.length - then.length
  if paid_out <= 0 { return @is_mostly_stretch(since, now, extra) }
  @stretch(then, then.tension - now.tension - extra) < 2 * paid_out * 1_000_000
}

pub fn Judge.move_to(edit self, length: Int, tension: Int) {
  now = Sample { length, tension }
  if @doubts(now) {
    @doubted.push(now)
    return
  }

  @doubted.clear()
  position = @samples.size
  calm = @samples[@calm]
  is_pulling = length <= calm.length and tension > calm.tension

  if @is_stuck() {
    stays =
      is_pulling and [@calm, @pulled, @hardest].all(since => @keeps_up(since, now, @sticking_rise))
    if @keeps_up(@pulled, now) { @pulled = position }
    if length <= @samples[@hardest].length and @is_mostly_stretch(@hardest, now) {
      @hardest = position
    }

    if not stays {
      @free = position
      @calm = position
      @set_aside = none
    }
  } else if is_pulling and @is_mostly_stretch(@calm, now) {
    @follow_rise(now)
  } else {
    @free = position
    @calm = position
    if @set_aside.take() is some(foot)
        and length <= @samples[foot].length
        and @is_mostly_stretch(foot, now) {
      if tension < @samples[foot].tension + @sticking_rise {
        @calm = foot
      } else {
        @set_aside = foot
      }
    }
  }

  @samples.push(now)
}

fn Judge.follow_rise(edit self, now: Sample) {
  position = @samples.size
  calm = @samples[@calm]
  rise = now.tension - calm.tension
  is_too_steep = @stretch(now, rise) > 2_000_000 * (calm.length - now.length)
  if rise < @sticking_rise {
    if @set_aside is some(foot) and @samples[foot].length == now.length { @calm = position }
  } else if not is_too_steep and now.length < @samples[position - 1].length {
    @pulled = position
    @hardest = position
    return
  } else if is_too_steep or @is_mostly_stretch(@calm, now, -@sticking_rise) {
    @set_aside = @calm
    @calm = position
  }

  @free = position
}

// At 5 km, this cable stretches by about a millimetre for each newton. Moves come in round numbers,
// so that they often land exactly on a threshold.
test "depth and sticking agree with a plain version" (seed: u64) {
  var rng = random.new(seed)
  settings = Settings {
    offsets: [0],
    step: metre,
    reversal_margin: 0,
    cable: Cable { stretch: 200, weight: each(0, 4_000) },
    sticking_rise: 50 * (1 + rng.below(4)),
  }

  var length = 5_000 * metre, tension = 20_000, changes = 0
  var aligner = Aligner.new(settings, length, tension), judge = Judge.new(settings, length, tension)
  for _ in 0..1_000 {
    length -= if rng.below(50) == 0 {
      length - 5_000 * metre
    } else {
      (rng.below(9) - 3) * 50 * millimetre
    }

    tension += (rng.below(9) - 4) * 50
    was_stuck = judge.is_stuck()
    aligner.move_to(length, tension)
    judge.move_to(length, tension)
    expect aligner.is_stuck() == judge.is_stuck()
    expect aligner.depth() == judge.depth()
    if judge.is_stuck() != was_stuck { changes += 1 }
  }

  expect changes > 20
}

// The samples are scattered around the start, so that they go in and out of doubt.
test "doubt agrees with a plain version" (seed: u64) {
  var rng = random.new(seed)
  settings = Settings {
    offsets: [0],
    step: metre,
    reversal_margin: 0,
    cable: Cable { stretch: 200, weight: each(0, 4_000) },
    sticking_rise: 100,
    slack_drop: if each(false, true) { 200 } else { none },
    max_jump: if each(false, true) { rng.below(8) * 100 * millimetre } else { none },
  }

  var aligner = Aligner.new(settings, 5_000 * metre, 20_000)
  var judge = Judge.new(settings, 5_000 * metre, 20_000), doubts = 0
  for _ in 0..1_000 {
    length = 5_000 * metre + (rng.below(9) - 4) * 200 * millimetre
    tension = 20_000 + (rng.below(7) - 3) * 100
    aligner.move_to(length, tension)
    judge.move_to(length, tension)
    expect aligner.is_doubted() == judge.is_doubted()
    expect aligner.is_stuck() == judge.is_stuck()
    expect aligner.depth() == judge.depth()
    if judge.is_doubted() { doubts += 1 }
  }

  expect if settings.slack_drop is none and settings.max_jump is none {
    doubts == 0
  } else {
    doubts > 100
  }
}
