// Works out where the probe is from what the winch can measure.

import ./units { Depth, Length, Tension, kilometre, millimetre }

const picometres_per_micrometre = 1_000_000

pub type Stretch = Int where 1 <= it <= 10_000
pub type Weight = Int where 0 <= it <= 20_000
pub type Rise = Int where 1 <= it <= 500_000

// These come from the cable's data sheet.
pub data Cable {
  // The micrometres that a kilometre of cable stretches for each newton.
  stretch: Stretch,
  // The newtons that a kilometre of cable weighs in the well's fluid.
  weight: Weight,
}

// The length of cable in the well, and its tension at the surface.
pub data Winch { length: Length, tension: Tension }

// The cable's length is taken to be the true depth at the start. From there, the tension should
// fall by the weight of the cable that's wound in. Any pull beyond that stretches the cable, and
// leaves the probe deeper than the winch says.
fn Cable.true_depth(self, start: Winch, now: Winch) -> Depth {
  expected = start.tension - (start.length - now.length) * @weight / kilometre
  overpull = now.tension - expected
  now.length + overpull * @picometres_per_newton(now) / picometres_per_micrometre
}

// How much all of the cable in the well stretches.
fn Cable.picometres_per_newton(self, now: Winch) -> Int { now.length / millimetre * @stretch }

// All of the cable that's wound in goes into stretch if the probe is stuck, and none does if it's
// free. This is how far the stretch is ahead of half, in picometres. Dividing the cases there
// leaves room for a data sheet that's well off.
fn Cable.lead(self, since: Winch, now: Winch) -> Int {
  stretched = (now.tension - since.tension) * @picometres_per_newton(now)
  stretched - (since.length - now.length) * picometres_per_micrometre / 2
}

// While the probe is stuck, this holds the sample from before the tension began to rise.
type Grip = free | stuck(Winch)

// Follows the probe's depth, and holds it still while the probe is judged stuck.
pub type Tracker {
  cable: Cable,
  sticking_rise: Rise,
  start: Winch,
  // Changes are measured from here. It's where the tension last began to rise if the probe is free,
  // and where it last stopped rising if it's stuck. Measuring from a fixed point means that noise
  // doesn't add up, however long the winch stands still.
  mark: Winch,
  grip: Grip = :free,
  pub readonly depth: Depth,
}

pub fn Tracker.new(cable: Cable, sticking_rise: Rise, start: Winch) -> Tracker {
  Tracker { cable, sticking_rise, start, mark: start, depth: start.length }
}

pub fn Tracker.is_stuck(self) -> Bool { @grip is :stuck(_) }

pub fn Tracker.update(edit self, now: Winch) {
  claim @depth == if @is_stuck() { old @depth } else { @cable.true_depth(@start, now) }
  claim @cable == old @cable and @start == old @start

  if @next_grip(now) is some(grip) {
    @grip = grip
    @mark = now
  }

  if not @is_stuck() { @depth = @cable.true_depth(@start, now) }
}

// Returns the grip that the probe has now, or none if there's no reason to change it or the mark.
fn Tracker.next_grip(self, now: Winch) -> Grip? {
  is_paid_out = now.length > @mark.length
  lead = @cable.lead(@mark, now)

  match @grip {
    :free => {
      if is_paid_out or lead <= 0 { return :free }
      if now.tension - @mark.tension >= @sticking_rise { return :stuck(@mark) }
    }
    :stuck(calm) => {
      // The pull is gone once either of these is back where it was. The tension alone wouldn't do,
      // since the weight of the cable that's paid out can keep it up for good.
      if now.tension <= calm.tension or now.length > calm.length { return :free }

      // This is measured over the whole spell, or a probe could slip a little each time that the
      // mark moves, and never be freed.
      allowance = @sticking_rise * @cable.picometres_per_newton(now)
      if -@cable.lead(calm, now) >= allowance { return :free }

      // Paying out cable lowers the tension too, but doesn't show that the probe has moved.
      if is_paid_out or lead > 0 { return :stuck(calm) }
      if -lead >= allowance { return :free }
    }
  }

  none
}
