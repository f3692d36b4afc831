// Works out where the probe is from what the winch can measure.

import ./units { Depth, Length, Tension, kilometre, millimetre }

pub type Stretch = Int where 1 <= it <= 10_000
pub type Weight = Int where 0 <= it <= 20_000

// These come from the cable's data sheet.
pub data Cable {
  // The micrometres that a kilometre of cable stretches for each newton.
  stretch: Stretch,
  // The newtons that a kilometre of cable weighs in the well's fluid.
  weight: Weight,
}

// The length of cable in the well, and its tension at the surface.
pub data Winch { length: Length, tension: Tension }

// The cable's length is taken to be the true depth at the start. From there, the tension should
// fall by the weight of the cable that's wound in. Any pull beyond that stretches the cable, and
// leaves the probe deeper than the winch says.
fn Cable.true_depth(self, start: Winch, now: Winch) -> Depth {
  expected = start.tension - (start.length - now.length) * @weight / kilometre
  overpull = now.tension - expected
  now.length + now.length / millimetre * @stretch * overpull / (kilometre / millimetre)
}

pub type Tracker { cable: Cable, start: Winch, pub readonly depth: Depth }

pub fn Tracker.new(cable: Cable, start: Winch) -> Tracker {
  Tracker { cable, start, depth: start.length }
}

pub fn Tracker.update(edit self, now: Winch) { @depth = @cable.true_depth(@start, now) }
