// Finds the row that a depth belongs to. Rows are numbered by their depth in steps.

import ./units { Step, kilometre }

// Any depth, moved by a few Lengths. It's also wide enough for a row's number.
pub type Distance = Int where -3_000 * kilometre <= it <= 3_000 * kilometre

// The number of the nearest row. A depth that's halfway between two belongs to the deeper one.
pub spec fn nearest_row(depth: Int, step: Step) -> Int {
  claim -step <= 2 * (depth - result * step) < step

  (depth + step / 2).floor_div(step)
}

// A distance as whole steps and what's left over. Once the probe's depth and the sensors' offsets
// are in this form, finding a reading's row takes no division.
pub data Split { steps: Distance, rest: Size }

pub spec fn Split.is_of(self, distance: Int, step: Step) -> Bool {
  @steps * step + @rest == distance and @rest < step
}

pub fn split(distance: Distance, step: Step) -> Split {
  claim result.is_of(distance, step)

  steps = distance.floor_div(step)
  Split { steps, rest: distance - steps * step }
}

// Splits a depth so that its steps are the number of the nearest row.
pub fn locate(depth: Distance, step: Step) -> Split {
  proved require depth <= 2_500 * kilometre
  claim result.is_of(depth + step / 2, step)

  split(depth + step / 2, step)
}

pub fn row_at(depth: Distance, step: Step) -> Distance {
  proved require depth <= 2_500 * kilometre
  claim result == nearest_row(depth, step)

  locate(depth, step).steps
}

// The number of the row that's this far above a located depth.
pub fn Split.row_above(self, offset: Split) -> Int {
  @steps - offset.steps - Int(@rest < offset.rest)
}

pub proof fn row_above_is_nearest(
  position: Split,
  offset: Split,
  depth: Int,
  distance: Int,
  step: Step,
) {
  require position.is_of(depth + step / 2, step), offset.is_of(distance, step)
  claim position.row_above(offset) == nearest_row(depth - distance, step)
}
