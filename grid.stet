// Finds the row that a depth belongs to. Rows are numbered by their depth in steps.

import ./units { Step, kilometre }

pub type Distance = Int where -3_000 * kilometre <= it <= 3_000 * kilometre

// A distance as whole steps and what's left over. Once the probe's depth and the sensors' offsets
// are in this form, finding a reading's row takes no division.
pub data Split { steps: Distance, rest: Size }

pub fn split(distance: Distance, step: Step) -> Split {
  Split { steps: distance.floor_div(step), rest: distance.floor_mod(step) }
}

// Splits a depth so that its steps are the number of the nearest row. A depth that's halfway
// between two rows belongs to the deeper one.
pub fn locate(depth: Distance, step: Step) -> Split { split(depth + step / 2, step) }

pub fn row_at(depth: Distance, step: Step) -> Int { locate(depth, step).steps }

// The number of the row that's this far above a located depth.
pub fn Split.row_above(self, offset: Split) -> Int {
  @steps - offset.steps - Int(@rest < offset.rest)
}
