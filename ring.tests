test "a cell gives the mean of its readings, or is missing" {
  expect Cell {}.value() == :missing
  expect Cell {}.plus(0.0, false).value() == :measured(0.0)
  expect Cell {}.plus(1.0, false).plus(2.0, false).plus(6.0, false).value() == :measured(3.0)
}

test "one reading taken while stuck marks the cell" {
  expect Cell {}.plus(1.0, false).plus(2.0, true).plus(6.0, false).value() == :stuck(3.0)
}

test "the largest readings don't overflow a cell" {
  largest = F32.max_value()
  expect Cell {}.plus(largest, false).plus(largest, false).value() == :measured(largest)
}

test "cells come out in order of depth, however they went in" {
  var ring = Ring.new(3)
  ring.add(2, 30.0, false)
  ring.add(0, 10.0, false)
  expect ring.advance().value() == :measured(10.0)
  expect ring.advance().value() == :missing
  expect ring.advance().value() == :measured(30.0)
}

test "a slot that's reused holds nothing from its last depth" {
  size = each(1..5)
  var ring = Ring.new(size)
  for ahead in 0..size { ring.add(ahead, 1.0, false) }
  _ = ring.advance()
  ring.add(size - 1, 7.0, false)
  for _ in 1..size { expect ring.advance().value() == :measured(1.0) }
  expect ring.advance().value() == :measured(7.0)
  for _ in 0..size { expect ring.advance().value() == :missing }
}
