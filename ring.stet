// One sensor's readings, held by depth in a ring of a fixed size.

// The mean of what one sensor read at one depth. It's `stuck` if any of those readings was taken
// while the probe was judged stuck.
pub type Value = missing | measured(F32) | stuck(F32)

// The readings that one sensor has taken at one depth. The sum is wider than a reading, so that it
// can't overflow, and a long stop costs the mean no precision.
pub data Cell { sum: F64 = 0.0, count: u64 = 0, was_stuck: Bool = false }

pub fn Cell.plus(self, reading: F32, is_stuck: Bool) -> Cell {
  claim result.count == @count + 1 and result.was_stuck == (@was_stuck or is_stuck)
  claim identical(result.sum, @sum + F64(reading))

  var cell = Cell { ..self, sum: @sum + F64(reading), was_stuck: @was_stuck or is_stuck }
  cell.count += 1
  cell
}

pub fn Cell.value(self) -> Value {
  claim (result is :missing) == (@count == 0)
  claim (result is :stuck(_)) == (@count > 0 and @was_stuck)
  claim if result is :measured(mean) | :stuck(mean) { identical(mean, F32(@sum / F64(@count))) }

  if @count == 0 { return :missing }
  mean = F32(@sum / F64(@count))
  if @was_stuck { :stuck(mean) } else { :measured(mean) }
}

// The head is the slot of the row that will be released next. Other rows are named by how many
// steps ahead of that one they are.
pub type Ring { cells: List<Cell>, head: Size } where head < cells.size

// The cell of any row that hasn't been released. Those beyond the ring's reach have had no
// readings.
pub spec fn Ring.at(self, ahead: Int) -> Cell {
  if not 0 <= ahead < @cells.size { return Cell {} }
  @cells[if @head + ahead < @cells.size { @head + ahead } else { @head + ahead - @cells.size }]
}

pub fn Ring.new(size: Size) -> Ring {
  require size > 0
  claim result.size() == size
  claim every ahead: Int { identical(result.at(ahead), Cell {}) }

  Ring { cells: List.filled(size, Cell {}), head: 0 }
}

pub fn Ring.size(self) -> Size { @cells.size }

pub fn Ring.add(edit self, ahead: Size, reading: F32, is_stuck: Bool) {
  require ahead < @size()
  claim @size() == (old self).size()
  claim identical(@at(ahead), (old self).at(ahead).plus(reading, is_stuck))
  claim every other: Int {
    other == ahead or identical(@at(other), (old self).at(other))
  }

  slot = @slot(ahead)
  @cells[slot] = @cells[slot].plus(reading, is_stuck)
}

pub fn Ring.has_stuck_reading(self, ahead: Int) -> Bool {
  claim result == @at(ahead).was_stuck

  0 <= ahead < @cells.size and @cells[@slot(ahead)].was_stuck
}

// Takes out the next row's cell. Its slot is emptied, and becomes the one that's furthest ahead.
pub fn Ring.advance(edit self) -> Cell {
  claim @size() == (old self).size()
  claim identical(result, (old self).at(0))
  claim every ahead: Int { ahead < 0 or identical(@at(ahead), (old self).at(ahead + 1)) }

  cell = replace(edit @cells[@head], Cell {})
  @head = @slot(1)

  // These cells were written a probe's length ago, and have often left the cache since.
  @cells.prefetch(@head + 16)
  cell
}

// Gives the row that has just come within reach the readings that were kept for it elsewhere.
pub fn Ring.set_furthest(edit self, cell: Cell) {
  claim @size() == (old self).size() and identical(@at(@size() - 1), cell)
  claim every other: Int {
    other == @size() - 1 or identical(@at(other), (old self).at(other))
  }

  @cells[@slot(@cells.size - 1)] = cell
}

fn Ring.slot(self, ahead: Size) -> Size {
  require ahead <= @cells.size

  slot = @head + ahead
  if slot < @cells.size { slot } else { slot - @cells.size }
}
