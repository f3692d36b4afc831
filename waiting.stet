// Holds the readings that are later than the last believed sample, until one comes that isn't.

import ./units { Time }

pub type Room = Int where 0 <= it <= 1_000_000

// `arrival` is how many readings had begun to wait before this one.
pub data Reading { time: Time, arrival: Int, sensor: Size, value: F32 }

pub type Queue { pub readonly room: Room, pub readonly arrivals: Int = 0, heap: Heap<Reading> }
  claim @heap.size <= @room and is_heap(@heap.items(), is_before)

// They're in no useful order.
pub spec fn Queue.readings(self) -> [Reading] { @heap.items() }

pub fn Queue.new(room: Room) -> Queue {
  var heap = Heap<Reading>()
  heap.reserve(room)
  Queue { room, heap }
}

pub fn Queue.size(self) -> Size { @heap.size }

// Returns false if there's no room.
pub fn Queue.add(edit self, time: Time, sensor: Size, value: F32) -> Bool {
  claim result == ((old self).size() < @room) and @room == old @room
  claim if result { @has_added(old self, time, sensor, value) } else { identical(self, old self) }

  if @heap.size == @room { return false }
  @heap.push(Reading { time, arrival: @arrivals, sensor, value }, is_before)
  @arrivals += 1
  true
}

// Removes the earliest reading, if it's no later than this.
pub fn Queue.pop_until(edit self, time: Time) -> Reading? {
  claim @room == old @room and @arrivals == old @arrivals
  claim if result is some(reading) {
    reading.time <= time and is_permutation(@readings() + [reading], (old self).readings())
  } else {
    identical(self, old self) and every reading in @readings() { reading.time > time }
  }

  if (try @heap.peek()).time > time { return none }
  @heap.pop(is_before)
}

pub fn Queue.clear(edit self) { @heap.clear() }

// A sum's rounding depends on its order. If ties were left to the heap, a reading that's going to
// be lost could change the order of the others, and so leave a trace in their mean.
fn is_before(one: Reading, other: Reading) -> Bool {
  one.time < other.time or (one.time == other.time and one.arrival < other.arrival)
}

pub spec fn Queue.has_added(self, before: Queue, time: Time, sensor: Size, value: F32) -> Bool {
  added = Reading { time, arrival: before.arrivals, sensor, value }
  @arrivals == before.arrivals + 1 and is_permutation(@readings(), before.readings() + [added])
}
