type Tick = Int where 0 <= it <= 5

test "the readings that are due come out by time, and then by arrival" (
  times: List<Tick>,
  now: Tick,
) {
  var queue = Queue.new(12)
  for index, time in times { expect queue.add(time, index, 0.0) == (index < 12) }

  var popped = List<Int>()
  while queue.pop_until(now) is some(reading) { popped.push(reading.sensor) }
  due = List
    .filled_by(min(times.size, 12), index => Int(index))
    .filter(index => times[index] <= now)
  expect popped == due.sorted_by(index => times[index])
}
