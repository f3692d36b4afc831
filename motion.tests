import random
import ./units { max_length, metre }

const wireline = Cable { stretch: 200, weight: 4_000 }
const start = Winch { length: 3_000 * metre, tension: 15_000 }

fn depth_at(metres: Int, tension: Tension) -> Int {
  wireline.true_depth(start, Winch { length: metres * metre, tension })
}

test depth_at {
  3_000, 15_000 => 3_000_000_000
  2_000, 11_000 => 2_000_000_000  // It's lighter by just the cable that was wound in.
  2_000, 12_000 => 2_000_400_000
  2_000, 10_500 => 1_999_800_000
  0, 9_000      => 0
}

test "at the start, the depth is the cable's length" (cable: Cable, first: Winch) {
  expect cable.true_depth(first, first) == first.length
}

test "the most extreme cable and pull don't overflow" {
  cable = Cable { stretch: 10_000, weight: 20_000 }
  slack = Winch { length: max_length, tension: -500_000 }
  expect cable.true_depth(Winch { length: 0, tension: 500_000 }, slack) == -950 * kilometre
}

// At this depth, the wireline stretches by a millimetre for each newton.
const deep = Winch { length: 5_000 * metre, tension: 20_000 }

fn tracker() -> Tracker { Tracker.new(wireline, 200, deep) }

// Both numbers are totals since the start. Returns whether the probe is then judged stuck.
fn Tracker.pull(edit self, millimetres: Int, newtons: Int) -> Bool {
  now = Winch { length: deep.length - millimetres * millimetre, tension: deep.tension + newtons }
  @update(now, @cable.true_depth(@start, now))
  @is_stuck()
}

fn stuck_tracker() -> Tracker {
  var probe = tracker()
  for amount in 1..=1_000 { _ = probe.pull(amount, amount) }
  expect probe.is_stuck()
  probe
}

test "a probe is judged stuck once the tension has risen enough, and hasn't moved by then" {
  var probe = tracker()
  for amount in 1..2_000 {
    expect probe.pull(amount, amount) == (amount >= 200)
    expect (probe.depth - deep.length).abs() < millimetre
  }
}

test "drag that builds up over many metres isn't sticking" {
  var probe = tracker()
  for amount in 1..2_000 { expect not probe.pull(amount * 10, amount) }
}

test "a stuck probe is free as soon as the tension drops, and follows it up the well" {
  var probe = stuck_tracker()
  expect probe.pull(1_000, 801)
  expect not probe.pull(1_000, 800)
  for newtons in reverse 0..800 { expect not probe.pull(1_000, newtons) }
  expect (probe.depth - (deep.length - metre)).abs() < 5 * millimetre
}

test "a probe that moves on under a higher tension is free again" {
  var probe = stuck_tracker()
  for more in 1..2_000 { expect probe.pull(1_000 + more, 1_000) == (more < 400) }
}

test "slackening the cable doesn't free a probe until the whole pull is gone" {
  var probe = stuck_tracker()
  for amount in reverse 1..1_000 { expect probe.pull(amount, amount) }
  expect not probe.pull(0, 0)
  expect probe.depth == deep.length
}

test "a probe that's lowered again is free, though the cable's weight keeps the tension up" {
  var probe = tracker()
  expect not probe.pull(10, 0)
  expect probe.pull(310, 300)
  for (millimetres, newtons) in [(100, 1), (5_000, 20), (50_000, 200)] {
    expect not probe.pull(-millimetres, newtons)
    expect (probe.depth - (deep.length + millimetres * millimetre)).abs() <= 2 * millimetre
  }
}

test "paying out more than was wound in frees a probe, whatever the tension" {
  var probe = stuck_tracker()
  expect probe.pull(0, 150)
  expect not probe.pull(-1, 150)
}

test "a probe that slips upward each time that the cable is eased doesn't stay stuck" {
  var probe = tracker()
  expect probe.pull(2_000, 2_000)
  for slipped in 0..540 by 90 {
    expect probe.pull(slipped + 110, 110)
    expect probe.pull(slipped + 300, 300)
  }

  // Twice the stretch of this pull and the sticking rise together is 620 mm.
  expect not probe.pull(650, 110)
  expect (probe.depth - (deep.length - 540 * millimetre)).abs() < 5 * millimetre
}

test "a probe that snaps free just as the winch eases off is free" {
  var probe = stuck_tracker()
  expect not probe.pull(999, 5)
}

test "a probe that jumps is free, even if a little cable is paid out in the same sample" {
  var probe = stuck_tracker()
  expect not probe.pull(999, 400)
  expect (probe.depth - (deep.length - 599 * millimetre)).abs() < 5 * millimetre
}

test "a probe that slides off while the cable is eased is soon free" {
  var probe = stuck_tracker()

  // Easing explains 1 N of the 11 that each sample loses, or 2 N if the data sheet is far off.
  for eased in 1..=30 {
    expect probe.pull(1_000 - eased, 1_000 - 11 * eased) == (eased < 23)
  }
}

test "a probe that's worked loose a little at each pull doesn't stay stuck" {
  var probe = stuck_tracker()
  for gained in [90, 180] {
    expect probe.pull(1_000 + gained, 1_000)
    expect probe.pull(700 + gained, 700)
    expect probe.pull(1_000 + gained, 1_000)
  }

  // The cable is then 30 mm longer than at the first pull, which can't explain 300 N less.
  expect probe.pull(1_270, 1_000)
  expect not probe.pull(970, 700)
  expect (probe.depth - (deep.length - 270 * millimetre)).abs() < 10 * millimetre
}

test "noise at a standing winch changes no judgment" (seed: u64) {
  var rng = random.new(seed), free = tracker(), stuck = stuck_tracker()
  for _ in 0..2_000 {
    expect not free.pull(rng.below(3), rng.below(190))
    expect stuck.pull(1_000 + rng.below(3), 1_000 + rng.below(190))
  }
}

test "a spike in the tension moves a free probe for just that sample" {
  var probe = tracker()
  expect not probe.pull(1, 50_000) and probe.depth == 5_049_998_990
  expect not probe.pull(2, 0) and probe.depth == deep.length - 2 * millimetre
}

test "a rise is a snag's if its stretch is no more than twice the cable that was wound in" {
  wound_in = each(149_999, 150_000)
  var probe = Tracker.new(wireline, 200, Winch { ..deep, length: deep.length + wound_in })
  expect probe.pull(0, 300) == (wound_in == 150_000)
}

test "a pull that reaches the sticking rise in a pause is judged at the next turn of the winch" {
  var probe = tracker()
  expect not probe.pull(190, 190) and not probe.pull(190, 205)
  expect probe.pull(191, 205)
}

test "a pull is set aside if the tension goes well past the sticking rise in a pause" {
  var probe = tracker()
  newtons = each(295, 296)
  expect not probe.pull(190, 190) and not probe.pull(190, newtons)
  expect probe.pull(191, newtons) == (newtons == 295)
}

test "easing frees a probe that hasn't moved, if the data sheet's stretch is over twice too much" {
  var probe = tracker()
  overstated = each(2, 3)
  expect probe.pull(500, 500) and probe.pull(1_000, 500 + 500 * overstated)
  expect probe.pull(500, 500) == (overstated == 2)
}

test "a data sheet's stretch that's over twofold off, either way, hides a snag" {
  var probe = tracker()
  (millimetres, newtons) = each((21, 10), (10, 21))
  for count in 1..=100 { expect not probe.pull(count * millimetres, count * newtons) }
}
