import ./units { max_length, metre }

const wireline = Cable { stretch: 200, weight: 4_000 }
const start = Winch { length: 3_000 * metre, tension: 15_000 }

fn depth_at(metres: Int, tension: Tension) -> Int {
  wireline.true_depth(start, Winch { length: metres * metre, tension })
}

test depth_at {
  3_000, 15_000 => 3_000_000_000
  2_000, 11_000 => 2_000_000_000  // It's lighter by just the cable that was wound in.
  2_000, 12_000 => 2_000_400_000
  2_000, 10_500 => 1_999_800_000
  0, 9_000      => 0
}

test "at the start, the depth is the cable's length" (cable: Cable, first: Winch) {
  expect cable.true_depth(first, first) == first.length
}

test "the most extreme cable and pull don't overflow" {
  cable = Cable { stretch: 10_000, weight: 20_000 }
  slack = Winch { length: max_length, tension: -500_000 }
  expect cable.true_depth(Winch { length: 0, tension: 500_000 }, slack) == -950 * kilometre
}
