import ./units { Depth, kilometre }

fn free_at(depth: Depth) -> Place { Place { depth, is_stuck: false } }

test "the longest travel over the longest gap is divided exactly" {
  far = each(-2_000, 2_000) * kilometre
  var path = Trail.new(2, 60 * second, Fix { time: 0, departure: -far, depth: -far })
  path.add(Fix { time: 60 * second, departure: -far, depth: far })

  // The probe goes 66,666.7 micrometres in a microsecond.
  expect path.place_at(60 * second - 1)
    == free_at(if far < 0 { far + 66_666 } else { far - 66_667 })
}
