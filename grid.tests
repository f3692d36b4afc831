test row_at {
  104, 10 => 10
  105, 10 => 11
  -5, 10  => 0
  -6, 10  => -1
  4, 3    => 1
  5, 3    => 2
}

test "splitting finds the same row as dividing does" {
  for step in 1..=6 {
    for depth in -15..15 {
      for offset in 0..15 {
        expect locate(depth, step).row_above(split(offset, step)) == row_at(depth - offset, step)
      }
    }
  }
}
