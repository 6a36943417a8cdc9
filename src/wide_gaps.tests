fn has_gap(depths: [Int], top: Int, bottom: Int) -> Bool {
  span = Span { top: Depth(top), height: Depth(bottom - top) }
  has_wide_gap(span, depths.map(depth => Depth(depth)))
}

test "a gap is wide if it's over twice the middle half of the sensors" {
  // The middle half is from 12 to 16.
  expect not has_gap([2, 10, 12, 13, 14, 16, 17, 25], 2, 25)
  expect has_gap([26, 10, 12, 13, 14, 16, 17, 2], 2, 26)
  expect has_gap([1, 10, 12, 13, 14, 16, 17, 25], 1, 25)

  // An older archive's profile may reach beyond its sensors.
  expect not has_gap([10, 12], 6, 16)
  expect has_gap([10, 12], 5, 12) and has_gap([10, 12], 10, 17)
}

test "a few sensors, many at one depth or two clusters have no wide gap" {
  expect not has_gap([5, 5], 5, 1_005) and not has_gap([], 0, 1_000)
  expect not has_gap([2, 9], 2, 9) and not has_gap([2, 5, 9], 2, 9)
  expect not has_gap([2, 9, 9, 9, 9, 9, 9, 20], 2, 20)
  expect not has_gap([2, 3, 4, 5, 60, 61, 62, 63], 2, 63)
}
