test "a figure is rounded once, with halves up, but least goes down and most goes up" {
  // These are just under half of the last place, and exactly half.
  (time, heat) = (hour / 20_000, degree_hour / 20_000)
  under = Tally {
    covered: time - 1,
    hot: time - 1,
    spells: 1,
    longest: time - 1,
    heat: heat - 1,
    least: 2 * heat - 1,
    most: 1,
  }

  expect cells(under) == ["0.0000", "0.0000", "1", "0.0000", "0.0000", "0.0000", "0.0001"]

  half = Tally {
    covered: time,
    hot: time,
    spells: 1,
    longest: time,
    heat,
    least: 2 * heat,
    most: 2 * heat,
  }

  expect cells(half) == ["0.0001", "0.0001", "1", "0.0001", "0.0001", "0.0001", "0.0001"]
}

test "cool water has zeros, and no covered time has none" {
  expect cells(Tally { covered: hour })
    == ["1.0000", "0.0000", "0", "0.0000", "0.0000", "0.0000", "0.0000"]
  expect cells(Tally {}) == ["0.0000", "", "", "", "", "", ""]
}
