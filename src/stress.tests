// Readings above 100 are hot, and may be 5 from their originals.
const gauge = Gauge { limits: Limits { tolerance: 5, threshold: 100 }, base: 90 }

// Takes each cover's start, length and reading.
fn tallied(
  covers: [(Stamp, coverage.Length, Reading)],
  from: Stamp? = none,
  to: Stamp? = none,
) -> Tally {
  tally(
    covers.map(((start, length, reading)) => Cover { start, length, reading }),
    Period.between(from, to),
    gauge,
  )
}

test "a reading is hot only above the threshold, whatever the base" {
  expect tallied([(0, 10, 100), (10, 10, 95)]) == Tally { covered: 20 }
}

test "heat is measured from the base, and least goes no lower than the threshold" {
  expect tallied([(0, 10, 102), (10, 1, 120)])
    == Tally { covered: 11, hot: 11, spells: 1, longest: 11, heat: 150, least: 125, most: 205 }
}

test "cool time and uncovered time both end a spell" {
  total = tallied([(0, 4, 101), (4, 1, 99), (5, 3, 101), (8, 3, 101), (12, 5, 101)])
  expect (total.covered, total.hot, total.spells, total.longest) == (16, 15, 3, 6)
}

test "a hot reading that covers no time is no spell" { expect tallied([(0, 0, 101)]) == Tally {} }

test "a period cuts partway through a cover" {
  covers: List<(Stamp, coverage.Length, Reading)> = [(0, 10, 110), (10, 10, 99), (20, 10, 110)]
  total = tallied(covers, from: 7, to: 22)
  expect (total.covered, total.hot, total.spells, total.longest) == (15, 5, 2, 3)
  expect tallied(covers, from: 10, to: 20) == Tally { covered: 10 }
  expect tallied(covers, from: 5, to: each(5, 4)) == Tally {}
}
