import ./fixtures { date, depot }

test "the grid has a row for each desk that reviews something" {
  grid = tipping_grid(depot())
  expect grid.map(row => (row.desk, row.tips_at))
    == [(:zoning, none), (:structural, some(2)), (:fire, none)]
  expect grid[1].winners.filter_map(winner => winner) == [1, 1, 0, 0, 0, 0, 0]
  expect grid.map(row => row.rounds_survived()) == [6, 1, 6]
}

test "a round that has already happened isn't a tipping point" {
  project = Project { ..depot(), rounds: Rounds().setting(:structural, 2) }

  // Five fire rounds bring Steady to 80 days too, and Quick takes the tie by breaking ground first.
  expect tipping_grid(project).map(row => row.tips_at) == [none, none, some(5)]
}

test "running out of time is a tipping point, and desks can tie for the nearest" {
  grid = tipping_grid(Project { ..depot(), deadline: date("2027-04-15") })
  expect nearest_tipping_rows(grid).map(row => row.desk) == [:zoning, :structural]
  expect grid[0].winners[1] is none
}

test "every desk can slip at once, even after one of them runs out of rounds" {
  expect tip_at_every_desk(depot()).map(tip => tip.0) == 2
  expect tip_at_every_desk(Project { ..depot(), rounds: Rounds().setting(:zoning, 5) })
    == some((2, Rounds().setting(:zoning, 6).setting(:structural, 2).setting(:fire, 2)))
}

test "a route's stretches are its runs of cells" {
  grid = tipping_grid(depot())
  expect leading_stretches(grid, 0) == [Stretch { desk: :structural, first: 2, last: 6 }]
  expect leading_stretches(grid, 1).map(run => (run.first, run.last)) == [(0, 6), (0, 1), (0, 6)]
}
