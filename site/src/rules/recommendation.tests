import ./fixtures { date, depot, steady }
import ./route { Route }
import ./tipping { tipping_grid }

fn advise(project: Project) -> Recommendation {
  Recommendation(project, compare(project, project.rounds), tipping_grid(project))
}

test "desks that tie for the nearest tipping point are all named" {
  advice = advise(Project { ..depot(), deadline: date("2027-04-15") })
  expect advice.summary.ends_with(
    "It meets the deadline with 5 days to spare. No other route does."
  )
  expect advice.tipping_point.starts_with(
    "Zoning round 1 would leave no route that meets the deadline."
      + " Structural round 1 would also change the winner."
  )
}

test "it says when the deadline is what takes the lead away" {
  advice = advise(Project { ..depot(), deadline: date("2027-05-15") })
  expect advice.tipping_point.starts_with(
    "Structural round 2 would push it past the deadline and hand the lead to Steady."
  )
}

test "with every route late, it names the closest and the way back" {
  advice = advise(Project {
    ..depot(),
    deadline: date("2027-04-20"),
    rounds: Rounds().setting(:zoning, 3),
  })

  expect advice == Recommendation {
    headline: "No route meets the deadline",
    summary: "Quick comes closest, at 20 days late.",
    tipping_point: "Holding Zoning to 1 round would put Quick on time.",
    assumptions: "Assumes filing on Mar 1, 2027, and only these correction rounds: Zoning 3."
      + " Final approval is due by Apr 20, 2027.",
  }
}

test "a deadline that nothing can meet has no way back" {
  advice = advise(Project { ..depot(), deadline: date("2027-02-01") })
  expect advice.tipping_point == "Cutting rounds at any one desk isn't enough to meet it."
}

test "twin routes tie, and never change places" {
  advice =
    advise(Project { ..depot(), routes: [steady(), Route { ..steady(), letter: :b, name: "" }] })
  expect advice.summary.ends_with("It ties with Route B on points.")
  expect advice.tipping_point == "No single desk changes the winner by round 6."
}
