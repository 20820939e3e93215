import ./fixtures { advise, date, depot, steady, thirty_day_route, three_way_depot }
import ./rounds { Rounds }
import ./route { Route }
import ./score { Weights }

test "with every route late, it names the closest and the way back" {
  advice = advise(Project {
    ..depot(),
    deadline: date("2027-04-20"),
    rounds: Rounds().setting(:zoning, 3),
  })

  expect advice == Recommendation {
    headline: "No route meets the deadline",
    summary: "Quick comes closest, at 20 days late.",
    tipping_point: "Holding Zoning to 1 round would put Quick on time.",
    assumptions: "Assumes filing on Mar 1, 2027, and only these correction rounds: Zoning 3."
      + " Final approval is due by Apr 20, 2027. A day is valued at $1,000.",
  }
}

test "twin routes tie, and never change places" {
  advice =
    advise(Project { ..depot(), routes: [steady(), Route { ..steady(), letter: :b, name: "" }] })
  expect advice.summary.ends_with("It ties with Route B in weighted cost.")
  expect advice.tipping_point == "No single desk changes the winner by round 6."
}

test "the lead is over second place, and a deadline for groundbreaking is called that" {
  project = Project {
    ..three_way_depot(),
    deadline: date("2027-06-01"),
    deadline_for: :groundbreaking,
  }

  // After a round at every desk, Quick takes 70 days, Middling 60 and Steady 75.
  expect advise(project) == Recommendation {
    headline: "Quick",
    summary: "It breaks ground on Mar 31, 2027 and has final approval on Apr 10, 2027, for $20,000"
      + " in fees and $4,000 of redesign exposure. It meets the deadline with 62 days to spare."
      + " It leads Middling by $20,000 in weighted cost.",
    tipping_point: "Structural round 1 would hand the lead to Middling."
      + " Adding 1 round at every desk would hand the lead to Middling.",
    stress_test: "With up to 2 more rounds, it wins 6 of 10 mixes and is late in 0.",
    assumptions: "Assumes filing on Mar 1, 2027, and no correction rounds."
      + " Groundbreaking is due by Jun 1, 2027. A day is valued at $1,000.",
  }
}

test "a slight lead isn't called a tie" {
  weights = Weights { cost: 1, groundbreaking: 0, approval: 0, risk: 0 }
  advice = advise(Project { ..three_way_depot(), weights })
  expect advice.summary.ends_with("It leads Middling by less than $100 in weighted cost.")
}

test "twenty cents is a lead, and an exact tie goes to the lower cost" {
  (cheaper, safer) = (thirty_day_route(:a, 100_000, 1_001), thirty_day_route(:b, 100_001, 1_000))
  var project = Project {
    ..depot(),
    weights: Weights { cost: 4, groundbreaking: 5, approval: 5, risk: 5 },
    routes: if each(true, false) { [cheaper, safer] } else { [safer, cheaper] },
  }

  expect advise(project).summary.ends_with("It leads Route A by less than $100 in weighted cost.")
  project.weights = Weights { cost: 0, groundbreaking: 0, approval: 0, risk: 0 }
  expect compare(project, Rounds()).outcomes.all(outcome => outcome.score.total == 161_001)
  expect advise(project).headline == "Route A"
  expect advise(project).summary.ends_with("It ties with Route B in weighted cost.")
}

test "it counts the rechecks, and lists the rounds of just the desks in use" {
  rounds = Rounds().setting(:zoning, 2).setting(:fire, 1).setting(:landmarks, 4)
  advice = advise(Project { ..depot(), routes: [steady()], rounds })
  expect advice.summary.ends_with("for $11,000 in fees and $1,000 of redesign exposure.")
  expect advice.assumptions.ends_with(
    "only these correction rounds: Zoning 2, Fire 1. A day is valued at $1,000."
  )
}

test "two routes of one name are told apart by their letters" {
  routes = depot().routes.map(route => Route { ..route, name: "Phased" })
  advice = advise(Project { ..depot(), routes })
  expect advice.headline == "Phased (route B)"
  expect advice.summary.ends_with("It leads Phased (route A) by $40,000 in weighted cost.")
}

test "whatever the routes are called, each has one name of its own in every sentence" {
  names: List<Text> = ["Phased", " Phased", "", "Route B", "Phased (route A)"]
  var project = three_way_depot()
  for at in 0..3 { project.routes[at].name = each(names) }

  by_cost = Weights { cost: 1, groundbreaking: 0, approval: 0, risk: 0 }
  cheapest = advise(Project { ..project, weights: by_cost }).headline
  second = advise(Project { ..project, rounds: Rounds().setting(:structural, 1) }).headline
  advice = advise(project)
  expect Set.of([advice.headline, second, cheapest]).size == 3
  expect advice.summary.contains("It leads {second} by")
  expect advice.tipping_point.starts_with("Structural round 1 would hand the lead to {second}.")

  late = advise(Project {
    ..project,
    deadline: date("2027-04-10"),
    rounds: Rounds().setting(:zoning, 1).setting(:fire, 1),
  })

  expect late.summary.starts_with("{advice.headline} comes closest")
  expect late.tipping_point.ends_with("put {advice.headline} on time.")
}

// The claims say nothing about a calculation that panics.
test "any project that can be saved gets its advice" (project: Project) {
  expect advise(project).message(project).contains("Assumes filing on")
}
