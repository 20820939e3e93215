import ./fixtures {
  Sample, Variation, advise, date, depot, one_route_project, sample_project, steady, ten_day_review,
  thirty_day_route, three_way_depot, zoning_then_fire,
}
import ./review { Review }
import ./route { Route }
import ./score { Weights }
import ./tipping { tipping_grid }

test "desks that tie for the nearest tipping point are all named" {
  advice = advise(Project { ..depot(), deadline: date("2027-04-15") })
  expect advice.summary.ends_with(
    "It meets the deadline with 5 days to spare. No other route does."
  )
  expect advice.tipping_point.starts_with(
    "Zoning round 1 or Structural round 1 would leave no route that meets the deadline."
  )
}

test "it says when the deadline is what takes the lead away" {
  advice = advise(Project { ..depot(), deadline: date("2027-05-15") })
  expect advice.tipping_point.starts_with(
    "Structural round 2 would push it past the deadline and hand the lead to Steady."
  )
}

test "with every route late, it names the closest and the way back" {
  advice = advise(Project {
    ..depot(),
    deadline: date("2027-04-20"),
    rounds: Rounds().setting(:zoning, 3),
  })

  expect advice == Recommendation {
    headline: "No route meets the deadline",
    summary: "Quick comes closest, at 20 days late.",
    tipping_point: "Holding Zoning to 1 round would put Quick on time.",
    assumptions: "Assumes filing on Mar 1, 2027, and only these correction rounds: Zoning 3."
      + " Final approval is due by Apr 20, 2027. A day is valued at $1,000.",
  }
}

test "a deadline that nothing can meet has no way back" {
  advice = advise(Project { ..depot(), deadline: date("2027-02-01") })
  expect advice.tipping_point == "Cutting rounds at any one desk isn't enough to meet it."
}

test "twin routes tie, and never change places" {
  advice =
    advise(Project { ..depot(), routes: [steady(), Route { ..steady(), letter: :b, name: "" }] })
  expect advice.summary.ends_with("It ties with Route B in weighted cost.")
  expect advice.tipping_point == "No single desk changes the winner by round 6."
}

test "the lead is over second place, and a deadline for groundbreaking is called that" {
  project = Project {
    ..three_way_depot(),
    deadline: date("2027-06-01"),
    deadline_for: :groundbreaking,
  }

  // After a round at every desk, Quick takes 70 days, Middling 60 and Steady 75.
  expect advise(project) == Recommendation {
    headline: "Quick",
    summary: "It breaks ground on Mar 31, 2027 and has final approval on Apr 10, 2027, for $20,000"
      + " in fees and $4,000 of redesign exposure. It meets the deadline with 62 days to spare."
      + " It leads Middling by $20,000 in weighted cost.",
    tipping_point: "Structural round 1 would hand the lead to Middling."
      + " Adding 1 round at every desk would hand the lead to Middling.",
    stress_test: "With up to 2 more rounds, it wins 6 of 10 mixes and is late in 0.",
    assumptions: "Assumes filing on Mar 1, 2027, and no correction rounds."
      + " Groundbreaking is due by Jun 1, 2027. A day is valued at $1,000.",
  }
}

test "a slight lead isn't called a tie" {
  weights = Weights { cost: 1, groundbreaking: 0, approval: 0, risk: 0 }
  advice = advise(Project { ..three_way_depot(), weights })
  expect advice.summary.ends_with("It leads Middling by less than $100 in weighted cost.")
}

test "twenty cents is a lead, and an exact tie goes to the lower cost" {
  (cheaper, safer) = (thirty_day_route(:a, 100_000, 1_001), thirty_day_route(:b, 100_001, 1_000))
  var project = Project {
    ..depot(),
    weights: Weights { cost: 4, groundbreaking: 5, approval: 5, risk: 5 },
    routes: if each(true, false) { [cheaper, safer] } else { [safer, cheaper] },
  }

  expect advise(project).summary.ends_with("It leads Route A by less than $100 in weighted cost.")
  project.weights = Weights { cost: 0, groundbreaking: 0, approval: 0, risk: 0 }
  expect compare(project, Rounds()).outcomes.all(outcome => outcome.score.total == 161_001)
  expect advise(project).headline == "Route A"
  expect advise(project).summary.ends_with("It ties with Route B in weighted cost.")
}

test "it says how many rounds every desk would have to add" {
  expect advise(depot()).tipping_point
    == "Structural round 2 would hand the lead to Steady."
      + " Adding 2 rounds at every desk would hand the lead to Steady."
}

test "three desks can tie for the nearest tipping point" {
  project = Project {
    ..depot(),
    routes: [steady()],
    deadline: date("2027-04-30"),
    rounds: Rounds().setting(:fire, 3),
  }

  expect advise(project).tipping_point
    == "Zoning round 1, Structural round 1 or Fire round 4"
      + " would leave no route that meets the deadline."
      + " Adding 1 round at every desk would leave no route that meets the deadline."
}

test "it counts the rechecks, and lists the rounds of just the desks in use" {
  rounds = Rounds().setting(:zoning, 2).setting(:fire, 1).setting(:landmarks, 4)
  advice = advise(Project { ..depot(), routes: [steady()], rounds })
  expect advice.summary.ends_with("for $11,000 in fees and $1,000 of redesign exposure.")
  expect advice.assumptions.ends_with(
    "only these correction rounds: Zoning 2, Fire 1. A day is valued at $1,000."
  )
}

// Steady takes 90 days and Quick 40. Three rounds at the other desks add 30 and 90.
test "a desk that's on its last round doesn't hide what the others would do together" {
  expect advise(Project { ..depot(), rounds: Rounds().setting(:fire, 6) }).tipping_point
    == "Structural round 3 would hand the lead to Steady."
      + " Adding 3 rounds at every desk, up to round 6, would hand the lead to Steady."
      + " Fire is on round 6, and later rounds aren't checked."
}

test "the desks in use that are on round 6 are listed in the grid's order" {
  var project = Project { ..depot(), routes: [steady()], rounds: Rounds().setting(:landmarks, 6) }
  no_tip = "No single desk changes the winner by round 6."
  expect advise(project).tipping_point == no_tip
  project.rounds = project.rounds.setting(:fire, 6).setting(:zoning, 6)
  expect advise(project).tipping_point
    == "{no_tip} Zoning and Fire are on round 6, and later rounds aren't checked."
  project.rounds = project.rounds.setting(:structural, 6)
  expect advise(project).tipping_point
    == "{no_tip} Zoning, Structural and Fire are on round 6, and later rounds aren't checked."
}

test "with no winner, there's no warning about later rounds" {
  rounds = Rounds().setting(:zoning, 6)
  expect advise(Project { ..depot(), deadline: date("2027-04-20"), rounds }).tipping_point
    == "Holding Zoning to 1 round would put Quick on time."
}

test "a tied round that sinks every route isn't passed off as a change of winner" {
  hearing = Review { id: 9, name: "Hearing", desk: :landmarks, first_days: 1, round_days: 100 }
  project = Project {
    ..depot(),
    routes: depot().routes.map(route => Route { ..route, reviews: route.reviews + [hearing] }),
    deadline: date("2027-05-20"),
    rounds: Rounds().setting(:structural, 1),
  }

  expect advise(project).tipping_point.starts_with(
    "Structural round 2 would hand the lead to Steady."
      + " Landmarks round 1 would leave no route that meets the deadline."
  )
}

// What the page would show once these rounds were picked, in the tipping point's words.
fn result_of_picking(project: Project, rounds: Rounds) -> Text {
  leader = compare(project, project.rounds).winner else panic("there's a winner to unseat")
  after = compare(project, rounds)
  winner = after.winner else return "leave no route that meets the deadline"
  late = if after.outcomes[leader].forecast.is_late() {
    "push it past the deadline and "
  } else {
    ""
  }

  "{late}hand the lead to {project.routes[winner].name}"
}

test "just the nearest tips are named, each with what picking it does, in the grid's order" (
  variation: Variation,
) {
  project = variation.project()
  if compare(project, project.rounds).winner is none { return }

  var names_by_result = Map<Text, List<Text>>()
  for row in nearest_tipping_rows(tipping_grid(project)) {
    round = row.tips_at else panic("a nearest tip has a round")
    picked = result_of_picking(project, project.rounds.setting(row.desk, round))
    names_by_result.get_or_insert(picked, []).push("{row.desk.label} round {round}")
  }

  sentences = advise(project).tipping_point.split('.').list()
  naming =
    sentences.filter(sentence => Desk.all.any(desk => sentence.contains("{desk.label} round")))
  expect naming.map(sentence => Text(sentence.trim()))
    == names_by_result.map((picked, names) => "{wording.listed(names, "or")} would {picked}")
}

test "it doesn't say that no desk changes the winner when passing first time would" {
  expect advise(Project { ..depot(), rounds: Rounds().setting(:structural, 4) }).tipping_point
    == "No further round at one desk changes the winner by round 6, though fewer rounds could."
}

test "two routes of one name are told apart by their letters" {
  routes = depot().routes.map(route => Route { ..route, name: "Phased" })
  advice = advise(Project { ..depot(), routes })
  expect advice.headline == "Phased (route B)"
  expect advice.summary.ends_with("It leads Phased (route A) by $40,000 in weighted cost.")
}

test "whatever the routes are called, each has one name of its own in every sentence" {
  names: List<Text> = ["Phased", " Phased", "", "Route B", "Phased (route A)"]
  var project = three_way_depot()
  for at in 0..3 { project.routes[at].name = each(names) }

  by_cost = Weights { cost: 1, groundbreaking: 0, approval: 0, risk: 0 }
  cheapest = advise(Project { ..project, weights: by_cost }).headline
  second = advise(Project { ..project, rounds: Rounds().setting(:structural, 1) }).headline
  advice = advise(project)
  expect Set.of([advice.headline, second, cheapest]).size == 3
  expect advice.summary.contains("It leads {second} by")
  expect advice.tipping_point.starts_with("Structural round 1 would hand the lead to {second}.")

  late = advise(Project {
    ..project,
    deadline: date("2027-04-10"),
    rounds: Rounds().setting(:zoning, 1).setting(:fire, 1),
  })

  expect late.summary.starts_with("{advice.headline} comes closest")
  expect late.tipping_point.ends_with("put {advice.headline} on time.")
}

fn stress_of_sample(sample: Sample, further_rounds: Int) -> Text {
  project = Project { ..sample_project(sample), further_rounds }
  advise(project).stress_test else panic("each sample has a winner")
}

test "the stress test says just what applies to each sample" {
  expect stress_of_sample(:tidewater_labs, 2)
    == "With up to 2 more rounds, it wins 24 of 28 mixes and is late in 0."
  expect stress_of_sample(:ferry_street, 1) == "With up to 1 more round, it wins 6 of 7 mixes."
  expect stress_of_sample(:customs_house, 3)
    .ends_with("Foundation first is safest: late in 10, for $256,300 more in weighted cost.")
  expect stress_of_sample(:customs_house, 6)
    .starts_with("With up to 6 more rounds, it wins 396 of 1,714 mixes and is late in 1,303.")
  expect stress_of_sample(:customs_house, 6)
    .ends_with("weighted cost. Mixes past round 6 aren't checked.")
}

test "a hidden tipping point may leave no route on time" {
  expect advise(zoning_then_fire("2027-04-09")).stress_test
    == "With up to 2 more rounds, it wins 3 of 6 mixes and is late in 3."
      + " Zoning round 1 + Fire round 1 would together leave no route that meets the deadline."
  expect advise(zoning_then_fire("2027-03-20")).stress_test is none
}

test "on round 6, the only mix adds nothing" {
  project = one_route_project([ten_day_review(:fire)], "2027-05-10")
  expect advise(Project { ..project, rounds: Rounds().setting(:fire, 6) }).stress_test
    == "With up to 2 more rounds, it wins 1 of 1 mix and is late in 0."
      + " Mixes past round 6 aren't checked."
}

test "a tie for safest goes by the ranking, and not by the columns" {
  var project = zoning_then_fire("2027-04-09")
  project.routes += [thirty_day_route(:b, 900, 0), thirty_day_route(:c, 500, 0)]
  expect advise(project).stress_test is some(text)
    and text.ends_with(" Route C is safest: late in 0, for $20,500 more in weighted cost.")
}

// The claims say nothing about a calculation that panics.
test "any project that can be saved gets its advice" (project: Project) {
  expect advise(project).message(project).contains("Assumes filing on")
}
