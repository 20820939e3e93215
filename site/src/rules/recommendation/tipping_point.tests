import ../comparison { compare }
import ../fixtures { Variation, advise, date, depot, steady }
import ../review { Review }
import ../rounds { Rounds }
import ../route { Route }
import ../tipping { nearest_tipping_rows, tipping_grid }

test "desks that tie for the nearest tipping point are all named" {
  advice = advise(Project { ..depot(), deadline: date("2027-04-15") })
  expect advice.summary.ends_with(
    "It meets the deadline with 5 days to spare. No other route does."
  )
  expect advice.tipping_point.starts_with(
    "Zoning round 1 or Structural round 1 would leave no route that meets the deadline."
  )
}

test "it says when the deadline is what takes the lead away" {
  advice = advise(Project { ..depot(), deadline: date("2027-05-15") })
  expect advice.tipping_point.starts_with(
    "Structural round 2 would push it past the deadline and hand the lead to Steady."
  )
}

test "it says how many rounds every desk would have to add" {
  expect advise(depot()).tipping_point
    == "Structural round 2 would hand the lead to Steady."
      + " Adding 2 rounds at every desk would hand the lead to Steady."
}

test "three desks can tie for the nearest tipping point" {
  project = Project {
    ..depot(),
    routes: [steady()],
    deadline: date("2027-04-30"),
    rounds: Rounds().setting(:fire, 3),
  }

  expect advise(project).tipping_point
    == "Zoning round 1, Structural round 1 or Fire round 4"
      + " would leave no route that meets the deadline."
      + " Adding 1 round at every desk would leave no route that meets the deadline."
}

// Steady takes 90 days and Quick 40. Three rounds at the other desks add 30 and 90.
test "a desk that's on its last round doesn't hide what the others would do together" {
  expect advise(Project { ..depot(), rounds: Rounds().setting(:fire, 6) }).tipping_point
    == "Structural round 3 would hand the lead to Steady."
      + " Adding 3 rounds at every desk, up to round 6, would hand the lead to Steady."
      + " Fire is on round 6, and later rounds aren't checked."
}

test "the desks in use that are on round 6 are listed in the grid's order" {
  var project = Project { ..depot(), routes: [steady()], rounds: Rounds().setting(:landmarks, 6) }
  no_tip = "No single desk changes the winner by round 6."
  expect advise(project).tipping_point == no_tip
  project.rounds = project.rounds.setting(:fire, 6).setting(:zoning, 6)
  expect advise(project).tipping_point
    == "{no_tip} Zoning and Fire are on round 6, and later rounds aren't checked."
  project.rounds = project.rounds.setting(:structural, 6)
  expect advise(project).tipping_point
    == "{no_tip} Zoning, Structural and Fire are on round 6, and later rounds aren't checked."
}

test "a tied round that sinks every route isn't passed off as a change of winner" {
  hearing = Review { id: 9, name: "Hearing", desk: :landmarks, first_days: 1, round_days: 100 }
  project = Project {
    ..depot(),
    routes: depot().routes.map(route => Route { ..route, reviews: route.reviews + [hearing] }),
    deadline: date("2027-05-20"),
    rounds: Rounds().setting(:structural, 1),
  }

  expect advise(project).tipping_point.starts_with(
    "Structural round 2 would hand the lead to Steady."
      + " Landmarks round 1 would leave no route that meets the deadline."
  )
}

// What the page would show once these rounds were picked, in the tipping point's words.
fn result_of_picking(project: Project, rounds: Rounds) -> Text {
  leader = compare(project, project.rounds).winner else panic("there's a winner to unseat")
  after = compare(project, rounds)
  winner = after.winner else return "leave no route that meets the deadline"
  late = if after.outcomes[leader].forecast.is_late() {
    "push it past the deadline and "
  } else {
    ""
  }

  "{late}hand the lead to {project.routes[winner].name}"
}

test "just the nearest tips are named, each with what picking it does, in the grid's order" (
  variation: Variation,
) {
  project = variation.project()
  if compare(project, project.rounds).winner is none { return }

  var names_by_result = Map<Text, List<Text>>()
  for row in nearest_tipping_rows(tipping_grid(project)) {
    round = row.tips_at else panic("a nearest tip has a round")
    picked = result_of_picking(project, project.rounds.setting(row.desk, round))
    names_by_result.get_or_insert(picked, []).push("{row.desk.label} round {round}")
  }

  sentences = advise(project).tipping_point.split('.').list()
  naming =
    sentences.filter(sentence => Desk.all.any(desk => sentence.contains("{desk.label} round")))
  expect naming.map(sentence => Text(sentence.trim()))
    == names_by_result.map((picked, names) => "{wording.listed(names, "or")} would {picked}")
}

test "it doesn't say that no desk changes the winner when passing first time would" {
  expect advise(Project { ..depot(), rounds: Rounds().setting(:structural, 4) }).tipping_point
    == "No further round at one desk changes the winner by round 6, though fewer rounds could."
}
