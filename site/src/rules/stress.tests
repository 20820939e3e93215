import ./city { Desk }
import ./fixtures {
  Variation, date, one_route_project, sample_project, ten_day_review, zoning_then_fire,
}
import ./mixes { mix_name }
import ./project { FurtherRounds }
import ./rounds { RoundCount }
import ./tipping { tipping_grid }
import ./trial { run_trials }

fn stress(project: Project) -> StressTest {
  StressTest(project, tipping_grid(project), run_trials(project.without_weights()))
}

test "Customs House Hotel is judged by its deadline for groundbreaking" {
  hotel = sample_project(:customs_house)
  found = stress(hotel)
  expect (found.mixes, found.dead_ends) == (36, 1)
  expect found.routes.map(route => (route.wins, route.late)) == [(31, 5), (0, 1), (2, 1), (2, 3)]
  expect found.routes.all(route => route.leeway.label() == "1 more")
  expect found.hidden_tip.map(mix => mix_name(hotel.rounds, mix))
    == "Structural round 2 + Landmarks round 2"

  deeper = stress(Project { ..hotel, further_rounds: 3 })
  expect (deeper.mixes, deeper.dead_ends) == (120, 8)
  expect deeper.routes.map(route => route.wins) == [81, 6, 17, 8]
}

test "rounds add up along a chain of reviews" {
  found = stress(zoning_then_fire("2027-04-09"))
  expect found.mixes == 6 and found.hidden_tip == Rounds().setting(:zoning, 1).setting(:fire, 1)
  expect found.routes[0] == RouteStress {
    wins: 3,
    late: 3,
    leeway: :exactly(1),
    smallest_late: Rounds().setting(:zoning, 2),
    worst_groundbreaking: 40,
    worst_approval: 40,
    worst_score: 80_000,
  }
}

test "rounds don't add up across reviews that run together" {
  found = stress(one_route_project([ten_day_review(:zoning), ten_day_review(:fire)], "2027-04-09"))
  route = found.routes[0]
  expect route.wins == 6 and route.leeway.label() == "2+ more" and route.worst_approval == 30
}

test "a route that's late now has no mix named" {
  found = stress(zoning_then_fire("2027-03-20"))
  expect (found.mixes, found.dead_ends) == (6, 6) and found.hidden_tip is none
  expect found.routes[0].leeway.label() == "late now" and found.routes[0].smallest_late is none
}

// The route takes 20 days, and 10 more for each round. It's on time with up to 7 rounds in all.
fn stays_on_time(zoning: Int, fire: Int, further_rounds: Int) -> Text {
  rounds = Rounds().setting(:zoning, zoning).setting(:fire, fire).setting(:landmarks, 6)
  project = Project { ..zoning_then_fire("2027-05-30"), rounds, further_rounds }
  stress(project).routes[0].leeway.label()
}

test stays_on_time {
  0, 0, 6 => "6+ more"
  0, 4, 2 => "2+ more"
  1, 4, 3 => "2 more"
  0, 4, 4 => "2+ more"
  0, 5, 2 => "1+ more"
  0, 5, 3 => "1+ more"
  1, 5, 2 => "1 more"
  0, 6, 1 => "not checked"
  0, 6, 2 => "not checked"
  1, 6, 2 => "no more"
  2, 6, 2 => "late now"
}

// What follows is a slow model of the stress test's rules in README.md, so it mustn't call the code
// that it checks. It finds mixes by adding a round at a time.
fn model_mixes(project: Project) -> List<(Int, Rounds)> {
  var mixes: List<(Int, Rounds)> = [(0, project.rounds)], latest = Set.of([project.rounds])
  for count in 1..=project.further_rounds {
    var next = Set<Rounds>()
    for rounds in latest {
      for desk in project.desks() { next.add(rounds.adding(1, [desk]) else continue) }
    }

    for mix in next { mixes.push((count, mix)) }
    latest = next
  }

  mixes.sorted_by(((count, mix)) => (count, project.desks().map(desk => -mix.at(desk))))
}

fn model_stays_on_time(project: Project, first_late_count: Int?) -> Text {
  if project.deadline is none { return "–" }
  if first_late_count == 0 { return "late now" }
  promise = first_late_count.map(count => count - 1) else project.further_rounds
  for left in 0..promise {
    if project.rounds.adding(left + 1, project.desks()) is none {
      return if left == 0 { "not checked" } else { "{left}+ more" }
    }
  }

  if first_late_count is none { return "{promise}+ more" }
  if promise == 0 { "no more" } else { "{promise} more" }
}

fn model_is_hidden(project: Project, mix: Rounds) -> Bool {
  leader = compare(project, project.rounds).winner else return false
  raised = Desk.all.filter(desk => mix.at(desk) > project.rounds.at(desk))
  cells = raised.map(desk => compare(project, project.rounds.setting(desk, mix.at(desk))).winner)
  compare(project, mix).winner != leader and cells.all(winner => winner == leader)
}

test "the stress test agrees with picking every mix by hand" (
  variation: Variation,
  highest: RoundCount,
  further_rounds: FurtherRounds,
) {
  // Without this, nearly every project would have a desk that's out of rounds.
  var rounds = variation.rounds
  for desk in Desk.all {
    rounds = rounds.setting(desk, rounds.at(desk) % (highest + 1))
  }

  project = Project { ..Variation { ..variation, rounds }.project(), further_rounds }

  (found, mixes) = (stress(project), model_mixes(project))
  picks = mixes.map(mix => compare(project, mix.1))
  expect found.mixes == mixes.size
  expect found.dead_ends == picks.count(pick => pick.outcomes.all(one => one.forecast.is_late()))
  expect found.dead_ends + found.routes.sum(route => route.wins) == found.mixes
  expect found.hidden_tip
    == mixes.map(mix => mix.1).first_where(mix => model_is_hidden(project, mix))
  expect found.is_cut_short == (rounds.adding(further_rounds, project.desks()) is none)
  for at, route in found.routes {
    outcomes = picks.map(pick => pick.outcomes[at])
    first_late = outcomes.find_where(outcome => outcome.forecast.is_late()).map(late => mixes[late])
    expect route.wins == picks.count(pick => pick.winner == at)
    expect route.late == outcomes.count(outcome => outcome.forecast.is_late())
    expect route.leeway.label() == model_stays_on_time(project, first_late.map(mix => mix.0))
    expect route.smallest_late
      == if outcomes[0].forecast.is_late() { none } else { first_late.map(mix => mix.1) }
    expect outcomes.map(one => one.forecast.figures.groundbreaking).max()
      == route.worst_groundbreaking
    expect outcomes.map(one => one.forecast.figures.approval).max() == route.worst_approval
    expect outcomes.map(one => one.score.total).max() == route.worst_score
  }
}
