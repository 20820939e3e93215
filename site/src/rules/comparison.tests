import ./fixtures { date, depot, quick, steady, thirty_day_route }
import ./score { Weights }

test "cost and risk count every fee and every round" {
  rounds = Rounds().setting(:zoning, 2).setting(:structural, 3)
  expect (steady().cost(rounds), steady().risk(rounds)) == (11_000, 1_000)
  expect (quick().cost(rounds), quick().risk(rounds)) == (20_000, 7_000)
}

test "correction rounds change the winner" {
  expect compare(depot(), Rounds()).ranking() == [1, 0]
  expect compare(depot(), Rounds().setting(:structural, 1)).winner == 1
  expect compare(depot(), Rounds().setting(:structural, 2)).winner == 0
}

test "approval on the day of the deadline meets it, and a day later doesn't" (weights: Weights) {
  project = Project { ..depot(), weights, deadline: date("2027-04-10") }
  expect compare(project, Rounds()).winner == 1
  expect compare(Project { ..project, deadline: date("2027-04-09") }, Rounds()).winner is none
}

test "a deadline can be for groundbreaking" {
  project = Project { ..depot(), deadline: date("2027-03-31"), deadline_for: :groundbreaking }
  spare_days = compare(project, Rounds()).outcomes.map(outcome => outcome.forecast.spare_days)
  expect spare_days == [some(-30), some(0)]
}

test "a late route doesn't set the best figures" {
  project = Project { ..depot(), deadline: date("2027-04-10") }
  expect compare(project, Rounds()).best?.cost == 20_000
  expect compare(Project { ..project, deadline: date("2027-04-09") }, Rounds()).best is none
}

test "equal scores go to the route that's better where the weights don't look" {
  riskier = Route { ..steady(), letter: :b, exposure: 1_001 }
  expect compare(Project { ..depot(), routes: [riskier, steady()] }, Rounds()).winner == 1
}

test "the winner heads the ranking" (project: Project) {
  comparison = compare(project, project.rounds)
  if comparison.winner is some(winner) { expect comparison.ranking().first() == winner }
}

test "routes that are all late are scored as they would be on time" {
  comparison = compare(Project { ..depot(), deadline: date("2027-03-02") }, Rounds())
  expect comparison.outcomes.map(outcome => outcome.score.total) == [120_000, 80_000]
}

test "a dollar less in fees doesn't outweigh $900,000,000 of exposure" {
  project = Project {
    ..depot(),
    weights: Weights { cost: 10, groundbreaking: 5, approval: 5, risk: 5 },
    routes: [
      thirty_day_route(:a, 200_000, 0),
      thirty_day_route(:b, 10_000, 900_000_000),
      thirty_day_route(:c, 10_001, 1),
    ],
  }

  comparison = compare(project, Rounds())
  expect comparison.winner == 2
  expect comparison.outcomes.map(outcome => outcome.score.total) == [460_000, 900_080_000, 80_003]
}

test "the better score wins, however slightly" {
  project = Project {
    ..depot(),
    weights: Weights { cost: 4, groundbreaking: 5, approval: 5, risk: 5 },
    routes: [thirty_day_route(:a, 100_000, 1_001), thirty_day_route(:b, 100_001, 1_000)],
  }

  comparison = compare(project, Rounds())
  expect comparison.winner == 1
  expect comparison.outcomes.map(outcome => outcome.score.total) == [141_001, 141_000.80]
}
