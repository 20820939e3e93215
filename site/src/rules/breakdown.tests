import ./comparison { compare }
import ./fixtures { Sketch, depot, sketched_route, steady }
import ./project { Project }

test "the chain changes when corrections make another review the longer one" {
  expect breakdown(steady(), Rounds(), :approval).map(item => item.name) == ["Zoning", "Frame"]
  expect breakdown(steady(), Rounds().setting(:fire, 4), :approval)
    == [Item { name: "Zoning", amount: 20 }, Item { name: "Fire", amount: 50 }]
}

test "the items add up to the figure" (
  first: Sketch,
  rest: List<Sketch>,
  rounds: Rounds,
  measure: Measure,
) {
  route = sketched_route(first, rest)
  figures = compare(Project { ..depot(), routes: [route] }, rounds).outcomes[0].forecast.figures
  expect breakdown(route, rounds, measure).sum(item => item.amount) == figures.at(measure)
}

test "groundbreaking isn't put down to a review that only ends on the same day" {
  alarms = Review { ..steady().reviews[2], first_days: 40, gates_ground: false }
  route = Route { ..steady(), reviews: [steady().reviews[0], steady().reviews[1], alarms] }
  expect breakdown(route, Rounds(), :groundbreaking).map(item => item.name) == ["Zoning", "Frame"]
}
