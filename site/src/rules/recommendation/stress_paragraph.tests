import ../fixtures {
  Sample, advise, one_route_project, sample_project, ten_day_review, thirty_day_route,
  zoning_then_fire,
}
import ../rounds { Rounds }

fn stress_of_sample(sample: Sample, further_rounds: Int) -> Text {
  project = Project { ..sample_project(sample), further_rounds }
  advise(project).stress_test else panic("each sample has a winner")
}

test "the stress test says just what applies to each sample" {
  expect stress_of_sample(:tidewater_labs, 2)
    == "With up to 2 more rounds, it wins 24 of 28 mixes and is late in 0."
  expect stress_of_sample(:ferry_street, 1) == "With up to 1 more round, it wins 6 of 7 mixes."
  expect stress_of_sample(:customs_house, 3)
    .ends_with("Foundation first is safest: late in 10, for $256,300 more in weighted cost.")
  expect stress_of_sample(:customs_house, 6)
    .starts_with("With up to 6 more rounds, it wins 396 of 1,714 mixes and is late in 1,303.")
  expect stress_of_sample(:customs_house, 6)
    .ends_with("weighted cost. Mixes past round 6 aren't checked.")
}

test "a hidden tipping point may leave no route on time" {
  expect advise(zoning_then_fire("2027-04-09")).stress_test
    == "With up to 2 more rounds, it wins 3 of 6 mixes and is late in 3."
      + " Zoning round 1 + Fire round 1 would together leave no route that meets the deadline."
  expect advise(zoning_then_fire("2027-03-20")).stress_test is none
}

test "on round 6, the only mix adds nothing" {
  project = one_route_project([ten_day_review(:fire)], "2027-05-10")
  expect advise(Project { ..project, rounds: Rounds().setting(:fire, 6) }).stress_test
    == "With up to 2 more rounds, it wins 1 of 1 mix and is late in 0."
      + " Mixes past round 6 aren't checked."
}

test "a tie for safest goes by the ranking, and not by the columns" {
  var project = zoning_then_fire("2027-04-09")
  project.routes += [thirty_day_route(:b, 900, 0), thirty_day_route(:c, 500, 0)]
  expect advise(project).stress_test is some(text)
    and text.ends_with(" Route C is safest: late in 0, for $20,500 more in weighted cost.")
}
