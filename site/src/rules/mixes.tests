import ./fixtures { Sample, depot, sample_project }

fn names(project: Project) -> List<Text> {
  all_mixes(project).map(mix => mix_name(project.rounds, mix))
}

test "mixes go by the rounds that they add, and then by the most at the first desk" {
  expect names(Project { ..depot(), rounds: Rounds().setting(:structural, 3) }) == [
    "",
    "Zoning round 1",
    "Structural round 4",
    "Fire round 1",
    "Zoning round 2",
    "Zoning round 1 + Structural round 4",
    "Zoning round 1 + Fire round 1",
    "Structural round 5",
    "Structural round 4 + Fire round 1",
    "Fire round 2",
  ]
}

test "no mix goes past round 6, or changes a desk that isn't in use" {
  rounds =
    Rounds().setting(:zoning, 6).setting(:structural, 5).setting(:fire, 6).setting(:landmarks, 2)
  expect all_mixes(Project { ..depot(), rounds }) == [rounds, rounds.setting(:structural, 6)]
}

fn count_mixes(sample: Sample, further_rounds: Int) -> Int {
  all_mixes(Project { ..sample_project(sample), further_rounds }).size
}

// Customs House Hotel uses seven desks, and two of them can't take six more rounds.
test count_mixes {
  :cannery_row, 2   => 28
  :customs_house, 2 => 36
  :customs_house, 3 => 120
  :customs_house, 6 => 1_714
  :ferry_street, 1  => 7
}
