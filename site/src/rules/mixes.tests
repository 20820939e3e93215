import ./fixtures { date, depot }
import ./samples { sample_projects }

fn names(project: Project) -> List<Text> {
  all_mixes(project).map(mix => mix_name(project.rounds, mix))
}

test "mixes go by the rounds that they add, and then by the most at the first desk" {
  expect names(Project { ..depot(), rounds: Rounds().setting(:structural, 3) }) == [
    "",
    "Zoning round 1",
    "Structural round 4",
    "Fire round 1",
    "Zoning round 2",
    "Zoning round 1 + Structural round 4",
    "Zoning round 1 + Fire round 1",
    "Structural round 5",
    "Structural round 4 + Fire round 1",
    "Fire round 2",
  ]
}

test "no mix goes past round 6, or changes a desk that isn't in use" {
  rounds =
    Rounds().setting(:zoning, 6).setting(:structural, 5).setting(:fire, 6).setting(:landmarks, 2)
  expect all_mixes(Project { ..depot(), rounds }) == [rounds, rounds.setting(:structural, 6)]
}

fn count_mixes(sample: Int, further_rounds: Int) -> Int {
  all_mixes(Project { ..sample_projects(date("2027-03-01"))[sample], further_rounds }).size
}

// Customs House Hotel uses seven desks, and two of them can't take six more rounds.
test count_mixes {
  0, 2 => 28
  2, 2 => 36
  2, 3 => 120
  2, 6 => 1_714
  3, 1 => 7
}
