import ./comparison { compare }
import ./fixtures { Sample, date, sample_project }
import ./tipping { nearest_tipping_rows, tipping_grid }

test "each sample has its winner, and a tipping point" {
  samples = Sample.all.map(sample => sample_project(sample))
  expect samples == sample_projects(samples[0].filed_on)
  expect samples.filter_map(sample => compare(sample, sample.rounds).winner) == [1, 2, 0, 1]
  expect samples.all(sample => not nearest_tipping_rows(tipping_grid(sample)).is_empty())
}

test "the four routes take the days that the city's schedule implies" {
  project = draft_project(1, "Depot", Scope {}, date("2027-03-01"))
  figures = compare(project, Rounds()).outcomes.map(outcome => outcome.forecast.figures)
  expect figures.map(route => (route.groundbreaking, route.approval))
    == [(78, 78), (45, 78), (60, 60), (63, 89)]
  expect figures[0].cost == 52_000 + 1_500 + 23_400
}

test "a project of any size can be drafted" (scope: Scope) {
  expect draft_project(1, "Depot", scope, date("2027-03-01")).routes.size == 4
}
