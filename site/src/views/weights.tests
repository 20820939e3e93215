import test_tabs { css }
import ../helpers { open_project }
import ../rules/fixtures { date, depot }
import ../rules/project { Project }

with test_tabs

test "the weights share out the points, and change the ranking" {
  tab = open_project(depot())
  tab.type("Cost weight", "6")
  tab.type("Risk weight", "4")
  expect tab.texts(css(".weights b")) == ["30.0", "0.0", "50.0", "20.0"]
  expect tab.texts(css(".lane .score")) == ["83.3", "70.0"]
  expect tab.texts(css(".lane .place")) == ["1", "2"]
}

test "no weight rescues a route that misses the deadline" {
  tab = open_project(Project { ..depot(), deadline: date("2027-04-29") })
  tab.type("Final approval weight", "0")
  expect tab.is_visible("With every weight at zero, the four count equally.")
  tab.type("Cost weight", "10")
  expect tab.texts(css(".lane .place")) == ["Out", "1"]
}
