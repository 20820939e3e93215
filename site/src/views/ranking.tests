import test_tabs { css }
import ../helpers { open_project }
import ../rules/fixtures { date, depot, three_way_depot }
import ../rules/project { Project }

with test_tabs

test "each lane has its route's place, score and dates" {
  tab = open_project(depot())
  expect tab.texts(css(".lane strong")) == ["Steady", "Quick"]
  expect tab.texts(css(".lane .place")) == ["2", "1"]
  expect tab.texts(css(".lane .score")) == ["$120,000", "$80,000"]
  expect tab.is_visible("Lower is better.")
  expect tab.texts(css(".to-ground")) == ["Apr 30", "Mar 31"]
  expect tab.texts(css(".to-approval")) == ["Apr 30", "Apr 10"]
  expect tab.attribute(css(".lane.route-b"), "style") == "translate: 0px -100%;"
}

test "the bars and the deadline are drawn on one 90-day calendar" {
  tab = open_project(Project { ..depot(), deadline: date("2027-04-15") })
  expect tab.texts(css(".months span")) == ["Apr", "May"]
  expect tab.attribute(css(".months span", text: "Apr"), "style") == "left: 34.44%;"
  expect tab.attribute(css(".route-b .to-ground"), "style") == "width: 33.33%;"
  expect tab.attribute(css(".route-b .to-approval"), "style") == "width: 44.44%;"
  expect tab.attribute(css(".lane.route-b .deadline-line"), "style") == "left: 50%;"
  expect tab.texts(css(".lane .place")) == ["Out", "1"]
  expect tab.texts(css(".lane .margin")) == ["15 days late", "5 days to spare"]
}

test "a timeline gives its dates in words too" {
  tab = open_project(depot())
  expect tab.attribute(css(".lane.route-b .track"), "aria-label")
    == "Breaks ground Mar 31, 2027. Final approval Apr 10, 2027."
}

test "the calendar stretches to a near deadline, but not to a distant one" {
  tab = open_project(Project { ..depot(), deadline: date("2027-06-15") })
  expect tab.count(css(".lane .deadline-line")) == 2
  tab.type("Hard deadline", "2028-06-15")
  expect tab.count(css(".lane .deadline-line")) == 0
}

test "three lanes each have their own place" {
  expect open_project(three_way_depot()).texts(css(".lane .place")) == ["3", "1", "2"]
}
