import test_tabs { css }
import ../helpers { open_project }
import ../rules/fixtures { depot, middling }
import ../rules/project { Project }

with test_tabs

test "each review shows its days, what it waits on, and whether it's on the longest chain" {
  tab = open_project(depot())
  expect tab.texts(css(".route-a .waits")) == ["from filing", "after Zoning", "after Zoning"]
  expect tab.texts(css(".route-a .is-critical b")) == ["Zoning", "Frame"]
  tab.click("Fire, 4 rounds")
  expect tab.texts(css(".route-a .days")) == ["20 days", "40 days", "50 days"]
  expect tab.texts(css(".route-a .is-critical b")) == ["Zoning", "Fire"]
  expect tab.attribute("Fire, route A", "data-tip") == "Mar 21, 2027 to May 10, 2027"
}

test "a bar covers its review's days, with a piece for each round" {
  tab = open_project(depot())
  tab.click("Structural, 1 round")
  frame = "[aria-label='Frame, route A']"
  expect tab.attribute(css("{frame} .span"), "style") == "left: 22.22%; width: 50%;"
  expect tab.attribute(css("{frame} .first-pass"), "style") == "flex-grow: 40;"
  expect tab.attribute(css("{frame} .correction"), "style") == "flex-grow: 5;"
  expect tab.attribute(css("[aria-label='Frame, route B'] .ground-line"), "style")
    == "left: 44.44%;"
}

test "reviews can be added, up to thirty in all" {
  reviews = List.filled_by(29, id => Review { ..middling().reviews[0], id, name: "Check {id}" })
  tab = open_project(Project { ..depot(), routes: [Route { ..middling(), reviews }] })
  tab.click("Add a review to Middling")
  tab.click("Zoning review")
  expect tab.count(css(".review")) == 30 and tab.is_disabled("Add a review to Middling")
}

test "two reviews that tie for longest are both on the longest chain" {
  tab = open_project(depot())
  tab.click("Fire, 3 rounds")
  expect tab.texts(css(".route-a .days")) == ["20 days", "40 days", "40 days"]
  expect tab.texts(css(".route-a .is-critical b")) == ["Zoning", "Frame", "Fire"]
}
