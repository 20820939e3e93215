import test_tabs { BrowserTab, css }
import ../helpers { enter, open_project }
import ../rules/fixtures { depot }

with test_tabs

fn figures_of_steady(tab: BrowserTab) -> List<Text> {
  tab.texts(css(".route-a .figures dd")).map(text => text.replace("best ", ""))
}

test "each of a review's fields feeds its own figure" {
  tab = open_project(depot())
  tab.click("Fire, 2 rounds")
  tab.click("Fire, route A")
  enter(tab, "Days for the first review", "45")
  enter(tab, "Days for each round", "3")
  enter(tab, "Fee for the first review", "700")
  enter(tab, "Fee for each round", "20")
  enter(tab, "Exposure for each round", "4")
  expect figures_of_steady(tab) == ["$10,740", "71 days", "71 days", "$1,008"]
  tab.click("Needed to break ground")
  expect figures_of_steady(tab) == ["$10,740", "60 days", "71 days", "$1,008"]
}

test "days that can't be used are turned down" {
  tab = open_project(depot())
  tab.click("Fire, route A")
  enter(tab, "Days for each round", each("-1", "1000", "1.5", ""))
  expect tab.is_visible("Enter whole days, from 0 to 999.")
  expect tab.value("Days for each round") == "10"
}

test "an entry is kept for its own review when another is opened" {
  tab = open_project(depot())
  tab.click("Fire, route A")
  tab.type("Days for the first review", "11")
  tab.click("Zoning, route A")
  expect tab.texts(css(".route-a .days")) == ["20 days", "40 days", "11 days"]
}

test "moving a review to another desk gives that desk a row of the grid" {
  tab = open_project(depot())
  tab.click("Fire, route A")
  tab.type("Desk", "Landmarks desk")
  expect tab.texts(css(".rounds tbody tr > :first-child")) == ["Zoning", "Structural", "Landmarks"]
}
