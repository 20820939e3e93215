import test_tabs { css, open_tab }
import ../helpers { enter, figures_of, open_project }
import ../rules/fixtures { depot }

with test_tabs

test "each of a review's fields feeds its own figure" {
  tab = open_project(depot())
  tab.click("Fire, 2 rounds")
  tab.click("Fire, route A")
  enter(tab, "Days for the first review", "45")
  enter(tab, "Days for each round", "3")
  enter(tab, "Fee for the first review", "700")
  enter(tab, "Fee for each round", "20")
  enter(tab, "Exposure for each round", "4")
  expect figures_of(tab, :a) == ["best $10,740", "71 days", "71 days", "best $1,008"]
  tab.click("Needed to break ground")
  expect figures_of(tab, :a) == ["best $10,740", "60 days", "71 days", "best $1,008"]
}

test "days that can't be used are turned down" {
  tab = open_project(depot())
  tab.click("Fire, route A")
  enter(tab, "Days for each round", each("-1", "1000", "1.5", ""))
  expect tab.is_visible("Enter whole days, from 0 to 999.")
  expect tab.value("Days for each round") == "10"
}

test "an entry is kept for its own review when another is opened" {
  tab = open_project(depot())
  tab.click("Fire, route A")
  tab.type("Days for the first review", "11")
  tab.click("Zoning, route A")
  expect tab.texts(css(".route-a .days")) == ["20 days", "40 days", "11 days"]
}

test "a review goes by its desk if its name is cleared" {
  tab = open_tab("/")
  tab.click("Systems, route A")
  enter(tab, "Name of the review", " ")
  expect tab.texts(css(".route-a .review b"))[4..] == ["Mechanical", "Life safety"]
  expect tab.texts(css(".route-a .waits"))[5] == "after Building code and Mechanical"
}

test "moving a review to another desk gives that desk a row of the grid" {
  tab = open_project(depot())
  tab.click("Fire, route A")
  tab.type("Desk", "Landmarks desk")
  expect tab.texts(css(".rounds tbody tr > :first-child")) == ["Zoning", "Structural", "Landmarks"]
}

test "two reviews' days are added only while one waits on the other" {
  tab = open_project(depot())
  tab.click("Frame, route A")
  tab.type("Waits on", "fi")
  tab.click(css("[role=option]", text: "Fire"))
  expect figures_of(tab, :a)[2] == "70 days"
  expect tab.texts(css(".route-a .waits"))
    == ["from filing", "after Zoning", "after Zoning and Fire"]
  expect tab.is_focused("Waits on")
  tab.click("Remove: Fire")
  expect figures_of(tab, :a)[2] == "60 days"
}

test "a wait that would make a circle isn't offered" {
  tab = open_project(depot())
  tab.click("Zoning, route B")
  tab.type("Waits on", "Frame")
  expect tab.has_text(css("body"), "No match that it could wait on")
}

test "a new review opens on the city's terms" {
  tab = open_project(depot())
  tab.click("Add a review to Steady")
  tab.click("Public works review")
  expect tab.value("Days for the first review") == "42"
  expect figures_of(tab, :a)[0] == "best $12,600"
}

test "a review that's added where none is ticked comes unticked, so a late route stays late" {
  tab = open_tab("/")
  tab.click("Customs House Hotel")
  tab.click("Structural, 3 rounds")
  for name in tab.texts(css(".route-a .review b")) {
    tab.click("{name}, route A")
    tab.click("Needed to break ground")
  }

  expect tab.texts(css(".route-a .standing")) == ["Out, 11 days late"]
  tab.click("Add a review to Complete application")
  tab.click("Fire review")
  expect tab.texts(css(".route-a .standing")) == ["Out, 11 days late"]
  expect figures_of(tab, :a)[..2] == ["$319,460", "161 days"]
  expect tab.texts(css(".headline")) == ["Outside review wins"]
  expect not tab.is_checked("Needed to break ground")
}

test "a review that's added where some are ticked comes ticked" {
  tab = open_tab("/")
  tab.click("Add a review to Foundation first")
  tab.click("Fire review")
  expect tab.is_checked("Needed to break ground")
  expect figures_of(tab, :b)[1] == "best 84 days"
}

test "reviews can be removed, down to the last" {
  tab = open_project(depot())
  for name in ["Frame", "Zoning"] {
    tab.click("{name}, route A")
    tab.click("Remove this review")
  }

  expect figures_of(tab, :a)[2] == "best 10 days"
  tab.click("Fire, route A")
  expect tab.is_disabled("Remove this review")
  tab.click("Needed to break ground")
  expect tab.is_visible("None is marked as needed to break ground, so they all are.")
}
