import test_tabs { css, open_tab }
import ../helpers { enter, open_project }
import ../rules/fixtures { date, depot }
import ../rules/project { Project }

with test_tabs

test "the weights set the multipliers, and change the ranking" {
  tab = open_project(depot())
  tab.type("Cost weight", "6")
  tab.type("Risk weight", "4")
  expect tab.texts(css(".weights b")) == ["×1.2", "×0.0", "×2.0", "×0.8"]
  expect tab.texts(css(".lane .score")) == ["$132,800", "$107,200"]
  tab.type("Final approval weight", "2")
  expect tab.texts(css(".lane .score")) == ["$36,800", "$43,200"]
  expect tab.texts(css(".lane .place")) == ["1", "2"]
}

test "no weight rescues a route that misses the deadline" {
  tab = open_project(Project { ..depot(), deadline: date("2027-04-29") })
  tab.type("Final approval weight", "0")
  expect tab.is_visible("With every weight at zero, each counts at face value.")
  expect tab.texts(css(".weights b")) == ["×1.0", "×1.0", "×1.0", "×1.0"]
  tab.type("Cost weight", "10")
  expect tab.texts(css(".lane .place")) == ["Out", "1"]
}

test "a day's worth starts from the project's size, and is each project's own" {
  tab = open_tab("/")
  expect tab.value("A day is worth") == "$2,400"
  enter(tab, "A day is worth", "5")
  tab.click("Customs House Hotel")
  expect tab.value("A day is worth") == "$3,800"
}

test "a day's worth is undone, redone and saved" {
  (typed, shown) = each(("0", "$0"), (" $3,962", "$3,962"), ("1000000", "$1,000,000"))
  tab = open_project(depot())
  enter(tab, "A day is worth", typed)
  tab.click("Undo")
  expect tab.value("A day is worth") == "$1,000" and tab.is_disabled("Undo")
  tab.click("Redo")
  tab.reload()
  expect tab.value("A day is worth") == shown
}

test "retyping the day's worth that it started with leaves nothing to undo" {
  tab = open_project(depot())
  enter(tab, "A day is worth", "1000")
  expect tab.value("A day is worth") == "$1,000" and tab.is_disabled("Undo")
}

test "a day's worth that can't be used is turned down, with its own limit" {
  tab = open_project(depot())
  enter(tab, "A day is worth", each("", "-1", "12.50", "1,50", "1,000,001", "1000000000"))
  expect tab.is_visible("Enter whole dollars, from 0 to 1,000,000.")
  expect tab.value("A day is worth") == "$1,000" and tab.is_disabled("Undo")
}

test "one dollar in a day's worth changes Tidewater Labs' winner" {
  tab = open_tab("/")
  tab.click("Tidewater Labs")
  rivals = css(".lane:is(.route-a, .route-c) .score")
  enter(tab, "A day is worth", "3,962")
  expect tab.is_visible("Outside review wins")
  expect tab.texts(rivals) == ["$1,675,100", "$1,675,000"]
  enter(tab, "A day is worth", "3,961")
  expect tab.is_visible("Complete application wins")
  expect tab.texts(rivals) == ["$1,674,800", "$1,674,900"]
  enter(tab, "A day is worth", "1,000,001")
  expect tab.texts(rivals) == ["$1,674,800", "$1,674,900"]
}
