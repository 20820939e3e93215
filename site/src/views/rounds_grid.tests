import test_tabs { BrowserTab, css }
import ../helpers { open_project }
import ../rules/fixtures { date, depot }
import ../rules/project { Project }

with test_tabs

fn grid_rows(tab: BrowserTab) -> List<Text> {
  letters = tab.texts(css(".rounds label.cell"))
  List.filled_by(letters.size / 7, row => letters[row * 7..row * 7 + 7].join(""))
}

test "the grid shows who wins on each round, and how long the lead survives" {
  tab = open_project(depot())
  expect tab.texts(css(".rounds tbody tr > :first-child")) == ["Zoning", "Structural", "Fire"]
  expect grid_rows(tab) == ["BBBBBBB", "BBAAAAA", "BBBBBBB"]
  expect tab.texts(css(".survival")) == ["6+ more", "1 more", "6+ more"]
  expect tab.attribute(css(".is-tip input"), "aria-label") == "Structural, 2 rounds"
}

test "picking a cell makes its route the winner, and moves the other rows" {
  tab = open_project(depot())
  tab.click("Structural, 2 rounds")
  expect tab.texts(css(".lane .place")) == ["1", "2"]
  expect tab.texts(css(".to-approval")) == ["May 10", "May 20"]
  expect grid_rows(tab) == ["AAAAAAA", "BBAAAAA", "AAAAABB"]
  expect tab.texts(css("label.is-now")) == ["A", "A", "A"]
  tab.reload()
  expect tab.is_checked("Structural, 2 rounds")
}

test "rounds that no route can absorb are crossed out" {
  tab = open_project(Project { ..depot(), deadline: date("2027-04-20") })
  expect grid_rows(tab) == ["BB×××××", "B××××××", "BBBBBBB"]
  expect tab.texts(css(".survival")) == ["1 more", "no more", "6+ more"]
  tab.click("Zoning, 2 rounds")
  expect tab.texts(css(".survival")) == ["–", "–", "–"]
}

test "every desk can be moved at once, as far as the last round" {
  tab = open_project(depot())
  tab.click("Fire, 5 rounds")
  tab.click("One more at every desk")
  expect tab.is_checked("Zoning, 1 round") and tab.is_checked("Fire, 6 rounds")
  expect tab.is_disabled("One more at every desk")
  tab.click("All pass first time")
  expect tab.is_checked("Zoning, 0 rounds") and tab.is_checked("Fire, 0 rounds")
}

test "the arrow keys step through a desk's rounds" {
  tab = open_project(depot())
  tab.focus("Structural, 0 rounds")
  tab.press("right")
  tab.press("right")
  expect tab.is_visible("Steady wins") and tab.is_focused("Structural, 2 rounds")
}

test "the rounds that a lead survives are counted from the picked cell" {
  tab = open_project(depot())
  tab.click("Zoning, 2 rounds")
  tab.click("Structural, 2 rounds")
  tab.click("Fire, 6 rounds")

  // Quick leads by 100 days to 110, and another structural round would add 20.
  expect tab.texts(css(".survival")) == ["4+ more", "no more", "–"]
}
