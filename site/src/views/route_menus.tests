import test_tabs { css, open_tab }
import ../helpers { choose_for_route, enter, open_project }
import ../rules/fixtures { depot }

with test_tabs

test "a copy of a route is edited apart from the original" {
  tab = open_project(depot())
  choose_for_route(tab, :b, "Duplicate this route")
  expect tab.value("Name of route C") == "Quick (copy)" and tab.is_focused("Name of route C")
  tab.click("Frame, route C")
  enter(tab, "Days for the first review", "9")
  expect tab.texts(css(".to-approval")) == ["Apr 30", "Apr 10", "Apr 9"]
  expect tab.is_visible("Quick (copy) wins")
}

test "routes keep their letters when one is removed, and the last can't be" {
  tab = open_project(depot())
  choose_for_route(tab, :a, "Remove this route")
  expect tab.texts(css(".lane .letter")) == ["B"] and tab.is_visible("Quick wins")
  expect tab.count(css("label.cell", text: "B")) == 14
  tab.click("More for route B")
  expect tab.is_disabled("Remove this route")
}

test "the city's routes can be added, up to six in all" {
  tab = open_project(depot())
  for filing in Filing.all {
    tab.click("Add a route")
    tab.click(css("[role=menuitem]", text: filing.label))
  }

  expect tab.value("Name of route F") == "Split tenant work"
  expect tab.is_disabled("Add a route")
}

test "removing the last-placed route leaves the winner and the other scores as they were" {
  tab = open_tab("/")
  tab.click("Ferry Street Market")
  (headline, scores) = (tab.texts(css(".headline")), tab.texts(css(".lane .score")))
  expect tab.value("A day is worth") == "$700" and headline == ["Foundation first wins"]
  expect scores == ["$233,800", "$210,000", "$248,700", "$216,300"]
  choose_for_route(tab, :c, "Remove this route")
  expect tab.texts(css(".headline")) == headline
  expect tab.texts(css(".lane .score")) == [scores[0], scores[1], scores[3]]
}

test "a route that's added takes the first free letter, and the last column" {
  tab = open_tab("/")
  choose_for_route(tab, :b, "Remove this route")
  expect tab.texts(css(".headline")) == ["Complete application wins"]
  tab.click("Add a route")
  tab.click(css("[role=menuitem]", text: "Foundation first"))
  expect tab.value("Name of route B") == "Foundation first"
  expect tab.texts(css(".route > header .letter")) == ["A", "C", "D", "B"]
  expect tab.texts(css(".route .score")) == ["$948,100", "$968,700", "$944,200", "$843,600"]
  expect tab.texts(css(".headline")) == ["Foundation first wins"]
}
