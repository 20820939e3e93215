import test_tabs { css, open_tab }
import ../helpers { enter, figures_of, open_project }
import ../rules/fixtures { date, depot, three_way_depot }
import ../rules/project { Project }

with test_tabs

test "each column has its route's figures, and the rounds on which it leads" {
  tab = open_project(depot())
  expect tab.texts(css(".standing")) == ["Ranks 2 of 2", "Wins"]
  expect figures_of(tab, :a) == ["best $10,000", "60 days", "60 days", "best $1,000"]
  expect figures_of(tab, :b) == ["$20,000", "best 30 days", "best 40 days", "$4,000"]
  expect tab.texts(css(".route-a .leads li")) == ["Structural 2–6"]
  expect tab.texts(css(".route-b .leads li")) == ["Zoning 0–6", "Structural 0–1", "Fire 0–6"]
}

test "a late route's column says that it's out" {
  tab = open_project(Project { ..depot(), deadline: date("2027-04-15") })
  expect tab.texts(css(".standing")) == ["Out, 15 days late", "Wins"]
  expect tab.has_text(css(".route-a .leads"), "No one desk puts it ahead.")
}

test "a route goes by its letter if its name is cleared" {
  tab = open_project(depot())
  enter(tab, "Name of route B", " ")
  expect tab.texts(css(".headline")) == ["Route B wins"]
}

test "no figure of a late route is called the best" {
  tab = open_project(Project { ..depot(), deadline: date("2027-03-02") })
  expect figures_of(tab, :b) == ["$20,000", "30 days", "40 days", "$4,000"]
}

test "a route that's approved on the day of the deadline still ranks" {
  tab = open_project(Project { ..three_way_depot(), deadline: date("2027-04-30") })
  expect tab.texts(css(".standing")) == ["Ranks 3 of 3", "Wins", "Ranks 2 of 3"]
}

test "a lead that lasts one round is written as that round" {
  tab = open_project(three_way_depot())
  expect tab.texts(css(".route-b .leads li")) == ["Zoning 0–1", "Structural 0", "Fire 0–6"]
}

test "six routes in portrait keep their figures in their columns, and their fees' names" {
  tab = open_tab("/")
  for _ in 0..2 {
    tab.click("Add a route")
    tab.click(css("[role=menuitem]", text: "Outside review"))
  }

  // These are the widths of A4 and Letter, inside the browser's margins.
  tab.resize(each(718, 739), 1000)
  tab.set_printing(true)
  expect figures_of(tab, :b)[1] == "best 84 days"
  expect not tab.overflows_horizontally(css(".figures div"))
  expect tab.texts(css(".route-b .fees .line"))[..2] == ["Building permit", "Early permit"]
  expect not tab.overflows_horizontally(css(".fees :is(.line, .line > *)"))
  expect tab.value("Building permit, route B") == "$124,800"
  expect tab.value("Early permit, route B") == "$21,600"
}
