import test_tabs { css, open_tab }
import ../helpers { open_project }
import ../rules/fixtures { date, depot }
import ../rules/project { Project }
import ../rules/review { Review }
import ../rules/route { Route }

with test_tabs

test "the copied recommendation names the winner and its tipping point" {
  tab = open_project(depot())
  tab.click("Structural, 1 round")
  tab.click("Copy recommendation")
  expect tab.is_visible("Recommendation copied.")
  expect tab.copied()
    == "Depot: Quick.\n\n"
      + "It breaks ground on Apr 10, 2027 and has final approval on Apr 30, 2027, for $20,000 in"
      + " fees and $5,000 of redesign exposure. It leads Steady by $10,000 in weighted cost.\n\n"
      + "Tipping point: Structural round 2 would hand the lead to Steady."
      + " Adding 1 round at every desk would hand the lead to Steady.\n\n"
      + "Stress test: With up to 2 more rounds, it wins 6 of 10 mixes.\n\n"
      + "Assumes filing on Mar 1, 2027, and only these correction rounds: Structural 1."
      + " A day is valued at $1,000."
}

test "the round that it names does change the winner" {
  tab = open_project(depot())
  expect tab.texts(css(".headline")) == ["Quick wins"]
  expect tab.has_text(css(".tipping-point"), "Structural round 2 would hand the lead to Steady.")
  tab.click("Structural, 2 rounds")
  expect tab.texts(css(".headline")) == ["Steady wins"]
  tab.type("Hard deadline", "2027-04-01")
  expect tab.texts(css(".headline")) == ["No route meets the deadline"]
}

test "a desk on round 6 with no days to spare isn't passed off as safe" {
  fire = Review { id: 1, name: "Fire", desk: :fire, first_days: 10, round_days: 10 }
  tab = open_project(Project {
    id: 1,
    name: "Depot",
    filed_on: date("2027-03-01"),
    deadline: date("2027-05-10"),
    routes: [Route { letter: :a, name: "Only", fees: [], exposure: 0, reviews: [fire] }],
  })

  no_tip = "Tipping point: No single desk changes the winner by round 6."
  warned = "{no_tip} Fire is on round 6, and later rounds aren't checked."
  tab.click("Fire, 6 rounds")
  expect tab.texts(css(".lane :is(.margin, .score)")) == ["0 days to spare", "$140,000"]
  expect tab.texts(css(".tipping-point")) == [warned]
  tab.click("Copy recommendation")
  expect (tab.copied() else "").contains("\n{warned}\n")
  tab.click("Fire, 5 rounds")
  expect tab.texts(css(".tipping-point")) == [no_tip]
}

test "the stress test follows the tipping point, for as long as there's a winner" {
  paragraph = "Stress test: With up to 2 more rounds, it wins 12 of 28 mixes and is late in 16."
    + " Fire round 2 + Building round 2 would together push it past the deadline and hand the lead"
    + " to Outside review. Outside review is safest: late in 0, for $125,040 more in weighted cost."
  tab = open_tab("/")
  expect tab.texts(css(".tipping-point + .stress-test")) == [paragraph]
  tab.click("Copy recommendation")
  expect (tab.copied() else "").contains("\n\n{paragraph}\n\n")
  tab.click("Zoning, 6 rounds")
  tab.click("Copy recommendation")
  expect tab.count(css(".stress-test")) == 0
  expect tab.copied() is some(text) and not text.contains("Stress test")
}
