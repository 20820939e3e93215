import test_tabs { css, open_tab }
import ../helpers { choose_for_route, open_project }
import ../rules/fixtures { date, depot, north_and_south, one_route_project, ten_day_review }
import ../rules/project { Project }

with test_tabs

test "the copied recommendation names the winner and its tipping point" {
  tab = open_project(depot())
  tab.click("Structural, 1 round")
  tab.click("Copy recommendation")
  expect tab.is_visible("Recommendation copied.")
  expect tab.copied()
    == "Depot: Quick.\n\n"
      + "It breaks ground on Apr 10, 2027 and has final approval on Apr 30, 2027, for $20,000 in"
      + " fees and $5,000 of redesign exposure. It leads Steady by $10,000 in weighted cost.\n\n"
      + "Tipping point: Structural round 2 would hand the lead to Steady."
      + " Adding 1 round at every desk would hand the lead to Steady.\n\n"
      + "Stress test: With up to 2 more rounds, it wins 6 of 10 mixes.\n\n"
      + "Assumes filing on Mar 1, 2027, and only these correction rounds: Structural 1."
      + " A day is valued at $1,000."
}

test "the round that it names does change the winner" {
  tab = open_project(depot())
  expect tab.texts(css(".headline")) == ["Quick wins"]
  expect tab.has_text(css(".tipping-point"), "Structural round 2 would hand the lead to Steady.")
  tab.click("Structural, 2 rounds")
  expect tab.texts(css(".headline")) == ["Steady wins"]
  tab.type("Hard deadline", "2027-04-01")
  expect tab.texts(css(".headline")) == ["No route meets the deadline"]
}

test "a desk on round 6 with no days to spare isn't passed off as safe" {
  tab = open_project(one_route_project([ten_day_review(:fire)], "2027-05-10"))
  no_tip = "Tipping point: No single desk changes the winner by round 6."
  warned = "{no_tip} Fire is on round 6, and later rounds aren't checked."
  tab.click("Fire, 6 rounds")
  expect tab.texts(css(".lane :is(.margin, .score)")) == ["0 days to spare", "$140,000"]
  expect tab.texts(css(".tipping-point")) == [warned]
  tab.click("Copy recommendation")
  expect (tab.copied() else "").contains("\n{warned}\n")
  tab.click("Fire, 5 rounds")
  expect tab.texts(css(".tipping-point")) == [no_tip]
}

test "the stress test follows the tipping point, for as long as there's a winner" {
  paragraph = "Stress test: With up to 2 more rounds, it wins 12 of 28 mixes and is late in 16."
    + " Fire round 2 + Building round 2 would together push it past the deadline and hand the lead"
    + " to Outside review. Outside review is safest: late in 0, for $125,100 more in weighted cost."
  tab = open_tab("/")
  expect tab.texts(css(".tipping-point + .stress-test")) == [paragraph]
  tab.click("Copy recommendation")
  expect (tab.copied() else "").contains("\n\n{paragraph}\n\n")
  tab.click("Zoning, 6 rounds")
  tab.click("Copy recommendation")
  expect tab.count(css(".stress-test")) == 0
  expect tab.copied() is some(text) and not text.contains("Stress test")
}

test "the copied gaps are between the scores as they're shown, and the fees stay exact" {
  tab = open_tab("/")
  tab.click("Fire, 2 rounds")
  tab.click("Copy recommendation")
  copied = tab.copied() else ""
  expect copied.contains("for $217,304 in fees and $129,600 of redesign exposure")
  expect copied.contains("It leads Complete application by $171,700 in weighted cost.")
  expect copied.contains("Outside review is safest: late in 5, for $192,200 more in weighted cost.")
}

test "the exact scores pick the winner, and the shown ones give its lead" {
  (north_fee, south_fee, scores, winner, lead) = each(
    (1_049, 1_050, "$1,000 $1,100", "North", "leads South by $100"),
    (49, 1_049, "$0 $1,000", "North", "leads South by $1,000"),
    (1_040, 1_010, "$1,000 $1,000", "South", "leads North by less than $100"),
    (1_040, 1_040, "$1,000 $1,000", "North", "ties with South"),
  )
  tab = open_project(north_and_south(north_fee, south_fee))
  expect tab.texts(css(".lane .score")).join(" ") == scores
  expect tab.texts(css(".headline")) == ["{winner} wins"]
  expect tab.has_text(css(".verdict"), "It {lead} in weighted cost.")
}

test "the safest route may score less than $100 more, or just the same" {
  (south_fee, extra) = each((1_040, "less than $100"), (1_010, "$0"), (1_050, "$100"))
  tab = open_project(Project { ..north_and_south(1_010, south_fee), deadline: date("2027-03-21") })
  expect tab.texts(css(".headline")) == ["North wins"]
  expect tab.texts(css(".stress-test")) == [
    "Stress test: With up to 2 more rounds, it wins 1 of 3 mixes and is late in 2."
      + " South is safest: late in 0, for {extra} more in weighted cost.",
  ]
}

test "desks that tie for nearest share a sentence just when they'd do the same" {
  late = "would push it past the deadline and hand the lead to"
  tab = open_tab("/")
  expect tab.texts(css(".tipping-point")) == [
    "Tipping point: Zoning round 2 or Structural round 2 {late} Complete application."
      + " Adding 1 round at every desk would leave no route that meets the deadline.",
  ]
  tab.click("Structural, 0 rounds")
  expect tab.texts(css(".tipping-point"))[0].starts_with(
    "Tipping point: Zoning round 3, Fire round 3 or Building round 3 {late} Outside review."
      + " Structural round 2 {late} Complete application."
  )
}

test "a tied desk that would make the winner late is said to, on the page and in the copy" {
  late = "would push it past the deadline and hand the lead to"
  tab = open_tab("/")
  tab.click("Customs House Hotel")
  expect tab.texts(css(".tipping-point"))[0].starts_with(
    "Tipping point: Structural round 3 {late} Outside review."
      + " Landmarks round 3 would leave no route that meets the deadline."
  )
  tab.click("All pass first time")
  paragraph =
    "Tipping point: Structural round 3 or Mechanical round 3 would hand the lead to Outside review."
      + " Building round 3 would hand the lead to Foundation first."
      + " Landmarks round 3 {late} Foundation first."
      + " Adding 2 rounds at every desk {late} Foundation first."
  expect tab.texts(css(".tipping-point")) == [paragraph]
  tab.click("Copy recommendation")
  expect (tab.copied() else "").contains("\n\n{paragraph}\n\n")
}

test "with every route late, it names a route and not that route's copy" {
  tab = open_tab("/")
  choose_for_route(tab, :c, "Duplicate this route")
  tab.click("Zoning, 6 rounds")
  expect tab.value("Name of route E") == "Outside review (copy)"
  expect tab.texts(css(".headline")) == ["No route meets the deadline"]
  expect tab.texts(css(".verdict > p"))[..2] == [
    "Outside review comes closest, at 48 days late.",
    "Tipping point: Holding Zoning to 3 rounds would put Outside review on time.",
  ]
}
