import test_tabs { css, open_tab }
import ../helpers { open_project }
import ../rules/fixtures { date, depot }
import ../rules/project { Project }
import ../rules/score { Weights }

with test_tabs

test "a score opens into parts that add up to it, and so does each figure" {
  weights = Weights { cost: 1, groundbreaking: 2, approval: 3, risk: 4 }
  tab = open_project(Project { ..depot(), weights })
  tab.click("Zoning, 1 round")
  tab.click(css(".lane.route-a .score"))
  expect tab.texts(css(".part-lines tbody tr > *")).chunks(3).map(row => row.join("|")) == [
    "Cost|$10,500 × 0.2|$2,100",
    "Groundbreaking|70 days × $1,000 × 0.4|$28,000",
    "Final approval|70 days × $1,000 × 0.6|$42,000",
    "Risk|$1,000 × 0.8|$800",
    "Score||$72,900",
  ]
  expect tab.texts(css(".sums dd")) == [
    "Flat fees $9,000 + First reviews $1,000 + Rechecks $500 = $10,500",
    "Zoning 30 days + Frame 40 days = 70 days",
    "Zoning 30 days + Frame 40 days = 70 days",
    "Exposure at filing $1,000 + Added by corrections $0 = $1,000",
  ]
  tab.click("Close")
  expect tab.texts(css(".lane.route-a .score")) == ["$72,900"]
}

test "a late route's score says that it can't win" {
  tab = open_project(Project { ..depot(), deadline: date("2027-04-15") })
  tab.click(css(".lane.route-a .score"))
  expect tab.is_visible("It misses the deadline, so it can't win whatever it scores.")
}

test "each milestone has its own sum, and corrections have their own line of the risk" {
  tab = open_project(depot())
  tab.click("Structural, 1 round")
  tab.click(css(".route.route-b .score"))
  expect tab.texts(css(".sums dd"))[1..] == [
    "Zoning 20 days + Footings 20 days = 40 days",
    "Zoning 20 days + Footings 20 days + Frame 20 days = 60 days",
    "Exposure at filing $4,000 + Added by corrections $1,000 = $5,000",
  ]
}

test "Tidewater Labs' scores, lead and parts are shown to the cent" {
  tab = open_tab("/")
  tab.click("Tidewater Labs")
  expect tab.value("A day is worth") == "$6,200"
  expect tab.texts(css(".route .score"))
    == ["$2,221,136", "$2,226,942.40", "$2,015,214.40", "$2,476,615.20"]
  expect tab.texts(css(".lane .place")) == ["2", "3", "1", "Out"]
  tab.click("Copy recommendation")
  copied = tab.copied() else ""
  expect copied.contains("It leads Complete application by $205,921.60 in weighted cost.")
  expect copied.ends_with("A day is valued at $6,200.")
  tab.click(css(".lane.route-c .score"))
  expect tab.texts(css(".part-lines tbody tr > *")).chunks(3).map(row => row.join("|")) == [
    "Cost|$776,212 × 1.2|$931,454.40",
    "Groundbreaking|76 days × $6,200 × 0.4|$188,480",
    "Final approval|76 days × $6,200 × 1.6|$753,920",
    "Risk|$235,600 × 0.6|$141,360",
    "Score||$2,015,214.40",
  ]
}
