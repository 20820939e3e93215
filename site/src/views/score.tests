import test_tabs { BrowserTab, css, open_tab }
import ../helpers { open_project }
import ../rules/fixtures { date, depot, thirty_day_route }
import ../rules/project { Project }
import ../rules/score { Weights }

with test_tabs

fn part_lines(tab: BrowserTab) -> List<Text> {
  tab.texts(css(".part-lines tbody tr > *")).chunks(3).map(row => row.join("|"))
}

fn hint(tab: BrowserTab) -> Text { tab.texts(css(".parts .hint")).join("") }

test "a score opens into parts that add up to it, and so does each figure" {
  weights = Weights { cost: 1, groundbreaking: 2, approval: 3, risk: 4 }
  tab = open_project(Project { ..depot(), weights })
  tab.click("Zoning, 1 round")
  tab.click(css(".lane.route-a .score"))
  expect part_lines(tab) == [
    "Cost|$10,500 × 0.2|$2,100",
    "Groundbreaking|70 days × $1,000 × 0.4|$28,000",
    "Final approval|70 days × $1,000 × 0.6|$42,000",
    "Risk|$1,000 × 0.8|$800",
    "Score||$72,900",
  ]
  expect tab.texts(css(".sums dd")) == [
    "Flat fees $9,000 + First reviews $1,000 + Rechecks $500 = $10,500",
    "Zoning 30 days + Frame 40 days = 70 days",
    "Zoning 30 days + Frame 40 days = 70 days",
    "Exposure at filing $1,000 + Added by corrections $0 = $1,000",
  ]
  tab.click("Close")
  expect tab.texts(css(".lane.route-a .score")) == ["$72,900"]
}

test "a late route's score says that it can't win" {
  tab = open_project(Project { ..depot(), deadline: date("2027-04-15") })
  tab.click(css(".lane.route-a .score"))
  expect tab.is_visible("It misses the deadline, so it can't win whatever it scores.")
}

test "each milestone has its own sum, and corrections have their own line of the risk" {
  tab = open_project(depot())
  tab.click("Structural, 1 round")
  tab.click(css(".route.route-b .score"))
  expect tab.texts(css(".sums dd"))[1..] == [
    "Zoning 20 days + Footings 20 days = 40 days",
    "Zoning 20 days + Footings 20 days + Frame 20 days = 60 days",
    "Exposure at filing $4,000 + Added by corrections $1,000 = $5,000",
  ]
}

test "Tidewater Labs' scores, lead and parts are shown to the nearest $100" {
  tab = open_tab("/")
  tab.click("Tidewater Labs")
  expect tab.value("A day is worth") == "$6,200"
  expect tab.texts(css(".route .score")) == ["$2,221,100", "$2,226,900", "$2,015,200", "$2,476,600"]
  expect tab.texts(css(".lane .place")) == ["2", "3", "1", "Out"]
  tab.click("Copy recommendation")
  copied = tab.copied() else ""
  expect copied.contains("It leads Complete application by $205,900 in weighted cost.")
  expect copied.ends_with("A day is valued at $6,200.")
  tab.click(css(".lane.route-c .score"))
  expect part_lines(tab) == [
    "Cost|$776,212 × 1.2|$931,400",
    "Groundbreaking|76 days × $6,200 × 0.4|$188,500",
    "Final approval|76 days × $6,200 × 1.6|$753,900",
    "Risk|$235,600 × 0.6|$141,400",
    "Score||$2,015,200",
  ]

  // Cost is $931,454.40, but with $931,500 the parts would come to $2,015,300.
  expect hint(tab).ends_with("$100. Cost is rounded the other way, so that the parts add up.")
}

test "a score reads the same wherever it's shown, and its working stays exact" {
  tab = open_tab("/")
  tab.click("Fire, 2 rounds")
  scores: List<Text> = ["$1,032,200", "$860,500", "$1,052,700", "$1,058,600"]
  expect tab.texts(css(".lane .score")) == scores and tab.texts(css(".route .score")) == scores
  button = css(each(".lane.route-b .score", ".route.route-b .score"))
  expect tab.attribute(button, "aria-label") == "Foundation first scores $860,500"
  tab.click(button)
  expect tab.has_text(css(".parts h2"), "Foundation first scores $860,500")
  expect part_lines(tab) == [
    "Cost|$217,304 × 1.0|$217,300",
    "Groundbreaking|84 days × $2,400 × 1.6|$322,600",
    "Final approval|140 days × $2,400 × 0.8|$268,800",
    "Risk|$129,600 × 0.4|$51,800",
    "Score||$860,500",
  ]
  expect tab.texts(css(".sums b")) == ["$217,304", "84 days", "140 days", "$129,600"]
  expect hint(tab).ends_with("a day is worth $2,400. Amounts are shown to the nearest $100.")
}

test "four parts of $30 add up to $100, and four of $60 to $200" {
  (weight, amounts, moved) = each(
    (5, "$100 $0 $0 $0 $100", "Cost is"),
    (10, "$100 $100 $0 $0 $200", "Final approval and Risk are"),
  )
  tab = open_project(Project {
    ..depot(),
    weights: Weights { cost: weight, groundbreaking: weight, approval: weight, risk: weight },
    typed_day_worth: 1,
    routes: [thirty_day_route(:a, 30, 30)],
  })

  tab.click(css(".lane .score"))
  expect tab.texts(css(".part-lines tbody td:last-child")).join(" ") == amounts
  expect hint(tab).ends_with("$100. {moved} rounded the other way, so that the parts add up.")
}
