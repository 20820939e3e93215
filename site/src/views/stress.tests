import test_tabs { BrowserTab, css, open_tab }
import ../helpers { choose_for_route, early_save, enter, open_project }
import ../rules/city { Desk }
import ../rules/fixtures { depot, one_route_project, ten_day_review, zoning_then_fire }
import ../rules/project { Project }
import ../rules/route { Letter }

with test_tabs

fn column(tab: BrowserTab, number: Int) -> List<Text> {
  tab.texts(css(".stress tbody tr > :nth-child({number})"))
}

fn row(tab: BrowserTab, number: Int) -> Text {
  tab.texts(css(".stress tbody tr:nth-child({number}) > :not(:first-child)")).join(" | ")
}

test "Cannery Row Apartments has its figures, as it comes and as it was saved earlier" {
  tab = open_tab("/")
  if each(false, true) { tab.store(:unsent, "workspace", early_save) }
  tab.reload()
  expect tab.value("Further rounds") == "2" and tab.count(css("main .alert")) == 0
  expect tab.texts(css(".mix-count")) == [
    "With up to 2 more rounds, there are 28 mixes, and 0 leave no route on time."
      + " These are counts, not odds.",
  ]
  expect tab.texts(css(".stress .name b"))
    == ["Complete application", "Foundation first", "Outside review", "Split tenant work"]
  expect List.filled_by(4, at => row(tab, at + 1)) == [
    "9 | 6 | 1 more | Zoning round 3 | Aug 10, 2027 | Aug 10, 2027 | $1,161,700",
    "12 | 16 | no more | Zoning round 2 | Jul 5, 2027 | Oct 4, 2027 | $1,195,000",
    "7 | 0 | 2+ more |  | Jul 23, 2027 | Jul 23, 2027 | $1,182,300",
    "0 | 28 | late now |  | Jul 24, 2027 | Sep 24, 2027 | $1,172,900",
  ]
}

test "worst scores are shown to the nearest $100, as the scores are" {
  tab = open_tab("/")
  tab.click("Tidewater Labs")
  tab.click("Zoning, 1 round")
  expect tab.texts(css(".route .score")) == ["$2,453,200", "$2,459,000", "$2,222,500", "$2,708,700"]
  expect column(tab, 8) == ["$2,917,400", "$3,412,900", "$2,686,700", "$3,348,300"]
}

test "pressing a route's smallest late mix makes it late" {
  tab = open_tab("/")
  tab.click("Zoning round 3")
  expect tab.is_checked("Zoning, 3 rounds") and tab.texts(css(".route-a .place")) == ["Out"]
  expect column(tab, 4)[0] == "late now" and tab.is_focused(css(".stress-table"))
}

test "pressing the hidden tipping point picks all its rounds, as one step" {
  tab = open_tab("/")
  tab.click("Customs House Hotel")
  expect tab.has_text(css(".mix-count"), "are 36 mixes, and 1 leaves no route on time.")
  expect tab.texts(css(".hidden-tip")) == [
    "Hidden tipping point: Structural round 2 + Landmarks round 2 would unseat Complete"
      + " application, though none of those rounds does alone.",
  ]
  tab.click("Structural round 2 + Landmarks round 2")
  expect tab.is_visible("Outside review wins")
  expect tab.texts(css(":is(.route-a, .route-c) .margin")) == ["18 days late", "27 days to spare"]
  tab.click("Undo")
  expect tab.is_checked("Structural, 1 round") and tab.is_checked("Landmarks, 1 round")
  expect tab.is_disabled("Undo")
}

test "further rounds are each project's own, and are undone, redone and saved" {
  tab = open_tab("/")
  expect tab.count(css(".stress option")) == 6
  tab.click("Customs House Hotel")
  tab.type("Further rounds", "3")
  tab.type("Further rounds", "6")
  tab.click("Undo")
  expect tab.value("Further rounds") == "3" and column(tab, 2) == ["81", "6", "17", "8"]
  tab.click("Redo")
  tab.reload()
  expect tab.value("Further rounds") == "6" and tab.is_visible("Complete application wins")
  expect tab.texts(css(".mix-count b")) == ["1,714 mixes"] and column(tab, 3)[0] == "1,303"
  tab.click("Tidewater Labs")
  expect tab.value("Further rounds") == "2" and tab.count(css(".hidden-tip")) == 0
}

// Steady takes 60 days and Quick 40. The worst is two rounds: 20 more days for Steady, with $1,000
// in rechecks, or 40 for Quick.
test "the panel follows the weights, the fees and the routes" {
  tab = open_project(depot())
  expect column(tab, 2) == ["1", "9"] and column(tab, 8) == ["$160,000", "$160,000"]
  tab.type("Final approval weight", "0")
  tab.type("Cost weight", "5")
  expect column(tab, 2) == ["10", "0"] and column(tab, 8) == ["$11,000", "$20,000"]
  enter(tab, "Permit, route B", "10,750")
  expect column(tab, 2) == ["9", "1"] and column(tab, 8) == ["$11,000", "$10,800"]
  choose_for_route(tab, :a, "Remove this route")
  expect tab.texts(css(".stress .letter")) == ["B"]

  // Only Steady went to the fire desk, so there are fewer mixes.
  expect row(tab, 1) == "6 | 0 | – |  | Apr 20, 2027 | May 20, 2027 | $10,800"
}

test "without a deadline, nothing is said of staying on time" {
  tab = open_tab("/")
  tab.click("Ferry Street Market")
  tab.type("Further rounds", "1")
  expect column(tab, 2) == ["1", "6", "0", "0"] and column(tab, 4) == ["–", "–", "–", "–"]
}

test "with every route late, no mix is named, but the panel still warns of round 6" {
  tab = open_project(zoning_then_fire("2027-04-09"))
  expect row(tab, 1) == "3 | 3 | 1 more | Zoning round 2 | Apr 10, 2027 | Apr 10, 2027 | $80,000"
  expect tab.texts(css(".mix")) == ["Zoning round 2", "Zoning round 1 + Fire round 1"]
  tab.type("Hard deadline", "2027-03-20")
  expect tab.has_text(css(".mix-count"), "are 6 mixes, and 6 leave no route on time.")
  expect column(tab, 4) == ["late now"] and tab.count(css(".mix")) == 0
  tab.click("Fire, 5 rounds")
  expect tab.texts(css(".stress .warning")) == ["Mixes past round 6 aren't checked."]
}

test "no more rounds are promised than a desk has left" {
  (round, mixes, leeway, warnings) = each(
    (4, "are 3 mixes,", "2+ more", 0),
    (5, "are 2 mixes,", "1+ more", 1),
    (6, "is 1 mix,", "not checked", 1),
  )
  tab = open_project(one_route_project([ten_day_review(:fire)], "2027-05-10"))
  tab.click("Fire, {round} rounds")
  expect tab.has_text(css(".mix-count"), mixes) and column(tab, 4) == [leeway]
  expect tab.count(css(".stress .warning")) == warnings
}

// Each of its six routes has a long name, a score in the millions and a late mix of six desks.
fn crowded_project() -> Project {
  reviews = Desk.all.map(desk => ten_day_review(desk, waits_on: Desk.all[..Int(desk)]))
  base = one_route_project(reviews, "2028-06-13")
  name = "Foundation first, with outside review"
  Project {
    ..base,
    rounds: Rounds().adding_up_to_last(5, Desk.all),
    further_rounds: 6,
    routes: Letter.all.map(letter => Route {
      ..base.routes[0],
      letter,
      name,
      exposure: 999_999_999,
    }),
  }
}

test "six routes with long names and mixes fit the panel, at any width" {
  set_time_limit(120s)
  tab = open_project(crowded_project())
  expect column(tab, 5).map(mix => mix.split('+').list().size) == [6, 6, 6, 6, 6, 6]
  for width in [360, 660, 820, 900, 1100, 1230, 1440] {
    tab.resize(width, 800)
    for box in ["html", ".stress", ".stress-table"] {
      expect not tab.overflows_horizontally(css(box))
    }
  }
}

// How many routes are side by side, from the top row down.
fn routes_abreast(tab: BrowserTab) -> List<Int> {
  boxes = tab.bounding_boxes(css(".stress-table tbody tr"))
  boxes.group_by(box => box.y.to_fixed(0)).map((_, row) => row.size)
}

// The test's browser has no scrollbar. On a desktop, that takes this much of a window's width.
const scrollbar = 15

// At 818 pixels the panel has 48rem inside it, so this fails if data_table and stress.css come to
// switch at different widths.
test "the routes are cards in a narrow panel, two abreast where they fit" {
  (width, rows, are_cards) = each(
    (375, "1 1 1 1", true),
    (820 - scrollbar, "2 2", true),
    (818, "2 2", true),
    (819, "1 1 1 1", false),
  )
  tab = open_tab("/")
  tab.resize(width, 800)
  expect routes_abreast(tab).map(count => "{count}").join(" ") == rows
  cells = tab.bounding_boxes(css(".stress-table tbody tr:first-child > *"))
  expect (cells[2].y > cells[1].y) == are_cards
}
