import test_tabs { BrowserTab, css, open_blank_tab }
import ../helpers { open_project }
import ../rules/fixtures { depot }

with test_tabs

test "a reload doesn't silently drop the fee that she has just typed" {
  tab = open_project(depot())
  tab.type("Permit, route B", "777")
  tab.reload()
  expect tab.browser_messages() == ["Leave site?"]
}

test "whatever she types, the browser asks before leaving just while it's unsaved" {
  (field, text) = each(
    ("Project name", "Mill"),
    ("Name of route B", "Fast"),
    ("Name of the review", "Alarms"),
    ("Days for each round", "7"),
    ("Exposure at filing, route A", "$5"),
    ("A day is worth", "$5"),
  )
  tab = open_project(depot())
  review = css(".route-a .review:last-child > button")
  tab.click(review)
  tab.type(field, text)
  if each(none, some("enter"), some("tab")) is some(key) { tab.press(key) }
  tab.reload()
  tab.click(review)
  expect tab.browser_messages().is_empty() == (tab.value(field) == text)
}

test "the browser asks before leaving just while a typed date is unsaved" {
  tab = open_project(depot())
  tab.press_in("File on", "5")
  if each(false, true) { tab.press("enter") }
  tab.reload()
  expect tab.browser_messages().is_empty() == (tab.value("File on") == "2027-05-01")
}

type Hand = mouse | finger

fn open_samples(hand: Hand, width: Int, height: Int, browser: Str = "tab") -> BrowserTab {
  tab = open_blank_tab(browser: browser)
  if hand == :finger { tab.add_touch_screen() }
  tab.resize(width, height)
  tab.visit("/")

  // Measuring takes the test to Chromium. Nothing moves in the simulated browser.
  _ = tab.bounding_box(css("main"))
  tab
}

fn press(tab: BrowserTab, hand: Hand, target: Str) {
  if hand == :finger { tab.tap(target) } else { tab.click(target) }
}

test "Copy recommendation copies what she has just typed" {
  (hand, width) = each((Hand.mouse, 960), (:mouse, 560), (:finger, 560), (:finger, 375))
  tab = open_samples(hand, width, 900)
  press(tab, hand, "Copy recommendation")
  expect (tab.copied() else "").starts_with("Cannery Row Apartments: Foundation first.")
  tab.type("A day is worth", "100")
  press(tab, hand, "Copy recommendation")
  expect (tab.copied() else "").starts_with("Cannery Row Apartments: Complete application.")
}

test "one press saves a project's name and opens another project" {
  tab = open_samples(:mouse, 1440, 900)
  tab.type("Project name", "Pier 9")
  press(tab, :mouse, "Tidewater Labs")
  expect tab.texts(css("[aria-selected=true]")) == ["Tidewater Labs"]
  expect tab.texts(css("[role=tab]"))[0] == "Pier 9"
}

// In the shorter window, the browser may happen to scroll by just as much as the editor moves.
test "one press saves a review's days and unticks it" {
  tab = open_samples(:mouse, 1280, each(900, 2400))
  tab.click("Zoning, route B")
  tab.type("Days for the first review", "90")
  press(tab, :mouse, css("label", text: "Needed to break ground"))
  expect tab.value("Days for the first review") == "90"
  expect not tab.is_checked("Needed to break ground")
}

data Press { field: Text, text: Text, target: Text }

// Makes each entry and press in two tabs, with Enter between them in just one. The windows are too
// tall to scroll, so whatever an entry lengthens or shortens moves all that's below it.
fn expect_as_after_enter(hand: Hand, presses: [Press]) {
  width = if hand == :mouse { 960 } else { 375 }
  direct = open_samples(hand, width, 4000, browser: "direct")
  entered = open_samples(hand, width, 4000, browser: "entered")
  for tab in [direct, entered] { tab.click("Life safety, route A") }
  for one in presses {
    for tab in [direct, entered] { tab.type(one.field, one.text) }
    entered.press("enter")
    for tab in [direct, entered] { press(tab, hand, one.target) }
    expect direct.screen() == entered.screen() and direct.copied() == entered.copied()
    expect direct.stored(:unsent, "workspace") == entered.stored(:unsent, "workspace")
    for tab in [direct, entered] { tab.press("escape") }
  }
}

const kinds_of_control: List<Text> = [
  "Copy recommendation",
  "Groundbreaking weight",
  "Fire, 2 rounds",
  "Undo",
  "Projects",
  "Further rounds",
  "Add a route",
  "More for route A",
  "Exposure at filing, route A",
  "Add a fee to Complete application",
  "Remove Intake from route A",
  "Waits on",
  "Remove: Systems",
  "Needed to break ground",
  "Remove this review",
  "Zoning, route A",
  "All pass first time",
  "Remove the deadline",
  "Tidewater Labs",
]

test "every kind of control acts as if Enter had come first" {
  set_time_limit(120s)
  targets =
    [css(".lane.route-c .score"), css(".stress-table tr:first-child .mix")] + kinds_of_control

  // The two amounts favor different routes, so the recommendation keeps changing its length.
  presses = List.filled_by(targets.size, at => Press {
    field: "A day is worth",
    text: if at % 2 == 0 { "100" } else { "9000" },
    target: targets[at],
  })

  expect_as_after_enter(each(Hand.all), presses)
}

test "every kind of entry is saved before the press that leaves it acts" {
  set_time_limit(120s)
  entries: List<(Text, Text)> = [
    ("Name of route B", "A foundation permit now, and the rest of the building in the spring"),
    ("Project name", "Pier 9"),
    ("Name of the review", "Alarms"),
    ("Days for the first review", "90"),
    (css("#fee-a-1"), "Permit"),
    ("Early permit, route B", "900,000"),
    ("Exposure at filing, route C", "9,000,000"),
    ("File on", "2027-06-01"),
    ("Hard deadline", "2027-12-01"),
    ("A day is worth", "lots"),
  ]
  presses = entries.map(((field, text)) => Press { field, text, target: "Needed to break ground" })
  expect_as_after_enter(each(Hand.all), presses)
}

test "a press does nothing more if the entry takes its mix away, or puts another in its place" {
  (days, mixes_after) = each(("90", List<Text>()), ("35", ["Zoning round 2"]))
  hand = each(Hand.all)
  tab = open_samples(hand, 1280, 900)
  mix = css(".stress-table tr:first-child .mix")
  expect tab.texts(mix) == ["Zoning round 3"]
  tab.click("Life safety, route A")
  tab.type("Days for the first review", days)
  press(tab, hand, mix)
  expect tab.texts(mix) == mixes_after and tab.is_checked("Zoning, 1 round")
}

test "a press that's dragged off its control saves the entry, and does nothing more" {
  tab = open_samples(:mouse, 1280, 900)
  tab.type("A day is worth", "100")
  tab.hover("Copy recommendation")
  tab.pointer_down()
  tab.point_at(css("h1"), 5.0, 5.0)
  tab.pointer_up()
  expect tab.texts(css(".headline")) == ["Complete application wins"] and tab.copied() is none
}

test "Undo takes back the first entry, though it was disabled as the pointer went down" {
  tab = open_samples(:mouse, 1280, 900)
  tab.type("A day is worth", "100")
  tab.hover("Undo")
  tab.pointer_down()
  tab.pointer_up()
  expect tab.value("A day is worth") == "$2,400" and tab.is_enabled("Redo")
}
