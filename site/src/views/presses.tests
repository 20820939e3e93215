import test_tabs { BrowserTab, css, open_blank_tab }

with test_tabs

type Hand = mouse | finger

fn open_samples(hand: Hand, width: Int, height: Int, browser: Str = "tab") -> BrowserTab {
  tab = open_blank_tab(browser: browser)
  if hand == :finger { tab.add_touch_screen() }
  tab.resize(width, height)
  tab.visit("/")

  // Measuring takes the test to Chromium. Nothing moves in the simulated browser.
  _ = tab.bounding_box(css("main"))
  tab
}

fn press(tab: BrowserTab, hand: Hand, target: Str) {
  if hand == :finger { tab.tap(target) } else { tab.click(target) }
}

test "Copy recommendation copies what she has just typed" {
  (hand, width) = each((Hand.mouse, 960), (:mouse, 560), (:finger, 560), (:finger, 375))
  tab = open_samples(hand, width, 900)
  press(tab, hand, "Copy recommendation")
  expect (tab.copied() else "").starts_with("Cannery Row Apartments: Foundation first.")
  tab.type("A day is worth", "100")
  press(tab, hand, "Copy recommendation")
  expect (tab.copied() else "").starts_with("Cannery Row Apartments: Complete application.")
}

test "one press saves a project's name and opens another project" {
  tab = open_samples(:mouse, 1440, 900)
  tab.type("Project name", "Pier 9")
  press(tab, :mouse, "Tidewater Labs")
  expect tab.texts(css("[aria-selected=true]")) == ["Tidewater Labs"]
  expect tab.texts(css("[role=tab]"))[0] == "Pier 9"
}

// In the shorter window, the browser may happen to scroll by just as much as the editor moves.
test "one press saves a review's days and unticks it" {
  tab = open_samples(:mouse, 1280, each(900, 2400))
  tab.click("Zoning, route B")
  tab.type("Days for the first review", "90")
  press(tab, :mouse, css("label", text: "Needed to break ground"))
  expect tab.value("Days for the first review") == "90"
  expect not tab.is_checked("Needed to break ground")
}
