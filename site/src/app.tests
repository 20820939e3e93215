import test_tabs { css, open_tab }
import ./helpers { open_project }
import ./rules/city { Desk }
import ./rules/fixtures { date, depot, steady }
import ./rules/project { Project }
import ./rules/review { Review }
import ./rules/route { Letter, Route }

with test_tabs

test "the open project is remembered, and is each tab's own" {
  tab = open_tab("/")
  tab.click("Tidewater Labs")
  tab.reload()
  expect tab.texts(css("[aria-selected=true]")) == ["Tidewater Labs"]
  expect open_tab("/").texts(css("[aria-selected=true]")) == ["Cannery Row Apartments"]
}

test "the page and a score's parts fit a phone" {
  tab = open_tab("/")
  tab.resize(360, 800)
  expect not tab.overflows_horizontally(css("html"))
  tab.click(css(".lane.route-b .score"))
  expect not tab.overflows_horizontally(css(".points"))
}

test "the largest project, filed on the last day, still has dates" {
  set_time_limit(120s)
  reviews = List.filled_by(30, id => Review {
    id,
    name: "",
    desk: Desk.all[id % 7],
    first_days: 999,
    round_days: 999,
    round_fee: 999_999_999,
    waits_on: List.filled_by(id, earlier => earlier),
  })

  routes = Letter.all.map(letter => Route { ..steady(), letter, reviews })
  tab = open_project(Project { ..depot(), filed_on: date("2199-12-31"), routes })
  for _ in 0..6 { tab.click("One more at every desk") }
  expect tab.texts(css(".route-f .figures dd"))[2] == "best 209,790 days"
}

test "nothing that's clicked or typed at random breaks the page" {
  set_time_limit(120s)
  open_project(depot()).run_random_steps(150)
}
