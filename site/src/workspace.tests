import json
import test_tabs { TabStorageArea, css, open_blank_tab, open_tab }
import ./helpers { early_save, enter, open_project }
import ./rules/fixtures { depot }

with test_tabs

test "changes can be undone and redone, by the buttons or the keys" {
  tab = open_project(depot())
  tab.click("Structural, 2 rounds")
  tab.type("Hard deadline", "2027-04-01")
  tab.click("Undo")
  expect tab.value("Hard deadline") == "" and tab.is_visible("Steady wins")
  tab.press("ctrl+z")
  expect tab.is_visible("Quick wins") and tab.is_disabled("Undo")
  tab.click("Redo")
  expect tab.is_checked("Structural, 2 rounds")
}

test "Ctrl+Z undoes and Ctrl+Shift+Z redoes, even when nothing has the focus" {
  tab = open_tab("/")
  tab.click("Zoning, 2 rounds")
  if each(false, true) { tab.click(css("h1")) }
  tab.press("ctrl+z")
  expect tab.texts(css(".headline")) == ["Foundation first wins"]
  tab.press("ctrl+shift+z")
  expect tab.texts(css(".headline")) == ["Complete application wins"]
}

test "one drag of a slider is one step" {
  tab = open_project(depot())
  for stop in [100.0, 180.0] {
    tab.point_at("Cost weight", 40.0, 10.0)
    tab.pointer_down()
    tab.point_at("Cost weight", stop, 10.0)
    tab.pointer_up()
  }

  tab.click("Undo")
  expect tab.value("Cost weight") != "0"
  tab.click("Undo")
  expect tab.value("Cost weight") == "0" and tab.is_disabled("Undo")
}

test "undo goes back to the project that it changes" {
  tab = open_tab("/")
  tab.click("Fire, 6 rounds")
  tab.click("Tidewater Labs")
  tab.click("Undo")
  expect tab.value("Project name") == "Cannery Row Apartments" and tab.is_checked("Fire, 1 round")
  tab.click("Tidewater Labs")
  tab.click("Redo")
  expect tab.value("Project name") == "Cannery Row Apartments" and tab.is_checked("Fire, 6 rounds")
}

test "two tabs keep each other's changes, and neither can undo over them" {
  first = open_project(depot())
  second = open_tab("/")
  first.click("Fire, 1 round")
  first.type("Permit, route A", "1")
  enter(second, "Permit, route B", "2")
  expect first.is_disabled("Undo")
  first.press("enter")
  expect first.value("Permit, route B") == "$2" and second.value("Permit, route A") == "$1"
}

// A test can't kill the browser, so this looks in the one area that outlasts that.
test "a change is saved where a crash of the browser can't take it" {
  tab = open_tab("/")
  enter(tab, "Project name", "Rope Works")
  expect (tab.stored(:unsent, "workspace") else "").contains("Rope Works")
}

test "projects that an earlier version saved are carried over" {
  tab = open_blank_tab()
  tab.store(:local, "workspace", json.encode(Workspace { projects: [depot()] }))
  tab.visit("/")
  tab.click("Fire, 1 round")
  tab.reload()
  expect tab.texts(css("[role=tab]")) == ["Depot"] and tab.is_checked("Fire, 1 round")
}

test "a project that was saved without a day's worth gets one from its size" {
  tab = open_tab("/")
  tab.store(each(TabStorageArea.local, TabStorageArea.unsent), "workspace", early_save)
  tab.reload()
  expect tab.value("Project name") == "Rope Works" and tab.value("A day is worth") == "$2,400"
  expect tab.texts(css(".route .score")) == ["$948,100", "$843,600", "$968,700", "$944,200"]

  // Split tenant work has the second-lowest score, but it's a day late.
  expect tab.texts(css(".standing")) == ["Ranks 2 of 4", "Wins", "Ranks 3 of 4", "Out, 1 day late"]
  expect tab.has_text(
    css(".verdict"),
    "It leads Complete application by $104,500 in weighted cost.",
  )
}

test "saved work that can't be read is reported, and isn't destroyed by the next change" {
  (area, kept_as) =
    each((TabStorageArea.local, "workspace"), (TabStorageArea.unsent, "workspace.unread"))
  tab = open_tab("/")
  tab.store(area, "workspace", `{"projects": []}`)
  tab.reload()
  expect tab.has_text(css("main .alert"), "couldn't be read")
  tab.click("Fire, 2 rounds")
  expect tab.count(css("main .alert")) == 0 and tab.stored(area, kept_as) == `{"projects": []}`
}

test "undo reaches back 100 changes" {
  set_time_limit(120s)
  tab = open_project(depot())
  for amount in 1..=101 { enter(tab, "Permit, route A", "{amount}") }
  for _ in 0..100 { tab.click("Undo") }
  expect tab.value("Permit, route A") == "$1" and tab.is_disabled("Undo")
}
