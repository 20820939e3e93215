import json
import test_tabs { BrowserTab, css, open_blank_tab, open_tab, role, wait }
import ../helpers { open_project }
import ../rules/fixtures { depot }
import ../workspace { Workspace }

with test_tabs

fn choose(tab: BrowserTab, item: Str) {
  tab.click(css("button", text: "Projects"))
  tab.click(item)
}

test "a new project is drafted from its size, once that's usable" {
  tab = open_project(depot())
  choose(tab, "New project…")
  tab.type("Name", "Mill")
  tab.type("Construction value, in millions of dollars", "0")
  tab.click("Start comparing")
  tab.type("Construction value, in millions of dollars", "3")
  tab.click("It's in a historic district")
  tab.click("Start comparing")
  expect tab.texts(css("[role=tab]")) == ["Depot", "Mill"]
  expect tab.value("Building permit, route D") == "$15,600"
  expect tab.value("A day is worth") == "$300"
  expect tab.is_checked("Landmarks, 0 rounds")
}

test "a new project that she has canceled leaves nothing to ask about" {
  tab = open_project(depot())
  choose(tab, "New project…")
  tab.type("Name", "Mill")
  tab.press("escape")
  tab.reload()
  expect tab.browser_messages().is_empty()
}

test "a copy of a project is edited apart from the original" {
  tab = open_project(depot())
  choose(tab, "Duplicate this project")
  tab.click("Structural, 2 rounds")
  tab.type("Permit, route A", "5")
  tab.click("Depot")
  expect tab.is_visible("Quick wins") and tab.value("Permit, route A") == "$9,000"
  tab.click("Depot (copy)")
  expect tab.is_visible("Steady wins") and tab.value("Permit, route A") == "$5"
}

test "a deleted project can be brought back, and the last one can't be deleted" {
  tab = open_project(depot())
  choose(tab, "Add a fresh sample")
  tab.click("Tidewater Labs")
  choose(tab, "Delete this project…")
  tab.click("Delete")
  expect tab.texts(css("[role=tab]")) == ["Depot"]
  tab.click("Undo")
  expect tab.value("Project name") == "Tidewater Labs"
  tab.click("Redo")
  tab.click(css("button", text: "Projects"))
  expect tab.is_disabled("Delete this project…")
}

test "it asks before deleting a project, and Cancel changes nothing" {
  tab = open_tab("/")
  choose(tab, "Delete this project…")
  expect tab.is_visible("Delete Cannery Row Apartments?")
  tab.click("Cancel")
  expect tab.texts(css("[role=tab]"))
    == ["Cannery Row Apartments", "Tidewater Labs", "Customs House Hotel", "Ferry Street Market"]
  expect tab.is_disabled("Undo")
}

test "a project that's added after a deletion isn't mixed up with an older one" {
  tab = open_tab("/")
  choose(tab, "Delete this project…")
  tab.click("Delete")
  choose(tab, "Duplicate this project")
  expect tab.value("Project name") == "Tidewater Labs (copy)"
}

test "a late yes doesn't delete a project that another tab has made since" {
  (first, second) = (open_tab("/"), open_tab("/"))
  for tab in [first, second] {
    tab.click("Ferry Street Market")
    choose(tab, "Delete this project…")
  }

  second.click("Delete")
  choose(second, "Duplicate this project")
  first.click("Delete")
  expect second.texts(css("[role=tab]")).last() == "Cannery Row Apartments (copy)"
}

type Step = duplicate | delete | undo

fn saved_ids(tab: BrowserTab) -> List<Int> {
  text = tab.stored(:unsent, "workspace") else panic("the test saved a project")
  json.decode<Workspace>(text).projects.map(project => project.id)
}

// Another tab may still hold the old id, as its open project or in a question that it's asking.
test "a new project never has an id that an earlier one had" {
  steps = [Step.duplicate, each(Step.all), each(Step.all), :duplicate]
  tab = open_project(depot())
  choose(tab, "Duplicate this project")
  var used = saved_ids(tab)
  for step in steps {
    match step {
      :duplicate => {
        choose(tab, "Duplicate this project")
        fresh = saved_ids(tab).filter(id => not used.has(id))
        expect fresh.size == 1
        used.extend(fresh)
      }
      :delete => {
        choose(tab, "Delete this project…")
        tab.click("Delete")
      }
      :undo => tab.click("Undo")
    }
  }
}

test "a fresh sample is filed today, in a tab that has been open for days" {
  tab = open_project(depot())
  wait(72h)
  choose(tab, "Add a fresh sample")
  tab.click("Tidewater Labs")
  expect tab.value("File on") == "2027-03-04"
}

// The wait ends on March 2, at 21:00 UTC.
test "however a project is started, it's filed on her own today" {
  (zone, today) = each(("Asia/Tokyo", "2027-03-03"), ("America/Los_Angeles", "2027-03-02"))
  tab = open_blank_tab()
  tab.set_time_zone(zone)
  tab.visit("/")
  wait(36h)
  if each(none, some("Cannery Row Apartments"), some("Ferry Street Market")) is some(sample) {
    choose(tab, "Add a fresh sample")
    tab.click(role(:menuitem, sample))
    expect tab.value("Project name") == sample
  } else {
    choose(tab, "New project…")
    tab.click("Start comparing")
  }

  expect tab.value("File on") == today
}
