import test_tabs { BrowserTab, css, open_tab }
import time { Date }
import ../helpers { enter, open_project }
import ../rules/fixtures { date, depot }
import ../rules/project { Project }

with test_tabs

test "a project whose name is cleared is untitled, in its tab and in the recommendation" {
  tab = open_tab("/")
  enter(tab, "Project name", " ")
  expect tab.texts(css("[aria-selected=true]")) == ["Untitled project"]
  tab.click("Copy recommendation")
  expect (tab.copied() else "").starts_with("Untitled project: Foundation first.")
}

test "a deadline can be set, given to another milestone and cleared" {
  tab = open_project(depot())
  tab.type("Hard deadline", "2027-04-05")
  expect tab.texts(css(".lane .margin")) == ["25 days late", "5 days late"]
  tab.type("The deadline is for", "for groundbreaking")
  expect tab.texts(css(".lane .margin")) == ["25 days late", "5 days to spare"]
  tab.click("Remove the deadline")
  expect tab.texts(css(".lane .place")) == ["2", "1"]
  expect tab.value("Hard deadline") == ""
}

test "filing later moves every date, but not the deadline" {
  tab = open_project(Project { ..depot(), deadline: date("2027-04-15") })
  tab.type("File on", "2027-05-01")
  expect tab.texts(css(".to-approval")) == ["Jun 30", "Jun 10"]
  expect tab.texts(css(".lane .margin")) == ["76 days late", "56 days late"]
}

test "a filing date that's left blank or half typed goes back to the saved one" {
  tab = open_project(depot())
  tab.type("File on", each("", "0002-03-01"))
  tab.focus("Project name")
  expect tab.value("File on") == "2027-03-01"
  expect tab.texts(css(".to-approval")) == ["Apr 30", "Apr 10"]
}

test "a deadline that's left half erased still holds" {
  tab = open_project(Project { ..depot(), deadline: date("2027-04-15") })
  tab.press_in("Hard deadline", "backspace")
  expect tab.value("Hard deadline") == ""
  tab.focus("Project name")
  expect tab.value("Hard deadline") == "2027-04-15"
  expect tab.texts(css(".lane .place")) == ["Out", "1"]
}

fn type_digits(tab: BrowserTab, field: Str, digits: Str) {
  tab.focus(field)
  for digit in digits.chars { tab.press("{digit}") }
}

test "typing April 31 doesn't move the deadline to April 3" {
  tab = open_project(Project { ..depot(), deadline: date("2027-04-15") })
  type_digits(tab, "Hard deadline", "0431")
  tab.focus("Project name")
  expect tab.value("Hard deadline") == "2027-04-15"
  expect tab.texts(css(".headline")) == ["Quick wins"]
}

test "a typed date is saved whole, as one change, or else turned down" {
  set_time_limit(120s)
  (field, before) = each(("File on", "2027-03-01"), ("Hard deadline", "2027-04-15"))
  tab = open_project(Project { ..depot(), deadline: date("2027-04-15") })
  for year in ["1999", "2028", "2029"] {
    for (month, day) in [("02", "29"), ("11", "31"), ("12", "25")] {
      type_digits(tab, field, "{month}{day}{year}")
      tab.focus("Project name")
      if Date.parse("{year}-{month}-{day}") is some(typed) and typed.year >= 2000 {
        expect tab.value(field) == "{typed}"
        tab.click("Undo")
      }

      expect tab.value(field) == before and tab.is_disabled("Undo")
    }
  }
}

test "digits count at the eighth or at Enter, and an arrow key counts at once" {
  tab = open_project(depot())
  type_digits(tab, "Hard deadline", "04152027")
  expect tab.texts(css(".lane .margin")) == ["15 days late", "5 days to spare"]
  for key in ["left", "up"] { tab.press(key) }
  expect tab.texts(css(".lane .margin")) == ["14 days late", "6 days to spare"]
  for key in ["2", "0", "enter"] { tab.press(key) }
  expect tab.texts(css(".lane .margin")) == ["10 days late", "10 days to spare"]
}

test "she's told when a date goes back to the saved one" {
  tab = open_project(depot())
  type_digits(tab, "File on", each("0431", "041527", "04151999"))
  tab.focus("Project name")
  expect tab.is_visible("Enter a real date, from 2000 to 2199.")
}

test "the browser objects to a first deadline that isn't a real date" {
  tab = open_project(depot())
  type_digits(tab, "Hard deadline", each("04312027", "041527"))
  tab.focus("Project name")
  expect tab.has_text(css("body"), "Hard deadline: ")
}
