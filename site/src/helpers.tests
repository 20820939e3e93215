// What the page tests share.
import json
import test_tabs { BrowserTab, css, open_tab }
import ./rules/project { Project }
import ./rules/route { Letter }
import ./workspace { Workspace }

// Cannery Row Apartments, renamed Rope Works, as the page saved it before projects had a day's
// worth or further rounds.
pub const early_save: Str = embed "early_save.json"

// Opens the page with just this project saved.
pub fn open_project(project: Project) -> BrowserTab {
  tab = open_tab("/")
  tab.store(:unsent, "workspace", json.encode(Workspace { projects: [project] }))
  tab
}

pub fn enter(tab: BrowserTab, field: Str, text: Str) {
  tab.type(field, text)
  tab.press("enter")
}

// A column's cost, days to groundbreaking, days to final approval and risk, as in "best 30 days".
pub fn figures_of(tab: BrowserTab, letter: Letter) -> List<Text> {
  tab.texts(css(".route-{letter.name} .figures dd"))
}

pub fn choose_for_route(tab: BrowserTab, letter: Letter, item: Str) {
  tab.click("More for route {letter.label}")
  tab.click(item)
}
