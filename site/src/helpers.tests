import json
import test_tabs { BrowserTab, open_tab }
import ./rules/project { Project }
import ./workspace { Workspace }

// Opens the page with just this project saved.
pub fn open_project(project: Project) -> BrowserTab {
  tab = open_tab("/")
  tab.store(:unsent, "workspace", json.encode(Workspace { projects: [project] }))
  tab
}

pub fn enter(tab: BrowserTab, field: Str, text: Str) {
  tab.type(field, text)
  tab.press("enter")
}
