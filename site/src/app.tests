import test_tabs { css, open_tab }

with test_tabs

test "the open project is remembered, and is each tab's own" {
  tab = open_tab("/")
  tab.click("Tidewater Labs")
  tab.reload()
  expect tab.texts(css("[aria-selected=true]")) == ["Tidewater Labs"]
  expect open_tab("/").texts(css("[aria-selected=true]")) == ["Cannery Row Apartments"]
}
