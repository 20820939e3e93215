import test_tabs { css, open_tab }

test "the guide lists the city's terms for each desk" with test_tabs {
  tab = open_tab("/")
  tab.click("How it works")
  expect tab.count(css(".guide tbody tr")) == 7
  expect tab.texts(css(".guide tbody tr:nth-child(2) > *"))
    == ["Structural", "35", "21", "$520", "$2,400"]
}

test "the guide explains the stress test" with test_tabs {
  tab = open_tab("/")
  tab.click("How it works")
  expect tab.texts(css(".guide dt"))[6..] == ["Mixes", "Stress test"]
}

test "the guide says what's rounded" with test_tabs {
  tab = open_tab("/")
  tab.click("How it works")
  expect tab.has_text(css(".guide"), "Weighted costs are shown to the nearest $100")
  expect tab.has_text(css(".guide"), "Fees, redesign exposure and a day's worth stay exact.")
}
