import test_tabs { css, open_tab }
import ../helpers { enter, figures_of, open_project }
import ../rules/fixtures { depot }

with test_tabs

test "fees can be changed, added and removed, on one route alone" {
  tab = open_project(depot())
  enter(tab, "Permit, route B", " $25,000")
  expect figures_of(tab, :b)[0] == "$25,000"
  tab.click("Add a fee to Quick")
  expect tab.is_focused(css("#fee-b-2"))
  enter(tab, "Unnamed fee, route B", "12000")
  expect figures_of(tab, :b)[0] == "$37,000"
  tab.click("Remove Permit from route B")
  expect figures_of(tab, :b)[0] == "$12,000"
  expect tab.value("Permit, route A") == "$9,000"
}

test "a fee that's removed leaves the cost, and its section takes the focus" {
  tab = open_tab("/")
  tab.click("Remove Intake from route A")
  expect figures_of(tab, :a)[0] == "best $188,060"
  expect tab.is_focused(css(".route-a .fees"))
}

test "an amount that can't be used is turned down" {
  tab = open_project(depot())
  enter(
    tab,
    "Permit, route B",
    each("", "-5", "12.50", "lots", "1000000000", "99999999999999999999"),
  )
  expect tab.is_visible("Enter whole dollars, from 0 to 999,999,999.")
  expect tab.value("Permit, route B") == "$20,000" and figures_of(tab, :b)[0] == "$20,000"
}

test "the subtotals follow the rounds, and risk follows the exposure" {
  tab = open_project(depot())
  tab.click("Zoning, 3 rounds")
  tab.click("Structural, 2 rounds")
  enter(tab, "Exposure at filing, route B", "700")
  expect tab.texts(css(".subtotal")) == ["$1,000", "$1,500", "$0", "$0", "$0", "$2,000"]
  expect figures_of(tab, :b)[3] == "$2,700"
}

test "a comma before the cents doesn't multiply a fee by 100" {
  tab = open_project(depot())
  enter(tab, "Permit, route B", "1,500,00")
  expect tab.is_visible("Enter whole dollars, from 0 to 999,999,999.")
  expect tab.value("Permit, route B") == "$20,000"
}

test "the largest exposure shows whole" {
  tab = open_tab("/")
  tab.resize(1366, 768)
  enter(tab, "Exposure at filing, route A", "999999999")
  expect tab.value("Exposure at filing, route A") == "$999,999,999"
  expect not tab.overflows_horizontally("Exposure at filing, route A")
}
