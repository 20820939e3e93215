import test_tabs { css }
import ../helpers { open_project }
import ../rules/fixtures { depot }

with test_tabs

test "the copied recommendation names the winner and its tipping point" {
  tab = open_project(depot())
  tab.click("Structural, 1 round")
  tab.click("Copy recommendation")
  expect tab.is_visible("Recommendation copied.")
  expect tab.copied()
    == "Depot: Quick.\n\n"
      + "It breaks ground on Apr 10, 2027 and has final approval on Apr 30, 2027, for $20,000 in"
      + " fees and $5,000 of redesign exposure. It leads Steady by $10,000 in weighted cost.\n\n"
      + "Tipping point: Structural round 2 would hand the lead to Steady."
      + " Adding 1 round at every desk would hand the lead to Steady.\n\n"
      + "Assumes filing on Mar 1, 2027, and only these correction rounds: Structural 1."
      + " A day is valued at $1,000."
}

test "the round that it names does change the winner" {
  tab = open_project(depot())
  expect tab.texts(css(".headline")) == ["Quick wins"]
  expect tab.has_text(css(".tipping-point"), "Structural round 2 would hand the lead to Steady.")
  tab.click("Structural, 2 rounds")
  expect tab.texts(css(".headline")) == ["Steady wins"]
  tab.type("Hard deadline", "2027-04-01")
  expect tab.texts(css(".headline")) == ["No route meets the deadline"]
}
