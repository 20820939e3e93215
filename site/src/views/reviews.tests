import test_tabs { css }
import ../helpers { open_project }
import ../rules/fixtures { Sketch, depot, middling, sketched_route }
import ../rules/project { Project }
import ../rules/rounds { Rounds }

with test_tabs

test "each review shows its days, what it waits on, and whether it's on the longest chain" {
  tab = open_project(depot())
  expect tab.texts(css(".route-a .waits")) == ["from filing", "after Zoning", "after Zoning"]
  expect tab.texts(css(".route-a .is-critical b")) == ["Zoning", "Frame"]
  tab.click("Fire, 4 rounds")
  expect tab.texts(css(".route-a .days")) == ["20 days", "40 days", "50 days"]
  expect tab.texts(css(".route-a .is-critical b")) == ["Zoning", "Fire"]
  expect tab.attribute("Fire, route A", "data-tip") == "Mar 21, 2027 to May 10, 2027"
}

test "a bar covers its review's days, with a piece for each round" {
  tab = open_project(depot())
  tab.click("Structural, 1 round")
  frame = "[aria-label='Frame, route A']"
  expect tab.attribute(css("{frame} .span"), "style") == "left: 22.22%; width: 50%;"
  expect tab.attribute(css("{frame} .first-pass"), "style") == "flex-grow: 40;"
  expect tab.attribute(css("{frame} .correction"), "style") == "flex-grow: 5;"
  expect tab.attribute(css("[aria-label='Frame, route B'] .ground-line"), "style")
    == "left: 44.44%;"
}

test "reviews can be added, up to thirty in all" {
  reviews = List.filled_by(29, id => Review { ..middling().reviews[0], id, name: "Check {id}" })
  tab = open_project(Project { ..depot(), routes: [Route { ..middling(), reviews }] })
  tab.click("Add a review to Middling")
  tab.click("Zoning review")
  expect tab.count(css(".review")) == 30 and tab.is_disabled("Add a review to Middling")
}

test "two reviews that tie for longest are both on the longest chain" {
  tab = open_project(depot())
  tab.click("Fire, 3 rounds")
  expect tab.texts(css(".route-a .days")) == ["20 days", "40 days", "40 days"]
  expect tab.texts(css(".route-a .is-critical b")) == ["Zoning", "Frame", "Fire"]
}

// The days are from 0 to 2, so that many chains tie.
test "a review is drawn as on the longest chain just when a day more would delay approval" (
  first: Sketch,
  rest: List<Sketch>,
) {
  route = sketched_route(first, rest)
  reviews = route.reviews.map(review => Review { ..review, first_days: review.first_days % 3 })
  approval = Schedule(reviews, Rounds()).approval
  delaying = reviews.filter(slow => {
    slower = reviews.map(one => if one == slow {
      Review { ..one, first_days: one.first_days + 1 }
    } else {
      one
    })

    Schedule(slower, Rounds()).approval > approval
  })

  tab = open_project(Project { ..depot(), routes: [Route { ..route, reviews }] })
  expect tab.texts(css(".is-critical b")) == delaying.map(review => review.name)
}
