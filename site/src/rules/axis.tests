import ./comparison { compare }
import ./fixtures { date, depot, middling }
import ./review { Review }
import ./route { Route }

fn axis_of(project: Project) -> Axis { Axis(project, compare(project, project.rounds)) }

test "a long calendar skips months, and names each new year once" {
  route = Route { ..middling(), reviews: [Review { ..middling().reviews[0], first_days: 450 }] }
  axis = axis_of(Project { ..depot(), routes: [route] })
  expect axis.length == 480
  expect axis.ticks.map(tick => "{tick.day} {tick.label}")
    == ["31 Apr", "122 Jul", "214 Oct", "306 Jan 2028", "397 Apr"]
}

test "a deadline before the filing date is off the calendar" {
  axis = axis_of(Project { ..depot(), deadline: date("2027-02-28") })
  expect not axis.has(-1) and axis.has(0)
}
