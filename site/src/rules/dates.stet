// The rules about time, stated for the calendar dates that she reads and not for counts of days.
import ./comparison { compare, misses_deadline }
import ./project { Project }
import ./rounds { Rounds }
import ./route { Route }
import ./schedule { Schedule, longest_route, more_rounds_never_bring_a_date_forward }

pub proof fn later_days_are_later_dates(project: Project, day: Int, other: Int) {
  require 0 <= day <= longest_route and 0 <= other <= longest_route
  claim (project.date_of(day) <= project.date_of(other)) == (day <= other)
}

spec fn is_no_later(project: Project, day: Int, other: Int) -> Bool {
  0 <= day <= longest_route
    and 0 <= other <= longest_route
    and project.date_of(day) <= project.date_of(other)
}

// These are the dates on a route's timeline, on each of its reviews, and in the recommendation.
// `compare` claims that each route's schedule and figures are the ones here.
pub proof fn no_date_that_she_reads_comes_forward(
  project: Project,
  route: Route,
  fewer: Rounds,
  more: Rounds,
) {
  require fewer.is_at_most(more)

  spec early = Schedule(route.reviews, fewer)
  spec late = Schedule(route.reviews, more)
  claim is_no_later(project, early.groundbreaking, late.groundbreaking)
  claim is_no_later(project, early.approval, late.approval)
  claim every at in 0..route.reviews.size {
    is_no_later(project, early.spans[at].start, late.spans[at].start)
      and is_no_later(project, early.spans[at].end, late.spans[at].end)
  }

  more_rounds_never_bring_a_date_forward(route.reviews, fewer, more)
}

pub proof fn the_winners_date_is_never_past_the_deadline(project: Project, rounds: Rounds) {
  spec comparison = compare(project, rounds)
  claim if comparison.winner is some(winner) and project.deadline is some(deadline) {
    figures = comparison.outcomes[winner].forecast.figures
    project.date_of(figures.groundbreaking) <= deadline
      and if project.deadline_for == :approval { project.date_of(figures.approval) <= deadline }
  }
}

pub proof fn more_rounds_never_rescue_a_late_route(
  project: Project,
  route: Route,
  fewer: Rounds,
  more: Rounds,
) {
  require fewer.is_at_most(more) and misses_deadline(project, route, fewer)
  claim misses_deadline(project, route, more)

  more_rounds_never_bring_a_date_forward(route.reviews, fewer, more)
}
