// The rules about time, stated for the calendar dates that she reads and not for counts of days.
import ./comparison { compare, misses_deadline }
import ./project { Project }
import ./rounds { Rounds }
import ./route { Route }
import ./schedule { Schedule, longest_route, more_rounds_never_bring_a_date_forward }

pub proof fn later_days_are_later_dates(project: Project, day: Int, other: Int) {
  require 0 <= day <= longest_route and 0 <= other <= longest_route
  claim (project.date_of(day) <= project.date_of(other)) == (day <= other)
}

// These are the dates on a route's timeline, on each of its reviews, and in the recommendation.
pub proof fn no_date_that_she_reads_comes_forward(
  project: Project,
  fewer: Rounds,
  more: Rounds,
  position: Size,
) {
  require fewer.is_at_most(more) and position < project.routes.size

  spec early = compare(project, fewer).outcomes[position].forecast
  spec late = compare(project, more).outcomes[position].forecast
  claim project.date_of(early.figures.groundbreaking)
    <= project.date_of(late.figures.groundbreaking)
  claim project.date_of(early.figures.approval) <= project.date_of(late.figures.approval)
  claim every at in 0..project.routes[position].reviews.size {
    (before, after) = (early.schedule.spans[at], late.schedule.spans[at])
    project.date_of(before.start) <= project.date_of(after.start)
      and project.date_of(before.end) <= project.date_of(after.end)
  }

  more_rounds_never_bring_a_date_forward(project.routes[position].reviews, fewer, more)
}

pub proof fn the_winners_date_is_never_past_the_deadline(project: Project, rounds: Rounds) {
  spec comparison = compare(project, rounds)
  claim if comparison.winner is some(winner) and project.deadline is some(deadline) {
    figures = comparison.outcomes[winner].forecast.figures
    project.date_of(figures.groundbreaking) <= deadline
      and if project.deadline_for == :approval { project.date_of(figures.approval) <= deadline }
  }
}

pub proof fn more_rounds_never_rescue_a_late_route(
  project: Project,
  route: Route,
  fewer: Rounds,
  more: Rounds,
) {
  require fewer.is_at_most(more) and misses_deadline(project, route, fewer)
  claim misses_deadline(project, route, more)

  more_rounds_never_bring_a_date_forward(route.reviews, fewer, more)
}
