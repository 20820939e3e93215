// The recommendation's first paragraph: how the winner fares, or else which route comes closest.
import ../comparison { Comparison }
import ../project { Project }
import ../sentences { paragraph }
import ../wording { dollars, gap, long_date, margin }

pub fn summary(project: Project, comparison: Comparison, winner: Size) -> Text {
  forecast = comparison.outcomes[winner].forecast
  figures = forecast.figures
  paragraph([
    "It breaks ground on {long_date(project.date_of(figures.groundbreaking))}"
      + " and has final approval on {long_date(project.date_of(figures.approval))},"
      + " for {dollars(figures.cost)} in fees and {dollars(figures.risk)} of redesign exposure.",
    forecast.spare_days.map(days => "It meets the deadline with {margin(days)}."),
    lead_sentence(project, comparison, winner),
  ])
}

fn lead_sentence(project: Project, comparison: Comparison, winner: Size) -> Text? {
  second = try comparison.ranking().get(1)
  if comparison.outcomes[second].forecast.is_late() { return "No other route does." }

  rival = project.route_name(second)
  (ours, theirs) = (comparison.outcomes[winner].score, comparison.outcomes[second].score)
  if ours.total == theirs.total {
    "It ties with {rival} in weighted cost."
  } else {
    "It leads {rival} by {gap(ours.total, theirs.total)} in weighted cost."
  }
}

pub fn nearest_miss(project: Project, comparison: Comparison) -> Text {
  margins = comparison.outcomes.filter_map(outcome => outcome.forecast.spare_days)
  closest =
    margins.max() else panic("a project has a route, and only a deadline rules them all out")
  position = margins.find(closest) else panic("the largest margin is in the list")
  "{project.route_name(position)} comes closest, at {margin(closest)}."
}
