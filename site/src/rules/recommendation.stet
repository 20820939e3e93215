// Puts a comparison into the few sentences that the expediter sends to the developer.
import ./comparison { Comparison, compare }
import ./project { Project }
import ./rounds { Rounds, max_rounds }
import ./tipping { DeskRow, nearest_tips, tip_at_every_desk }
import ./wording { dollars, long_date, margin, points }

pub data Recommendation { headline: Text, summary: Text, tipping_point: Text, assumptions: Text }

pub fn Recommendation.new(
  project: Project,
  comparison: Comparison,
  grid: [DeskRow],
) -> Recommendation {
  winner = comparison.winner else return Recommendation {
    headline: "No route meets the deadline",
    summary: nearest_miss(project, comparison),
    tipping_point: way_back(project, grid),
    assumptions: assumptions(project),
  }

  Recommendation {
    headline: project.routes[winner].title(),
    summary: summary(project, comparison, winner) + lead(project, comparison, winner),
    tipping_point: one_desk_tip(project, winner, grid) + every_desk_tip(project, winner),
    assumptions: assumptions(project),
  }
}

pub fn Recommendation.message(self, project: Project) -> Text {
  heading = "{project.title()}: {@headline}."
  "{heading}\n\n{@summary}\n\nTipping point: {@tipping_point}\n\n{@assumptions}"
}

fn summary(project: Project, comparison: Comparison, winner: Size) -> Text {
  forecast = comparison.outcomes[winner].forecast
  figures = forecast.figures
  spare = forecast.spare_days.map(days => " It meets the deadline with {margin(days)}.") else ""
  "It breaks ground on {long_date(project.date_of(figures.groundbreaking))} and has final approval"
    + " on {long_date(project.date_of(figures.approval))}, for {dollars(figures.cost)} in fees"
    + " and {dollars(figures.risk)} of redesign exposure.{spare}"
}

fn lead(project: Project, comparison: Comparison, winner: Size) -> Text {
  second = comparison.ranking().get(1) else return ""
  if comparison.outcomes[second].forecast.is_late() { return " No other route does." }

  rival = project.routes[second].title()
  gap = comparison.outcomes[winner].score.total - comparison.outcomes[second].score.total
  if gap == 0 {
    " It ties with {rival} on points."
  } else {
    " It leads {rival} by {points(gap)} points."
  }
}

fn one_desk_tip(project: Project, leader: Size, grid: [DeskRow]) -> Text {
  tips = nearest_tips(grid).filter_map(row => (row.desk, try row.tips_at))
  (desk, round) =
    tips.first() else return "No single desk changes the winner by round {max_rounds}."

  names = tips.map(tip => "{tip.0.label} round {tip.1}")
  sentence = "{names[0]} would {consequence(project, leader, project.rounds.setting(desk, round))}."
  if names.size == 1 { return sentence }
  "{sentence} {wording.listed(names[1..], "or")} would also change the winner."
}

fn every_desk_tip(project: Project, leader: Size) -> Text {
  (extra, rounds) = tip_at_every_desk(project) else return ""
  " Adding {wording.rounds(extra)} at every desk would {consequence(project, leader, rounds)}."
}

fn consequence(project: Project, leader: Size, rounds: Rounds) -> Text {
  after = compare(project, rounds)
  winner = after.winner else return "leave no route that meets the deadline"
  handover = "hand the lead to {project.routes[winner].title()}"
  if after.outcomes[leader].forecast.is_late() {
    "push it past the deadline and {handover}"
  } else {
    handover
  }
}

fn nearest_miss(project: Project, comparison: Comparison) -> Text {
  margins = comparison.outcomes.filter_map(outcome => outcome.forecast.spare_days)
  closest =
    margins.max() else panic("a project has a route, and only a deadline rules them all out")
  position = margins.find(closest) else panic("the largest margin is in the list")
  "{project.routes[position].title()} comes closest, at {margin(closest)}."
}

// Names the smallest cut at one desk that would bring some route back inside the deadline.
fn way_back(project: Project, grid: [DeskRow]) -> Text {
  for fewer in 1..=max_rounds {
    for row in grid {
      round = row.now - fewer
      if round >= 0 and row.winners[round] is some(winner) {
        rescued = project.routes[winner].title()
        return "Holding {row.desk.label} to {wording.rounds(round)} would put {rescued} on time."
      }
    }
  }

  "Cutting rounds at any one desk isn't enough to meet it."
}

fn assumptions(project: Project) -> Text {
  corrected = project.desks().filter(desk => project.rounds.at(desk) > 0)
  counts = corrected.map(desk => "{desk.label} {project.rounds.at(desk)}").join(", ")
  rounds = if corrected.is_empty() {
    "no correction rounds"
  } else {
    "only these correction rounds: {counts}"
  }

  var text = "Assumes filing on {long_date(project.filed_on)}, and {rounds}."
  if project.deadline is some(deadline) {
    text.add(" {project.deadline_for.label} is due by {long_date(deadline)}.")
  }

  text
}
