// Weighs a project's routes against each other, and picks the winner.
import ./project { Project, Routes }
import ./rounds { Rounds }
import ./route { Route, all_exposure, all_fees, more_rounds_never_save_money }
import ./schedule { Schedule, more_rounds_never_bring_a_date_forward }
import ./score {
  Figure, Figures, Measure, Money, Score, is_scored, worse_figures_never_score_better,
}

// What happens to a route, whatever the other routes do. `spare_days` is negative if it misses the
// deadline, and none if there's no deadline.
pub data Forecast { schedule: Schedule, figures: Figures, spare_days: Int? }

pub data Outcome { forecast: Forecast, score: Score }

// A route is known by its position in the project, which is also its position in `outcomes`.
// `best` has the figures that the columns mark as best, and plays no part in a score. It's none if
// every route is late, as the winner is.
pub data Comparison { outcomes: List<Outcome>, best: Figures?, winner: Size? }

pub spec fn misses_deadline(project: Project, route: Route, rounds: Rounds) -> Bool {
  deadline = project.deadline else return false
  schedule = Schedule(route.reviews, rounds)
  day = if project.deadline_for == :approval { schedule.approval } else { schedule.groundbreaking }
  project.filed_on.day_number() + day > deadline.day_number()
}

pub fn Forecast.new(project: Project, route: Route, rounds: Rounds) -> Forecast {
  claim result.is_late() == misses_deadline(project, route, rounds)
  claim result.schedule == Schedule(route.reviews, rounds)
  claim result.figures.groundbreaking == result.schedule.groundbreaking
  claim result.figures.approval == result.schedule.approval
  claim result.figures.cost == all_fees(route, rounds)
  claim result.figures.risk == all_exposure(route, rounds)

  // The days to spare run from the date of the milestone that's due to the date of the deadline.
  claim (result.spare_days is none) == (project.deadline is none)
  claim if project.deadline is some(deadline) {
    figures = result.figures
    due = if project.deadline_for == :approval { figures.approval } else { figures.groundbreaking }
    result.spare_days is some(spare)
      and project.date_of(due).day_number() + spare == deadline.day_number()
  }

  schedule = Schedule(route.reviews, rounds)
  figures = Figures {
    cost: route.cost(rounds),
    groundbreaking: schedule.groundbreaking,
    approval: schedule.approval,
    risk: route.risk(rounds),
  }

  day = match project.deadline_for {
    :groundbreaking => schedule.groundbreaking
    :approval => schedule.approval
  }

  Forecast { schedule, figures, spare_days: project.deadline_day().map(last => last - day) }
}

pub fn Forecast.is_late(self) -> Bool { @spare_days is some(spare) and spare < 0 }

// The order of the routes, as the claims have it. It mustn't call `rank_key`.
pub spec fn Comparison.ranks_ahead(self, first: Size, second: Size) -> Bool {
  require first < @outcomes.size and second < @outcomes.size

  (one, other) = (@outcomes[first], @outcomes[second])
  (ours, theirs) = (one.forecast.figures, other.forecast.figures)
  if one.forecast.is_late() != other.forecast.is_late() { return other.forecast.is_late() }
  if one.score.total != other.score.total { return one.score.total < other.score.total }
  if ours.approval != theirs.approval { return ours.approval < theirs.approval }
  if ours.groundbreaking != theirs.groundbreaking {
    return ours.groundbreaking < theirs.groundbreaking
  }

  if ours.cost != theirs.cost { return ours.cost < theirs.cost }
  if ours.risk != theirs.risk { return ours.risk < theirs.risk }
  first < second
}

// The least of these ranks first. Equal scores go to the earlier approval, and so on down.
fn Forecast.rank_key(self, total: Money) -> (Bool, Money, Int, Int, Int, Int) {
  (@is_late(), total, @figures.approval, @figures.groundbreaking, @figures.cost, @figures.risk)
}

// A route that can't win doesn't set the bar for those that can.
fn best_figures(forecasts: [Forecast]) -> Figures? {
  claim (result is none) == every forecast in forecasts { forecast.is_late() }
  claim every measure: Measure {
    every forecast in forecasts {
      if result is some(best) and not forecast.is_late() {
        best.at(measure) <= forecast.figures.at(measure)
      }
    }
  }

  claim every measure: Measure {
    if result is some(best) {
      any forecast in forecasts {
        not forecast.is_late() and best.at(measure) == forecast.figures.at(measure)
      }
    }
  }

  on_time = forecasts.filter(forecast => not forecast.is_late())
  Figures {
    cost: try least(on_time, :cost),
    groundbreaking: try least(on_time, :groundbreaking),
    approval: try least(on_time, :approval),
    risk: try least(on_time, :risk),
  }
}

fn least(forecasts: [Forecast], measure: Measure) -> Figure? {
  forecasts.map(forecast => forecast.figures.at(measure)).min()
}

pub fn compare(project: Project, rounds: Rounds) -> Comparison {
  spec routes = project.routes
  claim result.outcomes.size == routes.size

  // A route that misses the deadline never wins, and there's a winner unless they all miss it.
  claim if result.winner is some(winner) {
    winner < routes.size and not misses_deadline(project, routes[winner], rounds)
  }

  claim (result.winner is none) == every route in routes { misses_deadline(project, route, rounds) }

  // No route that meets the deadline has a lower score than the winner.
  claim if result.winner is some(winner) {
    every at in 0..routes.size {
      misses_deadline(project, routes[at], rounds)
        or result.outcomes[at].score.total >= result.outcomes[winner].score.total
    }
  }

  // Each outcome is its own route's, and none ranks ahead of the winner's.
  claim every at in 0..routes.size {
    outcome = result.outcomes[at]
    outcome.forecast == Forecast(project, routes[at], rounds)
      and outcome.score == Score(outcome.forecast.figures, project.weights, project.day_worth())
  }

  claim if result.winner is some(winner) {
    every other in 0..routes.size { other == winner or result.ranks_ahead(winner, other) }
  }

  // Each best figure is the least among the routes that are on time, and is one of theirs.
  claim (result.best is none) == (result.winner is none)
  claim every measure: Measure {
    every at in 0..routes.size {
      if result.best is some(best) and not misses_deadline(project, routes[at], rounds) {
        best.at(measure) <= result.outcomes[at].forecast.figures.at(measure)
      }
    }
  }

  claim every measure: Measure {
    if result.best is some(best) {
      any at in 0..routes.size {
        not misses_deadline(project, routes[at], rounds)
          and best.at(measure) == result.outcomes[at].forecast.figures.at(measure)
      }
    }
  }

  claim every outcome in result.outcomes {
    is_scored(outcome.score, outcome.forecast.figures, project.weights, project.day_worth())
  }

  forecasts = project.routes.map(route => Forecast(project, route, rounds))
  best = best_figures(forecasts)
  outcomes = forecasts.map(forecast => Outcome {
    forecast,
    score: Score(forecast.figures, project.weights, project.day_worth()),
  })

  winner = pick_winner(forecasts, outcomes.map(outcome => outcome.score.total))
  Comparison { winner, outcomes, best }
}

// `totals` has each forecast's score.
pub fn pick_winner(forecasts: [Forecast], totals: [Money]) -> Size? {
  require totals.size == forecasts.size
  claim (result is none) == every forecast in forecasts { forecast.is_late() }
  claim if result is some(winner) {
    winner < forecasts.size
      and not forecasts[winner].is_late()
      and every at, other in forecasts { other.is_late() or totals[at] >= totals[winner] }
  }

  claim if result is some(winner) {
    key = forecasts[winner].rank_key(totals[winner])
    every at, other in forecasts { key <= other.rank_key(totals[at]) }
      and every left in 0..winner { key < forecasts[left].rank_key(totals[left]) }
  }

  var leader: Size? = none
  for at, forecast in forecasts {
    if forecast.is_late() { continue }
    key = forecast.rank_key(totals[at])
    if leader is some(held) and forecasts[held].rank_key(totals[held]) <= key { continue }
    leader = at
  }

  leader
}

pub proof fn the_same_figures_pick_the_same_winner(
  comparison: Comparison,
  forecasts: [Forecast],
  totals: [Money],
) {
  require forecasts.size == comparison.outcomes.size and totals.size == forecasts.size
  require every at, outcome in comparison.outcomes {
    outcome.forecast == forecasts[at] and outcome.score.total == totals[at]
  }

  require match comparison.winner {
    none => every forecast in forecasts { forecast.is_late() }
    some(winner) => winner < forecasts.size
      and not forecasts[winner].is_late()
      and every other in 0..forecasts.size {
        other == winner or comparison.ranks_ahead(winner, other)
      }
  }

  claim pick_winner(forecasts, totals) == comparison.winner
}

// The routes' positions, from first place to last. Those that miss the deadline come at the end.
pub fn Comparison.ranking(self) -> List<Size> {
  claim result.size == @outcomes.size
  claim every position in result { position < @outcomes.size }
  claim every position in 0..@outcomes.size { result.has(position) }
  claim every lower in 0..result.size {
    every higher in 0..lower { @ranks_ahead(result[higher], result[lower]) }
  }

  List
    .filled_by(@outcomes.size, at => Size(at))
    .sorted_by(at => @outcomes[at].forecast.rank_key(@outcomes[at].score.total))
}

pub proof fn the_winner_heads_the_ranking(project: Project, rounds: Rounds) {
  spec comparison = compare(project, rounds)
  claim if comparison.winner is some(winner) { comparison.ranking()[0] == winner }

  if comparison.winner is some(winner) { what_ranks_ahead_of_all_is_first(comparison, winner) }
}

proof fn what_ranks_ahead_of_all_is_first(comparison: Comparison, leader: Size) {
  require leader < comparison.outcomes.size
  require every other in 0..comparison.outcomes.size {
    other == leader or comparison.ranks_ahead(leader, other)
  }

  claim comparison.ranking()[0] == leader
}

// Whatever the weights and a day's worth, she's never told to pass over a route that's on time, is
// better on one measure, and is no worse on any.
pub proof fn no_route_is_plainly_better_than_the_winner(
  project: Project,
  rounds: Rounds,
  winner: Size,
  rival: Size,
) {
  spec comparison = compare(project, rounds)

  require comparison.winner == winner and rival < project.routes.size
  require not misses_deadline(project, project.routes[rival], rounds)

  spec ours = comparison.outcomes[winner].forecast.figures
  spec theirs = comparison.outcomes[rival].forecast.figures

  require every measure: Measure { theirs.at(measure) <= ours.at(measure) }

  claim theirs == ours

  worse_figures_never_score_better(theirs, ours, project.weights, project.day_worth())
}

pub proof fn more_rounds_never_improve_a_score(
  project: Project,
  position: Size,
  fewer: Rounds,
  more: Rounds,
) {
  require position < project.routes.size and fewer.is_at_most(more)

  spec early = compare(project, fewer).outcomes[position]
  spec late = compare(project, more).outcomes[position]
  claim early.score.total <= late.score.total

  more_rounds_never_save_money(project.routes[position], fewer, more)
  more_rounds_never_bring_a_date_forward(project.routes[position].reviews, fewer, more)
  worse_figures_never_score_better(
    early.forecast.figures,
    late.forecast.figures,
    project.weights,
    project.day_worth(),
  )
}

// A route has the same forecast and score among any other routes, and in any column.
pub proof fn no_score_depends_on_another_route(
  project: Project,
  rounds: Rounds,
  position: Size,
  others: Routes,
  moved_to: Size,
) {
  require position < project.routes.size and moved_to < others.size
  require identical(others[moved_to], project.routes[position])
  claim compare(Project { ..project, routes: others }, rounds).outcomes[moved_to]
    == compare(project, rounds).outcomes[position]
}

pub proof fn removing_a_loser_never_changes_the_winner(
  project: Project,
  rounds: Rounds,
  removed: Size,
  rest: Routes,
) {
  spec winner = compare(project, rounds).winner

  require removed < project.routes.size and winner != removed
  require rest.size == project.routes.size - 1
  require every at in 0..rest.size {
    identical(rest[at], project.routes[if at < removed { at } else { at + 1 }])
  }

  spec after = compare(Project { ..project, routes: rest }, rounds).winner
  claim match winner {
    none => after is none
    some(was) => after is some(now) and now == if was < removed { was } else { was - 1 }
  }

  // Each winner is in the other comparison too, so it would rank ahead of a different one there.
  if winner is some(was) {
    no_score_depends_on_another_route(
      project,
      rounds,
      was,
      rest,
      if was < removed { was } else { was - 1 },
    )
  }

  if after is some(now) {
    no_score_depends_on_another_route(
      project,
      rounds,
      if now < removed { now } else { now + 1 },
      rest,
      now,
    )
  }
}

// Between routes with the same dates, every dollar of fees and of exposure counts by its weight.
pub proof fn the_winner_never_risks_more_than_it_saves(
  project: Project,
  rounds: Rounds,
  winner: Size,
  rival: Size,
) {
  spec comparison = compare(project, rounds)

  require comparison.winner == winner and rival < project.routes.size

  spec ours = comparison.outcomes[winner].forecast.figures
  spec theirs = comparison.outcomes[rival].forecast.figures

  require ours.groundbreaking == theirs.groundbreaking and ours.approval == theirs.approval

  claim (ours.risk - theirs.risk) * project.weights.risk
    <= (theirs.cost - ours.cost) * project.weights.cost
}

// Five times a route's score in dollars, so that there's no division to round. It mustn't call
// `Score`.
spec fn weighted_sum(project: Project, figures: Figures) -> Int {
  (weights, worth) = (project.weights, project.day_worth())
  if every measure: Measure { weights.at(measure) == 0 } {
    return 5 * (figures.cost + (figures.groundbreaking + figures.approval) * worth + figures.risk)
  }

  figures.cost * weights.cost
    + figures.groundbreaking * worth * weights.groundbreaking
    + figures.approval * worth * weights.approval
    + figures.risk * weights.risk
}

// This goes by the figures and the weights alone, so it doesn't trust how a score is worked out.
pub proof fn the_winner_has_the_least_weighted_sum(
  project: Project,
  rounds: Rounds,
  winner: Size,
  rival: Size,
) {
  spec comparison = compare(project, rounds)

  require comparison.winner == winner and rival < project.routes.size
  require not misses_deadline(project, project.routes[rival], rounds)

  claim weighted_sum(project, comparison.outcomes[winner].forecast.figures)
    <= weighted_sum(project, comparison.outcomes[rival].forecast.figures)
}
