// Tries every route against every mix of further rounds.
import ./comparison { Comparison, Forecast, compare, pick_winner }
import ./mixes { all_mixes }
import ./project { Project }
import ./rounds { Rounds, max_rounds }
import ./score { Money, Score }
import ./tipping { DeskRow }

pub const unchecked_mixes = "Mixes past round {max_rounds} aren't checked."

// What happens to each route under one mix.
pub data Trial { mix: Rounds, forecasts: List<Forecast> }

// What the weights make of one trial.
data Scoring { totals: List<Money>, winner: Size? }

// How many more rounds a route stays on time for, wherever they fall. After `exactly`, one more can
// make it late. After `at_least`, not every way that one more could fall has been tried.
pub type Leeway = no_deadline | late_now | exactly(Int) | at_least(Int)

// The worst dates are days from filing. Each worst figure may come from a different mix.
pub data RouteStress {
  wins: Int,
  late: Int,
  leeway: Leeway,
  smallest_late: Rounds?,
  worst_groundbreaking: Int,
  worst_approval: Int,
  worst_score: Money,
}

pub data StressTest {
  mixes: Int,
  // The mixes that leave no route on time.
  dead_ends: Int,
  routes: List<RouteStress>,
  hidden_tip: Rounds?,
  // Whether any mix was left out for taking a desk past its last round.
  is_cut_short: Bool,
}

// This is the slow part, and it doesn't depend on the weights.
pub fn run_trials(project: Project) -> List<Trial> {
  all_mixes(project).map(mix => Trial {
    mix,
    forecasts: project.routes.map(route => Forecast(project, route, mix)),
  })
}

fn Scoring.new(project: Project, trial: Trial) -> Scoring {
  totals =
    trial.forecasts.map(one => Score(one.figures, project.weights, project.day_worth()).total)
  Scoring { winner: pick_winner(trial.forecasts, totals), totals }
}

pub fn StressTest.new(project: Project, grid: [DeskRow], trials: [Trial]) -> StressTest {
  scorings = trials.map(trial => Scoring(project, trial))
  StressTest {
    mixes: trials.size,
    dead_ends: scorings.count(scoring => scoring.winner is none),
    routes: List.filled_by(project.routes.size, at => RouteStress(project, trials, scorings, at)),
    hidden_tip: hidden_tip(project, grid, trials, scorings),
    is_cut_short: rounds_left(project) < project.further_rounds,
  }
}

fn RouteStress.new(
  project: Project,
  trials: [Trial],
  scorings: [Scoring],
  position: Size,
) -> RouteStress {
  first_late = trials.first_where(trial => trial.forecasts[position].is_late())?.mix
  RouteStress {
    wins: scorings.count(scoring => scoring.winner == position),
    late: trials.count(trial => trial.forecasts[position].is_late()),
    leeway: leeway(project, first_late),
    smallest_late: if first_late == project.rounds { none } else { first_late },
    worst_groundbreaking: worst(
      trials.map(trial => trial.forecasts[position].figures.groundbreaking)
    ),
    worst_approval: worst(trials.map(trial => trial.forecasts[position].figures.approval)),
    worst_score: worst(scorings.map(scoring => scoring.totals[position])),
  }
}

fn worst<T: Ordered + Copy + Owned>(figures: [T]) -> T {
  figures.max() else panic("adding nothing is always a mix")
}

// The further rounds that every desk in use has room for.
fn rounds_left(project: Project) -> Int {
  project.desks().map(desk => max_rounds - project.rounds.at(desk)).min()
    else panic("a project has a route, and a route has a review")
}

fn leeway(project: Project, first_late: Rounds?) -> Leeway {
  if project.deadline is none { return :no_deadline }
  left = rounds_left(project)
  mix = first_late else return :at_least(min(project.further_rounds, left))
  if mix == project.rounds { return :late_now }
  survived = mix.total() - project.rounds.total() - 1
  if survived <= left { :exactly(survived) } else { :at_least(left) }
}

pub fn Leeway.label(self) -> Text {
  match self {
    :no_deadline => "–"
    :late_now => "late now"
    :exactly(0) => "no more"
    :exactly(count) => "{count} more"
    :at_least(0) => "not checked"
    :at_least(count) => "{count}+ more"
  }
}

// A desk that the mix doesn't raise is on its picked cell, which always keeps the winner.
fn hidden_tip(project: Project, grid: [DeskRow], trials: [Trial], scorings: [Scoring]) -> Rounds? {
  leader = try compare(project, project.rounds).winner
  for at, trial in trials {
    if scorings[at].winner == leader { continue }
    if grid.all(row => row.winners[trial.mix.at(row.desk)] == leader) { return trial.mix }
  }

  none
}

// The route that's late in the fewest mixes. A tie goes by the ranking.
pub fn StressTest.safest(self, comparison: Comparison) -> Size {
  comparison.ranking().min_by(position => @routes[position].late)
    else panic("a project has a route")
}
