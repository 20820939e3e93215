// Tries every route against every mix of further rounds.
import ./city { Desk }
import ./comparison { Comparison, compare, misses_deadline }
import ./dates { more_rounds_never_rescue_a_late_route }
import ./mixes { added, adds_at_most, is_mix, is_smaller }
import ./project { Project }
import ./rounds { Rounds, max_rounds }
import ./route { Route }
import ./score { Measure, Money }
import ./tipping { DeskRow, is_true_grid, winner_at, winner_now }
import ./trial { Scoring, Trial, are_true_scorings, are_true_trials, can_pick_any_mix }
import ./wording { at_least_more, exactly_more }

pub const unchecked_mixes = "Mixes past round {max_rounds} aren't checked."

// How many more rounds a route stays on time for, wherever they fall. After `exactly`, one more can
// make it late. After `at_least`, not every way that one more could fall has been tried.
pub type Leeway = no_deadline | late_now | exactly(Int) | at_least(Int)

// The worst dates are days from filing. Each worst figure may come from a different mix.
pub data RouteStress {
  wins: Int,
  late: Int,
  leeway: Leeway,
  smallest_late: Rounds?,
  worst_groundbreaking: Int,
  worst_approval: Int,
  worst_score: Money,
}

pub data StressTest {
  mixes: Int,
  // The mixes that leave no route on time.
  dead_ends: Int,
  routes: List<RouteStress>,
  hidden_tip: Rounds?,
  // Whether any mix was left out for taking a desk past its last round.
  is_cut_short: Bool,
}

pub fn StressTest.new(project: Project, grid: [DeskRow], trials: [Trial]) -> StressTest {
  spec is_current = are_true_trials(project, trials) and can_pick_any_mix(project)
  claim result.mixes == trials.size and result.routes.size == project.routes.size
  claim if is_current { result.dead_ends == count_wins(project, trials, none) }
  claim if is_current {
    every at, route in result.routes { is_true_record(project, trials, at, route) }
  }

  claim if is_current {
    result.dead_ends + result.routes.sum(route => route.wins) == result.mixes
  }

  claim if is_current and is_true_grid(project, grid) { is_hidden_tip(project, result.hidden_tip) }
  claim result.is_cut_short == not project.has_room_for(project.further_rounds)

  scorings = trials.map(trial => Scoring(project, trial))
  prove if is_current { are_true_scorings(project, trials, scorings) }
  routes = List.filled_by(project.routes.size, at => RouteStress(project, trials, scorings, at))
  proof {
    if is_current {
      wins_are_counted(project, trials, scorings, none)
      wins_add_up(scorings, routes)
    }
  }

  StressTest {
    mixes: trials.size,
    dead_ends: scorings.count(scoring => scoring.winner is none),
    routes,
    hidden_tip: hidden_tip(project, grid, trials, scorings),
    is_cut_short: project.rounds_left() < project.further_rounds,
  }
}

spec fn count_wins(project: Project, trials: [Trial], winner: Size?) -> Int {
  trials.count(trial => compare(project, trial.mix).winner == winner)
}

proof fn wins_are_counted(project: Project, trials: [Trial], scorings: [Scoring], winner: Size?) {
  require scorings.size == trials.size
  require every at, trial in trials { scorings[at].winner == compare(project, trial.mix).winner }
  claim scorings.count(scoring => scoring.winner == winner) == count_wins(project, trials, winner)

  if trials.size > 0 {
    wins_are_counted(project, trials[..trials.size - 1], scorings[..trials.size - 1], winner)
  }
}

// By induction on the routes: each one's wins are mixes that no route before it won.
proof fn wins_add_up(scorings: [Scoring], routes: [RouteStress]) {
  require every at, route in routes {
    route.wins == scorings.count(scoring => scoring.winner == at)
  }

  claim routes.sum(route => route.wins)
    == scorings.count(scoring => scoring.winner is some(winner) and winner < routes.size)

  if routes.size > 0 { wins_add_up(scorings, routes[..routes.size - 1]) }
}

spec fn has_true_counts(
  project: Project,
  trials: [Trial],
  position: Size,
  found: RouteStress,
) -> Bool {
  require position < project.routes.size

  found.wins == count_wins(project, trials, position)
    and found.late
      == trials.count(trial => misses_deadline(project, project.routes[position], trial.mix))
}

spec fn is_true_record(
  project: Project,
  trials: [Trial],
  position: Size,
  found: RouteStress,
) -> Bool {
  require position < project.routes.size

  route = project.routes[position]
  has_true_counts(project, trials, position, found)
    and is_worst_figure(project, position, :groundbreaking, found.worst_groundbreaking)
    and is_worst_figure(project, position, :approval, found.worst_approval)
    and is_worst_score(project, position, found.worst_score)
    and is_true_leeway(project, route, found.leeway)
    and if misses_deadline(project, route, project.rounds) {
      found.smallest_late is none
    } else {
      is_first_late(project, route, found.smallest_late)
    }
}

fn RouteStress.new(
  project: Project,
  trials: [Trial],
  scorings: [Scoring],
  position: Size,
) -> RouteStress {
  require position < project.routes.size

  spec is_current = are_true_scorings(project, trials, scorings)
  claim result.wins == scorings.count(scoring => scoring.winner == position)
  claim if is_current { is_true_record(project, trials, position, result) }

  first_late = first_late_mix(trials, position)
  proof {
    if is_current {
      wins_are_counted(project, trials, scorings, position)
      late_now_is_the_first_late(project, project.routes[position], first_late)
    }
  }

  RouteStress {
    wins: scorings.count(scoring => scoring.winner == position),
    late: trials.count(trial => trial.forecasts[position].is_late()),
    leeway: leeway(project, first_late),
    smallest_late: if first_late == project.rounds { none } else { first_late },
    worst_groundbreaking: worst_figure(trials, position, :groundbreaking),
    worst_approval: worst_figure(trials, position, :approval),
    worst_score: worst_score(scorings, position),
  }
}

// It's the smallest mix that makes the route late, or none if no mix does.
spec fn is_first_late(project: Project, route: Route, first: Rounds?) -> Bool {
  (if first is some(mix) {
    is_mix(project, mix) and misses_deadline(project, route, mix)
  })
    and every other: Rounds {
      if is_mix(project, other) and misses_deadline(project, route, other) {
        first is some(mix) and (mix == other or is_smaller(project.rounds, mix, other))
      }
    }
}

fn first_late_mix(trials: [Trial], position: Size) -> Rounds? {
  claim every project: Project {
    if are_true_trials(project, trials) and position < project.routes.size {
      is_first_late(project, project.routes[position], result)
    }
  }

  trials.first_where(trial => trial.forecasts[position].is_late())?.mix
}

proof fn late_now_is_the_first_late(project: Project, route: Route, first: Rounds?) {
  require is_first_late(project, route, first)
  claim (first == project.rounds) == misses_deadline(project, route, project.rounds)
}

// No mix is worse, and some mix is as bad.
spec fn is_worst_figure(project: Project, position: Size, measure: Measure, worst: Int) -> Bool {
  opaque
  every mix: Rounds {
    if is_mix(project, mix) {
      compare(project, mix).outcomes.get(position) is some(outcome)
        and outcome.forecast.figures.at(measure) <= worst
    }
  }
    and any mix: Rounds {
      is_mix(project, mix)
        and compare(project, mix).outcomes.get(position) is some(outcome)
        and outcome.forecast.figures.at(measure) == worst
    }
}

fn worst_figure(trials: [Trial], position: Size, measure: Measure) -> Int {
  claim every project: Project {
    if are_true_trials(project, trials)
        and can_pick_any_mix(project)
        and position < project.routes.size {
      is_worst_figure(project, position, measure, result)
    }
  }

  trials.map(trial => trial.forecasts[position].figures.at(measure)).max()
    else panic("adding nothing is always a mix")
}

spec fn is_worst_score(project: Project, position: Size, worst: Money) -> Bool {
  opaque
  every mix: Rounds {
    if is_mix(project, mix) {
      compare(project, mix).outcomes.get(position) is some(outcome) and outcome.score.total <= worst
    }
  }
    and any mix: Rounds {
      is_mix(project, mix)
        and compare(project, mix).outcomes.get(position) is some(outcome)
        and outcome.score.total == worst
    }
}

fn worst_score(scorings: [Scoring], position: Size) -> Money {
  claim every project: Project {
    every trials: List<Trial> {
      if are_true_scorings(project, trials, scorings) and position < project.routes.size {
        is_worst_score(project, position, result)
      }
    }
  }

  scorings.map(scoring => scoring.totals[position]).max()
    else panic("adding nothing is always a mix")
}

// The route is on time after this many more rounds, wherever they fall. This doesn't go by the
// mixes, so it's false of a promise about rounds that were never tried.
spec fn stays_on_time_for(project: Project, route: Route, count: Int) -> Bool {
  count >= 0 and project.has_room_for(count) and every rounds: Rounds {
    if adds_at_most(project, rounds, count) { not misses_deadline(project, route, rounds) }
  }
}

spec fn is_true_leeway(project: Project, route: Route, said: Leeway) -> Bool {
  if project.deadline is none { return said == :no_deadline }
  match said {
    :no_deadline => false
    :late_now => misses_deadline(project, route, project.rounds)
    :exactly(count) =>
      stays_on_time_for(project, route, count) and is_late_after(project, route, count + 1)
    :at_least(count) => stays_on_time_for(project, route, count)
      and not is_late_after(project, route, count + 1)
      and count <= project.further_rounds
      and (count == project.further_rounds or not project.has_room_for(count + 1))
  }
}

spec fn is_late_after(project: Project, route: Route, count: Int) -> Bool {
  any mix: Rounds {
    is_mix(project, mix)
      and added(project.rounds, mix) == count
      and misses_deadline(project, route, mix)
  }
}

fn leeway(project: Project, first_late: Rounds?) -> Leeway {
  claim every route: Route {
    if is_first_late(project, route, first_late) { is_true_leeway(project, route, result) }
  }

  if project.deadline is none { return :no_deadline }
  left = project.rounds_left()
  mix = first_late else return :at_least(min(project.further_rounds, left))
  if mix == project.rounds { return :late_now }
  survived = mix.total() - project.rounds.total() - 1
  prove survived == added(project.rounds, mix) - 1
  if survived <= left { :exactly(survived) } else { :at_least(left) }
}

pub fn Leeway.label(self) -> Text {
  match self {
    :no_deadline => "–"
    :late_now => "late now"
    :exactly(count) => exactly_more(count)
    :at_least(count) => at_least_more(count)
  }
}

// The mix unseats the winner, although the grid's cell for each desk that it raises doesn't.
spec fn is_hidden(project: Project, mix: Rounds) -> Bool {
  is_mix(project, mix)
    and winner_now(project) is not none
    and compare(project, mix).winner != winner_now(project)
    and every desk: Desk {
      if mix.at(desk) > project.rounds.at(desk) {
        winner_at(project, desk, mix.at(desk)) == winner_now(project)
      }
    }
}

// It's the smallest such mix, or none if there isn't any.
spec fn is_hidden_tip(project: Project, tip: Rounds?) -> Bool {
  (if tip is some(mix) { is_hidden(project, mix) }) and every other: Rounds {
    if is_hidden(project, other) {
      tip is some(mix) and (mix == other or is_smaller(project.rounds, mix, other))
    }
  }
}

// A desk that the mix doesn't raise is on its picked cell, which always keeps the winner.
fn hidden_tip(project: Project, grid: [DeskRow], trials: [Trial], scorings: [Scoring]) -> Rounds? {
  claim if is_true_grid(project, grid) and are_true_scorings(project, trials, scorings) {
    is_hidden_tip(project, result)
  }

  leader = try compare(project, project.rounds).winner
  for at, trial in trials {
    invariant if is_true_grid(project, grid) and are_true_scorings(project, trials, scorings) {
      every earlier in 0..at { not is_hidden(project, trials[earlier].mix) }
    }

    if scorings[at].winner == leader { continue }
    if grid.all(row => row.winners[trial.mix.at(row.desk)] == leader) { return trial.mix }
  }

  none
}

// The route that's late in the fewest mixes. A tie goes by the ranking.
pub fn StressTest.safest(self, comparison: Comparison) -> Size {
  require comparison.outcomes.size == @routes.size
  claim result < @routes.size and every other in 0..@routes.size {
    (ours, theirs) = (@routes[result].late, @routes[other].late)
    other == result or ours < theirs or (ours == theirs and comparison.ranks_ahead(result, other))
  }

  comparison.ranking().min_by(position => @routes[position].late)
    else panic("a project has a route")
}

// She's never pointed to a route that's late already, and its gap to the winner is never negative.
pub proof fn the_safest_route_is_on_time_now(
  project: Project,
  trials: [Trial],
  found: StressTest,
  winner: Size,
  safest: Size,
) {
  spec now = compare(project, project.rounds)

  require are_true_trials(project, trials) and found.routes.size == project.routes.size
  require every at, route in found.routes { has_true_counts(project, trials, at, route) }
  require now.winner == winner and found.safest(now) returns _ and found.safest(now) == safest

  claim not misses_deadline(project, project.routes[safest], project.rounds)
  claim now.outcomes[safest].score.total >= now.outcomes[winner].score.total

  route = project.routes[safest]
  if misses_deadline(project, route, project.rounds) {
    prove every trial in trials { misses_deadline(project, route, trial.mix) } by {
      more_rounds_never_rescue_a_late_route(project, route, project.rounds, trial.mix)
    }

    prove found.routes[safest].late == trials.size
    prove found.routes[winner].late <= trials.size
  }
}
