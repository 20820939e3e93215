// Works out what picking each mix would give, in two parts. A slider repeats only the second.
import ./comparison {
  Forecast, compare, misses_deadline, pick_winner, the_same_figures_pick_the_same_winner,
}
import ./mixes { all_mixes, is_mix, is_smaller }
import ./project { Project }
import ./rounds { Rounds }
import ./score { Money, Score }

// What happens to each route under one mix.
pub data Trial { mix: Rounds, forecasts: List<Forecast> }

// What the weights make of one trial.
pub data Scoring { totals: List<Money>, winner: Size? }

spec fn is_true_trial(project: Project, trial: Trial) -> Bool {
  trial.forecasts.size == project.routes.size and every at, route in project.routes {
    trial.forecasts[at] == Forecast(project, route, trial.mix)
      and trial.forecasts[at].is_late() == misses_deadline(project, route, trial.mix)
  }
}

// Every mix has one true trial, and nothing else has any. They go from the smallest mix up.
pub spec fn are_true_trials(project: Project, trials: [Trial]) -> Bool {
  every trial in trials { is_mix(project, trial.mix) and is_true_trial(project, trial) }
    and every mix: Rounds {
      if is_mix(project, mix) {
        any trial in trials { trial.mix == mix }
      }
    }
    and every later in 0..trials.size {
      every earlier in 0..later {
        is_smaller(project.rounds, trials[earlier].mix, trials[later].mix)
      }
    }
}

// This is the slow part, and it doesn't depend on the weights.
pub fn run_trials(project: Project) -> List<Trial> {
  claim are_true_trials(project, result)

  all_mixes(project).map(mix => Trial {
    mix,
    forecasts: project.routes.map(route => Forecast(project, route, mix)),
  })
}

// The page keeps these trials while the weights change.
pub proof fn trials_hold_under_any_weights(project: Project) {
  claim are_true_trials(project, run_trials(project.without_weights()))
}

// It's what the page would show if the mix were picked.
spec fn is_true_scoring(project: Project, mix: Rounds, scoring: Scoring) -> Bool {
  picked = compare(project, mix)
  scoring.winner == picked.winner
    and scoring.totals.size == project.routes.size
    and every at in 0..project.routes.size { scoring.totals[at] == picked.outcomes[at].score.total }
}

// The claims compare each trial with picking its mix, so they need that not to overflow.
pub spec fn can_pick_any_mix(project: Project) -> Bool {
  every mix: Rounds {
    if is_mix(project, mix) { compare(project, mix) returns _ }
  }
}

pub spec fn are_true_scorings(project: Project, trials: [Trial], scorings: [Scoring]) -> Bool {
  are_true_trials(project, trials)
    and can_pick_any_mix(project)
    and scorings.size == trials.size
    and every at, trial in trials { is_true_scoring(project, trial.mix, scorings[at]) }
}

pub fn Scoring.new(project: Project, trial: Trial) -> Scoring {
  claim if is_true_trial(project, trial) and compare(project, trial.mix) returns _ {
    is_true_scoring(project, trial.mix, result)
  }

  totals =
    trial.forecasts.map(one => Score(one.figures, project.weights, project.day_worth()).total)
  proof {
    if is_true_trial(project, trial) and compare(project, trial.mix) returns _ {
      picked = compare(project, trial.mix)
      the_same_figures_pick_the_same_winner(picked, trial.forecasts, totals)
    }
  }

  Scoring { winner: pick_winner(trial.forecasts, totals), totals }
}
