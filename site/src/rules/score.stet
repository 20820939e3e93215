// Turns a route's four figures into its score, a weighted cost in dollars. Lower is better. Every
// part comes to whole cents, so nothing is rounded until it's shown.
import json { Json }

pub table Measure | label: Str {
  cost            | "Cost"
  groundbreaking  | "Groundbreaking"
  approval        | "Final approval"
  risk            | "Risk"
}

pub data ByMeasure<T: Copy + Owned> { cost: T, groundbreaking: T, approval: T, risk: T }
pub ByMeasure<T: Json + Copy + Owned> is Json

pub fn ByMeasure.at(self, measure: Measure) -> T {
  match measure {
    :cost => @cost
    :groundbreaking => @groundbreaking
    :approval => @approval
    :risk => @risk
  }
}

pub fn ByMeasure.set(edit self, measure: Measure, value: T) {
  claim every other: Measure {
    identical(@at(other), if other == measure { value } else { (old self).at(other) })
  }

  match measure {
    :cost => @cost = value
    :groundbreaking => @groundbreaking = value
    :approval => @approval = value
    :risk => @risk = value
  }
}

pub type Weight = Int where 0 <= it <= 10
pub type Weights = ByMeasure<Weight>

pub const max_day_worth = 1_000_000

// What one day of waiting costs the developer, in dollars.
pub type DayWorth = Int where 0 <= it <= max_day_worth

// A number of dollars or days. Less is always better.
pub type Figure = Int where it >= 0
pub type Figures = ByMeasure<Figure>

pub type Multiplier = Decimal(1)
pub type Money = Decimal(2)

pub type Score { pub readonly parts: ByMeasure<Money>, pub readonly total: Money }
  claim @total == @parts.cost + @parts.groundbreaking + @parts.approval + @parts.risk

// If the weights are all zero, each counts as 5.
spec fn counted_weight(weights: Weights, measure: Measure) -> Int {
  sum = weights.cost + weights.groundbreaking + weights.approval + weights.risk
  if sum == 0 { 5 } else { weights.at(measure) }
}

// A multiplier is its weight ÷ 5.
pub fn multiplier(weights: Weights, measure: Measure) -> Multiplier {
  claim result * 5 == Multiplier(counted_weight(weights, measure))

  if Measure.all.all(other => weights.at(other) == 0) { return 1 }
  fifth: Multiplier = 0.2
  fifth * weights.at(measure)
}

fn times(dollars: Int, factor: Multiplier) -> Money { Money.units(dollars * factor.units * 10) }

// The part, whose units are cents, is exactly these dollars × the weight ÷ 5.
spec fn is_weighted(part: Money, dollars: Int, weight: Int) -> Bool {
  part.units * 5 == dollars * weight * 100
}

pub spec fn is_scored(score: Score, figures: Figures, weights: Weights, day_worth: Int) -> Bool {
  is_weighted(score.parts.cost, figures.cost, counted_weight(weights, :cost))
    and is_weighted(
      score.parts.groundbreaking,
      figures.groundbreaking * day_worth,
      counted_weight(weights, :groundbreaking),
    )
    and is_weighted(
      score.parts.approval,
      figures.approval * day_worth,
      counted_weight(weights, :approval),
    )
    and is_weighted(score.parts.risk, figures.risk, counted_weight(weights, :risk))
}

pub fn Score.new(figures: Figures, weights: Weights, day_worth: DayWorth) -> Score {
  claim is_scored(result, figures, weights, day_worth)

  cost = times(figures.cost, multiplier(weights, :cost))
  groundbreaking = times(figures.groundbreaking * day_worth, multiplier(weights, :groundbreaking))
  approval = times(figures.approval * day_worth, multiplier(weights, :approval))
  risk = times(figures.risk, multiplier(weights, :risk))

  Score {
    parts: ByMeasure { cost, groundbreaking, approval, risk },
    total: cost + groundbreaking + approval + risk,
  }
}

// The claims, the code and the views all read a measure by `at`, so it's pinned down here.
pub proof fn each_measure_reads_its_own_field(values: ByMeasure<Int>) {
  claim values.at(:cost) == values.cost and values.at(:groundbreaking) == values.groundbreaking
  claim values.at(:approval) == values.approval and values.at(:risk) == values.risk
}

// An opened score has a line for each of `Measure.all`.
pub proof fn the_lines_of_a_score_add_up(score: Score) {
  claim Measure.all.sum(measure => score.parts.at(measure).units) == score.total.units
}

pub proof fn worse_figures_never_score_better(
  better: Figures,
  worse: Figures,
  weights: Weights,
  day_worth: DayWorth,
) {
  require every measure: Measure { better.at(measure) <= worse.at(measure) }
  claim Score(better, weights, day_worth).total <= Score(worse, weights, day_worth).total
}
