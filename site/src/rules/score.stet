// Turns a route's four figures into a score. Points are counted in tenths, which is how they're
// shown, so the parts that a person reads add up to the total with nothing lost to rounding.
import json { Json }

pub const full_score = 1000

pub table Measure | label: Str {
  cost            | "Cost"
  groundbreaking  | "Groundbreaking"
  approval        | "Final approval"
  risk            | "Risk"
}

pub data ByMeasure<T: Copy + Owned> { cost: T, groundbreaking: T, approval: T, risk: T }
pub ByMeasure<T: Json + Copy + Owned> is Json

pub fn ByMeasure.at(self, measure: Measure) -> T {
  match measure {
    :cost => @cost
    :groundbreaking => @groundbreaking
    :approval => @approval
    :risk => @risk
  }
}

pub fn ByMeasure.set(edit self, measure: Measure, value: T) {
  claim every other: Measure {
    identical(@at(other), if other == measure { value } else { (old self).at(other) })
  }

  match measure {
    :cost => @cost = value
    :groundbreaking => @groundbreaking = value
    :approval => @approval = value
    :risk => @risk = value
  }
}

pub type Weight = Int where 0 <= it <= 10
pub type Weights = ByMeasure<Weight>

pub const max_day_worth = 1_000_000

// What one day of waiting costs the developer, in dollars.
pub type DayWorth = Int where 0 <= it <= max_day_worth

// A number of dollars or days. Less is always better.
pub type Figure = Int where it >= 0
pub type Figures = ByMeasure<Figure>

pub type Points = Int where 0 <= it <= full_score

pub type Score { pub readonly parts: ByMeasure<Points>, pub readonly total: Int }
  claim @total == @parts.cost + @parts.groundbreaking + @parts.approval + @parts.risk

// Shares out the full score by the weights. If they're all zero, the measures count equally.
pub fn points_on_offer(weights: Weights) -> ByMeasure<Points> {
  spec sum = weights.cost + weights.groundbreaking + weights.approval + weights.risk
  claim result.cost + result.groundbreaking + result.approval + result.risk == full_score

  // Each share is less than a tenth of a point away from the exact one.
  claim if sum > 0 {
    every measure: Measure {
      -sum < result.at(measure) * sum - weights.at(measure) * full_score < sum
    }
  }

  claim if sum == 0 {
    every measure: Measure { result.at(measure) * 4 == full_score }
  }

  whole = weights.cost + weights.groundbreaking + weights.approval + weights.risk
  if whole == 0 {
    return ByMeasure { cost: 250, groundbreaking: 250, approval: 250, risk: 250 }
  }

  // Rounding the running totals, and not each share, keeps the sum exact.
  first = full_score * weights.cost / whole
  second = full_score * (weights.cost + weights.groundbreaking) / whole
  third = full_score * (whole - weights.risk) / whole
  ByMeasure {
    cost: first,
    groundbreaking: second - first,
    approval: third - second,
    risk: full_score - third,
  }
}

// The best figure earns all the points on offer, and one that's twice as large earns half.
fn points_earned(on_offer: Points, figure: Figure, best: Figure) -> Points {
  claim result <= on_offer

  if figure <= best { on_offer } else { on_offer * best / figure }
}

// A part is its points on offer × the best figure ÷ the route's figure, rounded down. A late route
// can beat the best figure, and still earns no more than is on offer.
pub spec fn is_earned(part: Int, on_offer: Int, figure: Int, best: Int) -> Bool {
  if figure <= best { return part == on_offer }
  part * figure <= on_offer * best < (part + 1) * figure
}

pub spec fn is_scored(score: Score, figures: Figures, best: Figures, weights: Weights) -> Bool {
  (parts, offer) = (score.parts, points_on_offer(weights))
  is_earned(parts.cost, offer.cost, figures.cost, best.cost)
    and is_earned(
      parts.groundbreaking, offer.groundbreaking, figures.groundbreaking, best.groundbreaking,
    )
    and is_earned(parts.approval, offer.approval, figures.approval, best.approval)
    and is_earned(parts.risk, offer.risk, figures.risk, best.risk)
}

pub fn Score.new(figures: Figures, best: Figures, weights: Weights) -> Score {
  claim is_scored(result, figures, best, weights)

  offer = points_on_offer(weights)
  cost = points_earned(offer.cost, figures.cost, best.cost)
  groundbreaking = points_earned(offer.groundbreaking, figures.groundbreaking, best.groundbreaking)
  approval = points_earned(offer.approval, figures.approval, best.approval)
  risk = points_earned(offer.risk, figures.risk, best.risk)

  Score {
    parts: ByMeasure { cost, groundbreaking, approval, risk },
    total: cost + groundbreaking + approval + risk,
  }
}

// The claims, the code and the views all read a measure by `at`, so it's pinned down here.
pub proof fn each_measure_reads_its_own_field(values: ByMeasure<Int>) {
  claim values.at(:cost) == values.cost and values.at(:groundbreaking) == values.groundbreaking
  claim values.at(:approval) == values.approval and values.at(:risk) == values.risk
}

// An opened score has a line for each of `Measure.all`.
pub proof fn the_lines_of_a_score_add_up(score: Score) {
  claim Measure.all.sum(measure => score.parts.at(measure)) == score.total
}

pub proof fn what_she_gives_no_weight_earns_nothing(
  figures: Figures,
  best: Figures,
  weights: Weights,
  ignored: Measure,
  weighted: Measure,
) {
  require weights.at(ignored) == 0 and weights.at(weighted) > 0
  claim Score(figures, best, weights).parts.at(ignored) == 0
}

pub proof fn a_heavier_weight_offers_more(weights: Weights, light: Measure, heavy: Measure) {
  require weights.at(light) < weights.at(heavy)
  claim points_on_offer(weights).at(light) < points_on_offer(weights).at(heavy)
}

pub proof fn scores_are_out_of_100(figures: Figures, best: Figures, weights: Weights) {
  claim 0 <= Score(figures, best, weights).total <= 100 * 10
  claim Score(best, best, weights).total == 100 * 10
}

pub proof fn worse_figures_never_score_higher(
  better: Figures,
  worse: Figures,
  best: Figures,
  weights: Weights,
) {
  require every measure: Measure { better.at(measure) <= worse.at(measure) }
  claim Score(worse, best, weights).total <= Score(better, best, weights).total

  spec offer = points_on_offer(weights)
  points_never_rise(offer.cost, better.cost, worse.cost, best.cost)
  points_never_rise(
    offer.groundbreaking, better.groundbreaking, worse.groundbreaking, best.groundbreaking,
  )
  points_never_rise(offer.approval, better.approval, worse.approval, best.approval)
  points_never_rise(offer.risk, better.risk, worse.risk, best.risk)  // That's all four parts.
}

proof fn points_never_rise(on_offer: Points, better: Figure, worse: Figure, best: Figure) {
  require better <= worse
  claim points_earned(on_offer, worse, best) <= points_earned(on_offer, better, best)
}
