import ./city { Dollars }
import ./rounding { rounded_part }
import ./score { DayWorth, Figures, Score, Weights }

fn read_back(amount: Str) -> Int {
  amount.replace("$", "").replace(",", "").to_int() else panic("it isn't an amount")
}

test "as they're written, a score's parts add up to it" (
  cost: Dollars,
  groundbreaking: u16,
  approval: u16,
  risk: Dollars,
  weights: Weights,
  day_worth: DayWorth,
) {
  score = Score(Figures { cost, groundbreaking, approval, risk }, weights, day_worth)
  total = read_back(weighted_cost(score.total))
  expect total == nearest_hundred(score.total)
  expect Measure.all.sum(measure => read_back(dollars(rounded_part(score, measure)))) == total
}
