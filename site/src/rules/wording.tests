import ./city { Dollars }
import ./score { DayWorth, Figures, Score, Weights }

fn read_back(amount: Money) -> Money {
  Money.read(money(amount).replace("$", "").replace(",", "")) else panic("it isn't an amount")
}

test "as they're written, a score's parts add up to it" (
  cost: Dollars,
  groundbreaking: u16,
  approval: u16,
  risk: Dollars,
  weights: Weights,
  day_worth: DayWorth,
) {
  score = Score(Figures { cost, groundbreaking, approval, risk }, weights, day_worth)
  expect read_back(score.total) == score.total
  expect Measure.all.sum(measure => read_back(score.parts.at(measure)).units) == score.total.units
}
