import ./score { Figures, Weights }

// At face value, and a dollar a day, each part is just its figure.
fn score_of(cost: Int, groundbreaking: Int, approval: Int, risk: Int) -> Score {
  weights = Weights { cost: 5, groundbreaking: 5, approval: 5, risk: 5 }
  Score(Figures { cost, groundbreaking, approval, risk }, weights, 1)
}

fn lines(score: Score) -> List<Int> { Measure.all.map(measure => rounded_part(score, measure)) }

test "an amount goes to the nearest $100, and a half goes up" {
  amounts: List<Money> = [0, 49.80, 50, 149.80, 150, 250, 999_950, 1_217_832.80]
  expect amounts.map(nearest_hundred) == [0, 0, 100, 100, 200, 300, 1_000_000, 1_217_800]
}

test "each part is at its nearest $100 when those add up" {
  score = score_of(217_304, 322_560, 268_800, 51_840)
  expect lines(score) == [217_300, 322_600, 268_800, 51_800] and moved_parts(score).is_empty()
}

test "when they'd fall short or run over, the part nearest a half is rounded the other way" {
  expect lines(score_of(130, 245, 300, 410)) == [100, 300, 300, 400]
  expect lines(score_of(170, 280, 355, 0)) == [200, 300, 300, 0]
  expect moved_parts(score_of(170, 280, 355, 0)) == [:approval]
}

test "two parts may have to move, and between equals the earlier line is the higher" {
  expect lines(score_of(49, 49, 49, 49)) == [100, 100, 0, 0]
  expect moved_parts(score_of(49, 49, 49, 49)) == [:cost, :groundbreaking]
  expect lines(score_of(50, 50, 50, 50)) == [100, 100, 0, 0]
  expect moved_parts(score_of(50, 50, 50, 50)) == [:approval, :risk]
}
