const figures = Figures { cost: 201, groundbreaking: 30, approval: 90, risk: 33 }

fn parts_of(score: Score) -> List<Money> { Measure.all.map(measure => score.parts.at(measure)) }

test "each part is its dollars, or its days at a day's worth, times its own multiplier" {
  score = Score(figures, Weights { cost: 1, groundbreaking: 2, approval: 3, risk: 4 }, 7)
  expect parts_of(score) == [40.20, 84, 378, 26.40]
  expect score.total == 528.60
}

test "weights that are all zero each count as 5" {
  score = Score(figures, Weights { cost: 0, groundbreaking: 0, approval: 0, risk: 0 }, 7)
  expect parts_of(score) == [201, 210, 630, 33]
}

test "days that are worth nothing add nothing" {
  score = Score(figures, Weights { cost: 10, groundbreaking: 10, approval: 10, risk: 0 }, 0)
  expect parts_of(score) == [402, 0, 0, 0]
}
