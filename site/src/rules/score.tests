const best = Figures { cost: 100, groundbreaking: 30, approval: 60, risk: 10 }

test "each measure earns its share, scaled by how near it is to the best" {
  weights = Weights { cost: 1, groundbreaking: 2, approval: 3, risk: 4 }
  score = Score(Figures { cost: 200, groundbreaking: 30, approval: 90, risk: 30 }, best, weights)
  expect Measure.all.map(measure => score.parts.at(measure)) == [50, 200, 200, 133]
  expect score.total == 583
}

test "shares that don't divide evenly still make the full score" {
  offer = points_on_offer(Weights { cost: 1, groundbreaking: 1, approval: 1, risk: 0 })
  expect Measure.all.map(measure => offer.at(measure)) == [333, 333, 334, 0]
}

test "weights that are all zero count equally" {
  offer = points_on_offer(Weights { cost: 0, groundbreaking: 0, approval: 0, risk: 0 })
  expect Measure.all.all(measure => offer.at(measure) == 250)
}

expect points_earned(250, 0, 0) == 250
expect points_earned(250, 5, 0) == 0
