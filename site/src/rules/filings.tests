import ./rounds { Rounds }
import ./schedule { Schedule }

test "an outside firm halves the city's days, at three times its fees" {
  review = Filing.outside.draft(Scope { millions: 10 }, :a).reviews[3]
  expect review.name == "Outside code check"
  expect (review.first_days, review.round_days, review.fee, review.round_fee)
    == (15, 8, 19_200, 6_000)
}

test "a structural round puts more at risk once the foundation has gone ahead" {
  routes = [Filing.complete, :foundation].map(filing => filing.draft(Scope { millions: 10 }, :a))
  expect routes.map(route => route.round_exposure(Rounds().setting(:structural, 1)))
    == [2_000, 8_000 + 2_000]
}

test "the city checks no plans until the land use is settled" (
  filing: Filing,
  scope: Scope,
  rounds: Rounds,
) {
  reviews = filing.draft(scope, :a).reviews
  spans = Schedule(reviews, rounds).spans
  zoning = 28 + 18 * rounds.at(:zoning)
  landmarks = if scope.is_historic { 35 + 28 * rounds.at(:landmarks) } else { 0 }
  for at, review in reviews {
    if review.desk is :zoning | :landmarks | :public_works or review.name.starts_with("Outside") {
      continue
    }

    expect spans[at].start >= max(zoning, landmarks)
  }
}
