// One way of filing a project.
import json { Json }
import ./city { Dollars }
import ./review { Reviews }
import ./rounds { Rounds }

// A route keeps its letter, and so its color, for as long as it's in the project.
pub table Letter | label: Str {
  a              | "A"
  b              | "B"
  c              | "C"
  d              | "D"
  e              | "E"
  f              | "F"
}

pub Letter is Json

pub data Fee { key id: Int, name: Text, amount: Dollars }
pub Fee is Json

pub data Route {
  key letter: Letter,
  name: Text,
  fees: List<Fee>,
  // The redesign that the route puts at risk even if no desk sends anything back.
  exposure: Dollars,
  reviews: Reviews,
}

pub Route is Json

pub fn Route.title(self) -> Text {
  if @name.is_blank() { "Route {@letter.label}" } else { @name.trim() }
}

// What the claims mean by cost and risk. They go review by review, and call none of the sums below.
pub spec fn all_fees(route: Route, rounds: Rounds) -> Int {
  route.fees.sum(fee => fee.amount)
    + route.reviews.sum(review => review.fee + review.round_fee * rounds.at(review.desk))
}

pub spec fn all_exposure(route: Route, rounds: Rounds) -> Int {
  route.exposure + route.reviews.sum(review => review.round_exposure * rounds.at(review.desk))
}

pub fn Route.flat_fees(self) -> Int { @fees.sum(fee => fee.amount) }

pub fn Route.review_fees(self) -> Int { @reviews.sum(review => review.fee) }

pub fn Route.recheck_fees(self, rounds: Rounds) -> Int {
  @reviews.sum(review => rounds.at(review.desk) * review.round_fee)
}

pub fn Route.cost(self, rounds: Rounds) -> Int {
  claim result == all_fees(self, rounds)

  @flat_fees() + @review_fees() + @recheck_fees(rounds)
}

pub fn Route.round_exposure(self, rounds: Rounds) -> Int {
  @reviews.sum(review => rounds.at(review.desk) * review.round_exposure)
}

pub fn Route.risk(self, rounds: Rounds) -> Int {
  claim result == all_exposure(self, rounds)

  @exposure + @round_exposure(rounds)
}

pub fn Route.unused_fee_id(self) -> Int {
  claim every fee in @fees { fee.id != result }

  (@fees.map(fee => fee.id).max() else 0) + 1
}

// A review that took another's id would hold up all that waits on that one.
pub fn Route.unused_review_id(self) -> Int {
  claim every review in @reviews { review.id != result }

  (@reviews.map(review => review.id).max() else 0) + 1
}

pub proof fn more_rounds_never_save_money(route: Route, fewer: Rounds, more: Rounds) {
  require fewer.is_at_most(more)
  claim route.cost(fewer) <= route.cost(more)
  claim route.risk(fewer) <= route.risk(more)
}
