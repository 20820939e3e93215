// One desk's review of one set of drawings, and the order that a route's reviews are kept in.
import json { Json }
import ./city { Days, Desk, Dollars }
import ./rounds { Rounds }

pub const max_reviews = 30

pub data Review {
  key id: Int,
  name: Text,
  desk: Desk,
  first_days: Days,
  round_days: Days,
  fee: Dollars = 0,
  round_fee: Dollars = 0,
  // The redesign that each correction round of this review puts at risk.
  round_exposure: Dollars = 0,
  // The ids of the reviews that have to be approved before this one starts.
  waits_on: List<Int> = [],
  gates_ground: Bool = true,
}

pub Review is Json

// Each review comes after all that it waits on, so no reviews can wait on each other in a circle.
pub type Reviews = List<Review> where 1 <= it.size <= max_reviews and is_in_order(it)

fn is_in_order(reviews: [Review]) -> Bool {
  claim result == every later in 0..reviews.size {
    every earlier in 0..=later { not reviews[earlier].waits_for(reviews[later]) }
  }

  for later in 0..reviews.size {
    for earlier in 0..=later {
      if reviews[earlier].waits_for(reviews[later]) { return false }
    }
  }

  true
}

pub fn Review.title(self) -> Text {
  if @name.is_blank() { @desk.label } else { @name.trim() }
}

pub fn Review.waits_for(self, other: Review) -> Bool { @waits_on.has(other.id) }

// The days from the review's start to its approval, with all its corrections.
pub fn Review.days(self, rounds: Rounds) -> Int { @first_days + rounds.at(@desk) * @round_days }
