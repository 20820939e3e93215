// Opens each of a route's four figures into the items that add up to it.
import ./review { Review }
import ./rounds { Rounds }
import ./route { Route }
import ./schedule { Schedule, is_gate }
import ./score { Measure }

pub data Item { name: Text, amount: Int }

pub fn breakdown(route: Route, rounds: Rounds, measure: Measure) -> List<Item> {
  schedule = Schedule(route.reviews, rounds)
  match measure {
    :cost => [
      Item { name: "Flat fees", amount: route.flat_fees() },
      Item { name: "First reviews", amount: route.review_fees() },
      Item { name: "Rechecks", amount: route.recheck_fees(rounds) },
    ]
    :groundbreaking =>
      chain_to_ground(route.reviews, schedule).map(review => days_item(review, rounds))
    :approval => chain_to_approval(route.reviews, schedule).map(review => days_item(review, rounds))
    :risk => [
      Item { name: "Exposure at filing", amount: route.exposure },
      Item { name: "Added by corrections", amount: route.round_exposure(rounds) },
    ]
  }
}

fn days_item(review: Review, rounds: Rounds) -> Item {
  Item { name: review.title(), amount: review.days(rounds) }
}

fn chain_to_ground(reviews: [Review], schedule: Schedule) -> List<Review> {
  chain_to(reviews, schedule, schedule.groundbreaking, review => is_gate(reviews, review))
}

pub fn chain_to_approval(reviews: [Review], schedule: Schedule) -> List<Review> {
  chain_to(reviews, schedule, schedule.approval, _ => true)
}

// The reviews that set a milestone's day, each of which waits on the one before it.
fn chain_to(
  reviews: [Review],
  schedule: Schedule,
  day: Int,
  is_needed: fn(Review) -> Bool,
) -> List<Review> {
  var chain = List<Review>(), end = day
  for at, review in reverse reviews {
    is_linked = if chain.first() is some(next) { next.waits_for(review) } else { is_needed(review) }
    if is_linked and schedule.spans[at].end == end {
      chain.insert(0, review)
      end = schedule.spans[at].start
    }
  }

  chain
}
