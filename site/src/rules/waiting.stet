// Changes to which reviews a route has, and to which wait on which.
import ./comparison { misses_deadline }
import ./project { Project }
import ./review { Review, Reviews }
import ./rounds { Rounds }
import ./route { Route }
import ./schedule { Schedule, adding_reviews_moves_no_other }

// The reviews that this one could wait on without making a circle.
pub fn possible_waits(reviews: Reviews, id: Int) -> List<Review> {
  var downstream: List<Int> = [id]
  for review in reviews {
    if review.waits_on.any(other => downstream.has(other)) { downstream.push(review.id) }
  }

  reviews.filter(review => not downstream.has(review.id))
}

// Returns none if the reviews would then wait on each other in a circle.
pub fn with_waits(reviews: Reviews, id: Int, waits_on: [Int]) -> Reviews? {
  // No review is lost or repeated, and nothing changes but the order and that review's waits.
  claim if result is some(after) {
    after.size == reviews.size and every review in reviews {
      after.has(if review.id == id { Review { ..review, waits_on } } else { review })
    }
  }

  put_in_order(reviews.map(review => if review.id == id {
    Review { ..review, waits_on }
  } else {
    review
  }))
}

// Moves a review down only as far as it has to go to follow all that it waits on.
fn put_in_order(take unplaced: List<Review>) -> Reviews? {
  claim if result is some(ordered) { is_permutation(ordered, old unplaced) }

  var placed = List<Review>()
  while not unplaced.is_empty() {
    invariant is_permutation(placed + unplaced, old unplaced)

    ready = try unplaced.find_where(review => not unplaced.any(other => review.waits_for(other)))
    placed.push(unplaced.remove(ready))
  }

  Reviews.of(placed)
}

spec fn takes_over_waits(before: Review, after: Review, removed: Review) -> Bool {
  after == Review { ..before, waits_on: after.waits_on } and every other: Int {
    after.waits_on.has(other)
      == ((before.waits_on.has(other) and other != removed.id)
        or (before.waits_on.has(removed.id) and removed.waits_on.has(other)))
  }
}

// Whatever waited on the removed review now waits on what that one did, so the rest keep their
// sequence. Returns none for a route's only review.
pub fn without_review(reviews: Reviews, id: Int) -> Reviews? {
  spec kept = reviews.filter(review => review.id != id)
  claim if result is some(after) and reviews.first_where(review => review.id == id) is some(gone) {
    after.size == kept.size
      and every at in 0..kept.size { takes_over_waits(kept[at], after[at], gone) }
  }

  removed = try reviews.first_where(review => review.id == id)
  var rest = reviews.filter(review => review.id != id)
  for edit review in rest {
    if not review.waits_for(removed) { continue }
    review.waits_on.retain(other => other != id and not removed.waits_on.has(other))
    review.waits_on.extend(removed.waits_on)
  }

  Reviews.of(rest)
}

// While no review is marked as needed to break ground, they all count, and marking the new one
// would let the rest off. So it's marked just if another is. Returns none if the route has no room
// for it.
pub fn with_review(reviews: Reviews, added: Review) -> Reviews? {
  gates_ground = reviews.any(review => review.gates_ground)
  Reviews.of(copy reviews + [Review { ..added, gates_ground }])
}

pub proof fn adding_a_review_never_helps_a_route(
  project: Project,
  route: Route,
  rounds: Rounds,
  added: Review,
  reviews: Reviews,
) {
  require with_review(route.reviews, added) == reviews

  spec before = Schedule(route.reviews, rounds)
  spec after = Schedule(reviews, rounds)
  claim every at, span in before.spans { after.spans[at] == span }
  claim before.groundbreaking <= after.groundbreaking and before.approval <= after.approval
  claim if misses_deadline(project, route, rounds) {
    misses_deadline(project, Route { ..route, reviews }, rounds)
  }

  adding_reviews_moves_no_other(route.reviews, reviews, rounds, route.reviews.size)
}
