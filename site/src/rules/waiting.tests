import sim
import ./fixtures { Sketch, quick, sketched_route, steady }
import ./rounds { Rounds }
import ./schedule { Schedule }

test "a review moves below one that it's made to wait on" {
  reviews = with_waits(steady().reviews, 2, [3]) else panic("that's no circle")
  expect reviews.map(review => review.name) == ["Zoning", "Fire", "Frame"]
}

test "removing a review joins up the chain that it was in" {
  reviews = without_review(quick().reviews, 2) else panic("two are left")
  expect reviews.size == 2 and reviews[1].waits_on == [1]
}

test "a wait is offered just when it would be accepted" (first: Sketch, rest: List<Sketch>) {
  reviews = sketched_route(first, rest).reviews
  waiter = reviews[Sim.below(reviews.size)]
  awaited = reviews[Sim.below(reviews.size)]
  waits_on = waiter.waits_on + [awaited.id]

  changed = with_waits(reviews, waiter.id, waits_on)
  expect (changed is not none) == possible_waits(reviews, waiter.id).has(awaited)
  if changed is some(after) {
    expect after.size == reviews.size and after.has(Review { ..waiter, waits_on })
    expect reviews.all(review => review == waiter or after.has(review))
  }
}

test "any review but the only one can go, and that saves no more than its own days" (
  first: Sketch,
  rest: List<Sketch>,
  rounds: Rounds,
) {
  reviews = sketched_route(first, rest).reviews
  removed = reviews[Sim.below(reviews.size)]
  changed = without_review(reviews, removed.id)
  expect (changed is none) == (reviews.size == 1)
  if changed is some(after) {
    saved = Schedule(reviews, rounds).approval - Schedule(after, rounds).approval
    expect 0 <= saved <= removed.days(rounds)
  }
}
