// Opens each of a route's four figures into the items that add up to it.
import ./comparison { compare }
import ./project { Project }
import ./review { Review }
import ./rounds { Rounds }
import ./route { Route, all_exposure, all_fees }
import ./schedule { Schedule, Span, holds_up_ground, is_gate, must_follow }
import ./score { Measure }

pub data Item { name: Text, amount: Int }

// A chain is a list of reviews' positions. Each waits on the one before it, and starts on the day
// that it ends.
spec fn is_linked_up(reviews: [Review], spans: [Span], chain: [Size]) -> Bool {
  every at in chain { at < reviews.size and at < spans.size } and every link in 1..chain.size {
    must_follow(reviews[chain[link]], reviews[chain[link - 1]])
      and spans[chain[link - 1]].end == spans[chain[link]].start
  }
}

spec fn none_run_together(spans: [Span], chain: [Size]) -> Bool {
  require every at in chain { at < spans.size }

  every later in 0..chain.size {
    every earlier in 0..later { spans[chain[earlier]].end <= spans[chain[later]].start }
  }
}

// The items are the reviews of this chain, each with its own name and the days of its own bar.
spec fn lists_chain(items: [Item], reviews: [Review], spans: [Span], chain: [Size]) -> Bool {
  items.size == chain.size
    and not chain.is_empty()
    and is_linked_up(reviews, spans, chain)
    and none_run_together(spans, chain)
    and every link in 0..chain.size {
      at = chain[link]
      items[link].name == reviews[at].title()
        and items[link].amount == spans[at].end - spans[at].start
    }
}

pub fn breakdown(route: Route, rounds: Rounds, measure: Measure) -> List<Item> {
  spec reviews = route.reviews
  spec timed = Schedule(reviews, rounds)
  claim result.sum(item => item.amount) == match measure {
    :cost => all_fees(route, rounds)
    :groundbreaking => timed.groundbreaking
    :approval => timed.approval
    :risk => all_exposure(route, rounds)
  }

  claim if measure == :groundbreaking {
    chain = chain_to_ground(reviews, timed)
    lists_chain(result, reviews, timed.spans, chain)
      and holds_up_ground(reviews, reviews[chain[chain.size - 1]])
  }

  claim if measure == :approval {
    lists_chain(result, reviews, timed.spans, chain_to_approval(reviews, timed))
  }

  schedule = Schedule(route.reviews, rounds)
  match measure {
    :cost => [
      Item { name: "Flat fees", amount: route.flat_fees() },
      Item { name: "First reviews", amount: route.review_fees() },
      Item { name: "Rechecks", amount: route.recheck_fees(rounds) },
    ]
    :groundbreaking => days_items(route.reviews, schedule, chain_to_ground(route.reviews, schedule))
    :approval => days_items(route.reviews, schedule, chain_to_approval(route.reviews, schedule))
    :risk => [
      Item { name: "Exposure at filing", amount: route.exposure },
      Item { name: "Added by corrections", amount: route.round_exposure(rounds) },
    ]
  }
}

// The two sides of each sum under a score are worked out apart, and this says that they agree.
pub proof fn each_sum_comes_to_the_figure_shown(
  project: Project,
  rounds: Rounds,
  position: Size,
  measure: Measure,
) {
  require position < project.routes.size

  spec figures = compare(project, rounds).outcomes[position].forecast.figures
  claim breakdown(project.routes[position], rounds, measure).sum(item => item.amount)
    == figures.at(measure)
}

fn days_items(reviews: [Review], schedule: Schedule, chain: [Size]) -> List<Item> {
  chain.map(at => Item {
    name: reviews[at].title(),
    amount: schedule.spans[at].end - schedule.spans[at].start,
  })
}

fn chain_to_ground(reviews: [Review], schedule: Schedule) -> List<Size> {
  chain_to(reviews, schedule.spans, schedule.groundbreaking, review => is_gate(reviews, review))
}

fn chain_to_approval(reviews: [Review], schedule: Schedule) -> List<Size> {
  chain_to(reviews, schedule.spans, schedule.approval, _ => true)
}

spec fn days_along(spans: [Span], chain: [Size]) -> Int {
  chain.sum(at => if at < spans.size { spans[at].end - spans[at].start } else { 0 })
}

// The positions of the reviews that set a milestone's day, found by walking back from it.
fn chain_to(
  reviews: [Review],
  spans: [Span],
  day: Int,
  is_needed: fn(Review) -> Bool,
) -> List<Size> {
  require spans.size >= reviews.size

  spec runs_forward = every span in spans { span.start <= span.end }
  claim is_linked_up(reviews, spans, result)
  claim if runs_forward { none_run_together(spans, result) }
  claim result.is_empty()
    == every at in 0..reviews.size { not (is_needed(reviews[at]) and spans[at].end == day) }
  claim if result.last() is some(last) { is_needed(reviews[last]) and spans[last].end == day }
  claim if result.first() is some(first) {
    spans[first].start + days_along(spans, result) == day and every other in 0..first {
      not (must_follow(reviews[first], reviews[other]) and spans[other].end == spans[first].start)
    }
  }

  var chain = List<Size>(), end = day
  for at, review in reverse reviews {
    invariant end + days_along(spans, chain) == day
    invariant if chain.first() is some(first) {
      end == spans[first].start and every other in at..first {
        not (must_follow(reviews[first], reviews[other]) and spans[other].end == end)
      }
    }

    is_linked = if chain.first() is some(next) {
      reviews[next].waits_for(review)
    } else {
      is_needed(review)
    }

    if is_linked and spans[at].end == end {
      chain.insert(0, at)
      end = spans[at].start
    }
  }

  chain
}
