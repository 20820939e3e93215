// Works out when each review starts and ends. Days are calendar days, counted from the filing date.
import ./city { Desk }
import ./review { Review, Reviews, max_reviews }
import ./rounds { Rounds, max_rounds }

// Thirty reviews in a row, each of which takes 999 days and then six rounds of as many.
pub const longest_route = 209_790

pub data Span { start: Int, end: Int }

// `spans` has an entry for each review, in the same order.
pub data Schedule { spans: List<Span>, groundbreaking: Int, approval: Int }

// The claims have their own words for a review's days, its waits and what groundbreaking needs.
// They mustn't call the code's helpers for these, or one slip would change both.
pub spec fn days_in_review(review: Review, rounds: Rounds) -> Int {
  review.first_days + review.round_days * rounds.at(review.desk)
}

pub spec fn must_follow(later: Review, earlier: Review) -> Bool { later.waits_on.has(earlier.id) }

pub spec fn holds_up_ground(reviews: [Review], review: Review) -> Bool {
  review.gates_ground or every other in reviews { not other.gates_ground }
}

// A review takes just its own days. It starts on the filing date, or on the very day that the last
// review it waits on ends, so a review that merely runs beside it adds nothing.
pub spec fn is_timed(reviews: [Review], rounds: Rounds, spans: [Span], at: Int) -> Bool {
  require 0 <= at < spans.size <= reviews.size

  start = spans[at].start
  0 <= start
    and spans[at].end == start + days_in_review(reviews[at], rounds)
    and every other in 0..at {
      if must_follow(reviews[at], reviews[other]) { spans[other].end <= start }
    }
    and (start == 0 or any other in 0..at {
      must_follow(reviews[at], reviews[other]) and spans[other].end == start
    })
}

// If no review is marked as needed to break ground, they all are.
pub fn is_gate(reviews: [Review], review: Review) -> Bool {
  review.gates_ground or not reviews.any(other => other.gates_ground)
}

pub fn Schedule.new(reviews: Reviews, rounds: Rounds) -> Schedule {
  claim result.spans.size == reviews.size
  claim every at in 0..reviews.size { is_timed(reviews, rounds, result.spans, at) }

  // Each milestone is the day that the last review it needs ends.
  claim every span in result.spans { span.end <= result.approval }
  claim any span in result.spans { span.end == result.approval }
  claim every at in 0..reviews.size {
    if holds_up_ground(reviews, reviews[at]) { result.spans[at].end <= result.groundbreaking }
  }

  claim any at in 0..reviews.size {
    holds_up_ground(reviews, reviews[at]) and result.spans[at].end == result.groundbreaking
  }

  claim 0 <= result.groundbreaking <= result.approval <= longest_route

  var spans = List<Span>()
  for next, review in reviews {
    invariant spans.size == next

    // Each review so far is timed, and has added at most one longest review to the calendar.
    invariant every at in 0..next { is_timed(reviews, rounds, spans, at) }
    invariant every span in spans { span.end <= next * (longest_route / max_reviews) }

    start = last_end(reviews, spans, other => review.waits_for(other))
    spans.push(Span { start, end: start + review.days(rounds) })
  }

  groundbreaking = last_end(reviews, spans, review => is_gate(reviews, review))
  approval = last_end(reviews, spans, _ => true)
  Schedule { spans, groundbreaking, approval }
}

// The day that the last of the chosen reviews ends, among those that have a span so far.
fn last_end(reviews: [Review], spans: [Span], is_chosen: fn(Review) -> Bool) -> Int {
  require spans.size <= reviews.size
  claim result >= 0
  claim every at in 0..spans.size {
    if is_chosen(reviews[at]) { spans[at].end <= result }
  }

  claim result == 0
    or any at in 0..spans.size { is_chosen(reviews[at]) and spans[at].end == result }

  var last = 0
  for at, span in spans {
    if is_chosen(reviews[at]) { last = max(last, span.end) }
  }

  last
}

// The positions of the reviews on any longest chain. A day more in one would delay final approval.
pub fn Schedule.without_slack(self, reviews: [Review]) -> List<Size> {
  var found = List<Size>()
  for at, review in reverse reviews {
    end = @spans[at].end
    holds_one_up = found.any(next => reviews[next].waits_for(review) and @spans[next].start == end)
    if holds_one_up or end == @approval { found.push(at) }
  }

  found
}

// However many reviews run side by side, together they take as long as the longest one.
pub proof fn parallel_days_are_never_added(reviews: Reviews, rounds: Rounds) {
  require every review in reviews { review.waits_on.is_empty() }
  claim any review in reviews {
    Schedule(reviews, rounds).approval == days_in_review(review, rounds)
  }
}

pub proof fn no_review_starts_early(reviews: Reviews, rounds: Rounds) {
  spec spans = Schedule(reviews, rounds).spans
  claim every at in 0..reviews.size {
    every other in 0..reviews.size {
      if must_follow(reviews[at], reviews[other]) { spans[other].end <= spans[at].start }
    }
  }
}

// A round at one desk adds one round's days to each review there, and none to any other.
pub proof fn a_round_lengthens_only_its_own_desk(reviews: Reviews, rounds: Rounds, desk: Desk) {
  require rounds.at(desk) < max_rounds

  spec before = Schedule(reviews, rounds).spans
  spec after = Schedule(reviews, rounds.setting(desk, rounds.at(desk) + 1)).spans
  claim every at in 0..reviews.size {
    added = if reviews[at].desk == desk { reviews[at].round_days } else { 0 }
    after[at].end - after[at].start == before[at].end - before[at].start + added
  }
}

pub proof fn more_rounds_never_bring_a_date_forward(reviews: Reviews, fewer: Rounds, more: Rounds) {
  require fewer.is_at_most(more)

  spec early = Schedule(reviews, fewer)
  spec late = Schedule(reviews, more)
  claim every at in 0..reviews.size {
    early.spans[at].start <= late.spans[at].start and early.spans[at].end <= late.spans[at].end
  }

  claim early.groundbreaking <= late.groundbreaking and early.approval <= late.approval

  spans_never_move_forward(reviews, fewer, more, early.spans, late.spans, reviews.size)
}

// By induction on the reviews: if none before a review ends sooner, it can't start sooner.
proof fn spans_never_move_forward(
  reviews: [Review],
  fewer: Rounds,
  more: Rounds,
  early: [Span],
  late: [Span],
  count: Int,
) {
  require fewer.is_at_most(more) and 0 <= count <= reviews.size
  require early.size == reviews.size and late.size == reviews.size
  require every at in 0..count {
    is_timed(reviews, fewer, early, at) and is_timed(reviews, more, late, at)
  }

  claim every at in 0..count {
    early[at].start <= late[at].start and early[at].end <= late[at].end
  }

  if count > 0 {
    spans_never_move_forward(reviews, fewer, more, early, late, count - 1)
  }
}

// By induction on the reviews: each is timed by those before it alone.
pub proof fn adding_reviews_moves_no_other(
  fewer: Reviews,
  more: Reviews,
  rounds: Rounds,
  count: Int,
) {
  require 0 <= count <= fewer.size <= more.size
  require every at, review in fewer { more[at] == review }
  claim every at in 0..count {
    Schedule(more, rounds).spans[at] == Schedule(fewer, rounds).spans[at]
  }

  if count > 0 {
    adding_reviews_moves_no_other(fewer, more, rounds, count - 1)
  }
}
