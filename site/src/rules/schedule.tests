import ./city { Desk }

fn review_taking(
  id: Int,
  desk: Desk,
  days: u8,
  waits_on: List<Int> = [],
  gates_ground: Bool = true,
) -> Review {
  Review { id, name: desk.label, desk, first_days: days, round_days: 10, waits_on, gates_ground }
}

// Structural and fire both follow zoning, and building follows the two of them.
fn diamond() -> Reviews {
  [
    review_taking(1, :zoning, 20),
    review_taking(2, :structural, 30, waits_on: [1]),
    review_taking(3, :fire, 15, waits_on: [1], gates_ground: false),
    review_taking(4, :building, 5, waits_on: [2, 3], gates_ground: false),
  ]
}

test "reviews that run together take as long as the longer one" {
  schedule = Schedule(diamond(), Rounds())
  expect schedule.spans.map(span => (span.start, span.end))
    == [(0, 20), (20, 50), (20, 35), (50, 55)]
  expect (schedule.groundbreaking, schedule.approval) == (50, 55)
}

test "a correction round moves nothing until it has used up its review's slack" {
  expect Schedule(diamond(), Rounds().setting(:fire, 1)).approval == 55
  twice = Schedule(diamond(), Rounds().setting(:fire, 2))
  expect (twice.groundbreaking, twice.approval) == (50, 60)
}

test "with no review marked for groundbreaking, it waits for final approval" {
  reviews: Reviews = [
    review_taking(1, :zoning, 20, gates_ground: false),
    review_taking(2, :fire, 9, gates_ground: false),
  ]
  expect Schedule(reviews, Rounds()).groundbreaking == 20
}

test "reviews can't wait on themselves or in a circle" {
  expect Reviews.of([review_taking(1, :fire, 1, waits_on: [1])]) is none
  expect Reviews.of([
    review_taking(1, :fire, 1, waits_on: [2]),
    review_taking(2, :fire, 1, waits_on: [1]),
  ]) is none
}
