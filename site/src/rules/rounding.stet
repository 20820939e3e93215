// Rounds weighted costs to $100, for showing. Routes are compared only by their exact scores.
import ./comparison { compare, misses_deadline }
import ./project { Project }
import ./score { Measure, Money, Score }

const cents_in_hundred = 10_000

// In dollars, with a half going up.
pub fn nearest_hundred(amount: Money) -> Int {
  claim result % 100 == 0
  claim result * 100 - 5_000 <= amount.units < result * 100 + 5_000

  (amount.units + cents_in_hundred / 2).floor_div(cents_in_hundred) * 100
}

fn hundred_below(amount: Money) -> Int { amount.units.floor_div(cents_in_hundred) * 100 }

fn odd_cents(amount: Money) -> Int { amount.units.floor_mod(cents_in_hundred) }

// The parts' nearest $100s may not add up to the score's. So each part is rounded down, and the
// hundreds that are then missing go to those that lost the most, with the earlier line first.
pub fn rounded_part(score: Score, measure: Measure) -> Int {
  claim result % 100 == 0
  claim result * 100 - 10_000 < score.parts.at(measure).units < result * 100 + 10_000

  part = score.parts.at(measure)
  missing =
    nearest_hundred(score.total) - Measure.all.sum(other => hundred_below(score.parts.at(other)))
  ahead = Measure.all.count(other => {
    (theirs, ours) = (odd_cents(score.parts.at(other)), odd_cents(part))
    theirs > ours or (theirs == ours and Int(other) < Int(measure))
  })

  hundred_below(part) + if ahead * 100 < missing { 100 } else { 0 }
}

spec fn shift(score: Score, measure: Measure) -> Int {
  rounded_part(score, measure) - nearest_hundred(score.parts.at(measure))
}

// The parts that aren't shown at their nearest $100.
pub fn moved_parts(score: Score) -> List<Measure> {
  claim every measure: Measure { result.has(measure) == (shift(score, measure) != 0) }

  Measure.all.filter(measure => {
    rounded_part(score, measure) != nearest_hundred(score.parts.at(measure))
  })
}

// Only an amount of some $90 quadrillion would overflow, which is far past a project's limits.
spec fn can_be_rounded(score: Score) -> Bool {
  nearest_hundred(score.total) returns _ and every measure: Measure {
    rounded_part(score, measure) returns _ and nearest_hundred(score.parts.at(measure)) returns _
  }
}

// An opened score has a line for each of `Measure.all`.
pub proof fn the_shown_parts_add_up_to_the_shown_score(score: Score) {
  require can_be_rounded(score)
  claim Measure.all.sum(measure => rounded_part(score, measure)) == nearest_hundred(score.total)
}

// Moving a part makes up just $100, so no fewer would do. None moves if the nearest $100s add up.
pub proof fn no_more_parts_move_than_have_to(score: Score) {
  spec shortfall = nearest_hundred(score.total)
    - Measure.all.sum(measure => nearest_hundred(score.parts.at(measure)))
  spec moved = Measure.all.count(measure => shift(score, measure) != 0)

  require can_be_rounded(score)

  claim moved * 100 == max(shortfall, -shortfall)

  the_shown_parts_add_up_to_the_shown_score(score)

  // No part is moved up while another is moved down.
  prove every up: Measure {
    every down: Measure { not (shift(score, up) > 0 and shift(score, down) < 0) }
  }

  prove every measure: Measure { shift(score, measure) is -100 | 0 | 100 }
}

pub proof fn a_larger_part_never_looks_smaller(score: Score, small: Measure, large: Measure) {
  require score.parts.at(small) < score.parts.at(large)
  claim rounded_part(score, small) <= rounded_part(score, large)
}

pub proof fn no_route_on_time_looks_better_than_the_winner(
  project: Project,
  winner: Size,
  rival: Size,
) {
  spec now = compare(project, project.rounds)

  require now.winner == winner and rival < project.routes.size
  require not misses_deadline(project, project.routes[rival], project.rounds)

  claim nearest_hundred(now.outcomes[winner].score.total)
    <= nearest_hundred(now.outcomes[rival].score.total)
}

pub proof fn scores_that_look_the_same_are_less_than_a_hundred_apart(one: Money, other: Money) {
  require nearest_hundred(one) == nearest_hundred(other)
  claim one.units - other.units < 10_000
}
