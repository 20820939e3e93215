// Rounds weighted costs to $100, for showing. Routes are compared only by their exact scores.
import ./score { Measure, Money, Score }

const cents_in_hundred = 10_000

// In dollars, with a half going up.
pub fn nearest_hundred(amount: Money) -> Int {
  claim result % 100 == 0
  claim result * 100 - 5_000 <= amount.units < result * 100 + 5_000

  (amount.units + cents_in_hundred / 2).floor_div(cents_in_hundred) * 100
}

fn hundred_below(amount: Money) -> Int { amount.units.floor_div(cents_in_hundred) * 100 }

fn odd_cents(amount: Money) -> Int { amount.units.floor_mod(cents_in_hundred) }

// The parts' nearest $100s may not add up to the score's. So each part is rounded down, and the
// hundreds that are then missing go to those that lost the most, with the earlier line first.
pub fn rounded_part(score: Score, measure: Measure) -> Int {
  claim result % 100 == 0
  claim result * 100 - 10_000 < score.parts.at(measure).units < result * 100 + 10_000

  part = score.parts.at(measure)
  missing =
    nearest_hundred(score.total) - Measure.all.sum(other => hundred_below(score.parts.at(other)))
  ahead = Measure.all.count(other => {
    (theirs, ours) = (odd_cents(score.parts.at(other)), odd_cents(part))
    theirs > ours or (theirs == ours and Int(other) < Int(measure))
  })

  hundred_below(part) + if ahead * 100 < missing { 100 } else { 0 }
}

// The parts that aren't shown at their nearest $100.
pub fn moved_parts(score: Score) -> List<Measure> {
  Measure.all.filter(measure => {
    rounded_part(score, measure) != nearest_hundred(score.parts.at(measure))
  })
}
