// Finds which desk, on which round, would change the winner.
import ./city { Desk }
import ./comparison { compare }
import ./project { Project }
import ./rounds { RoundCount, Rounds, max_rounds }

// One desk's row of the grid. `winners` has the winner for each number of rounds at that desk,
// while the other desks stay as they are. `tips_at` is the first round still to come that changes
// it.
pub data DeskRow { key desk: Desk, now: RoundCount, winners: List<Size?>, tips_at: RoundCount? }

// A run of rounds at one desk, through which one route leads.
pub data Stretch { desk: Desk, first: RoundCount, last: RoundCount }

spec fn winner_at(project: Project, desk: Desk, round: RoundCount) -> Size? {
  compare(project, project.rounds.setting(desk, round)).winner
}

fn DeskRow.new(project: Project, desk: Desk) -> DeskRow {
  spec leader = winner_at(project, desk, project.rounds.at(desk))
  claim result.desk == desk and result.now == project.rounds.at(desk)
  claim result.winners.size == max_rounds + 1
  claim every round in 0..=max_rounds { result.winners[round] == winner_at(project, desk, round) }

  // The named round does change the winner, and the leader survives every round before it.
  claim if result.tips_at is some(round) {
    round > result.now and winner_at(project, desk, round) != leader
  }

  claim every round in result.now..=max_rounds {
    if round <= result.now + result.rounds_survived() { winner_at(project, desk, round) == leader }
  }

  now = project.rounds.at(desk)
  winners = List.filled_by(
    max_rounds + 1,
    round => compare(project, project.rounds.setting(desk, round)).winner,
  )
  DeskRow { desk, now, tips_at: first_change(winners, now), winners }
}

fn first_change(winners: [Size?], now: RoundCount) -> RoundCount? {
  for round in now + 1..=max_rounds {
    if winners[round] != winners[now] { return round }
  }

  none
}

// How many more rounds at this desk leave the winner as it is.
pub fn DeskRow.rounds_survived(self) -> Int {
  if @tips_at is some(round) { round - @now - 1 } else { max_rounds - @now }
}

pub fn tipping_grid(project: Project) -> List<DeskRow> {
  project.desks().map(desk => DeskRow(project, desk))
}

// The desks that would change the winner in the fewest further rounds.
pub fn nearest_tips(grid: [DeskRow]) -> List<DeskRow> {
  claim result.is_empty() == every row in grid { row.tips_at is none }
  claim every near in result {
    near.tips_at is not none and every row in grid {
      row.tips_at is none or near.rounds_survived() <= row.rounds_survived()
    }
  }

  tipping = grid.filter(row => row.tips_at is not none)
  fewest = tipping.map(row => row.rounds_survived()).min() else return []
  tipping.filter(row => row.rounds_survived() == fewest)
}

// The fewest further rounds that change the winner, if every desk adds them at once.
pub fn tip_at_every_desk(project: Project) -> (Int, Rounds)? {
  leader = compare(project, project.rounds).winner
  for extra in 1..=max_rounds {
    rounds = try project.rounds.adding(extra, project.desks())
    if compare(project, rounds).winner != leader { return (extra, rounds) }
  }

  none
}

// Everywhere on the grid that the route at this position leads.
pub fn leading_stretches(grid: [DeskRow], position: Size) -> List<Stretch> {
  var stretches = List<Stretch>()
  for row in grid {
    for round, winner in row.winners {
      if winner != position { continue }
      if round > 0 and row.winners[round - 1] == position {
        stretches[stretches.size - 1].last = round
      } else {
        stretches.push(Stretch { desk: row.desk, first: round, last: round })
      }
    }
  }

  stretches
}
