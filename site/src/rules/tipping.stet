// Finds which desk, on which round, would change the winner.
import ./city { Desk }
import ./comparison { compare }
import ./project { Project }
import ./rounds { RoundCount, Rounds, max_rounds }

// One desk's row of the grid. `winners` has the winner for each number of rounds at that desk,
// while the other desks stay as they are. `tips_at` is the first round still to come that changes
// it.
pub data DeskRow { key desk: Desk, now: RoundCount, winners: List<Size?>, tips_at: RoundCount? }

// A run of rounds at one desk, through which one route leads.
pub data Stretch { desk: Desk, first: RoundCount, last: RoundCount }

spec fn winner_at(project: Project, desk: Desk, round: RoundCount) -> Size? {
  compare(project, project.rounds.setting(desk, round)).winner
}

// The winner that the headline names.
spec fn winner_now(project: Project) -> Size? { compare(project, project.rounds).winner }

// This round is still to come and changes the winner, and the winner survives each one before it.
spec fn is_tipping_point(project: Project, desk: Desk, round: RoundCount) -> Bool {
  round > project.rounds.at(desk)
    and winner_at(project, desk, round) != winner_now(project)
    and holds_through(project, desk, round - 1)
}

spec fn holds_through(project: Project, desk: Desk, last: Int) -> Bool {
  every round in project.rounds.at(desk)..=max_rounds {
    if round <= last { winner_at(project, desk, round) == winner_now(project) }
  }
}

// All that a row shows is true of the project, and its picked cell agrees with the headline.
spec fn is_true_row(project: Project, row: DeskRow) -> Bool {
  row.now == project.rounds.at(row.desk)
    and row.winners.size == max_rounds + 1
    and every round in 0..=max_rounds { row.winners[round] == winner_at(project, row.desk, round) }
    and row.winners[row.now] == winner_now(project)
    and match row.tips_at {
      some(round) => is_tipping_point(project, row.desk, round)
      none => holds_through(project, row.desk, max_rounds)
    }
}

// Each desk in use has a true row, and no other desk has any.
pub spec fn is_true_grid(project: Project, grid: [DeskRow]) -> Bool {
  every row in grid { project.goes_to(row.desk) and is_true_row(project, row) }
    and every desk: Desk {
      if project.goes_to(desk) {
        any row in grid { row.desk == desk }
      }
    }
}

fn DeskRow.new(project: Project, desk: Desk) -> DeskRow {
  claim result.desk == desk and is_true_row(project, result)

  now = project.rounds.at(desk)
  winners = List.filled_by(
    max_rounds + 1,
    round => compare(project, project.rounds.setting(desk, round)).winner,
  )
  DeskRow { desk, now, tips_at: first_change(winners, now), winners }
}

fn first_change(winners: [Size?], now: RoundCount) -> RoundCount? {
  for round in now + 1..=max_rounds {
    if winners[round] != winners[now] { return round }
  }

  none
}

// How many more rounds at this desk leave the winner as it is.
pub fn DeskRow.rounds_survived(self) -> Int {
  if @tips_at is some(round) { round - @now - 1 } else { max_rounds - @now }
}

pub proof fn the_lead_survives_just_the_rounds_shown(project: Project, row: DeskRow) {
  require is_true_row(project, row)

  spec last = row.now + row.rounds_survived()
  claim row.now <= last <= max_rounds and holds_through(project, row.desk, last)
  claim last == max_rounds or not holds_through(project, row.desk, last + 1)
}

pub fn tipping_grid(project: Project) -> List<DeskRow> {
  claim is_true_grid(project, result)
  claim every later in 0..result.size {
    every earlier in 0..later { result[earlier].desk != result[later].desk }
  }

  project.desks().map(desk => DeskRow(project, desk))
}

// The desks that would change the winner in the fewest further rounds.
pub fn nearest_tips(grid: [DeskRow]) -> List<DeskRow> {
  claim result.is_empty() == every row in grid { row.tips_at is none }
  claim every near in result {
    near.tips_at is not none and every row in grid {
      row.tips_at is none or near.rounds_survived() <= row.rounds_survived()
    }
  }

  tipping = grid.filter(row => row.tips_at is not none)
  fewest = tipping.map(row => row.rounds_survived()).min() else return []
  tipping.filter(row => row.rounds_survived() == fewest)
}

// The fewest further rounds that change the winner, if every desk adds them at once.
pub fn tip_at_every_desk(project: Project) -> (Int, Rounds)? {
  leader = compare(project, project.rounds).winner
  for extra in 1..=max_rounds {
    rounds = try project.rounds.adding(extra, project.desks())
    if compare(project, rounds).winner != leader { return (extra, rounds) }
  }

  none
}

// Everywhere on the grid that the route at this position leads.
pub fn leading_stretches(grid: [DeskRow], position: Size) -> List<Stretch> {
  var stretches = List<Stretch>()
  for row in grid {
    for round, winner in row.winners {
      if winner != position { continue }
      if round > 0 and row.winners[round - 1] == position {
        stretches[stretches.size - 1].last = round
      } else {
        stretches.push(Stretch { desk: row.desk, first: round, last: round })
      }
    }
  }

  stretches
}
