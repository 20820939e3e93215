// Finds which desk, on which round, would change the winner.
import ./city { Desk }
import ./comparison { compare }
import ./project { Project }
import ./rounds { RoundCount, Rounds, max_rounds }

// One desk's row of the grid. `winners` has the winner for each number of rounds at that desk,
// while the other desks stay as they are. `tips_at` is the first round still to come that changes
// it.
pub data DeskRow { key desk: Desk, now: RoundCount, winners: List<Size?>, tips_at: RoundCount? }

// A run of rounds at one desk, through which one route leads.
pub data Stretch { desk: Desk, first: RoundCount, last: RoundCount }

// With a desk held to this round, this route would win.
pub data Cut { desk: Desk, round: RoundCount, winner: Size }

pub spec fn winner_at(project: Project, desk: Desk, round: RoundCount) -> Size? {
  compare(project, project.rounds.setting(desk, round)).winner
}

// The winner that the headline names.
pub spec fn winner_now(project: Project) -> Size? { compare(project, project.rounds).winner }

// This round is still to come and changes the winner, and the winner survives each one before it.
pub spec fn is_tipping_point(project: Project, desk: Desk, round: RoundCount) -> Bool {
  round > project.rounds.at(desk)
    and winner_at(project, desk, round) != winner_now(project)
    and holds_through(project, desk, round - 1)
}

spec fn holds_through(project: Project, desk: Desk, last: Int) -> Bool {
  every round in project.rounds.at(desk)..=max_rounds {
    if round <= last { winner_at(project, desk, round) == winner_now(project) }
  }
}

// All that a row shows is true of the project, and its picked cell agrees with the headline.
spec fn is_true_row(project: Project, row: DeskRow) -> Bool {
  row.now == project.rounds.at(row.desk)
    and row.winners.size == max_rounds + 1
    and every round in 0..=max_rounds { row.winners[round] == winner_at(project, row.desk, round) }
    and row.winners[row.now] == winner_now(project)
    and match row.tips_at {
      some(round) => is_tipping_point(project, row.desk, round)
      none => holds_through(project, row.desk, max_rounds)
    }
}

// Each desk in use has a true row, and no other desk has any.
pub spec fn is_true_grid(project: Project, grid: [DeskRow]) -> Bool {
  every row in grid { project.goes_to(row.desk) and is_true_row(project, row) }
    and every desk: Desk {
      if project.goes_to(desk) {
        any row in grid { row.desk == desk }
      }
    }
}

fn DeskRow.new(project: Project, desk: Desk) -> DeskRow {
  claim result.desk == desk and is_true_row(project, result)

  now = project.rounds.at(desk)
  winners = List.filled_by(
    max_rounds + 1,
    round => compare(project, project.rounds.setting(desk, round)).winner,
  )
  DeskRow { desk, now, tips_at: first_change(winners, now), winners }
}

fn first_change(winners: [Size?], now: RoundCount) -> RoundCount? {
  for round in now + 1..=max_rounds {
    if winners[round] != winners[now] { return round }
  }

  none
}

// How many more rounds at this desk leave the winner as it is.
pub fn DeskRow.rounds_survived(self) -> Int {
  if @tips_at is some(round) { round - @now - 1 } else { max_rounds - @now }
}

pub proof fn the_lead_survives_just_the_rounds_shown(project: Project, row: DeskRow) {
  require is_true_row(project, row)

  spec last = row.now + row.rounds_survived()
  claim row.now <= last <= max_rounds and holds_through(project, row.desk, last)
  claim last == max_rounds or not holds_through(project, row.desk, last + 1)
}

pub fn tipping_grid(project: Project) -> List<DeskRow> {
  claim is_true_grid(project, result)
  claim every later in 0..result.size {
    every earlier in 0..later { result[earlier].desk != result[later].desk }
  }

  project.desks().map(desk => DeskRow(project, desk))
}

// The rows of the desks that would change the winner in the fewest further rounds.
pub fn nearest_tipping_rows(grid: [DeskRow]) -> List<DeskRow> {
  claim result.is_empty() == every row in grid { row.tips_at is none }
  claim every near in result {
    near.tips_at is not none and every row in grid {
      row.tips_at is none or near.rounds_survived() <= row.rounds_survived()
    }
  }

  // They're rows of the grid, and none that ties for nearest is left out.
  claim every near in result { grid.has(near) }
  claim every near in result {
    every row in grid {
      if row.tips_at is not none and row.rounds_survived() == near.rounds_survived() {
        result.has(row)
      }
    }
  }

  tipping = grid.filter(row => row.tips_at is not none)
  fewest = tipping.map(row => row.rounds_survived()).min() else return []
  tipping.filter(row => row.rounds_survived() == fewest)
}

// No desk changes the winner in fewer further rounds than this one does.
pub spec fn is_nearest_tip(project: Project, desk: Desk, round: RoundCount) -> Bool {
  further = round - project.rounds.at(desk)
  project.goes_to(desk) and is_tipping_point(project, desk, round) and every other: Desk {
    if project.goes_to(other) {
      holds_through(project, other, project.rounds.at(other) + further - 1)
    }
  }
}

pub spec fn no_desk_tips(project: Project) -> Bool {
  every desk: Desk {
    if project.goes_to(desk) { holds_through(project, desk, max_rounds) }
  }
}

// This says what `nearest_tipping_rows` means for the project, without `rounds_survived`.
pub proof fn the_nearest_rows_have_the_nearest_tips(project: Project, grid: [DeskRow]) {
  require is_true_grid(project, grid)

  spec tips = nearest_tipping_rows(grid)
  claim tips.is_empty() == no_desk_tips(project)
  claim every row in tips {
    row.tips_at is some(round) and is_nearest_tip(project, row.desk, round)
  }
}

pub proof fn no_nearest_tip_is_left_out(
  project: Project,
  grid: [DeskRow],
  desk: Desk,
  round: RoundCount,
) {
  require is_true_grid(project, grid) and is_nearest_tip(project, desk, round)

  spec tips = nearest_tipping_rows(grid)
  claim any row in tips { row.desk == desk and row.tips_at == round }

  if grid.first_where(row => row.desk == desk) is some(row) {
    prove row.tips_at == round
    prove row.rounds_survived() == tips[0].rounds_survived()
  }
}

// The smallest cut at one desk that would bring some route back inside the deadline.
pub fn smallest_cut(grid: [DeskRow]) -> Cut? {
  claim if result is some(cut) {
    any row in grid {
      row.desk == cut.desk
        and cut.round < row.now
        and row.winners.get(cut.round) == some(some(cut.winner))
        and every other in grid { stays_late(other, row.now - cut.round - 1) }
    }
  }

  claim if result is none {
    every row in grid { stays_late(row, max_rounds) }
  }

  for fewer in 1..=max_rounds {
    for row in grid {
      round = row.now - fewer
      if round >= 0 and row.winners[round] is some(winner) {
        return Cut { desk: row.desk, round, winner }
      }
    }
  }

  none
}

// No cut of up to this many rounds gives the row a winner.
spec fn stays_late(row: DeskRow, fewer: Int) -> Bool {
  every round in 0..row.winners.size {
    if row.now - fewer <= round < row.now { row.winners[round] is none }
  }
}

// Each desk in use has added this many rounds, or all that it had left. The others have added none.
spec fn has_slipped(project: Project, rounds: Rounds, extra: Int) -> Bool {
  every desk: Desk {
    added = if project.goes_to(desk) { extra } else { 0 }
    rounds.at(desk) == min(project.rounds.at(desk) + added, max_rounds)
  }
}

spec fn survives_slipping(project: Project, extra: Int) -> Bool {
  every rounds: Rounds {
    if has_slipped(project, rounds, extra) {
      compare(project, rounds).winner == winner_now(project)
    }
  }
}

// The fewest further rounds that change the winner, if every desk adds them at once. A desk that
// runs out of rounds stays on its last, and the others go on.
pub fn tip_at_every_desk(project: Project) -> (Int, Rounds)? {
  claim if result is some((extra, rounds)) {
    extra >= 1
      and has_slipped(project, rounds, extra)
      and compare(project, rounds).winner != winner_now(project)
  }

  claim if result is some((extra, _)) {
    every fewer in 1..extra { survives_slipping(project, fewer) }
  }

  claim if result is none {
    every extra in 1..=max_rounds { survives_slipping(project, extra) }
  }

  leader = compare(project, project.rounds).winner
  for extra in 1..=max_rounds {
    rounds = project.rounds.adding_up_to_last(extra, project.desks())
    if compare(project, rounds).winner != leader { return (extra, rounds) }
  }

  none
}

// The route wins each cell of the stretch, and neither of the cells beside it.
spec fn is_whole_run(row: DeskRow, position: Size, stretch: Stretch) -> Bool {
  stretch.desk == row.desk
    and stretch.first <= stretch.last < row.winners.size
    and every round in stretch.first..=stretch.last { row.winners[round] == position }
    and (stretch.first == 0 or row.winners[stretch.first - 1] != position)
    and (stretch.last + 1 == row.winners.size or row.winners[stretch.last + 1] != position)
}

spec fn covers(stretches: [Stretch], desk: Desk, round: Int) -> Bool {
  any stretch in stretches {
    stretch.desk == desk and stretch.first <= round <= stretch.last
  }
}

// Everywhere on the grid that the route at this position leads.
pub fn leading_stretches(grid: [DeskRow], position: Size) -> List<Stretch> {
  claim every stretch in result {
    any row in grid { is_whole_run(row, position, stretch) }
  }

  claim every row in grid {
    every round in 0..row.winners.size {
      if row.winners[round] == position { covers(result, row.desk, round) }
    }
  }

  grid.flat_map(row => row.stretches(position))
}

fn DeskRow.stretches(self, position: Size) -> List<Stretch> {
  claim every stretch in result { is_whole_run(self, position, stretch) }
  claim every round in 0..@winners.size {
    if @winners[round] == position { covers(result, @desk, round) }
  }

  var stretches = List<Stretch>(), first = 0
  for round, winner in @winners {
    invariant 0 <= first <= round
    invariant every cell in first..round { @winners[cell] == position }

    // So a run that ends here can't be stretched any further back.
    invariant first == 0 or @winners[first - 1] != position
    invariant every cell in 0..round {
      is_open = cell >= first and round < @winners.size and @winners[round] == position
      if @winners[cell] == position { is_open or covers(stretches, @desk, cell) }
    }

    if winner != position {
      first = round + 1
    } else if round + 1 == @winners.size or @winners[round + 1] != position {
      stretches.push(Stretch { desk: @desk, first, last: round })
    }
  }

  stretches
}
