// When every route is late, the tipping point gives the smallest cut that would put one on time.
import ../city { Desk }
import ../project { Project }
import ../rounds { max_rounds }
import ../tipping { Cut, DeskRow, is_true_grid, smallest_cut, winner_at }
import ../wording

pub fn way_back(project: Project, grid: [DeskRow]) -> Text {
  spec is_current = is_true_grid(project, grid)
  claim if is_current and smallest_cut(grid) is some(cut) {
    fewer = project.rounds.at(cut.desk) - cut.round
    fewer > 0
      and winner_at(project, cut.desk, cut.round) == cut.winner
      and no_cut_helps(project, fewer - 1)
      and result.starts_with("Holding {cut.desk.label} to {wording.rounds(cut.round)}")
      and result.ends_with("{project.route_name(cut.winner)} on time.")
  }

  claim if is_current and smallest_cut(grid) is none {
    no_cut_helps(project, max_rounds) and result.ends_with("isn't enough to meet it.")
  }

  Cut { desk, round, winner } =
    smallest_cut(grid) else return "Cutting rounds at any one desk isn't enough to meet it."
  rescued = project.route_name(winner)
  "Holding {desk.label} to {wording.rounds(round)} would put {rescued} on time."
}

// Every route is still late after any cut of up to this many rounds at one desk.
spec fn no_cut_helps(project: Project, fewer: Int) -> Bool {
  every desk: Desk {
    every round in 0..project.rounds.at(desk) {
      if project.goes_to(desk) and project.rounds.at(desk) - round <= fewer {
        winner_at(project, desk, round) is none
      }
    }
  }
}
