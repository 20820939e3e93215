// What other rounds would do to the leader, in words that finish the sentence "They would …".
import ../comparison { compare, misses_deadline }
import ../project { Project }
import ../rounds { Rounds }

pub fn consequence(project: Project, leader: Size, rounds: Rounds) -> Text {
  claim match compare(project, rounds).winner {
    none => result == "leave no route that meets the deadline"
    some(next) => result.ends_with("hand the lead to {project.route_name(next)}")
      and result.starts_with("push it past the deadline")
        == misses_deadline(project, project.routes[leader], rounds)
  }

  after = compare(project, rounds)
  winner = after.winner else return "leave no route that meets the deadline"
  handover = "hand the lead to {project.route_name(winner)}"
  if after.outcomes[leader].forecast.is_late() {
    "push it past the deadline and {handover}"
  } else {
    handover
  }
}
