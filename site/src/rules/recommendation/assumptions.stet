// The recommendation's last paragraph, which says what its figures rest on.
import ../project { Project }
import ../sentences { paragraph }
import ../wording { dollars, long_date }

pub fn assumptions(project: Project) -> Text {
  corrected = project.desks().filter(desk => project.rounds.at(desk) > 0)
  counts = corrected.map(desk => "{desk.label} {project.rounds.at(desk)}").join(", ")
  rounds = if corrected.is_empty() {
    "no correction rounds"
  } else {
    "only these correction rounds: {counts}"
  }

  paragraph([
    "Assumes filing on {long_date(project.filed_on)}, and {rounds}.",
    project.deadline.map(date => "{project.deadline_for.label} is due by {long_date(date)}."),
    "A day is valued at {dollars(project.day_worth())}.",
  ])
}
