// What the recommendation says of the stress test, when there's a winner.
import ../comparison { Comparison }
import ../mixes { mix_name }
import ../project { Project }
import ../sentences { paragraph }
import ../stress { StressTest, unchecked_mixes }
import ../wording { gap }
import ./consequence { consequence }

pub fn stress_paragraph(
  project: Project,
  comparison: Comparison,
  winner: Size,
  found: StressTest,
) -> Text {
  paragraph([
    record_sentence(project, winner, found),
    hidden_tip_sentence(project, winner, found),
    safest_sentence(project, comparison, winner, found),
    if found.is_cut_short { unchecked_mixes } else { none },
  ])
}

fn record_sentence(project: Project, winner: Size, found: StressTest) -> Text {
  record = found.routes[winner]
  late = if project.deadline is none { "" } else { " and is late in {record.late.with_commas()}" }
  "With up to {wording.more_rounds(project.further_rounds)}, it wins {record.wins.with_commas()}"
    + " of {wording.mixes(found.mixes)}{late}."
}

fn hidden_tip_sentence(project: Project, winner: Size, found: StressTest) -> Text? {
  claim match found.hidden_tip {
    none => result is none
    some(mix) => result is some(text)
      and text.starts_with("{mix_name(project.rounds, mix)} would")
      and text.ends_with(" {consequence(project, winner, mix)}.")
  }

  mix = try found.hidden_tip
  "{mix_name(project.rounds, mix)} would together {consequence(project, winner, mix)}."
}

fn safest_sentence(
  project: Project,
  comparison: Comparison,
  winner: Size,
  found: StressTest,
) -> Text? {
  safest = found.safest(comparison)
  if safest == winner { return none }
  extra = gap(comparison.outcomes[winner].score.total, comparison.outcomes[safest].score.total)
  "{project.route_name(safest)} is safest: late in {found.routes[safest].late.with_commas()},"
    + " for {extra} more in weighted cost."
}
