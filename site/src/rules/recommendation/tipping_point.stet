// The tipping point, when there's a winner. The spec functions that the claims use are at the end.
import ../city { Desk }
import ../project { Project }
import ../rounds { max_rounds }
import ../sentences { paragraph }
import ../tipping { DeskRow, is_true_grid, tip_at_every_desk }
import ../wording
import ./consequence { consequence }
import ./one_desk { names_each_nearest_tip, one_desk_sentences, tells_the_nearest_tips }

pub fn tipping_point(project: Project, leader: Size, grid: [DeskRow]) -> Text {
  claim if is_true_grid(project, grid) {
    tells_the_nearest_tips(result, project, leader, grid)
      and names_each_nearest_tip(result, project)
  }

  claim closes_with(
    result,
    every_desk_sentence(project, leader),
    unchecked_rounds_sentence(project),
  )

  // A desk whose next round wasn't tried is never passed off as safe.
  claim every desk: Desk {
    if is_out_of_rounds(project, desk) { warns_of(result, desk) }
  }

  paragraph([
    one_desk_sentences(project, leader, grid),
    every_desk_sentence(project, leader),
    unchecked_rounds_sentence(project),
  ])
}

fn every_desk_sentence(project: Project, leader: Size) -> Text? {
  claim match tip_at_every_desk(project) {
    none => result is none
    some((extra, rounds)) => result is some(text)
      and text.starts_with("Adding {wording.rounds(extra)} at every desk")
      and text.ends_with(" would {consequence(project, leader, rounds)}.")
  }

  (extra, rounds) = try tip_at_every_desk(project)
  runs_out = extra > project.rounds_left()
  where_added = if runs_out { "at every desk, up to round {max_rounds}," } else { "at every desk" }
  "Adding {wording.rounds(extra)} {where_added} would {consequence(project, leader, rounds)}."
}

fn unchecked_rounds_sentence(project: Project) -> Text? {
  claim (result is none) == every desk: Desk { not is_out_of_rounds(project, desk) }
  claim every desk: Desk {
    if is_out_of_rounds(project, desk) { result is some(text) and warns_of(text, desk) }
  }

  desks = project.desks().filter(desk => project.rounds.at(desk) == max_rounds)
  if desks.is_empty() { return none }
  desks_are = wording.listed_with_verb(desks.map(desk => Text(desk.label)))
  prove every desk: Desk {
    if is_out_of_rounds(project, desk) { desks.has(desk) and desks_are.contains(desk.label) }
  }

  "{desks_are} on round {max_rounds}, and later rounds aren't checked."
}

// The text ends with whichever of these sentences there are, in this order.
spec fn closes_with(text: Str, first: Text?, second: Text?) -> Bool {
  match (first, second) {
    (some(one), some(other)) => text.ends_with(" {one} {other}")
    (some(only), none) | (none, some(only)) => text.ends_with(" {only}")
    (none, none) => true
  }
}

spec fn is_out_of_rounds(project: Project, desk: Desk) -> Bool {
  project.goes_to(desk) and project.rounds.at(desk) == 6
}

spec fn warns_of(text: Str, desk: Desk) -> Bool {
  text.contains(desk.label) and text.ends_with(" on round 6, and later rounds aren't checked.")
}
