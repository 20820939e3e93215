// The sentences that open the tipping point: which desks would change the winner soonest, each by
// itself. The spec functions that the claims use are at the end.
import ../city { Desk }
import ../project { Project }
import ../rounds { RoundCount, max_rounds }
import ../sentences { paragraph }
import ../tipping {
  DeskRow, is_nearest_tip, is_true_grid, nearest_tipping_rows, no_desk_tips,
  no_nearest_tip_is_left_out, the_nearest_rows_have_the_nearest_tips, winner_at,
}
import ../wording
import ./consequence { consequence }

// A round that would change the winner. `ending` finishes the sentence "It would …".
data Tip { desk: Desk, round: RoundCount, ending: Text }

pub fn one_desk_sentences(project: Project, leader: Size, grid: [DeskRow]) -> Text {
  claim if is_true_grid(project, grid) { tells_the_nearest_tips(result, project, leader, grid) }
  claim if is_true_grid(project, grid) { names_each_nearest_tip(result, project) }

  tips = nearest_tips(project, leader, grid)
  if tips.is_empty() { no_tip_sentence(leader, grid) } else { tip_sentences(tips) }
}

fn nearest_tips(project: Project, leader: Size, grid: [DeskRow]) -> List<Tip> {
  claim if is_true_grid(project, grid) {
    are_the_nearest_tips(project, leader, result) and result.is_empty() == no_desk_tips(project)
  }

  proof {
    if is_true_grid(project, grid) { the_nearest_rows_have_the_nearest_tips(project, grid) }
  }

  tips = nearest_tipping_rows(grid).filter_map(row => {
    round = try row.tips_at
    ending = consequence(project, leader, project.rounds.setting(row.desk, round))
    Tip { desk: row.desk, round, ending }
  })

  prove every desk: Desk {
    every round: RoundCount {
      if is_true_grid(project, grid) and is_nearest_tip(project, desk, round) {
        any tip in tips { tip.desk == desk and tip.round == round }
      }
    }
  } by {
    no_nearest_tip_is_left_out(project, grid, desk, round)
  }

  tips
}

fn no_tip_sentence(leader: Size, grid: [DeskRow]) -> Text {
  if grid.all(row => row.winners.all(winner => winner == leader)) {
    return "No single desk changes the winner by round {max_rounds}."
  }

  "No further round at one desk changes the winner by round {max_rounds},"
    + " though fewer rounds could."
}

// Tips that would do the same share a sentence. No two routes have one name, so that's just when
// they have the same ending.
fn tip_sentences(tips: [Tip]) -> Text {
  require not tips.is_empty()
  claim tells_each_ending(result, tips)
  claim every tip in tips { names_tip(result, tip.desk, tip.round) }

  paragraph(distinct_endings(tips).map(ending => some(sentence_for(tips, ending))))
}

// Each ending once, in the order of its first tip.
fn distinct_endings(tips: [Tip]) -> List<Text> {
  claim every tip in tips { result.has(tip.ending) }
  claim if tips.size > 0 { result.size > 0 and result[0] == tips[0].ending }

  var endings = List<Text>()
  for tip in tips {
    // `has` would share its compiled code with `Review.waits_for`, and slow the stress test.
    if endings.all(ending => ending != tip.ending) { endings.push(tip.ending) }
  }

  endings
}

fn sentence_for(tips: [Tip], ending: Str) -> Text {
  claim result.ends_with(" would {ending}.")
  claim every tip in tips {
    if tip.ending == ending { names_tip(result, tip.desk, tip.round) }
  }

  alike = tips.filter(tip => tip.ending == ending)
  names = alike.map(tip => wording.desk_round(tip.desk, tip.round))
  "{wording.listed(names, "or")} would {ending}."
}

pub spec fn tells_the_nearest_tips(
  text: Str,
  project: Project,
  leader: Size,
  grid: [DeskRow],
) -> Bool {
  if no_desk_tips(project) {
    if wins_every_cell(project, leader) {
      return text.starts_with("No single desk changes the winner")
    }

    return text.starts_with("No further round at one desk changes the winner")
  }

  tips = nearest_tips(project, leader, grid)
  are_the_nearest_tips(project, leader, tips) and tells_each_ending(text, tips)
}

spec fn wins_every_cell(project: Project, leader: Size) -> Bool {
  every desk: Desk {
    every round: RoundCount {
      if project.goes_to(desk) { winner_at(project, desk, round) == leader }
    }
  }
}

// They're all the rounds that tie for nearest and no other, each with what picking it would do.
spec fn are_the_nearest_tips(project: Project, leader: Size, tips: [Tip]) -> Bool {
  every tip in tips {
    is_nearest_tip(project, tip.desk, tip.round)
      and tip.ending == consequence(project, leader, project.rounds.setting(tip.desk, tip.round))
  }
    and every desk: Desk {
      every round: RoundCount {
        if is_nearest_tip(project, desk, round) {
          any tip in tips { tip.desk == desk and tip.round == round }
        }
      }
    }
}

// The text opens with the first tip's sentence, and has every tip's.
spec fn tells_each_ending(text: Str, tips: [Tip]) -> Bool {
  not tips.is_empty()
    and text.starts_with(sentence_for(tips, tips[0].ending))
    and every tip in tips { text.contains(sentence_for(tips, tip.ending)) }
}

pub spec fn names_each_nearest_tip(text: Str, project: Project) -> Bool {
  every desk: Desk {
    every round: RoundCount {
      if is_nearest_tip(project, desk, round) { names_tip(text, desk, round) }
    }
  }
}

spec fn names_tip(text: Str, desk: Desk, round: RoundCount) -> Bool {
  opaque
  text.contains("{desk.label} round {round}")
}
