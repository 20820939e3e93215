// Puts a comparison into the few sentences that the expediter sends to the developer.
import ./city { Desk }
import ./comparison { Comparison, compare, misses_deadline }
import ./mixes { mix_name }
import ./project { Project }
import ./rounds { RoundCount, Rounds, max_rounds }
import ./sentences { paragraph }
import ./stress { StressTest, unchecked_mixes }
import ./tipping {
  Cut, DeskRow, is_nearest_tip, is_true_grid, nearest_tipping_rows, no_desk_tips,
  no_nearest_tip_is_left_out, smallest_cut, the_nearest_rows_have_the_nearest_tips,
  tip_at_every_desk, winner_at, winner_now,
}
import ./wording { dollars, gap, long_date, margin }

// A round that would change the winner. `ending` finishes the sentence "It would …".
data Tip { desk: Desk, round: RoundCount, ending: Text }

pub data Recommendation {
  headline: Text,
  summary: Text,
  tipping_point: Text,
  // It's none when there's no winner.
  stress_test: Text? = none,
  assumptions: Text,
}

pub fn Recommendation.new(
  project: Project,
  comparison: Comparison,
  grid: [DeskRow],
  stress_test: StressTest,
) -> Recommendation {
  spec is_current = comparison == compare(project, project.rounds) and is_true_grid(project, grid)
  claim if is_current and winner_now(project) is some(leader) {
    result.headline == project.route_name(leader)
      and tells_the_nearest_tips(result.tipping_point, project, leader, grid)
      and names_each_nearest_tip(result.tipping_point, project)
  }

  claim if is_current and winner_now(project) is some(leader) {
    closes_with(
      result.tipping_point,
      every_desk_sentence(project, leader),
      unchecked_rounds_sentence(project),
    )
  }

  // A desk whose next round wasn't tried is never passed off as safe.
  claim if is_current and winner_now(project) is not none {
    every desk: Desk {
      if is_out_of_rounds(project, desk) { warns_of(result.tipping_point, desk) }
    }
  }

  claim if is_current and winner_now(project) is none {
    result.headline == "No route meets the deadline"
      and result.tipping_point == way_back(project, grid)
  }

  claim (result.stress_test is none) == (comparison.winner is none)

  winner = comparison.winner else return Recommendation {
    headline: "No route meets the deadline",
    summary: nearest_miss(project, comparison),
    tipping_point: way_back(project, grid),
    assumptions: assumptions(project),
  }

  Recommendation {
    headline: project.route_name(winner),
    summary: summary(project, comparison, winner),
    tipping_point: paragraph([
      one_desk_sentences(project, winner, grid),
      every_desk_sentence(project, winner),
      unchecked_rounds_sentence(project),
    ]),
    stress_test: stress_paragraph(project, comparison, winner, stress_test),
    assumptions: assumptions(project),
  }
}

pub fn Recommendation.message(self, project: Project) -> Text {
  claim result.starts_with("{project.title()}: {@headline}.")
  claim result.contains("Tipping point: {@tipping_point}")
  claim if @stress_test is some(text) { result.contains("{@tipping_point}\n\nStress test: {text}") }

  heading = "{project.title()}: {@headline}."
  stressed = @stress_test.map(text => "\n\nStress test: {text}") else ""
  "{heading}\n\n{@summary}\n\nTipping point: {@tipping_point}{stressed}\n\n{@assumptions}"
}

fn summary(project: Project, comparison: Comparison, winner: Size) -> Text {
  forecast = comparison.outcomes[winner].forecast
  figures = forecast.figures
  paragraph([
    "It breaks ground on {long_date(project.date_of(figures.groundbreaking))} and has final approval"
      + " on {long_date(project.date_of(figures.approval))}, for {dollars(figures.cost)} in fees"
      + " and {dollars(figures.risk)} of redesign exposure.",
    forecast.spare_days.map(days => "It meets the deadline with {margin(days)}."),
    lead_sentence(project, comparison, winner),
  ])
}

fn lead_sentence(project: Project, comparison: Comparison, winner: Size) -> Text? {
  second = try comparison.ranking().get(1)
  if comparison.outcomes[second].forecast.is_late() { return "No other route does." }

  rival = project.route_name(second)
  (ours, theirs) = (comparison.outcomes[winner].score, comparison.outcomes[second].score)
  if ours.total == theirs.total {
    "It ties with {rival} in weighted cost."
  } else {
    "It leads {rival} by {gap(ours.total, theirs.total)} in weighted cost."
  }
}

// The text ends with whichever of these sentences there are, in this order.
spec fn closes_with(text: Str, first: Text?, second: Text?) -> Bool {
  match (first, second) {
    (some(one), some(other)) => text.ends_with(" {one} {other}")
    (some(only), none) | (none, some(only)) => text.ends_with(" {only}")
    (none, none) => true
  }
}

spec fn wins_every_cell(project: Project, leader: Size) -> Bool {
  every desk: Desk {
    every round: RoundCount {
      if project.goes_to(desk) { winner_at(project, desk, round) == leader }
    }
  }
}

spec fn tells_the_nearest_tips(text: Str, project: Project, leader: Size, grid: [DeskRow]) -> Bool {
  if no_desk_tips(project) {
    if wins_every_cell(project, leader) {
      return text.starts_with("No single desk changes the winner")
    }

    return text.starts_with("No further round at one desk changes the winner")
  }

  tips = nearest_tips(project, leader, grid)
  are_the_nearest_tips(project, leader, tips) and tells_each_ending(text, tips)
}

// They're all the rounds that tie for nearest and no other, each with what picking it would do.
spec fn are_the_nearest_tips(project: Project, leader: Size, tips: [Tip]) -> Bool {
  every tip in tips {
    is_nearest_tip(project, tip.desk, tip.round)
      and tip.ending == consequence(project, leader, project.rounds.setting(tip.desk, tip.round))
  }
    and every desk: Desk {
      every round: RoundCount {
        if is_nearest_tip(project, desk, round) {
          any tip in tips { tip.desk == desk and tip.round == round }
        }
      }
    }
}

// The text opens with the first tip's sentence, and has every tip's.
spec fn tells_each_ending(text: Str, tips: [Tip]) -> Bool {
  not tips.is_empty()
    and text.starts_with(sentence_for(tips, tips[0].ending))
    and every tip in tips { text.contains(sentence_for(tips, tip.ending)) }
}

spec fn names_tip(text: Str, desk: Desk, round: RoundCount) -> Bool {
  opaque
  text.contains("{desk.label} round {round}")
}

spec fn names_each_nearest_tip(text: Str, project: Project) -> Bool {
  every desk: Desk {
    every round: RoundCount {
      if is_nearest_tip(project, desk, round) { names_tip(text, desk, round) }
    }
  }
}

fn one_desk_sentences(project: Project, leader: Size, grid: [DeskRow]) -> Text {
  claim if is_true_grid(project, grid) { tells_the_nearest_tips(result, project, leader, grid) }
  claim if is_true_grid(project, grid) { names_each_nearest_tip(result, project) }

  tips = nearest_tips(project, leader, grid)
  if tips.is_empty() { no_tip_sentence(leader, grid) } else { tip_sentences(tips) }
}

fn nearest_tips(project: Project, leader: Size, grid: [DeskRow]) -> List<Tip> {
  claim if is_true_grid(project, grid) {
    are_the_nearest_tips(project, leader, result) and result.is_empty() == no_desk_tips(project)
  }

  proof {
    if is_true_grid(project, grid) { the_nearest_rows_have_the_nearest_tips(project, grid) }
  }

  tips = nearest_tipping_rows(grid).filter_map(row => {
    round = try row.tips_at
    ending = consequence(project, leader, project.rounds.setting(row.desk, round))
    Tip { desk: row.desk, round, ending }
  })

  prove every desk: Desk {
    every round: RoundCount {
      if is_true_grid(project, grid) and is_nearest_tip(project, desk, round) {
        any tip in tips { tip.desk == desk and tip.round == round }
      }
    }
  } by {
    no_nearest_tip_is_left_out(project, grid, desk, round)
  }

  tips
}

fn no_tip_sentence(leader: Size, grid: [DeskRow]) -> Text {
  if grid.all(row => row.winners.all(winner => winner == leader)) {
    return "No single desk changes the winner by round {max_rounds}."
  }

  "No further round at one desk changes the winner by round {max_rounds},"
    + " though fewer rounds could."
}

// No two routes have one name, so tips have the same words just when they'd do the same.
fn tip_sentences(tips: [Tip]) -> Text {
  require not tips.is_empty()
  claim tells_each_ending(result, tips)
  claim every tip in tips { names_tip(result, tip.desk, tip.round) }

  paragraph(distinct_endings(tips).map(ending => some(sentence_for(tips, ending))))
}

fn distinct_endings(tips: [Tip]) -> List<Text> {
  claim every tip in tips { result.has(tip.ending) }
  claim if tips.size > 0 { result.size > 0 and result[0] == tips[0].ending }

  var endings = List<Text>()
  for tip in tips {
    if not endings.has(tip.ending) { endings.push(tip.ending) }
  }

  endings
}

fn sentence_for(tips: [Tip], ending: Str) -> Text {
  claim result.ends_with(" would {ending}.")
  claim every tip in tips {
    if tip.ending == ending { names_tip(result, tip.desk, tip.round) }
  }

  alike = tips.filter(tip => tip.ending == ending)
  names = alike.map(tip => wording.desk_round(tip.desk, tip.round))
  "{wording.listed(names, "or")} would {ending}."
}

fn every_desk_sentence(project: Project, leader: Size) -> Text? {
  claim match tip_at_every_desk(project) {
    none => result is none
    some((extra, rounds)) => result is some(text)
      and text.starts_with("Adding {wording.rounds(extra)} at every desk")
      and text.ends_with(" would {consequence(project, leader, rounds)}.")
  }

  (extra, rounds) = try tip_at_every_desk(project)
  runs_out = extra > project.rounds_left()
  where_added = if runs_out { "at every desk, up to round {max_rounds}," } else { "at every desk" }
  "Adding {wording.rounds(extra)} {where_added} would {consequence(project, leader, rounds)}."
}

spec fn is_out_of_rounds(project: Project, desk: Desk) -> Bool {
  project.goes_to(desk) and project.rounds.at(desk) == 6
}

spec fn warns_of(text: Str, desk: Desk) -> Bool {
  text.contains(desk.label) and text.ends_with(" on round 6, and later rounds aren't checked.")
}

fn unchecked_rounds_sentence(project: Project) -> Text? {
  claim (result is none) == every desk: Desk { not is_out_of_rounds(project, desk) }
  claim every desk: Desk {
    if is_out_of_rounds(project, desk) { result is some(text) and warns_of(text, desk) }
  }

  desks = project.desks().filter(desk => project.rounds.at(desk) == max_rounds)
  if desks.is_empty() { return none }
  desks_are = wording.listed_with_verb(desks.map(desk => Text(desk.label)))
  prove every desk: Desk {
    if is_out_of_rounds(project, desk) { desks.has(desk) and desks_are.contains(desk.label) }
  }

  "{desks_are} on round {max_rounds}, and later rounds aren't checked."
}

fn consequence(project: Project, leader: Size, rounds: Rounds) -> Text {
  claim match compare(project, rounds).winner {
    none => result == "leave no route that meets the deadline"
    some(next) => result.ends_with("hand the lead to {project.route_name(next)}")
      and result.starts_with("push it past the deadline")
        == misses_deadline(project, project.routes[leader], rounds)
  }

  after = compare(project, rounds)
  winner = after.winner else return "leave no route that meets the deadline"
  handover = "hand the lead to {project.route_name(winner)}"
  if after.outcomes[leader].forecast.is_late() {
    "push it past the deadline and {handover}"
  } else {
    handover
  }
}

fn stress_paragraph(
  project: Project,
  comparison: Comparison,
  winner: Size,
  found: StressTest,
) -> Text {
  paragraph([
    record_sentence(project, winner, found),
    hidden_tip_sentence(project, winner, found),
    safest_sentence(project, comparison, winner, found),
    if found.is_cut_short { unchecked_mixes } else { none },
  ])
}

fn record_sentence(project: Project, winner: Size, found: StressTest) -> Text {
  record = found.routes[winner]
  late = if project.deadline is none { "" } else { " and is late in {record.late.with_commas()}" }
  "With up to {wording.more_rounds(project.further_rounds)}, it wins {record.wins.with_commas()}"
    + " of {wording.mixes(found.mixes)}{late}."
}

fn hidden_tip_sentence(project: Project, winner: Size, found: StressTest) -> Text? {
  claim match found.hidden_tip {
    none => result is none
    some(mix) => result is some(text)
      and text.starts_with("{mix_name(project.rounds, mix)} would")
      and text.ends_with(" {consequence(project, winner, mix)}.")
  }

  mix = try found.hidden_tip
  "{mix_name(project.rounds, mix)} would together {consequence(project, winner, mix)}."
}

fn safest_sentence(
  project: Project,
  comparison: Comparison,
  winner: Size,
  found: StressTest,
) -> Text? {
  safest = found.safest(comparison)
  if safest == winner { return none }
  extra = gap(comparison.outcomes[winner].score.total, comparison.outcomes[safest].score.total)
  "{project.route_name(safest)} is safest: late in {found.routes[safest].late.with_commas()},"
    + " for {extra} more in weighted cost."
}

fn nearest_miss(project: Project, comparison: Comparison) -> Text {
  margins = comparison.outcomes.filter_map(outcome => outcome.forecast.spare_days)
  closest =
    margins.max() else panic("a project has a route, and only a deadline rules them all out")
  position = margins.find(closest) else panic("the largest margin is in the list")
  "{project.route_name(position)} comes closest, at {margin(closest)}."
}

// Every route is still late after any cut of up to this many rounds at one desk.
spec fn no_cut_helps(project: Project, fewer: Int) -> Bool {
  every desk: Desk {
    every round in 0..project.rounds.at(desk) {
      if project.goes_to(desk) and project.rounds.at(desk) - round <= fewer {
        winner_at(project, desk, round) is none
      }
    }
  }
}

fn way_back(project: Project, grid: [DeskRow]) -> Text {
  spec is_current = is_true_grid(project, grid)
  claim if is_current and smallest_cut(grid) is some(cut) {
    fewer = project.rounds.at(cut.desk) - cut.round
    fewer > 0
      and winner_at(project, cut.desk, cut.round) == cut.winner
      and no_cut_helps(project, fewer - 1)
      and result.starts_with("Holding {cut.desk.label} to {wording.rounds(cut.round)}")
      and result.ends_with("{project.route_name(cut.winner)} on time.")
  }

  claim if is_current and smallest_cut(grid) is none {
    no_cut_helps(project, max_rounds) and result.ends_with("isn't enough to meet it.")
  }

  Cut { desk, round, winner } =
    smallest_cut(grid) else return "Cutting rounds at any one desk isn't enough to meet it."
  rescued = project.route_name(winner)
  "Holding {desk.label} to {wording.rounds(round)} would put {rescued} on time."
}

fn assumptions(project: Project) -> Text {
  corrected = project.desks().filter(desk => project.rounds.at(desk) > 0)
  counts = corrected.map(desk => "{desk.label} {project.rounds.at(desk)}").join(", ")
  rounds = if corrected.is_empty() {
    "no correction rounds"
  } else {
    "only these correction rounds: {counts}"
  }

  paragraph([
    "Assumes filing on {long_date(project.filed_on)}, and {rounds}.",
    project.deadline.map(date => "{project.deadline_for.label} is due by {long_date(date)}."),
    "A day is valued at {dollars(project.day_worth())}.",
  ])
}
