import random
import test_tabs { BrowserTab, css, open_blank_tab, open_tab, role, wait }
import ./helpers { choose_for_route, enter, figures_of, open_project }
import ./rules/city { Desk }
import ./rules/comparison { compare }
import ./rules/fixtures { Sample, advise, date, depot, sample_project, steady, thirty_day_route }
import ./rules/project { Project }
import ./rules/review { Review }
import ./rules/rounds { RoundCount }
import ./rules/route { Letter, Route }
import ./rules/score { DayWorth, Measure, Weight }
import ./rules/wording { long_date }

with test_tabs

// The test's clock starts on Mar 1, 2027.
test "the README's example runs as shown, on the first visit or with a fresh sample" {
  (days_later, today) = each((0, "2027-03-01"), (305, "2027-12-31"), (365, "2028-02-29"))
  tab = open_blank_tab()
  wait(24h * days_later)
  tab.visit("/")
  tab.click("Cannery Row Apartments")
  if each(false, true) {
    tab.click("Fire, 6 rounds")
    tab.click(css("button", text: "Projects"))
    tab.click("Add a fresh sample")
    tab.click(role(:menuitem, "Cannery Row Apartments"))
  }

  expect tab.value("File on") == today and tab.texts(css(".headline")) == ["Foundation first wins"]
  expect tab.is_checked("Zoning, 1 round")
  expect tab.count(css(".is-tip [aria-label='Zoning, 2 rounds']")) == 1
  tab.click("Zoning, 2 rounds")
  expect tab.texts(css(".route-b .place")) == ["Out"]
  expect tab.texts(css(".headline")) == ["Complete application wins"]
  tab.click("Copy recommendation")
  copied = tab.copied() else ""
  expect copied.starts_with("Cannery Row Apartments: Complete application.")
  expect copied.contains(
    "\nTipping point: Zoning round 3, Fire round 2 or Building round 2 would push it past the"
      + " deadline and hand the lead to Outside review. Adding 1 round at every desk would leave no"
      + " route that meets the deadline.\n"
  )
}

test "the open project is remembered, and is each tab's own" {
  tab = open_tab("/")
  tab.click("Tidewater Labs")
  tab.reload()
  expect tab.texts(css("[aria-selected=true]")) == ["Tidewater Labs"]
  expect open_tab("/").texts(css("[aria-selected=true]")) == ["Cannery Row Apartments"]
}

test "the page and a score's parts fit a phone" {
  tab = open_tab("/")
  tab.resize(360, 800)
  expect not tab.overflows_horizontally(css("html"))
  tab.click(css(".lane.route-b .score"))
  expect not tab.overflows_horizontally(css(".part-lines"))
}

test "on a phone, what the grid changes comes before the weights" {
  tab = open_tab("/")
  tab.resize(375, 800)
  panels: List<Text> = [
    "Correction rounds",
    "Recommendation",
    "Ranking and timelines",
    "Weights",
    "Stress test",
    "Routes",
  ]
  expect tab.count(css(".panel")) == panels.size
  boxes = panels.map(panel => tab.bounding_box(css(".panel[aria-label='{panel}']")))
  for at in 1..boxes.size { expect boxes[at - 1].y + boxes[at - 1].height < boxes[at].y }
}

test "when the focused control goes, the focus stays in the list or panel that it was in" {
  cases: List<(List<Text>, Text)> = [
    (["Systems, route A", "Remove this review"], ".route-a .reviews"),
    (["More for route A", "Remove this route"], ".routes"),
    (["Fire round 2 + Building round 2"], ".stress"),
  ]
  (presses, container) = each(cases)
  tab = open_tab("/")
  for target in presses { tab.click(target) }
  expect tab.is_focused(css(container))
}

fn right_edge(tab: BrowserTab, selector: Str) -> F64 {
  box = tab.bounding_box(css(selector))
  box.x + box.width
}

test "six scores in the billions fit their lanes, their columns and their parts, at any width" {
  set_time_limit(120s)
  routes = Letter.all.map(letter => thirty_day_route(letter, 888_888_888, 0))
  var project = Project { ..depot(), deadline: date("2027-11-15"), routes }
  project.weights.cost = 9
  tab = open_project(project)
  expect tab.texts(css(".score")) == List.filled(12, "$1,600,060,000")
  for width in [360, 440, 804, 900, 1224] {
    tab.resize(width, 800)
    for box in ["html", ".lane.route-f .score", ".route-f > header", ".route.route-f .score"] {
      expect not tab.overflows_horizontally(css(box))
    }

    expect right_edge(tab, ".lane.route-f .score") <= right_edge(tab, ".lane.route-f")
    expect tab.bounding_box(css(".months")).x == tab.bounding_box(css(".lane.route-f .track")).x
    tab.click(css(".lane.route-f .score"))
    expect right_edge(tab, ".part-lines table") <= right_edge(tab, ".part-lines")
    tab.click("Close")
  }
}

test "the largest project, filed on the last day, still has dates and scores" {
  set_time_limit(120s)
  reviews = List.filled_by(30, id => Review {
    id,
    name: "",
    desk: Desk.all[id % 7],
    first_days: 999,
    round_days: 999,
    round_fee: 999_999_999,
    waits_on: List.filled_by(id, earlier => earlier),
  })

  routes = Letter.all.map(letter => Route { ..steady(), letter, reviews })
  tab = open_project(Project { ..depot(), filed_on: date("2199-12-31"), routes })
  tab.type("Further rounds", "6")
  expect tab.texts(css(".mix-count b")) == ["1,716 mixes"]
  for _ in 0..6 { tab.click("One more at every desk") }
  expect figures_of(tab, :f)[2] == "best 209,790 days"
  enter(tab, "A day is worth", "1,000,000")
  for measure in Measure.all { tab.type("{measure.label} weight", "10") }

  // Twice the sum of $180,000,008,820 in fees, $419,580,000,000 in days and $1,000 of exposure
  // is $1,199,160,019,640.
  expect tab.texts(css(".lane.route-f .score")) == ["$1,199,160,019,600"]
  tab.click(css(".lane.route-f .score"))
  expect tab.texts(css(".part-lines tbody td:last-child")).join(" ")
    == "$360,000,017,600 $419,580,000,000 $419,580,000,000 $2,000 $1,199,160,019,600"
}

test "nothing that's clicked or typed at random breaks the page" {
  set_time_limit(120s)
  tab = open_project(depot())
  for _ in 0..150 {
    tab.run_random_steps(1)

    // After a reload that leaves the page shorter, its scroll position is held until a key or the
    // wheel is used. She'd use one to reach the next control, but a test's click scrolls by script.
    tab.press("shift")
  }
}

type Move =
  | pick(Desk, RoundCount)
  | weigh(Measure, Weight)
  | value_day(DayWorth)
  | set_deadline(days_after_filing: u8)
  | remove(Letter)

// Two routes go partway through, so that letters and positions no longer match.
fn moves_for(seed: u64) -> List<Move> {
  var rng = random.new(seed), moves = List<Move>()
  for turn in 0..3 {
    if turn > 0 { moves.push(:remove(Letter.all[turn - 1])) }
    moves.push(:pick(Desk.all[rng.below(7)], rng.below(7)))
    moves.push(:weigh(Measure.all[rng.below(4)], rng.below(11)))
    if turn == 0 { moves.push(:value_day(rng.below(20_000))) }
    moves.push(:set_deadline(u8(50 + rng.below(200))))
  }

  moves + [Move.set_deadline(0)]
}

// Makes the move both on the page and in the test's own copy of the project.
fn make_move(tab: BrowserTab, edit project: Project, move: Move) {
  match move {
    :pick(desk, round) => if project.desks().has(desk) {
      tab.click("{desk.label}, {wording.rounds(round)}")
      project.rounds = project.rounds.setting(desk, round)
    }
    :weigh(measure, weight) => {
      tab.type("{measure.label} weight", "{weight}")
      project.weights.set(measure, weight)
    }
    :value_day(worth) => {
      enter(tab, "A day is worth", "{worth}")
      project.typed_day_worth = worth
    }
    :set_deadline(day) => {
      tab.type("Hard deadline", "{project.date_of(day)}")
      project.deadline = project.date_of(day)
    }
    :remove(letter) => {
      choose_for_route(tab, letter, "Remove this route")
      project.routes = project.routes.filter(route => route.letter != letter)
    }
  }
}

fn expect_routes_shown(tab: BrowserTab, project: Project) {
  comparison = compare(project, project.rounds)
  on_time = comparison.outcomes.filter(outcome => not outcome.forecast.is_late())
  for place, position in comparison.ranking() {
    letter = project.routes[position].letter
    route = ".route-{letter.name}"
    outcome = comparison.outcomes[position]
    figures = outcome.forecast.figures
    expect tab.texts(css("{route} .place"))
      == [if outcome.forecast.is_late() { "Out" } else { "{place + 1}" }]
    expect tab.texts(css("{route} .score"))
      == List.filled(2, wording.weighted_cost(outcome.score.total))
    expect figures_of(tab, letter) == Measure.all.map(measure => {
      amount = figures.at(measure)
      is_best = not outcome.forecast.is_late()
        and on_time.all(rival => rival.forecast.figures.at(measure) >= amount)
      (if is_best { "best " } else { "" }) + wording.figure(measure, amount)
    })

    expect tab.attribute(css(".lane{route} .track"), "aria-label")
      == "Breaks ground {long_date(project.date_of(figures.groundbreaking))}."
        + " Final approval {long_date(project.date_of(figures.approval))}."
  }
}

fn winning_route(project: Project) -> Route? {
  project.routes[try compare(project, project.rounds).winner]
}

fn expect_grid_shown(tab: BrowserTab, project: Project) {
  var letters = List<Text>()
  for desk in project.desks() {
    for round in 0..=6 {
      winner = winning_route(Project { ..project, rounds: project.rounds.setting(desk, round) })
      letters.push(winner?.letter.label else "×")
      expect tab.attribute(
        css("[aria-label='{desk.label}, {wording.rounds(round)}']"),
        "aria-description",
      ) == (winner.map(route => "{route.name} wins") else "No route meets the deadline")
    }
  }

  expect tab.texts(css(".rounds label.cell")) == letters
}

fn expect_advice_copied(tab: BrowserTab, project: Project) {
  tab.click("Copy recommendation")
  expect tab.copied() == advise(project).message(project)
  expect tab.texts(css(".verdict .letter")).join("")
    == (winning_route(project)?.letter.label else "")
}

// No claim says what a view draws, or that it gives the rules the open project. This does.
test "after each move, the page shows what the proved rules work out" {
  set_time_limit(120s)
  sample = each(Sample.all)
  var project = sample_project(sample, filed_on: "2027-11-15")
  tab = open_project(project)
  for move in moves_for(u64(Int(sample))) {
    make_move(tab, edit project, move)
    expect_routes_shown(tab, project)
    expect_grid_shown(tab, project)
    expect_advice_copied(tab, project)
  }
}
