// Puts a comparison into the few paragraphs that the expediter sends to the developer. Each has its
// own file in recommendation/.
import ./comparison { Comparison, compare }
import ./project { Project }
import ./recommendation/assumptions { assumptions }
import ./recommendation/stress_paragraph { stress_paragraph }
import ./recommendation/summary { nearest_miss, summary }
import ./recommendation/tipping_point { tipping_point }
import ./recommendation/way_back { way_back }
import ./stress { StressTest }
import ./tipping { DeskRow, is_true_grid, winner_now }

pub data Recommendation {
  headline: Text,
  summary: Text,
  tipping_point: Text,
  // It's none when there's no winner.
  stress_test: Text? = none,
  assumptions: Text,
}

pub fn Recommendation.new(
  project: Project,
  comparison: Comparison,
  grid: [DeskRow],
  stress_test: StressTest,
) -> Recommendation {
  spec is_current = comparison == compare(project, project.rounds) and is_true_grid(project, grid)
  claim if is_current and winner_now(project) is some(leader) {
    result.headline == project.route_name(leader)
      and result.tipping_point == tipping_point(project, leader, grid)
  }

  claim if is_current and winner_now(project) is none {
    result.headline == "No route meets the deadline"
      and result.tipping_point == way_back(project, grid)
  }

  claim (result.stress_test is none) == (comparison.winner is none)

  winner = comparison.winner else return Recommendation {
    headline: "No route meets the deadline",
    summary: nearest_miss(project, comparison),
    tipping_point: way_back(project, grid),
    assumptions: assumptions(project),
  }

  Recommendation {
    headline: project.route_name(winner),
    summary: summary(project, comparison, winner),
    tipping_point: tipping_point(project, winner, grid),
    stress_test: stress_paragraph(project, comparison, winner, stress_test),
    assumptions: assumptions(project),
  }
}

pub fn Recommendation.message(self, project: Project) -> Text {
  claim result.starts_with("{project.title()}: {@headline}.")
  claim result.contains("Tipping point: {@tipping_point}")
  claim if @stress_test is some(text) { result.contains("{@tipping_point}\n\nStress test: {text}") }

  heading = "{project.title()}: {@headline}."
  stressed = @stress_test.map(text => "\n\nStress test: {text}") else ""
  "{heading}\n\n{@summary}\n\nTipping point: {@tipping_point}{stressed}\n\n{@assumptions}"
}
