// The sample projects. They're filed on the day that they're made, so that they never look stale.
import ./filings { Filing, Scope }
import ./project { PlanDate, Project }
import ./rounds { Rounds }
import ./route { Letter }
import ./score { Weights }

// A project with all four of the city's routes, and no deadline or corrections yet.
pub fn draft_project(id: Int, name: Str, scope: Scope, filed_on: PlanDate) -> Project {
  routes = Filing.all.map(filing => filing.draft(scope, Letter.all[Int(filing)]))
  Project { id, name, scope, filed_on, routes }
}

fn days_after(date: PlanDate, days: Int) -> PlanDate? { PlanDate.of(try date.plus_days(days)) }

pub fn sample_projects(today: PlanDate) -> List<Project> {
  [
    Project {
      ..draft_project(1, "Cannery Row Apartments", Scope { millions: 24 }, today),
      deadline: days_after(today, 150),
      weights: Weights { cost: 5, groundbreaking: 8, approval: 4, risk: 2 },
      rounds: Rounds()
        .setting(:zoning, 1)
        .setting(:structural, 1)
        .setting(:fire, 1)
        .setting(:building, 1),
    },
    Project {
      ..draft_project(2, "Tidewater Labs", Scope { millions: 62 }, today),
      deadline: days_after(today, 126),
      weights: Weights { cost: 6, groundbreaking: 2, approval: 8, risk: 3 },
      rounds: Rounds().setting(:structural, 1).setting(:fire, 1).setting(:mechanical, 3),
    },
    Project {
      ..draft_project(3, "Customs House Hotel", Scope { millions: 38, is_historic: true }, today),
      deadline: days_after(today, 150),
      deadline_for: :groundbreaking,
      weights: Weights { cost: 6, groundbreaking: 2, approval: 5, risk: 8 },
      rounds: Rounds().setting(:landmarks, 1).setting(:structural, 1),
    },
    Project {
      ..draft_project(4, "Ferry Street Market", Scope { millions: 7 }, today),
      weights: Weights { cost: 7, groundbreaking: 6, approval: 2, risk: 6 },
      rounds: Rounds().setting(:zoning, 1).setting(:mechanical, 2),
    },
  ]
}
