// A building project: its routes, and all that they're judged by.
import json { Json }
import time { Date }
import ./city { Desk }
import ./filings { Scope }
import ./rounds { Rounds, max_rounds }
import ./route { Letter, Route }
import ./schedule { longest_route }
import ./score { DayWorth, Weights }

pub type PlanDate = Date where 2000 <= it.year <= 2199, "Enter a date from 2000 to 2199."

pub table Milestone | label: Str {
  groundbreaking    | "Groundbreaking"
  approval          | "Final approval"
}

pub Milestone is Json

pub type Routes = List<Route> where it.size >= 1

pub const max_further_rounds = 6

pub type FurtherRounds = Int where 1 <= it <= max_further_rounds

pub data Project {
  key id: Int,
  name: Text,
  // The size of the job, from which new routes and reviews take their fees.
  scope: Scope = Scope {},
  filed_on: PlanDate,
  deadline: PlanDate? = none,
  // What has to have happened by the deadline.
  deadline_for: Milestone = :approval,
  weights: Weights = Weights { cost: 5, groundbreaking: 5, approval: 5, risk: 5 },
  // It's none until she changes it, so read it by `day_worth`.
  typed_day_worth: DayWorth? = none,
  rounds: Rounds = Rounds(),
  // The most that the stress test adds to `rounds`, over all the desks.
  further_rounds: FurtherRounds = 2,
  routes: Routes,
}

pub Project is Json

// It starts at $100 for each million of the project's size.
pub fn Project.day_worth(self) -> DayWorth { @typed_day_worth else (100 * @scope.millions) }

pub fn Project.set_day_worth(edit self, worth: DayWorth) {
  claim @day_worth() == worth

  // Retyping the amount that's shown isn't a change, so it leaves nothing to undo.
  claim if worth == old @day_worth() { identical(self, old self) }

  if worth != @day_worth() { @typed_day_worth = worth }
}

pub fn Project.without_weights(self) -> Project {
  Project { ..self, weights: Weights { cost: 0, groundbreaking: 0, approval: 0, risk: 0 } }
}

// The deadline, counted from the filing date. It's negative if the deadline comes first.
pub fn Project.deadline_day(self) -> Int? {
  Int((try @deadline).day_number()) - @filed_on.day_number()
}

pub fn Project.date_of(self, day: Int) -> Date {
  require 0 <= day <= longest_route
  claim result.day_number() == @filed_on.day_number() + day
  claim never panics

  @filed_on.plus_days(day)
    else panic("the longest possible route ends long before the calendar does")
}

pub spec fn Project.goes_to(self, desk: Desk) -> Bool {
  any route in @routes {
    any review in route.reviews { review.desk == desk }
  }
}

// The desks that review something on any route, in the city's order.
pub fn Project.desks(self) -> List<Desk> {
  claim every desk: Desk { result.has(desk) == @goes_to(desk) }
  claim every later in 0..result.size {
    every earlier in 0..later { Int(result[earlier]) < Int(result[later]) }
  }

  Desk.all.filter(desk => @routes.any(route => route.reviews.any(review => review.desk == desk)))
}

pub spec fn Project.has_room_for(self, count: Int) -> Bool {
  every desk: Desk {
    if @goes_to(desk) { @rounds.at(desk) + count <= 6 }
  }
}

// The further rounds that every desk in use has room for. Any more would take one past round 6.
pub fn Project.rounds_left(self) -> Int {
  claim result >= 0 and @has_room_for(result) and not @has_room_for(result + 1)

  @desks().map(desk => max_rounds - @rounds.at(desk)).min()
    else panic("a project has a route, and a route has a review")
}

pub fn Project.title(self) -> Text {
  if @name.is_blank() { "Untitled project" } else { @name.trim() }
}

// What to call a route in a sentence, where it has no colored letter beside it. If two share a
// title, they all get their letters, so that no name can then match a third route's title.
pub fn Project.route_name(self, position: Size) -> Text {
  require position < @routes.size

  spec own = @routes[position]
  claim result == own.title() or result == "{own.title()} (route {own.letter.label})"

  route = @routes[position]
  is_ambiguous = @routes.any(
    one => @routes.any(other => one.letter != other.letter and one.title() == other.title())
  )
  if is_ambiguous { "{route.title()} (route {route.letter.label})" } else { route.title() }
}

// It's none once the project has as many routes as there are letters.
pub fn Project.unused_letter(self) -> Letter? {
  claim every route in @routes { result != route.letter }
  claim if result is none {
    every letter: Letter {
      any route in @routes { route.letter == letter }
    }
  }

  Letter.all.first_where(letter => not @routes.any(route => route.letter == letter))
}
