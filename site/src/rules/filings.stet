// The four ways to file in Port Alder. Each drafts a route from the city's schedule.
import json { Json }
import ./city { Desk }
import ./review { Review }
import ./route { Fee, Letter, Route }

pub const permit_rate = 5_200
const zoning_id = 1
const landmarks_id = 2

pub type Millions = Int where 1 <= it <= 999, "Enter whole millions, from 1 to 999."

pub data Scope { millions: Millions = 10, is_historic: Bool = false }
pub Scope is Json

// Rates are in dollars for each million dollars of construction.
pub table Filing | label: Str             | fee_name: Str   | fee_rate: Int | exposure_rate: Int {
  complete       | "Complete application" | "Intake"        | 150           | 2_400
  foundation     | "Foundation first"     | "Early permit"  | 900           | 3_600
  outside        | "Outside review"       | "Program fee"   | 1_300         | 2_800
  split          | "Split tenant work"    | "Tenant permit" | 700           | 2_700
}

pub fn Filing.draft(self, scope: Scope, letter: Letter) -> Route {
  plan_checks = match self {
    :complete => complete_checks(scope)
    :foundation => foundation_checks(scope)
    :outside => outside_checks(scope)
    :split => split_checks(scope)
  }

  Route {
    letter,
    name: @label,
    fees: [
      Fee { id: 1, name: "Building permit", amount: permit_rate * scope.millions },
      Fee { id: 2, name: @fee_name, amount: @fee_rate * scope.millions },
    ],
    exposure: @exposure_rate * scope.millions,
    reviews: site_reviews(scope) + plan_checks,
  }
}

// A review on the city's terms. Filing only part of the drawings shortens the first review, and
// lowers its fee, in proportion.
pub fn city_review(
  scope: Scope,
  id: Int,
  name: Str,
  desk: Desk,
  waits_on: List<Int> = [],
  percent: Int = 100,
) -> Review {
  Review {
    id,
    name,
    desk,
    first_days: desk.first_days * percent / 100,
    round_days: desk.round_days,
    fee: desk.fee_rate * scope.millions * percent / 100,
    round_fee: desk.round_fee,
    round_exposure: 200 * scope.millions,
    waits_on,
  }
}

// An outside firm halves the days, at three times the fees.
fn by_outside_firm(review: Review) -> Review {
  Review {
    ..review,
    first_days: review.first_days / 2,
    round_days: review.round_days / 2,
    fee: review.fee * 3,
    round_fee: review.round_fee * 3,
  }
}

fn during_construction(review: Review) -> Review { Review { ..review, gates_ground: false } }

// Other work has gone ahead of this review, so a correction undoes more.
fn at_risk(review: Review) -> Review {
  Review { ..review, round_exposure: review.round_exposure * 4 }
}

fn site_reviews(scope: Scope) -> List<Review> {
  var reviews: List<Review> = [city_review(scope, zoning_id, "Zoning", :zoning)]
  if scope.is_historic {
    reviews.push(city_review(scope, landmarks_id, "Landmarks", :landmarks))
  }

  reviews.push(city_review(scope, 3, "Street and utilities", :public_works))
  reviews
}

// The city won't check plans until the land use is settled.
fn land_use(scope: Scope) -> List<Int> {
  if scope.is_historic { [zoning_id, landmarks_id] } else { [zoning_id] }
}

fn complete_checks(scope: Scope) -> List<Review> {
  structure = city_review(scope, 4, "Structure", :structural, land_use(scope))
  building = city_review(scope, 5, "Building code", :building, land_use(scope))
  systems = city_review(scope, 6, "Systems", :mechanical, land_use(scope))
  fire = city_review(scope, 7, "Life safety", :fire, [building.id, systems.id])
  [structure, building, systems, fire]
}

fn foundation_checks(scope: Scope) -> List<Review> {
  foundation = city_review(scope, 4, "Foundation", :structural, land_use(scope), percent: 50)
  frame = city_review(scope, 5, "Superstructure", :structural, [foundation.id], percent: 80)
  building = city_review(scope, 6, "Building code", :building, land_use(scope))
  systems = city_review(scope, 7, "Systems", :mechanical, land_use(scope))
  fire = city_review(scope, 8, "Life safety", :fire, [building.id, systems.id])
  [at_risk(foundation)] + [frame, building, systems, fire].map(during_construction)
}

// The outside firm starts without waiting for land use, and the city audits its work afterward.
fn outside_checks(scope: Scope) -> List<Review> {
  structure = by_outside_firm(city_review(scope, 4, "Outside structure", :structural))
  building = by_outside_firm(city_review(scope, 5, "Outside code check", :building))
  systems = by_outside_firm(city_review(scope, 6, "Outside systems", :mechanical))
  checked = land_use(scope) + [structure.id, building.id, systems.id]
  audit = city_review(scope, 7, "City audit", :building, checked, percent: 40)
  fire = city_review(scope, 8, "Life safety", :fire, [audit.id])
  [structure, building, systems, audit, fire]
}

fn split_checks(scope: Scope) -> List<Review> {
  structure = city_review(scope, 4, "Shell structure", :structural, land_use(scope))
  shell = city_review(scope, 5, "Shell code", :building, land_use(scope), percent: 70)
  fire = city_review(scope, 6, "Shell life safety", :fire, [shell.id], percent: 60)
  systems = city_review(scope, 7, "Tenant systems", :mechanical, [fire.id], percent: 75)
  alarms = city_review(scope, 8, "Tenant life safety", :fire, [systems.id], percent: 50)
  [structure, shell, fire, during_construction(systems), during_construction(alarms)]
}
