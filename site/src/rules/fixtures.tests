// A project that's small enough to work out by hand.
import time { Date }
import ./project { PlanDate, Project }
import ./review { Review }
import ./route { Fee, Route }
import ./score { Weights }

pub fn date(text: Str) -> PlanDate { Date.parse(text) else panic("{text} isn't a date") }

// Zoning takes 20 days, and then structural 40 with fire's 10 beside it. It costs $10,000.
pub fn steady() -> Route {
  Route {
    letter: :a,
    name: "Steady",
    fees: [Fee { id: 1, name: "Permit", amount: 9_000 }],
    exposure: 1_000,
    reviews: [
      Review {
        id: 1,
        name: "Zoning",
        desk: :zoning,
        first_days: 20,
        round_days: 10,
        fee: 1_000,
        round_fee: 500,
      },
      Review {
        id: 2,
        name: "Frame",
        desk: :structural,
        first_days: 40,
        round_days: 5,
        waits_on: [1],
      },
      Review { id: 3, name: "Fire", desk: :fire, first_days: 10, round_days: 10, waits_on: [1] },
    ],
  }
}

// Zoning takes 20 days, the footings 10 and the frame 10, one after another. It costs $20,000, and
// each structural round adds 20 days.
pub fn quick() -> Route {
  Route {
    letter: :b,
    name: "Quick",
    fees: [Fee { id: 1, name: "Permit", amount: 20_000 }],
    exposure: 4_000,
    reviews: [
      Review { id: 1, name: "Zoning", desk: :zoning, first_days: 20, round_days: 10 },
      Review {
        id: 2,
        name: "Footings",
        desk: :structural,
        first_days: 10,
        round_days: 10,
        round_exposure: 1_000,
        waits_on: [1],
      },
      Review {
        id: 3,
        name: "Frame",
        desk: :structural,
        first_days: 10,
        round_days: 10,
        waits_on: [2],
        gates_ground: false,
      },
    ],
  }
}

// Only final approval counts, so Quick leads by 40 days to 60, by 60 to 65 after one structural
// round, and trails by 80 to 70 after two.
pub fn depot() -> Project {
  Project {
    id: 1,
    name: "Depot",
    filed_on: date("2027-03-01"),
    weights: Weights { cost: 0, groundbreaking: 0, approval: 10, risk: 0 },
    routes: [steady(), quick()],
  }
}
