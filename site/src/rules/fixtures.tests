// What the tests share: the samples, projects that are small enough to work out by hand, and ways
// to generate routes and projects.
import time { Date }
import ./city { Desk, Dollars }
import ./comparison { compare }
import ./project { PlanDate, Project }
import ./recommendation { Recommendation }
import ./review { Review, Reviews, max_reviews }
import ./rounds { Rounds }
import ./route { Fee, Letter, Route }
import ./samples { sample_projects }
import ./score { Weights }
import ./stress { StressTest }
import ./tipping { tipping_grid }
import ./trial { run_trials }

pub fn date(text: Str) -> PlanDate { Date.parse(text) else panic("{text} isn't a date") }

pub fn advise(project: Project) -> Recommendation {
  grid = tipping_grid(project)
  Recommendation(
    project,
    compare(project, project.rounds),
    grid,
    StressTest(project, grid, run_trials(project)),
  )
}

// They're in the order of `sample_projects`.
pub type Sample = cannery_row | tidewater_labs | customs_house | ferry_street

pub fn sample_project(sample: Sample, filed_on: Str = "2027-03-01") -> Project {
  sample_projects(date(filed_on))[Int(sample)]
}

// Zoning takes 20 days, and then structural 40 with fire's 10 beside it. It costs $10,000.
pub fn steady() -> Route {
  Route {
    letter: :a,
    name: "Steady",
    fees: [Fee { id: 1, name: "Permit", amount: 9_000 }],
    exposure: 1_000,
    reviews: [
      Review {
        id: 1,
        name: "Zoning",
        desk: :zoning,
        first_days: 20,
        round_days: 10,
        fee: 1_000,
        round_fee: 500,
      },
      Review {
        id: 2,
        name: "Frame",
        desk: :structural,
        first_days: 40,
        round_days: 5,
        waits_on: [1],
      },
      Review { id: 3, name: "Fire", desk: :fire, first_days: 10, round_days: 10, waits_on: [1] },
    ],
  }
}

// Zoning takes 20 days, the footings 10 and the frame 10, one after another. It costs $20,000, and
// each structural round adds 20 days.
pub fn quick() -> Route {
  Route {
    letter: :b,
    name: "Quick",
    fees: [Fee { id: 1, name: "Permit", amount: 20_000 }],
    exposure: 4_000,
    reviews: [
      Review { id: 1, name: "Zoning", desk: :zoning, first_days: 20, round_days: 10 },
      Review {
        id: 2,
        name: "Footings",
        desk: :structural,
        first_days: 10,
        round_days: 10,
        round_exposure: 1_000,
        waits_on: [1],
      },
      Review {
        id: 3,
        name: "Frame",
        desk: :structural,
        first_days: 10,
        round_days: 10,
        waits_on: [2],
        gates_ground: false,
      },
    ],
  }
}

// Only final approval counts, so Quick leads by 40 days to 60, by 60 to 65 after one structural
// round, and trails by 80 to 70 after two.
pub fn depot() -> Project {
  Project {
    id: 1,
    name: "Depot",
    filed_on: date("2027-03-01"),
    weights: Weights { cost: 0, groundbreaking: 0, approval: 10, risk: 0 },
    routes: [steady(), quick()],
  }
}

// Its only review takes 50 days at the fire desk. It costs $10,050.
pub fn middling() -> Route {
  Route {
    letter: :c,
    name: "Middling",
    fees: [Fee { id: 1, name: "Permit", amount: 10_050 }],
    exposure: 2_000,
    reviews: [Review { id: 1, name: "Fire", desk: :fire, first_days: 50, round_days: 10 }],
  }
}

// Quick, Middling and Steady rank in that order. With only two routes, second place is also last,
// and a slip that mixes up places and positions gives the right answer.
pub fn three_way_depot() -> Project {
  Project { ..depot(), routes: [steady(), quick(), middling()] }
}

pub fn thirty_day_route(letter: Letter, fees: Dollars, exposure: Dollars) -> Route {
  Route {
    letter,
    name: "",
    fees: [Fee { id: 1, name: "Permit", amount: fees }],
    exposure,
    reviews: [Review { id: 1, name: "Plans", desk: :building, first_days: 30, round_days: 0 }],
  }
}

fn fire_route(letter: Letter, name: Str, fee: Dollars, round_days: u8) -> Route {
  review = Review { ..ten_day_review(:fire), round_days }
  Route { ..thirty_day_route(letter, fee, 0), name, reviews: [review] }
}

// Each score is just its route's fee. A round takes North 30 days, and South 5.
pub fn north_and_south(north_fee: Dollars, south_fee: Dollars) -> Project {
  Project {
    ..depot(),
    weights: Weights { cost: 5, groundbreaking: 5, approval: 5, risk: 5 },
    typed_day_worth: 0,
    routes: [fire_route(:a, "North", north_fee, 30), fire_route(:b, "South", south_fee, 5)],
  }
}

// It takes 10 days, and 10 more for each round.
pub fn ten_day_review(desk: Desk, waits_on: List<Desk> = []) -> Review {
  Review {
    id: Int(desk),
    name: "",
    desk,
    first_days: 10,
    round_days: 10,
    waits_on: waits_on.map(other => Int(other)),
  }
}

pub fn one_route_project(reviews: Reviews, deadline: Str) -> Project {
  Project {
    id: 1,
    name: "Depot",
    filed_on: date("2027-03-01"),
    deadline: date(deadline),
    routes: [Route { letter: :a, name: "Only", fees: [], exposure: 0, reviews }],
  }
}

pub fn zoning_then_fire(deadline: Str) -> Project {
  one_route_project([ten_day_review(:zoning), ten_day_review(:fire, waits_on: [:zoning])], deadline)
}

// Generated ids rarely match, so each bit of `waits` makes the review wait on one of the eight
// before it.
pub data Sketch {
  desk: Desk,
  first_days: u8,
  round_days: u8,
  price: u8,
  waits: u8,
  gates_ground: Bool,
}

pub fn sketched_route(first: Sketch, rest: [Sketch]) -> Route {
  var reviews = List<Review>()
  for id, sketch in [first] + rest[..min(rest.size, max_reviews - 1)] {
    earlier = List.filled_by(min(id, 8), back => id - 1 - back)
    reviews.push(Review {
      id,
      name: "Review {id}",
      desk: sketch.desk,
      first_days: sketch.first_days,
      round_days: sketch.round_days,
      round_fee: sketch.price,
      round_exposure: sketch.price,
      waits_on: earlier.filter(other => (sketch.waits >> (other % 8)) & 1 == 1),
      gates_ground: sketch.gates_ground,
    })
  }

  Route { ..steady(), reviews }
}

// A sample with other rounds and weights. Any deadline is soon after its quickest route ends.
pub data Variation { sample: Sample, rounds: Rounds, weights: Weights, spare_days: u8? }

pub fn Variation.project(self) -> Project {
  sample = sample_project(@sample)
  quickest = compare(Project { ..sample, deadline: none }, @rounds).best?.approval
    else panic("without a deadline, every route is on time")
  var project = Project {
    ..sample,
    rounds: @rounds,
    weights: @weights,
    deadline: none,
    deadline_for: :approval,
  }

  if @spare_days is some(spare) { project.deadline = sample.date_of(quickest + spare % 50) }
  project
}
