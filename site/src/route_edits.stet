// The changes that can be made to the open project's routes. Each finds its target afresh in what's
// saved, and does nothing if another tab has removed it.
import ./rules/city { Desk }
import ./rules/filings { city_review }
import ./rules/project { Routes }
import ./rules/review { Review }
import ./rules/route { Fee, Letter, Route }
import ./rules/waiting { with_review, with_waits, without_review }
import ./workspace

// The route is given the first letter that's free.
pub fn add_route(route: Route) {
  workspace.change(it => {
    letter = it.unused_letter() else return
    it.routes.push(Route { ..route, letter })
  })
}

pub fn remove_route(letter: Letter) {
  workspace.change(it => {
    it.routes = Routes.of(it.routes.filter(route => route.letter != letter)) else return
  })
}

pub fn change_route(letter: Letter, make_change: pure fn(edit Route)) {
  workspace.change(it => {
    if edit it.routes.first_where(route => route.letter == letter) is some(found) {
      make_change(edit found)
    }
  })
}

pub fn change_fee(letter: Letter, id: Int, make_change: pure fn(edit Fee)) {
  change_route(letter, route => {
    if edit route.fees.first_where(fee => fee.id == id) is some(found) { make_change(edit found) }
  })
}

pub fn remove_fee(letter: Letter, id: Int) {
  change_route(letter, route => route.fees.retain(fee => fee.id != id))
}

pub fn change_review(letter: Letter, id: Int, make_change: pure fn(edit Review)) {
  change_route(letter, route => {
    var reviews: List<Review> = route.reviews
    if edit reviews.first_where(review => review.id == id) is some(found) {
      make_change(edit found)
    }

    route.reviews = reviews
  })
}

pub fn add_review(letter: Letter, desk: Desk) {
  scope = workspace.project.scope
  change_route(letter, route => {
    review = city_review(scope, route.unused_review_id(), "{desk.label} review", desk)
    route.reviews = with_review(route.reviews, review) else return
  })
}

pub fn remove_review(letter: Letter, id: Int) {
  change_route(letter, route => {
    route.reviews = without_review(route.reviews, id) else return
  })
}

pub fn set_waits(letter: Letter, id: Int, waits_on: [Int]) {
  change_route(letter, route => {
    route.reviews = with_waits(route.reviews, id, waits_on) else return
  })
}
