// A route's reviews, each with its bar on the project's calendar.
import icons { Icon }
import widgets/menus
import ../rules/city { Desk }
import ../rules/review { Review, max_reviews }
import ../rules/route { Route }
import ../rules/schedule { Schedule, Span }
import ../rules/wording
import ../route_edits
import ../workspace
import ./marks { DeadlineLine, LetterMark }
import ./review_editor { ReviewEditor }

pub view ReviewList(route: Route, schedule: Schedule) {
  var open_id: Int? = none
  live critical = schedule.without_slack(route.reviews)

  fn add_review(desk: Desk) {
    @open_id = route.unused_review_id()
    route_edits.add_review(route.letter, desk)
  }

  // The focus comes here when a review is removed.
  <section class="reviews catches-focus" tabindex="-1">
    <div class="heading-row">
      <h3 class="caption"><LetterMark letter={route.letter}/>" Reviews"</h3>
      <menus.Menu
        class="link"
        aria-label="Add a review to {route.title()}"
        disabled={route.reviews.size == max_reviews}
      >
        view label() { "Add" }
        for desk in Desk.all {
          <menus.MenuItem on.click={add_review(desk)}>"{desk.label} review"</menus.MenuItem>
        }
      </menus.Menu>
    </div>
    for at, review in route.reviews {
      span = schedule.spans.get(at) else continue
      is_open = @open_id == review.id
      <div class="review" class.is-open={is_open} class.is-critical={@critical.has(Size(at))}>
        <button
          class="plain"
          aria-label="{review.title()}, route {route.letter.label}"
          aria-expanded={is_open}
          data-tip={dates_of(span)}
          on.click={@open_id = if is_open { none } else { review.id }}
        >
          <span class="title">
            <Icon name={icons.chevron_right}/>
            <b class="clipped">{review.title()}</b>
            <span class="days">{wording.days(span.end - span.start)}</span>
          </span>
          <Bar review={review} span={span} groundbreaking={schedule.groundbreaking}/>
          <span class="waits clipped">{waits_of(route, review)}</span>
        </button>
        if is_open { <ReviewEditor route={route} review={review}/> }
      </div>
    }
    if not route.reviews.any(review => review.gates_ground) {
      <p class="hint">"None is marked as needed to break ground, so they all are."</p>
    }
  </section>
}

fn dates_of(span: Span) -> Text {
  [span.start, span.end].map(day => wording.long_date(workspace.project.date_of(day))).join(" to ")
}

fn waits_of(route: Route, review: Review) -> Text {
  names = route.reviews.filter(other => review.waits_for(other)).map(other => other.title())
  if names.is_empty() { "from filing" } else { "after {wording.listed(names, "and")}" }
}

view Bar(review: Review, span: Span, groundbreaking: Int) {
  <span class="track">
    <span
      class="span"
      style.left="{workspace.axis.percent(span.start)}%"
      style.width="{workspace.axis.percent(span.end - span.start)}%"
    >
      <i class="first-pass" style.flex-grow="{review.first_days}"></i>
      for _round in 0..workspace.project.rounds.at(review.desk) {
        <i class="correction" style.flex-grow="{review.round_days}"></i>
      }
    </span>
    <span class="ground-line" style.left="{workspace.axis.percent(groundbreaking)}%"></span>
    <DeadlineLine/>
  </span>
}

pub view ReviewLegend() {
  <p class="legend hint">
    <span><i class="swatch first-pass"></i>"First review"</span>
    <span><i class="swatch correction"></i>"Correction round"</span>
    <span><i class="swatch first-pass pale"></i>"Off the longest chain"</span>
    <span><i class="ground-line"></i>"Groundbreaking"</span>
  </p>
}
