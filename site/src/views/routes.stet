// The routes in adjacent columns, where each is edited.
import ../rules/comparison { Forecast, Outcome }
import ../rules/route { Route }
import ../rules/score { Measure }
import ../rules/tipping { Stretch, leading_stretches }
import ../rules/wording
import ../route_edits
import ../workspace
import ./entry_fields { NameField }
import ./fees { Exposure, Fees }
import ./marks { LetterMark }
import ./reviews { ReviewLegend, ReviewList }
import ./route_menus { AddRouteMenu, RouteMenu }
import ./score as score_view { ScoreButton }

pub view Routes() {
  <section class="panel side-by-side" aria-label="Routes">
    <div class="heading-row">
      <h2 class="caption">"The routes, side by side"</h2>
      <ReviewLegend/>
      <AddRouteMenu/>
    </div>
    // The focus comes here when a route is removed.
    <div class="routes catches-focus" tabindex="-1">
      for position, route in workspace.project.routes {
        outcome = workspace.comparison.outcomes.get(position) else continue
        place = workspace.ranking.find(position) else continue
        <RouteColumn
          route={route}
          outcome={outcome}
          place={place}
          is_winner={workspace.comparison.winner == position}
          stretches={leading_stretches(workspace.grid, position)}
        />
      }
    </div>
  </section>
}

view RouteColumn(
  route: Route,
  outcome: Outcome,
  place: Int,
  is_winner: Bool,
  stretches: List<Stretch>,
) {
  <article
    class="route route-{route.letter.name}"
    class.is-winner={is_winner}
    aria-label={route.title()}
  >
    <header>
      <div>
        <LetterMark letter={route.letter}/>
        <NameField
          id="name-{route.letter.name}"
          aria-label="Name of route {route.letter.label}"
          placeholder="Route {route.letter.label}"
          name={route.name}
          printed={route.title()}
          on.enter={route_edits.change_route(route.letter, it => it.name = copy value)}
        />
      </div>
      <div>
        <span class="standing" class.late={outcome.forecast.is_late()}>
          if is_winner {
            "Wins"
          } else if outcome.forecast.spare_days is some(spare) and spare < 0 {
            "Out, {wording.margin(spare)}"
          } else {
            "Ranks {place + 1} of {workspace.ranking.size}"
          }
        </span>
        <RouteMenu route={route}/>
      </div>
      <div class="score-line">
        <span class="muted">"Score"</span>
        <ScoreButton route={route} outcome={outcome}/>
      </div>
    </header>
    <Figures forecast={outcome.forecast}/>
    <Leads stretches={stretches}/>
    <ReviewList route={route} schedule={outcome.forecast.schedule}/>
    <Fees route={route}/>
    <Exposure route={route}/>
  </article>
}

view Figures(forecast: Forecast) {
  <dl class="figures">
    for measure in Measure.all {
      amount = forecast.figures.at(measure)
      is_best = workspace.comparison.best?.at(measure) == amount and not forecast.is_late()
      <div class.is-best={is_best}>
        <dt>{measure.label}</dt>
        <dd>
          if is_best { <small>"best "</small> }
          {wording.figure(measure, amount)}
        </dd>
      </div>
    }
  </dl>
}

view Leads(stretches: List<Stretch>) {
  <section class="leads">
    <h3 class="caption">"Leads on rounds"</h3>
    if stretches.is_empty() { <p class="hint">"No one desk puts it ahead."</p> }
    <ul>
      for at, stretch in stretches key at {
        <li>
          "{stretch.desk.label} "
          <b>
            "{stretch.first}" if stretch.last > stretch.first { "–{stretch.last}" }
          </b>
        </li>
      }
    </ul>
  </section>
}
