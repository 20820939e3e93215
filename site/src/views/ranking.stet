// The routes from first place to last, each with its timeline.
import ../rules/comparison { Forecast, Outcome }
import ../rules/route { Route }
import ../rules/wording
import ../workspace
import ./marks { DeadlineLine, LetterMark }
import ./score { ScoreButton }

pub view Ranking() {
  <section class="panel" aria-label="Ranking and timelines">
    <div class="heading-row">
      <h2 class="caption">"Ranking and timelines"</h2>
      <Legend/>
    </div>
    <div class="chart">
      <p class="hint">"Scores are weighted costs. " <b>"Lower is better."</b></p>
      <div class="months" aria-hidden="true">
        for tick in workspace.axis.ticks {
          <span style.left="{workspace.axis.percent(tick.day)}%">{tick.label}</span>
        }
      </div>
      // The lanes keep the routes' order and are moved by a style, so that they slide as ranks
      // change.
      <ul class="lanes">
        for position, route in workspace.project.routes {
          place = workspace.ranking.find(position) else continue
          outcome = workspace.comparison.outcomes.get(position) else continue
          <Lane route={route} outcome={outcome} place={place} shift={place - position}/>
        }
      </ul>
    </div>
  </section>
}

view Legend() {
  <p class="legend hint">
    <span><i class="swatch"></i>"To groundbreaking"</span>
    <span><i class="swatch pale"></i>"To final approval"</span>
    if workspace.project.deadline is some(deadline) {
      <span><i class="swatch line"></i>"Deadline, {wording.long_date(deadline)}"</span>
    }
  </p>
}

view Lane(route: Route, outcome: Outcome, place: Int, shift: Int) {
  live is_late = outcome.forecast.is_late()

  <li
    class="lane route-{route.letter.name}"
    class.is-late={@is_late}
    style.translate="0px {shift * 100}%"
  >
    <span class="place">
      if @is_late { "Out" } else { "{place + 1}" }
    </span>
    <LetterMark letter={route.letter}/>
    <div class="name">
      <strong class="clipped">{route.title()}</strong>
      if outcome.forecast.spare_days is some(spare) {
        <span class="margin hint" class.late={@is_late}>{wording.margin(spare)}</span>
      }
    </div>
    <ScoreButton route={route} outcome={outcome}/>
    <Track forecast={outcome.forecast}/>
  </li>
}

view Track(forecast: Forecast) {
  live ground = workspace.axis.percent(forecast.figures.groundbreaking)
  live approval = workspace.axis.percent(forecast.figures.approval)
  live ground_date = workspace.project.date_of(forecast.figures.groundbreaking)
  live approval_date = workspace.project.date_of(forecast.figures.approval)
  live summary = "Breaks ground {wording.long_date(@ground_date)}."
    + " Final approval {wording.long_date(@approval_date)}."

  <div class="track" role="img" aria-label={@summary} data-tip={@summary}>
    for tick in workspace.axis.ticks {
      <span class="month-line" style.left="{workspace.axis.percent(tick.day)}%"></span>
    }
    <DeadlineLine/>
    <span class="bar to-ground" class.is-short={@ground < 15.0} style.width="{@ground}%">
      <b>{wording.short_date(@ground_date)}</b>
    </span>
    <span class="bar to-approval" style.width="{@approval}%">
      <b>{wording.short_date(@approval_date)}</b>
    </span>
  </div>
}
