// A score, as a button that opens it into its parts.
import fields
import icons { Icon }
import extra/data_table
import widgets/dialog
import ../rules/breakdown { breakdown }
import ../rules/comparison { Outcome }
import ../rules/route { Route }
import ../rules/score { Measure, full_score, points_on_offer }
import ../rules/wording { figure, points }
import ../workspace
import ./marks { LetterMark }

data PartLine { measure: Text, figure: Text = "", best: Text = "", on_offer: Text, earned: Text }
PartLine is fields.Fields

pub view ScoreButton(route: Route, outcome: Outcome) {
  var is_open = false

  <button
    class="small score"
    aria-label="{route.title()} scores {points(outcome.score.total)}"
    aria-haspopup="dialog"
    data-tip="See how this score adds up"
    on.click={@is_open = true}
  >
    {points(outcome.score.total)}<Icon name={icons.chevron_right}/>
  </button>
  if @is_open {
    <dialog.Dialog class="parts" aria-label="Score of {route.title()}" on.close={@is_open = false}>
      <h2>
        <LetterMark letter={route.letter}/>"{route.title()} scores {points(outcome.score.total)}"
      </h2>
      if outcome.forecast.is_late() {
        <p class="alert danger">"It misses the deadline, so it can't win whatever it scores."</p>
      }
      <Parts outcome={outcome}/>
      <p class="hint">
        "The best figure earns all the points on offer, and one twice as large earns half, rounded "
        "down. A late route doesn't count toward the best, unless they're all late."
      </p>
      <Sums route={route} outcome={outcome}/>
      <footer><button on.click={@is_open = false}>"Close"</button></footer>
    </dialog.Dialog>
  }
}

fn number_column(field: Str, label: Str) -> data_table.Column {
  data_table.column(field, label, sortable: false, numeric: true)
}

view Parts(outcome: Outcome) {
  live columns = [
    data_table.column("measure", "Measure", sortable: false),
    number_column("figure", "This route"),
    number_column("best", "Best"),
    number_column("on_offer", "On offer"),
    number_column("earned", "Earned"),
  ]
  live parts = Measure.all.map(measure => PartLine {
    measure: measure.label,
    figure: figure(measure, outcome.forecast.figures.at(measure)),
    best: figure(measure, workspace.comparison.best.at(measure)),
    on_offer: points(points_on_offer(workspace.project.weights).at(measure)),
    earned: points(outcome.score.parts.at(measure)),
  })

  live total = PartLine {
    measure: "Score",
    on_offer: points(full_score),
    earned: points(outcome.score.total),
  }

  live table = data_table.table(@parts + [@total], line => line.measure, @columns)

  <data_table.Table table={@table} label="Parts of the score" cards={false} class="points"/>
}

view Sums(route: Route, outcome: Outcome) {
  <h3 class="caption">"Where the figures come from"</h3>
  <dl class="sums">
    for measure in Measure.all {
      items = breakdown(route, workspace.project.rounds, measure)
      <dt>{measure.label}</dt>
      <dd>
        {items.map(item => "{item.name} {figure(measure, item.amount)}").join(" + ")}
        " = "
        <b>{figure(measure, outcome.forecast.figures.at(measure))}</b>
      </dd>
    }
  </dl>
}
