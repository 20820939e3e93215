// A score, as a button that opens it into its parts.
import fields
import icons { Icon }
import extra/data_table
import widgets/dialog
import ../rules/breakdown { breakdown }
import ../rules/comparison { Outcome }
import ../rules/project { Project }
import ../rules/rounding { moved_parts, rounded_part }
import ../rules/route { Route }
import ../rules/score { Measure, Score, multiplier }
import ../rules/sentences { paragraph }
import ../rules/wording { dollars, figure, listed_with_verb, weighted_cost }
import ../workspace
import ./marks { LetterMark }

data PartLine { measure: Text, working: Text = "", amount: Text }
PartLine is fields.Fields

pub view ScoreButton(route: Route, outcome: Outcome) {
  var is_open = false
  live total = weighted_cost(outcome.score.total)

  <button
    class="small score"
    aria-label="{route.title()} scores {@total}"
    aria-haspopup="dialog"
    data-tip="See how this score adds up"
    on.click={@is_open = true}
  >
    {@total}<Icon name={icons.chevron_right}/>
  </button>
  if @is_open {
    <dialog.Dialog class="parts" aria-label="Score of {route.title()}" on.close={@is_open = false}>
      <h2><LetterMark letter={route.letter}/>"{route.title()} scores {@total}"</h2>
      if outcome.forecast.is_late() {
        <p class="alert danger">"It misses the deadline, so it can't win whatever it scores."</p>
      }
      <Parts outcome={outcome}/>
      <p class="hint">
        "A score is a weighted cost, and lower is better. Each multiplier is its weight ÷ 5, and "
        "a day is worth {dollars(workspace.project.day_worth())}. "
        {paragraph(["Amounts are shown to the nearest $100.", moved_parts_sentence(outcome.score)])}
      </p>
      <Sums route={route} outcome={outcome}/>
      <footer><button on.click={@is_open = false}>"Close"</button></footer>
    </dialog.Dialog>
  }
}

fn moved_parts_sentence(score: Score) -> Text? {
  names = moved_parts(score).map(measure => Text(measure.label))
  if names.is_empty() { return none }
  "{listed_with_verb(names)} rounded the other way, so that the parts add up."
}

fn number_column(field: Str, label: Str) -> data_table.Column {
  data_table.column(field, label, sortable: false, numeric: true)
}

fn multiplication(project: Project, measure: Measure, amount: Int) -> Text {
  worth = if measure is :cost | :risk { "" } else { " × {dollars(project.day_worth())}" }
  "{figure(measure, amount)}{worth} × {multiplier(project.weights, measure)}"
}

view Parts(outcome: Outcome) {
  live columns = [
    data_table.column("measure", "Measure", sortable: false),
    number_column("working", "Worked out as"),
    number_column("amount", "Weighted cost"),
  ]
  live parts = Measure.all.map(measure => PartLine {
    measure: measure.label,
    working: multiplication(workspace.project, measure, outcome.forecast.figures.at(measure)),
    amount: dollars(rounded_part(outcome.score, measure)),
  })

  live total = PartLine { measure: "Score", amount: weighted_cost(outcome.score.total) }
  live table = data_table.table(@parts + [@total], line => line.measure, @columns)

  <data_table.Table table={@table} label="Parts of the score" cards={false} class="part-lines"/>
}

view Sums(route: Route, outcome: Outcome) {
  <h3 class="caption">"Where the figures come from"</h3>
  <dl class="sums">
    for measure in Measure.all {
      items = breakdown(route, workspace.project.rounds, measure)
      <dt>{measure.label}</dt>
      <dd>
        {items.map(item => "{item.name} {figure(measure, item.amount)}").join(" + ")}
        " = "
        <b>{figure(measure, outcome.forecast.figures.at(measure))}</b>
      </dd>
    }
  </dl>
}
