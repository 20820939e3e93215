// How each route fares over every mix of further rounds. Pressing a mix picks its rounds.
import fields
import extra/data_table
import ../rules/mixes { mix_name }
import ../rules/project { max_further_rounds }
import ../rules/rounds { Rounds }
import ../rules/route { Route }
import ../rules/stress { RouteStress, unchecked_mixes }
import ../rules/wording { long_date, weighted_cost }
import ../workspace
import ./marks { LetterMark }

data RouteLine { position: Int }
RouteLine is fields.Fields

pub view StressPanel() {
  live project = workspace.project
  live found = workspace.stress_test

  // A mix's button may go when it's pressed, and the focus then comes here.
  <section class="panel stress catches-focus" aria-label="Stress test" tabindex="-1">
    <div class="heading-row">
      <h2 class="caption">"Stress test"</h2>
      <label>
        "Further rounds"
        <select
          value={@project.further_rounds}
          on.change={workspace.change(it => it.further_rounds = value)}
        >
          for count in 1..=max_further_rounds {
            <option value="{count}">"{count}"</option>
          }
        </select>
      </label>
    </div>
    <p class="mix-count">
      "With up to {wording.more_rounds(@project.further_rounds)}, there "
      if @found.mixes == 1 { "is " } else { "are " }
      <b>{wording.mixes(@found.mixes)}</b>
      ", and {@found.dead_ends.with_noun("leaves", "leave")} no route on time. "
      "These are counts, not odds."
    </p>
    <RouteTable/>
    if @found.hidden_tip is some(mix) and workspace.comparison.winner is some(leader) {
      <p class="hidden-tip">
        <strong>"Hidden tipping point: "</strong><MixButton mix={mix}/>
        " would unseat {@project.route_name(leader)}, though none of those rounds does alone."
      </p>
    }
    if @found.is_cut_short { <p class="warning">{unchecked_mixes}</p> }
    <p class="hint">
      "A mix is one way that further rounds can fall among the desks. Press one to pick its rounds."
    </p>
  </section>
}

fn heading(field: Str, label: Str, numeric: Bool = false) -> data_table.Column {
  data_table.column(field, label, numeric: numeric, has_data: false)
}

view RouteTable() {
  live columns = [
    heading("route", "Route"),
    heading("wins", "Wins", numeric: true),
    heading("late", "Late", numeric: true),
    heading("leeway", "Stays on time"),
    heading("smallest_late", "Smallest late mix"),
    heading("groundbreaking", "Worst groundbreaking", numeric: true),
    heading("approval", "Worst final approval", numeric: true),
    heading("score", "Worst score", numeric: true),
  ]
  live lines = List.filled_by(workspace.project.routes.size, position => RouteLine { position })
  live table = data_table.table(@lines, line => "{line.position}", @columns)

  <data_table.Table
    table={@table}
    label="Each route over all the mixes"
    class="stress-table in-pane"
  >
    view cell(line, field) {
      route = workspace.project.routes.get(line.position) else return
      found = workspace.stress_test.routes.get(line.position) else return
      <RouteCell route={route} found={found} field={field}/>
    }
  </data_table.Table>
}

view RouteCell(route: Route, found: RouteStress, field: Str) {
  match field {
    "route" => <span class="name"><LetterMark letter={route.letter}/><b>{route.title()}</b></span>
    "wins" => "{found.wins.with_commas()}"
    "late" => "{found.late.with_commas()}"
    "leeway" => <span class.late={found.leeway is :late_now | :exactly(0)}>
      {found.leeway.label()}
    </span>
    "smallest_late" => if found.smallest_late is some(mix) { <MixButton mix={mix}/> }
    "groundbreaking" => "{long_date(workspace.project.date_of(found.worst_groundbreaking))}"
    "approval" => "{long_date(workspace.project.date_of(found.worst_approval))}"
    else => "{weighted_cost(found.worst_score)}"
  }
}

view MixButton(mix: Rounds) {
  live name = mix_name(workspace.project.rounds, mix)

  // Another mix is another button, so that a press can't pick one that an entry put in its place.
  <button key={@name} class="link mix" on.click={workspace.set_rounds(mix)}>{@name}</button>
}
