// The main control. Each cell shows who would win on that round, and choosing it sets the round.
import fields
import extra/data_table
import ../rules/city { Desk }
import ../rules/rounds { RoundCount, Rounds, max_rounds }
import ../rules/tipping { DeskRow }
import ../rules/wording
import ../workspace
import ./marks { LetterMark }

data DeskLine { desk: Desk }
DeskLine is fields.Fields

fn heading(field: Str, label: Str) -> data_table.Column {
  data_table.column(field, label, has_data: false)
}

pub view RoundsGrid() {
  live columns = [heading("desk", "Desk")]
    + List.filled_by(max_rounds + 1, round => heading("{round}", "{round}"))
    + [heading("survives", "Lead survives")]
  live lines = workspace.grid.map(row => DeskLine { desk: row.desk })
  live table = data_table.table(@lines, line => line.desk.name, @columns)

  <section class="panel rounds" aria-label="Correction rounds">
    <div>
      <h2>"Correction rounds"</h2>
      <p class="hint">
        "Pick how many times each desk sends the plans back. A cell shows who wins if only "
        "that desk changes."
      </p>
    </div>
    <data_table.Table table={@table} label="Winner by desk and round" cards={false} class="grid">
      view cell(line, field) {
        row = workspace.grid.first_where(one => one.desk == line.desk) else return
        if field.to_int() is some(round) {
          <RoundCell row={row} round={round}/>
        } else if field == "desk" {
          {row.desk.label}
        } else {
          <Survival row={row}/>
        }
      }
    </data_table.Table>
    <Key/>
    <EveryDesk/>
  </section>
}

view RoundCell(row: DeskRow, round: RoundCount) {
  live winner = workspace.route_at(row.winners[round])
  live verdict = if row.winners[round] is some(position) {
    "{workspace.project.route_name(position)} wins"
  } else {
    "No route meets the deadline"
  }

  live name = "{row.desk.label}, {wording.rounds(round)}"

  <label
    class="cell route-{@winner?.letter.name else "none"}"
    class.is-now={round == row.now}
    class.is-tip={round == row.tips_at}
    data-tip="{@name}: {@verdict}"
  >
    <input
      type="radio"
      name="rounds-{row.desk.name}"
      aria-label={@name}
      aria-description={@verdict}
      checked={round == row.now}
      on.change={workspace.set_round(row.desk, round)}
    />
    <span aria-hidden="true">{@winner?.letter.label else "×"}</span>
  </label>
}

view Survival(row: DeskRow) {
  live is_last_round = row.tips_at == row.now + 1

  <span class="survival" class.late={@is_last_round} class.muted={row.tips_at is none}>
    if workspace.comparison.winner is none or row.now == max_rounds {
      "–"
    } else if row.tips_at is none {
      {wording.at_least_more(row.rounds_survived())}
    } else {
      {wording.exactly_more(row.rounds_survived())}
    }
  </span>
}

view Key() {
  <ul class="key hint">
    for route in workspace.project.routes {
      <li><LetterMark letter={route.letter}/><span class="clipped">{route.title()}</span></li>
    }
  </ul>
  <ul class="key marks hint">
    <li><span class="cell is-now"></span>"Picked"</li>
    <li><span class="cell is-tip"></span>"Winner changes"</li>
    <li><span class="cell route-none">"×"</span>"All routes late"</li>
  </ul>
}

view EveryDesk() {
  live one_more = workspace.project.rounds.adding(1, workspace.project.desks())

  <div class="every-desk">
    <button
      class="small"
      disabled={workspace.project.rounds == Rounds()}
      on.click={workspace.set_rounds(Rounds())}
    >
      "All pass first time"
    </button>
    <button
      class="small"
      disabled={@one_more is none}
      on.click={workspace.set_rounds(@one_more else return)}
    >
      "One more at every desk"
    </button>
  </div>
}
