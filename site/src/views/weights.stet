import ../rules/score { Measure, Weight, max_day_worth, multiplier }
import ../workspace
import ./entry_fields { DollarField }

pub view WeightSliders() {
  live weights = workspace.project.weights

  <section class="panel weights" aria-label="Weights">
    <div class="heading-row">
      <h2 class="caption">"What matters to the developer"</h2>
      <span class="hint">"Multiplier"</span>
    </div>
    for measure in Measure.all {
      <label>
        {measure.label}
        <input
          type="range"
          min="0"
          max="10"
          aria-label="{measure.label} weight"
          value={@weights.at(measure)}
          on.input={workspace.slide_weight(measure, value)}
          on.change={workspace.end_slide()}
        />
        <b>"×{multiplier(@weights, measure)}"</b>
      </label>
    }
    if Measure.all.all(measure => @weights.at(measure) == 0) {
      <p class="hint">"With every weight at zero, each counts at face value."</p>
    }
    <div class="day-worth">
      <label for="day-worth">"A day is worth"</label>
      <DollarField
        id="day-worth"
        amount={workspace.project.day_worth()}
        limit={max_day_worth}
        on.enter={workspace.change(it => it.set_day_worth(value))}
      />
    </div>
  </section>
}
