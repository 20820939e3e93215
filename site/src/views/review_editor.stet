// The fields of one review, which open in its route's column.
import text_search
import widgets/combobox
import ../rules/city { Desk }
import ../rules/review { Review }
import ../rules/route { Route }
import ../rules/waiting { possible_waits }
import ../route_edits
import ./entry_fields { DayField, DollarField }

pub view ReviewEditor(route: Route, review: Review) {
  fn change(make_change: pure fn(edit Review)) {
    route_edits.change_review(route.letter, review.id, make_change)
  }

  <div class="editor" role="group" aria-label="Editing {review.title()}">
    <input
      aria-label="Name of the review"
      placeholder={review.desk.label}
      value={review.name}
      on.change={change(it => it.name = copy value)}
    />
    <select aria-label="Desk" value={review.desk} on.change={change(it => it.desk = value)}>
      for desk in Desk.all { <option value={desk.name}>"{desk.label} desk"</option> }
    </select>
    <div class="terms">
      <span></span><small>"Days"</small><small>"Fee"</small>
      <span>"First review"</span>
      <DayField
        aria-label="Days for the first review"
        days={review.first_days}
        on.enter={change(it => it.first_days = value)}
      />
      <DollarField
        aria-label="Fee for the first review"
        amount={review.fee}
        on.enter={change(it => it.fee = value)}
      />
      <span>"Each round"</span>
      <DayField
        aria-label="Days for each round"
        days={review.round_days}
        on.enter={change(it => it.round_days = value)}
      />
      <DollarField
        aria-label="Fee for each round"
        amount={review.round_fee}
        on.enter={change(it => it.round_fee = value)}
      />
      <span class="two-wide">"Redesign exposure for each round"</span>
      <DollarField
        aria-label="Exposure for each round"
        amount={review.round_exposure}
        on.enter={change(it => it.round_exposure = value)}
      />
    </div>
    <WaitsField route={route} review={review}/>
    <label>
      <input
        type="checkbox"
        checked={review.gates_ground}
        on.change={change(it => it.gates_ground = checked)}
      />
      "Needed to break ground"
    </label>
    <button
      class="small"
      disabled={route.reviews.size == 1}
      on.click={route_edits.remove_review(route.letter, review.id)}
    >
      "Remove this review"
    </button>
  </div>
}

fn option_for(review: Review) -> combobox.Option {
  combobox.Option { value: "{review.id}", label: review.title() }
}

view WaitsField(route: Route, review: Review) {
  var search = ""
  live chosen = route.reviews.filter(other => review.waits_for(other))
  live offered = possible_waits(route.reviews, review.id)
    .filter(other => text_search.contains(other.title(), @search))

  fn choose(options: [combobox.Option]) {
    route_edits.set_waits(
      route.letter,
      review.id,
      options.filter_map(option => option.value.to_int()),
    )
  }

  <label for="waits-{route.letter.name}">"Waits on"</label>
  <combobox.MultiSelect
    id="waits-{route.letter.name}"
    placeholder="Pick a review"
    chosen={@chosen.map(option_for)}
    options={@offered.map(option_for)}
    no_options="No match that it could wait on"
    on.search={@search = value}
    on.change={choose(value)}
  />
}
