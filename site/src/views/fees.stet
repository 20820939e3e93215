// A route's fees and its redesign exposure.
import icons { Icon }
import ../rules/route { Fee, Letter, Route }
import ../rules/wording
import ../route_edits
import ../workspace
import ./entry_fields { DollarField, NameField }
import ./marks { LetterMark }

pub view Fees(route: Route) {
  fn add_fee() {
    id = route.unused_fee_id()
    route_edits.change_route(route.letter, it => it.fees.push(Fee {
      id: it.unused_fee_id(),
      name: "",
      amount: 0,
    }))

    Window.focus("fee-{route.letter.name}-{id}")
  }

  // The focus comes here when a fee is removed.
  <section class="fees catches-focus" tabindex="-1">
    <div class="heading-row">
      <h3 class="caption"><LetterMark letter={route.letter}/>" Fees"</h3>
      <button class="link" aria-label="Add a fee to {route.title()}" on.click={add_fee()}>
        "Add"
      </button>
    </div>
    for fee in route.fees { <FeeLine letter={route.letter} fee={fee}/> }
    <Subtotal label="First reviews" amount={route.review_fees()}/>
    <Subtotal label="Rechecks" amount={route.recheck_fees(workspace.project.rounds)}/>
  </section>
}

view FeeLine(letter: Letter, fee: Fee) {
  live name = if fee.name.is_blank() { "Unnamed fee" } else { fee.name }

  <div class="line">
    <NameField
      id="fee-{letter.name}-{fee.id}"
      aria-label="Name of the fee"
      placeholder="Fee name"
      name={fee.name}
      printed={@name}
      on.enter={route_edits.change_fee(letter, fee.id, it => it.name = copy value)}
    />
    <button
      class="plain remove"
      aria-label="Remove {@name} from route {letter.label}"
      on.click={route_edits.remove_fee(letter, fee.id)}
    >
      <Icon name={icons.x}/>
    </button>
    <DollarField
      class="amount"
      aria-label="{@name}, route {letter.label}"
      amount={fee.amount}
      on.enter={route_edits.change_fee(letter, fee.id, it => it.amount = value)}
    />
  </div>
}

pub view Exposure(route: Route) {
  <section class="exposure">
    <h3 class="caption">"Redesign exposure"</h3>
    <div class="line">
      <span>"At filing"</span>
      <DollarField
        class="amount"
        aria-label="Exposure at filing, route {route.letter.label}"
        amount={route.exposure}
        on.enter={route_edits.change_route(route.letter, it => it.exposure = value)}
      />
    </div>
    <Subtotal label="Added by corrections" amount={route.round_exposure(workspace.project.rounds)}/>
  </section>
}

view Subtotal(label: Str, amount: Int) {
  <p class="line muted">
    <span>{label}</span><span class="subtotal">{wording.dollars(amount)}</span>
  </p>
}
