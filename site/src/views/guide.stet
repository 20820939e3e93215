// How the page works out its answers, and the city's schedule of fees and review times.
import fields
import extra/data_table
import widgets/dialog
import ../rules/city { Desk }
import ../rules/filings { permit_rate }
import ../rules/wording { dollars }

data DeskTerms { desk: Text, first_days: Int, round_days: Int, fee_rate: Int, round_fee: Int }
DeskTerms is fields.Fields

const city_terms = Desk.all.map(desk => DeskTerms {
  desk: desk.label,
  first_days: desk.first_days,
  round_days: desk.round_days,
  fee_rate: desk.fee_rate,
  round_fee: desk.round_fee,
})

pub view GuideButton() {
  var is_open = false

  <button class="ghost" on.click={@is_open = true}>"How it works"</button>
  if @is_open {
    <dialog.Dialog class="guide" aria-label="Guide" on.close={@is_open = false}>
      <div class="heading-row">
        <h2>"How it works"</h2>
        <button on.click={@is_open = false}>"Close"</button>
      </div>
      <Rules/>
      <CitySchedule/>
    </dialog.Dialog>
  }
}

view Rules() {
  <dl>
    <dt>"Dates"</dt>
    <dd>
      "A review starts when the last one it waits on is approved, so reviews that run together "
      "never have their days added. Days are calendar days."
    </dd>
    <dt>"Rounds"</dt>
    <dd>
      "A desk's rounds apply to every review at that desk, so a route that goes there twice is "
      "corrected twice. Each round adds days, a recheck fee and redesign exposure. Rounds after "
      "the sixth aren't checked, and the tipping point says so when a desk is on round 6."
    </dd>
    <dt>"Scores"</dt>
    <dd>
      "A score is a weighted cost in dollars, and lower is better. It adds up a route's fees, its "
      "days from filing to groundbreaking and to final approval at what a day is worth, and its "
      "redesign exposure, each times its multiplier. No score depends on another route, and "
      "routes are ranked by their exact scores. A tie goes to the earlier approval, then the "
      "earlier groundbreaking, the lower cost and the lower risk."
    </dd>
    <dt>"Rounding"</dt>
    <dd>
      "Weighted costs are shown to the nearest $100, with a half going up. If a score's parts then "
      "wouldn't add up to it, those nearest a half are rounded the other way. A gap is the "
      "difference between two scores as they're shown, or “less than $100” if they show the same "
      "but aren't equal. Fees, redesign exposure and a day's worth stay exact."
    </dd>
    <dt>"Weights"</dt>
    <dd>
      "A weight runs from 0 to 10, and its multiplier is the weight ÷ 5, so 5 is face value and 8 "
      "is ×1.6. If all four are zero, each counts as 5."
    </dd>
    <dt>"Deadline"</dt>
    <dd>"A route that misses it is out, whatever the weights. The day itself is on time."</dd>
    <dt>"Mixes"</dt>
    <dd>
      "A mix adds up to your further rounds in all to the picked ones, among the desks in use, and "
      "takes none past round 6. Adding nothing is a mix too. The smallest adds the fewest rounds, "
      "and a tie goes to the most added at the grid's first desk, then its second, and so on."
    </dd>
    <dt>"Stress test"</dt>
    <dd>
      "It tries every mix once, so its figures are counts, not odds. A route that stays on time "
      "for 1 more round does so wherever that falls. A plus means that more weren't all checked, "
      "and it never promises more than every desk in use has left. A hidden tipping point is the "
      "smallest mix that unseats the winner, though each of its cells in the grid keeps it. The "
      "safest route is late in the fewest mixes."
    </dd>
  </dl>
}

view CitySchedule() {
  live columns = [
    data_table.column("desk", "Desk"),
    data_table.column("first_days", "Review days"),
    data_table.column("round_days", "Days a round"),
    data_table.column("fee_rate", "Fee per $1M"),
    data_table.column("round_fee", "Fee a round"),
  ]
  live table = data_table.table(city_terms, terms => terms.desk, @columns)

  <h3 class="caption">"Port Alder's schedule"</h3>
  <data_table.Table table={@table} label="Fees and review times">
    view cell(terms, field) {
      match field {
        "fee_rate" => "{dollars(terms.fee_rate)}"
        "round_fee" => "{dollars(terms.round_fee)}"
        else => "{@table.cell_text(terms, field)}"
      }
    }
  </data_table.Table>
  <p class="hint">
    "A building permit is {dollars(permit_rate)} for each million dollars of construction. An "
    "outside firm halves a review's days, at three times its fees. The city is invented, and "
    "these are only where a route starts: type your own city's figures into its column."
  </p>
}
