// The fields for a name, dollars, days and a date. An entry that can't be used is turned down, with
// the reason. entries.stet looks after an entry until it's saved.
import time { Date }
import widgets/toasts
import ../rules/city { Days, Dollars, max_days, max_dollars }
import ../rules/project { PlanDate }
import ./entries { LeaveGuard }

// It reads as plain text until it's pointed at. A field can't wrap, so on paper it gives way to
// `printed`.
pub view NameField(name: Text, printed: Str, on.enter: Text, ...input) {
  <input class="quiet" value={name} on.change={on.enter(value)} .../>
  <span class="printed-name">{printed}</span>
}

// A comma that isn't between thousands may have been meant as a decimal point.
fn read_whole(text: Str) -> Int? {
  number = try text.replace(",", "").trim().to_int()
  if text.has(',') and text.trim() != number.with_commas() { return none }
  number
}

fn read_dollars(text: Str) -> Dollars? {
  Dollars.of(try read_whole(text.trim().strip_prefix("$") else text))
}

fn read_days(text: Str) -> Days? { Days.of(try read_whole(text)) }

pub view DollarField(amount: Dollars, limit: Dollars = max_dollars, on.enter: Dollars, ...input) {
  fn enter(text: Str) {
    if read_dollars(text) is some(dollars) and dollars <= limit { return on.enter(dollars) }
    toasts.show("Enter whole dollars, from 0 to {limit.with_commas()}.", kind: :error)
  }

  <input
    class="numeric dollars"
    inputmode="numeric"
    value="${amount.with_commas()}"
    on.change={enter(value)}
    ...
  />
}

pub view DayField(days: Days, on.enter: Days, ...input) {
  fn enter(text: Str) {
    if read_days(text) is some(count) { return on.enter(count) }
    toasts.show("Enter whole days, from 0 to {max_days}.", kind: :error)
  }

  <input class="numeric" inputmode="numeric" value="{days}" on.change={enter(value)} .../>
}

// A date passes through others as it's typed: the 31st is first the 3rd. So digits count only once
// all eight are in, or she presses Enter or leaves. The calendar and the arrow keys count at once.
pub view DateField(label: Str, date: Date?, on.enter: PlanDate) {
  var draft = date
  var digits_typed = 0

  task follow {
    restart on date

    @draft = date
  }

  fn enter_draft() -> Bool {
    typed = @draft else return false
    on.enter(PlanDate.of(typed) else return false)
    true
  }

  fn finish() {
    @digits_typed = 0
    if @draft == date or enter_draft() { return }
    toasts.show("Enter a real date, from 2000 to 2199.", kind: :error)
    @draft = date
  }

  fn press(key: Str) {
    @digits_typed = if key.to_int() is none { 0 } else { @digits_typed + 1 }
    if key == "Enter" { finish() }
  }

  <LeaveGuard is_unsaved={@draft != date}/>
  <label class="date">
    {label}
    <input
      type="date"
      min="2000-01-01"
      max="2199-12-31"
      value={edit @draft}
      on.keydown={press(event.key)}
      on.pointerdown={@digits_typed = 0}
      on.change={if @digits_typed is 0 | 8 { _ = enter_draft() }}
      on.blur={finish()}
    />
  </label>
}
