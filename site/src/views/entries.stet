// Fields for dollars and days. An entry that can't be used is turned down, with the reason.
import router
import widgets/toasts
import ../rules/city { Days, Dollars }

// Await this in a task that runs while something is typed and not yet saved.
pub fn guard_entry() {
  await router.ask_before_leaving("Leave without saving what you typed?")
}

// A comma that isn't between thousands may have been meant as a decimal point.
fn read_whole(text: Str) -> Int? {
  number = try text.replace(",", "").trim().to_int()
  if text.has(',') and text.trim() != number.with_commas() { return none }
  number
}

fn read_dollars(text: Str) -> Dollars? {
  Dollars.of(try read_whole(text.trim().strip_prefix("$") else text))
}

fn read_days(text: Str) -> Days? { Days.of(try read_whole(text)) }

pub view DollarField(amount: Dollars, limit: Dollars = 999_999_999, on.enter: Dollars, ...input) {
  fn enter(text: Str) {
    if read_dollars(text) is some(dollars) and dollars <= limit { return on.enter(dollars) }
    toasts.show("Enter whole dollars, from 0 to {limit.with_commas()}.", kind: :error)
  }

  <input
    class="dollars"
    inputmode="numeric"
    value="${amount.with_commas()}"
    on.change={enter(value)}
    ...
  />
}

pub view DayField(days: Days, on.enter: Days, ...input) {
  fn enter(text: Str) {
    count =
      read_days(text) else return toasts.show("Enter whole days, from 0 to 999.", kind: :error)
    on.enter(count)
  }

  <input inputmode="numeric" value="{days}" on.change={enter(value)} .../>
}
