// How figures are written. Port Alder is an American city, so they're the same in every browser.
import time { Date }
import ./city { Desk }
import ./rounding { nearest_hundred }
import ./score { Measure, Money }

const months: List<Text> = [
  "Jan", "Feb", "Mar", "Apr", "May", "Jun", "Jul", "Aug", "Sep", "Oct", "Nov", "Dec",
]

pub fn dollars(amount: Int) -> Text { "${amount.with_commas()}" }

pub fn days(count: Int) -> Text { count.with_noun("day", "days") }

pub fn rounds(count: Int) -> Text { count.with_noun("round", "rounds") }

pub fn more_rounds(count: Int) -> Text { count.with_noun("more round", "more rounds") }

pub fn desk_round(desk: Desk, round: Int) -> Text { "{desk.label} round {round}" }

// A lead or a deadline survives this many more rounds, and one more can end it.
pub fn exactly_more(count: Int) -> Text {
  if count == 0 { "no more" } else { "{count} more" }
}

// It survives this many, and what comes after them wasn't all tried.
pub fn at_least_more(count: Int) -> Text {
  if count == 0 { "not checked" } else { "{count}+ more" }
}

pub fn mixes(count: Int) -> Text { count.with_noun("mix", "mixes") }

pub fn figure(measure: Measure, amount: Int) -> Text {
  if measure is :cost | :risk { dollars(amount) } else { days(amount) }
}

pub fn weighted_cost(amount: Money) -> Text { dollars(nearest_hundred(amount)) }

// The difference between two scores as they're shown, so that a reader can check it.
pub fn gap(lower: Money, higher: Money) -> Text {
  spec apart = nearest_hundred(higher) - nearest_hundred(lower)
  claim if apart > 0 { result == dollars(apart) }
  claim if apart == 0 {
    result == if lower == higher { dollars(0) } else { "less than $100" }
  }

  shown = nearest_hundred(higher) - nearest_hundred(lower)
  if shown == 0 and lower != higher { "less than $100" } else { dollars(shown) }
}

pub fn month(date: Date) -> Text { months[date.month - 1] }

pub fn short_date(date: Date) -> Text { "{month(date)} {date.day}" }

pub fn long_date(date: Date) -> Text { "{short_date(date)}, {date.year}" }

pub fn margin(spare_days: Int) -> Text {
  if spare_days < 0 { "{days(-spare_days)} late" } else { "{days(spare_days)} to spare" }
}

pub fn listed(items: [Text], conjunction: Str) -> Text {
  claim every item in items { result.contains(item) }

  if items.size < 2 { return items.join("") }
  "{items[..items.size - 1].join(", ")} {conjunction} {items[items.size - 1]}"
}

// The start of a sentence about the items, as in "Zoning is" or "Zoning and Fire are".
pub fn listed_with_verb(items: [Text]) -> Text {
  claim every item in items { result.contains(item) }

  "{listed(items, "and")} {if items.size == 1 { "is" } else { "are" }}"
}

expect listed_with_verb(["a"]) == "a is" and listed_with_verb(["a", "b"]) == "a and b are"
expect listed(["a"], "or") == "a" and listed(["a", "b", "c"], "or") == "a, b or c"
expect dollars(1_234_500) == "$1,234,500"
expect weighted_cost(1_217_832.80) == "$1,217,800" and weighted_cost(0.20) == "$0"
expect gap(1_049.80, 1_050) == "$100" and gap(950, 1_149.80) == "$100"
expect gap(950, 1_049.80) == "less than $100" and gap(1_040, 1_040) == "$0"
expect margin(-1) == "1 day late" and margin(0) == "0 days to spare"
