import ./fixtures { date, depot }
import ./wording { long_date }

fn written(filed_on: Str, day: Int) -> Text {
  long_date(Project { ..depot(), filed_on: date(filed_on) }.date_of(day))
}

// 2100 isn't a leap year, and the last case is the longest route, filed on the last day.
test written {
  "2027-03-01", 0       => "Mar 1, 2027"
  "2027-12-31", 1       => "Jan 1, 2028"
  "2028-02-28", 1       => "Feb 29, 2028"
  "2100-02-28", 1       => "Mar 1, 2100"
  "2199-12-31", 209_790 => "May 21, 2774"
}

test "each month is written by its own name" {
  dates = List.filled_by(12, month => written("2027-01-15", month * 30))
  expect dates.map(text => text[..3]).join(" ") == "Jan Feb Mar Apr May Jun Jul Aug Sep Oct Nov Dec"
}
