// Every text of up to this many of these keys.
fn entries(length: Int) -> List<Text> {
  if length == 0 { return [""] }
  [""] + entries(length - 1).flat_map(rest => ["1{rest}", "9{rest}", ",{rest}", "${rest}"])
}

test "an entry reads as a number just when it's a usual way to write that number" {
  for text in entries(7) {
    number = text.replace(",", "").replace("$", "").to_int() else 0
    ways = ["{number}", number.with_commas()]
    is_dollars = ways.any(way => text == way or text == "${way}")
    expect read_dollars(text) == if is_dollars { Dollars.of(number) } else { none }
    expect read_days(text) == if ways.has(text) { Days.of(number) } else { none }
  }
}
