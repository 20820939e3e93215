import ../fixtures { advise, date, depot }
import ../rounds { Rounds }

test "a deadline that nothing can meet has no way back" {
  advice = advise(Project { ..depot(), deadline: date("2027-02-01") })
  expect advice.tipping_point == "Cutting rounds at any one desk isn't enough to meet it."
}

test "with no winner, there's no warning about later rounds" {
  rounds = Rounds().setting(:zoning, 6)
  expect advise(Project { ..depot(), deadline: date("2027-04-20"), rounds }).tipping_point
    == "Holding Zoning to 1 round would put Quick on time."
}
