expect read_pay("52000/year") == :yearly(52_000)
expect read_pay("5.200E+04/year") == :yearly(52_000)
expect read_pay("21.1234/hour") == :hourly(21.1234)
expect read_hours("37.5") == 37.5

test "an amount is refused, and never rounded or guessed" {
  text = each(
    "52000",
    "5/week",
    "-1/hour",
    "1000.001/year",
    "52,000/year",
    "10000000.01/hour",
    "100000000000.01/year",
    "1.00001/hour",
    "-1/year",
    "/year",
  )
  expect read_pay(text) fails :bad_pay
  expect read_hours(each("", "-1", "168.01", "37.501")) fails :bad_hours
}

test "so is a salary that may have a dot between its thousands" {
  expect read_pay(each("1.001/year", "52.000e0/year", "0.000/year")) fails :thousands_dot
}
