import ./helpers { changes, hired, history_of, monthly_rule, period, reconstruction_of }

fn january_pay(rule: Rule, text: Str) -> Money {
  rule.old_pay(history_of(text), period("2026-01-01", "2026-01-31"))
}

// January 2026 has 22 workdays, and 12 of them are on the 15th or later.
test "a raise is shared out by the days that count" {
  text = hired("2025-06-01", "36000/year") + changes([("pay", "2026-01-15", "48000/year")])
  expect january_pay(monthly_rule(:calendar_days), text) == 3548.39  // (14 * 3000 + 17 * 4000) / 31
  expect january_pay(monthly_rule(:workdays), text) == 3545.45       // (10 * 3000 + 12 * 4000) / 22
}

test "days outside employment earn nothing" {
  weekend = hired("2026-01-03", "36000/year") + changes([("termination", "2026-01-04", "")])
  expect january_pay(monthly_rule(:calendar_days), weekend) == 193.55
  expect january_pay(monthly_rule(:workdays), weekend) == 0
}

test "hours change hourly pay, and not a salary" {
  halved = changes([("hours", "2026-01-01", "20")])
  expect january_pay(monthly_rule(:workdays), hired("2025-06-01", "30/hour") + halved) == 2600
  expect january_pay(monthly_rule(:workdays), hired("2025-06-01", "36000/year") + halved) == 3000
}

test "in what was paid, a day earns nothing until it has pay and hours, and needs no department" {
  (pay_from, hours_from, expected): (Str, Str, Money) = each(
    ("2026-01-01", "2026-01-01", 3000),
    ("2026-01-15", "2026-01-01", 1636.36),
    ("2026-01-01", "2026-01-15", 1636.36),
    ("2026-01-01", "2026-02-01", 0),
  )
  history = reconstruction_of(changes([
    ("hire", "2026-01-01", ""),
    ("pay", pay_from, "36000/year"),
    ("hours", hours_from, "40"),
  ])).history
  expect monthly_rule(:workdays).old_pay(history, period("2026-01-01", "2026-01-31")) == expected
}

test "half a cent goes as the rule says" {
  (rounding, low, high): (Rounding, Money, Money) =
    each((:half_up, 100.01, 100.02), (:half_even, 100.00, 100.02), (:down, 100.00, 100.01))
  rule = monthly_rule(:calendar_days, rounding)
  expect january_pay(rule, hired("2025-06-01", "1200.06/year")) == low
  expect january_pay(rule, hired("2025-06-01", "1200.18/year")) == high
}

test "each rate can be rounded by itself, and a new department isn't a new rate" {
  rule = Rule { ..monthly_rule(:calendar_days), rounds_each_rate: true }
  text = hired("2025-06-01", "12000/year") + changes([("department", "2026-01-02", "Sales")])
  expect january_pay(rule, text) == 1000

  // Three days earn 96.774, 27 days earn 2612.903, and the last day earns 193.554.
  raised =
    text + changes([("pay", "2026-01-04", "36000/year"), ("pay", "2026-01-31", "72002/year")])
  expect january_pay(rule, raised) == 2903.22
  expect january_pay(monthly_rule(:calendar_days), raised) == 2903.23
}

test "the largest pay is exact" {
  text = hired("2025-06-01", "100000000000/year")
  expect january_pay(monthly_rule(:calendar_days), text) == 8_333_333_333.33

  // 10 million an hour, for 168 hours in each of 52 weeks.
  hourly = hired("2025-06-01", "10000000/hour") + changes([("hours", "2025-07-01", "168")])
  expect january_pay(monthly_rule(:calendar_days), hourly) == 7_280_000_000
}

test "workdays are Monday to Friday" (day: Day) {
  expect monthly_rule(:workdays).is_counted(day) == (calendar.date(day).weekday() <= 5)
}
