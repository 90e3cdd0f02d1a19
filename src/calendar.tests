import ./helpers { day, period }

test "weeks are counted from the anchor, in both directions" {
  anchor = day("2026-01-05")
  expect Calendar.weekly(anchor).period_of(day("2026-01-12")) == period("2026-01-12", "2026-01-18")
  expect Calendar.biweekly(anchor).period_of(day("2026-01-12"))
    == period("2026-01-05", "2026-01-18")
  expect Calendar.biweekly(anchor).period_of(day("2026-01-04"))
    == period("2025-12-22", "2026-01-04")
}

test "months and their halves follow leap years" {
  expect Calendar.monthly.period_of(day("2026-02-10")) == period("2026-02-01", "2026-02-28")
  expect helpers.periods(:semimonthly, "2024-02-15", "2024-03-01") == [
    period("2024-02-01", "2024-02-15"),
    period("2024-02-16", "2024-02-29"),
    period("2024-03-01", "2024-03-15"),
  ]
}

test "every day of 400 years is in the period that's listed for it" {
  anchor = day("2026-01-05")
  schedule: Calendar = each(:weekly(anchor), :biweekly(anchor), :semimonthly, :monthly)
  for listed in helpers.periods(schedule, "1800-01-01", "2199-12-31") {
    for within in listed.first..=listed.last { expect schedule.period_of(within) == listed }
  }
}

expect "{date(earliest_day)}" == "0000-01-01"
expect "{date(latest_day)}" == "9999-12-31"
expect read_day("2026-02-29") is none
expect read_day("0000-12-31") is none
expect read_day("9999-01-01") is none
expect read_day("0001-01-01") is not none and read_day("9998-12-31") is not none
