import ./calendar { date }
import ./helpers { day, going_live }

test "the first year has 52, 26, 24 or 12 periods, even from the last date allowed" {
  last = day("9998-12-31")
  (schedule, on, end): (Calendar, Str, Str) = each(
    (:weekly(last), "9998-12-31", "9999-12-29"),
    (:biweekly(last), "9998-12-31", "9999-12-29"),
    (:semimonthly, "9998-12-16", "9999-12-15"),
    (:monthly, "9998-12-01", "9999-11-30"),
  )
  year = going_live(schedule, on).first_year
  expect year[0].first == day(on)
  expect "{date(year[year.size - 1].last)}" == end
}

test "a day in the middle of a period is refused, with the next that begins one" {
  expect going_live(:semimonthly, "2026-06-15") fails MidPeriod { next: day("2026-06-16") }
  expect going_live(:monthly, "2026-06-16") fails MidPeriod { next: day("2026-07-01") }
  expect going_live(:biweekly(day("2026-01-05")), "2026-01-12") fails MidPeriod {
    next: day("2026-01-19"),
  }
}
