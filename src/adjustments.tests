import ./calendar { date }
import ./helpers { changes, hired, history_of, monthly_rule }
import ./renames { Renames }

// The adjustments for March to May 2026, of someone who's paid 3,000 a month.
fn adjustments_with(cells: [(Str, Str, Str)]) -> List<Text> {
  history = history_of(hired("2026-03-01", "36000/year") + changes(cells))
  periods = helpers.periods(:monthly, "2026-03-01", "2026-05-31")
  rule = monthly_rule(:calendar_days)
  build(history, periods, records.build(history, Renames(), periods), rule).map(made => {
    "{date(made.period.first)}: {made.base_pay} + {made.amount} = {made.old_pay}, {made.has_record}"
  })
}

test "a raise in the middle of a period is made up once" {
  expect adjustments_with([("pay", "2026-04-21", "72000/year")])
    == ["2026-04-01: 3000.00 + 1000.00 = 4000.00, true"]
}

test "no adjustment is needed on a boundary, or for a change that doesn't affect pay" {
  expect adjustments_with([
    ("pay", "2026-04-01", "72000/year"),
    ("department", "2026-04-10", "Sales"),
  ]) == []
}

test "the days of a break are taken back" {
  expect adjustments_with([("termination", "2026-04-10", ""), ("hire", "2026-04-16", "")])
    == ["2026-04-01: 3000.00 + -500.00 = 2500.00, true"]
}

test "a period with no record is paid wholly by its adjustment" {
  expect adjustments_with([("termination", "2026-03-31", ""), ("hire", "2026-04-16", "")])
    == ["2026-04-01: 0.00 + 1500.00 = 1500.00, false"]
}
