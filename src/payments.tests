import ./calendar { date }
import ./helpers { changes, going_live, hired, rows }
import ./proration { Rule }

// The payments from June 2026 on, for someone who's paid 3,000 a month from March.
fn payments_with(lines: Str) -> List<Text> {
  all = rows(hired("2026-03-01", "36000/year") + lines)
  rule = Rule { periods_per_year: 12, days: :calendar_days, rounding: :half_up }
  plan = going_live(:monthly, "2026-06-01")
  converted = conversion.convert("7", all, :monthly, rule)
  build(converted, settlement.settle(converted, all, plan), plan).map(one => {
    "{date(one.period.first)}: {one.adjustment} + {one.settlement} = {one.amount()}, {one.has_record}"
  })
}

// The old system paid 36,000 a year for April, and should have paid this.
fn april_at(pay: Str) -> Text {
  "7,pay,2026-04-01,{pay}/year,2026-06-02\n7,pay,2026-05-01,36000/year,2026-06-02\n"
}

test "an adjustment is paid only from go-live on, however far ahead it is" {
  expect payments_with(changes([
    ("pay", "2026-05-21", "72000/year"),
    ("pay", "2026-06-21", "36000/year"),
    ("termination", "2999-06-15", ""),
  ]))
    == [
      "2026-06-01: -1000.00 + 0.00 = -1000.00, true",
      "2999-06-01: -1500.00 + 0.00 = -1500.00, true",
    ]
}

test "an ongoing record covers the periods after the last change" {
  expect payments_with(april_at("27600")) == [
    "2026-06-01: 0.00 + -300.00 = -300.00, true",
    "2026-07-01: 0.00 + -300.00 = -300.00, true",
    "2026-08-01: 0.00 + -100.00 = -100.00, true",
  ]
}

test "a leaver's back pay has no record" {
  expect payments_with(april_at("48000") + changes([("termination", "2026-05-31", "")]))
    == ["2026-06-01: 0.00 + 1000.00 = 1000.00, false"]
}

test "an adjustment and a settlement share a payment, even if they cancel out" {
  expect payments_with(april_at("48000") + changes([("termination", "2026-06-20", "")]))
    == ["2026-06-01: -1000.00 + 1000.00 = 0.00, true"]
}
