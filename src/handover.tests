import ./helpers { conversion_of, going_live, hired, rows }

fn monthly_from_june() -> Handover { Handover(going_live(:monthly, "2026-06-01")) }

fn Handover.add_rows(edit self, text: Str) { @add(conversion_of(text), rows(text)) }

test "someone who was paid rightly is in none of the files" {
  var handover = monthly_from_june()
  handover.add_rows(hired("2026-01-12", "36000/year"))
  expect handover.summary()
    == "go-live 2026-06-01: 0 payments, 0.00 back pay, 0.00 recovered, 0.00 unrecovered"
  expect handover.warnings() == []
  expect handover.into_files() == [
    ("payments.csv", "employee,period_start,period_end,adjustment,settlement,amount,has_record\n"),
    ("arrears.csv", "employee,period_start,period_end,paid,old_pay,difference\n"),
    ("balances.csv", "employee,balance,unrecovered\n"),
  ]
}

test "a late termination is recovered from what's earned after it, and the rest is warned of" {
  var handover = monthly_from_june()
  handover.add_rows(
    hired("2026-01-01", "36000/year") + """
      7,termination,2026-04-30,,2026-06-03
      7,hire,2027-05-17,,2026-06-03
      """
  )
  expect handover.summary()
    == "go-live 2026-06-01: 1 payment, 0.00 back pay, 157.14 recovered, 2842.86 unrecovered"
  expect handover.warnings()
    == ["1 employee still owes an overpayment after a year (see unrecovered in balances.csv)"]
  expect handover.into_files().map(file => file.1.lines()[1..].join(" ")) == [
    "7,2027-05-01,2027-05-31,-1428.57,-157.14,-1585.71,yes",
    "7,2026-05-01,2026-05-31,3000.00,0.00,-3000.00",
    "7,-3000.00,2842.86",
  ]
}

test "a total may be too large for one amount" {
  var handover = Handover { ..monthly_from_june(), totals: Totals { back_pay: Int.max_value() } }
  handover.add_rows(hired("2026-05-01", entered: "2026-06-01"))
  expect handover.summary().contains(" 92233720368550758.07 back pay")
}
