import ./helpers { changes, day, hired, history_of, reconstruction_of }
import ./terms { Terms }

fn with_hire(cells: [(Str, Str, Str)]) -> History {
  history_of(hired("2026-01-05", "20/hour") + changes(cells))
}

fn History.terms_on(self, on: Str) -> Terms? {
  stage = try @stage_on(day(on))
  Terms { pay: stage.pay, hours: stage.hours, department: try stage.department }
}

test "each term lasts until its own next change" {
  history = with_hire([("pay", "2026-03-01", "22/hour"), ("department", "2026-02-01", "Sales")])
  expect history.terms_on("2026-01-31")
    == Terms { pay: :hourly(20), hours: 40, department: "Parts" }
  expect history.terms_on("2026-02-01")
    == Terms { pay: :hourly(20), hours: 40, department: "Sales" }
  expect history.terms_on("2030-01-01")
    == Terms { pay: :hourly(22), hours: 40, department: "Sales" }
}

test "a termination's date is the last day employed, and a rehire keeps the old terms" {
  history = with_hire([("termination", "2026-01-05", ""), ("hire", "2026-01-07", "")])
  expect ["2026-01-04", "2026-01-05", "2026-01-06", "2026-01-07"].map(
    text => history.is_employed(day(text))
  ) == [false, true, false, true]
  expect history.terms_on("2026-01-07")?.pay == :hourly(20)
}

test "a rehire on the next day isn't a break" {
  history = with_hire([("termination", "2026-01-20", ""), ("hire", "2026-01-21", "")])
  expect history.spells == [Spell { first: day("2026-01-05"), last: no_end }]
}

test "a withdrawn hire leaves no employment" {
  expect with_hire([("hire", "2026-01-05", "(void)")]).spells.is_empty()
}

test "a history that makes no sense is refused" {
  expect with_hire([("hire", "2026-02-01", "")]) fails Problem {
    line: 6,
    message: "this hire is of someone who's still employed",
  }

  expect with_hire([("termination", "2026-02-01", ""), ("hire", "2026-02-01", "")]) fails Problem {
    line: 7,
    message: "this hire is of someone who's still employed",
  }

  expect with_hire([("termination", "2026-01-04", "")]) fails Problem {
    line: 6,
    message: "this termination is of someone who isn't employed",
  }

  expect with_hire([
    ("pay", "2026-01-05", "(void)"),
    ("hours", "2026-01-05", "(void)"),
    ("pay", "2026-01-06", "9/hour"),
  ]) fails Problem { line: 2, message: "no pay or hours is in force on the day of this hire" }
  expect history_of(changes([("pay", "2026-01-05", "20/hour")])) fails Problem {
    line: 2,
    message: "this employee has no hire",
  }
}

test "of two mistakes, the earlier is named" {
  expect with_hire([("pay", "2026-01-05", "(void)"), ("hire", "2026-02-01", "")]) fails Problem {
    line: 2,
    message: "no pay is in force on the day of this hire",
  }

  expect with_hire([
    ("pay", "2026-01-05", "(void)"),
    ("termination", "2026-01-04", ""),
  ]) fails Problem { line: 7, message: "this termination is of someone who isn't employed" }
}

test "in what was paid, a hire or a termination that's out of turn is ignored" {
  history = reconstruction_of(
    hired("2026-01-05", "20/hour") + changes([
      ("termination", "2026-01-02", ""),
      ("hire", "2026-02-01", ""),
      ("termination", "2026-03-01", ""),
      ("hire", "2026-03-01", ""),
      ("termination", "2026-04-01", ""),
      ("hire", "2026-05-01", ""),
    ])
  ).history
  expect history.spells == [
    Spell { first: day("2026-01-05"), last: day("2026-03-01") },
    Spell { first: day("2026-05-01"), last: no_end },
  ]
}

test "a stage waits for pay and hours, and not for a department" {
  history = history_of(changes([
    ("pay", "2026-01-01", "20/hour"),
    ("hours", "2026-01-02", "40"),
    ("department", "2026-01-03", "Parts"),
    ("hire", "2026-01-03", ""),
  ]))
  expect history.stages == [
    Stage { first: day("2026-01-02"), pay: :hourly(20), hours: 40, department: none },
    Stage { first: day("2026-01-03"), pay: :hourly(20), hours: 40, department: "Parts" },
  ]
}

test "but a hire needs one" {
  expect with_hire([
    ("department", "2026-01-05", "(void)"),
    ("department", "2026-01-06", "Parts"),
  ]) fails Problem { line: 2, message: "no department is in force on the day of this hire" }
}

expect reconstruction_of(changes([("pay", "2026-01-05", "20/hour")])).history.spells.is_empty()

expect "{calendar.date(no_end)}" == "9999-12-31"
