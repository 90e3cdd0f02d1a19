// Runs the command with --go-live.
import server/scenarios { CommandResult, read_file, run_command }
import ../helpers { header, hired }
import ../main { by_month, example, june, monthly, saved, with_export }

const corrected_raise = """
  E1,pay,2026-04-21,42000/year,2026-04-10
  E1,pay,2026-04-21,45000/year,2026-06-02 09:30

  """

const unrecovered_warning = "payperiods: warning: 1 employee still owes an overpayment after a year (see unrecovered in balances.csv)\n"

fn guess_warning(line: Int) -> Text {
  "payperiods: warning: line {line}: what the old system paid this employee is a guess, "
    + "so check their balance against what was really paid\n"
}

fn cutoff_warning(line: Int, verb: Str) -> Text {
  "payperiods: warning: line {line}: this entry shares a date with the cutoff and {verb} "
    + "counted as late, so check it against the last payroll\n"
}

test "the example in README.md, going live" with scenarios {
  with_export(example, () => {
    expect run_command(june) == CommandResult {
      stdout: "2 employees: 5 records, 3 adjustments, 8 losses reported\n"
        + "go-live 2026-06-01: 1 payment, 340.91 back pay, 0.00 recovered, 0.00 unrecovered\n",
    }

    expect saved("payments.csv") == ["E1,2026-06-01,2026-06-30,0.00,340.91,340.91,yes"]
    expect saved("arrears.csv") == [
      "E1,2026-04-01,2026-04-30,3181.82,3272.73,90.91",
      "E1,2026-05-01,2026-05-31,3500.00,3750.00,250.00",
    ]
    expect saved("balances.csv") == ["E1,340.91,0.00"]

    // The other three are the same without --go-live, and are then the only ones.
    expect run_command("in.csv -o plain {by_month}").exit_code == 0
    for name in ["records.csv", "adjustments.csv", "report.csv"] {
      expect read_file("plain/{name}") == read_file("out/{name}")
    }

    for name in ["payments.csv", "arrears.csv", "balances.csv"] {
      expect read_file("plain/{name}") is none
    }
  })
}

test "a correction after the last payroll is back pay" with scenarios {
  with_export(header + hired(id: "E1") + corrected_raise, () => {
    expect run_command(june) == CommandResult {
      stdout: "1 employee: 2 records, 1 adjustment, 2 losses reported\n"
        + "go-live 2026-06-01: 1 payment, 340.91 back pay, 0.00 recovered, 0.00 unrecovered\n",
    }
  })
}

test "the cutoff is a moment, which may have an offset" with scenarios {
  export = header
    + hired(id: "E1")
    + corrected_raise
    + hired(id: "E2")
    + "E2,pay,2026-04-01,30000/year,2026-06-02 09:30:01\n"
  with_export(export, () => {
    expect run_command("{june} --cutoff 2026-06-02T11:30:01+02:00") == CommandResult {
      stdout: "2 employees: 4 records, 1 adjustment, 2 losses reported\n"
        + "go-live 2026-06-01: 4 payments, 0.00 back pay, 1000.00 recovered, 0.00 unrecovered\n",
    }
  })
}

test "back pay for half of a leap February is rounded as the options say" with scenarios {
  export = header
    + hired("2028-01-01", "50000/year", id: "A", entered: "2027-12-15")
    + "A,pay,2028-02-20,57000/year,2028-03-06\n"
  options = "--frequency semimonthly --prorate-by calendar-days --rounding down"
  with_export(export, () => {
    expect run_command("in.csv -o out {options} --go-live 2028-03-01") == CommandResult {
      stdout: "1 employee: 2 records, 1 adjustment, 1 loss reported\n"
        + "go-live 2028-03-01: 1 payment, 208.33 back pay, 0.00 recovered, 0.00 unrecovered\n",
    }
  })
}

test "a late half cent a week is owed only if it rounds up" with scenarios {
  export = header
    + hired("2026-01-05", "52000/year", id: "A")
    + hired("2026-01-05", "52000/year", id: "B")
    + "A,pay,2026-01-05,52000.26/year,2026-02-04\nB,pay,2026-01-05,52000.78/year,2026-02-04\n"
  options = "--frequency weekly --anchor 2026-06-01 --prorate-by workdays --rounding half-even"
  with_export(export, () => {
    expect run_command("in.csv -o out {options} --go-live 2026-02-02") == CommandResult {
      stdout: "2 employees: 2 records, 0 adjustments, 2 losses reported\n"
        + "go-live 2026-02-02: 1 payment, 0.08 back pay, 0.00 recovered, 0.00 unrecovered\n",
    }

    expect saved("balances.csv") == ["B,0.08,0.00"]
  })
}

test "each rate is rounded by itself in back pay too" with scenarios {
  export =
    header + hired("2026-04-01", "11000/year", id: "A") + "A,pay,2026-04-11,19000/year,2026-05-04\n"
  options = "--frequency monthly --prorate-by calendar-days --round-each-rate"
  with_export(export, () => {
    expect run_command("in.csv -o out {options} --go-live 2026-05-01") == CommandResult {
      stdout: "1 employee: 2 records, 1 adjustment, 1 loss reported\n"
        + "go-live 2026-05-01: 1 payment, 444.45 back pay, 0.00 recovered, 0.00 unrecovered\n",
    }
  })
}

test "a leaver gets back pay, and what a leaver owes is unrecovered" with scenarios {
  export = header
    + hired(id: "E1")
    + "E1,termination,2026-04-30,,2026-06-03\n"
    + hired(id: "E2")
    + "E2,termination,2026-03-31,,2026-03-20\nE2,pay,2026-03-01,39000/year,2026-06-01\n"
  with_export(export, () => {
    expect run_command(june) == CommandResult {
      stdout: "2 employees: 3 records, 0 adjustments, 0 losses reported\n"
        + "go-live 2026-06-01: 1 payment, 250.00 back pay, 0.00 recovered, 3000.00 unrecovered\n",
      stderr: cutoff_warning(12, "was") + unrecovered_warning,
    }

    expect saved("payments.csv") == ["E2,2026-06-01,2026-06-30,0.00,250.00,250.00,no"]
    expect saved("balances.csv") == ["E1,-3000.00,3000.00", "E2,250.00,0.00"]
  })
}

test "recovery is rounded down, and stops after a year" with scenarios {
  export = header
    + hired(pay: "36011.88/year", id: "E1")
    + "E1,pay,2026-03-01,48000/year,2026-02-20\nE1,pay,2026-03-01,(void),2026-06-05\n"
  with_export(export, () => {
    expect run_command("{june} --recover 1") == CommandResult {
      stdout: "1 employee: 1 record, 0 adjustments, 1 loss reported\n"
        + "go-live 2026-06-01: 12 payments, 0.00 back pay, 360.00 recovered, 2637.03 unrecovered\n",
      stderr: unrecovered_warning,
    }
  })
}

test "recovery waits through a break" with scenarios {
  export = header + hired("2026-01-05", "25/hour", id: "E1") + """
    E1,hours,2026-02-02,28,2026-03-03
    E1,termination,2026-03-08,,2026-03-04
    E1,hire,2026-04-13,,2026-04-01
    """
  options = "--frequency biweekly --anchor 2026-01-05 --prorate-by calendar-days"
  with_export(export, () => {
    expect run_command("in.csv -o out {options} --go-live 2026-03-02 --recover 25")
      == CommandResult {
        stdout: "1 employee: 3 records, 1 adjustment, 0 losses reported\n"
          + "go-live 2026-03-02: 4 payments, 0.00 back pay, 1200.00 recovered, 0.00 unrecovered\n",
      }
  })
}

test "the earlier entries needn't make sense by themselves" with scenarios {
  export = header
    + """
      E1,hire,2026-05-01,,2026-04-20
      E1,hours,2026-05-01,40,2026-04-20
      E1,department,2026-05-01,Parts,2026-04-20
      E1,pay,2026-05-01,36000/year,2026-06-02
      E2,termination,2026-02-28,,2026-06-02
      E2,hire,2026-04-01,,2026-03-25
      E2,pay,2026-04-01,30000/year,2026-06-02

      """
    + hired(pay: "24000/year", id: "E2")
  with_export(export, () => {
    expect run_command(june) == CommandResult {
      stdout: "2 employees: 3 records, 0 adjustments, 0 losses reported\n"
        + "go-live 2026-06-01: 5 payments, 3000.00 back pay, 1000.00 recovered, 0.00 unrecovered\n",
      stderr: guess_warning(2) + guess_warning(6),
    }
  })
}

test "back pay for days that had no hours at the cutoff gets a warning" with scenarios {
  export = header + hired(id: "A", hours_entered: "2026-06-02")
  with_export(export, () => {
    expect run_command(june) == CommandResult {
      stdout: "1 employee: 1 record, 0 adjustments, 0 losses reported\n"
        + "go-live 2026-06-01: 1 payment, 15000.00 back pay, 0.00 recovered, 0.00 unrecovered\n",
      stderr: guess_warning(2),
    }
  })
}

test "so does back pay that comes of ignoring a hire" with scenarios {
  export = header + hired(id: "B") + hired(id: "A") + """
    A,termination,2026-02-10,,2026-02-10
    A,hire,2026-02-10,,2026-02-10
    A,termination,2026-02-10,(void),2026-06-02
    A,termination,2026-02-09,,2026-06-02
    """
  with_export(export, () => {
    expect run_command(june) == CommandResult {
      stdout: "2 employees: 2 records, 0 adjustments, 3 losses reported\n"
        + "go-live 2026-06-01: 1 payment, 10950.00 back pay, 0.00 recovered, 0.00 unrecovered\n",
      stderr: guess_warning(6),
    }
  })
}

test "a starter whose rows are all late gets back pay, and no warning" with scenarios {
  export = header + hired("2026-05-01", id: "A", entered: "2026-06-02")
  with_export(export, () => {
    expect run_command(june) == CommandResult {
      stdout: "1 employee: 1 record, 0 adjustments, 0 losses reported\n"
        + "go-live 2026-06-01: 1 payment, 3000.00 back pay, 0.00 recovered, 0.00 unrecovered\n",
    }
  })
}

test "an entry on the cutoff's day gets a warning that says if it was late" with scenarios {
  (entered, cutoff, verb, totals) = each(
    ("2026-05-29", " --cutoff 2026-05-29", "was", "1 payment, 5000.00"),
    ("2026-05-29", " --cutoff '2026-05-29 14:00'", "was not", "0 payments, 0.00"),
    ("2026-05-31T17:30:00-07:00", "", "was", "1 payment, 5000.00"),
    ("2026-06-01T08:00:00+10:00", "", "was not", "0 payments, 0.00"),
  )
  export = header + hired(id: "A") + "A,pay,2026-01-01,48000/year,{entered}\n"
  with_export(export, () => {
    expect run_command(june + cutoff) == CommandResult {
      stdout: "1 employee: 1 record, 0 adjustments, 1 loss reported\n"
        + "go-live 2026-06-01: {totals} back pay, 0.00 recovered, 0.00 unrecovered\n",
      stderr: cutoff_warning(6, verb),
    }
  })
}

test "the warning about what's unrecovered comes after the others" with scenarios {
  export = header + hired(id: "E1") + "E1,hire,2026-01-01,(void),2026-06-01\n"
  with_export(export, () => {
    expect run_command(june).stderr
      == "payperiods: warning: line 2: this employee has no record (see report.csv)\n"
        + cutoff_warning(6, "was")
        + unrecovered_warning
  })
}

test "guesses come before entries on the cutoff's day, each in the order of lines" with scenarios {
  export = header
    + hired(id: "B", hours_entered: "2026-06-01")
    + hired(id: "A", hours_entered: "2026-06-01")
  with_export(export, () => {
    expect run_command(june).stderr
      == guess_warning(2) + guess_warning(6) + cutoff_warning(4, "was") + cutoff_warning(8, "was")
  })
}

test "the earliest and latest dates can go live" with scenarios {
  (options, totals) = each(
    ("0001-01-04 --go-live 0001-01-04", "1 payment, 600.00 back pay, 0.00 recovered, 0.00"),
    ("9998-12-31 --go-live 9998-12-31", "52 payments, 0.00 back pay, 2600.00 recovered, 23400.00"),
  )
  export = header
    + hired("0001-01-01", "52000/year", id: "E1")
    + "E1,pay,9998-01-01,26000/year,9999-12-31\n"
  with_export(export, () => {
    run = run_command("in.csv -o out --prorate-by workdays --frequency weekly --anchor {options}")
    expect run.stdout.ends_with(": {totals} unrecovered\n")
  })
}

test "a wrong option for going live exits with 2, and nothing is written" with scenarios {
  (options, message) = each(
    ("--go-live 2026-06-15", "the next begins on 2026-07-01"),
    ("--go-live 9998-12-31", "the next begins on 9999-01-01"),
    ("--go-live 9999-01-01", "years 1 to 9998"),
    ("--go-live 0000-12-01", "years 1 to 9998"),
    ("--go-live 2026-02-30", "--go-live"),
    ("--go-live 2026-06-01 --cutoff 2026-06-01T25:00", "--cutoff must be like"),
    ("--go-live 2026-06-01 --cutoff=", "--cutoff"),
    ("--go-live 2026-06-01 --recover 101", "--recover"),
    ("--go-live 2026-06-01 --recover -1", "--recover"),
    ("--go-live 2026-06-01 --recover 2.5", "--recover"),
    ("--cutoff 2026-06-01", "need --go-live"),
    ("--recover 10", "need --go-live"),
  )
  with_export(example, () => {
    run = run_command("{monthly} {options}")
    expect run.exit_code == 2 and run.stdout == "" and run.stderr.contains(message)
    expect read_file("out/records.csv") is none
  })
}
