// These tests run the real main on a simulated machine. So do those in command/, which share the
// helpers below.
import csv
import server/scenarios {
  CommandResult, check_all_or_nothing, check_concurrent, main_host, read_file, run_command,
  write_file,
}
import ./helpers { changes, header, hired }

pub const example: [u8] = embed "../example/export.csv"
pub const by_month = "--frequency monthly --prorate-by workdays"
pub const monthly = "in.csv -o out {by_month}"
pub const june = "{monthly} --go-live 2026-06-01"

pub fn with_export(export: [u8], scene: fn()) {
  scenarios.run(main, autostart: false, files: [("in.csv", export)], scene)
}

// The lines of an output file, after its header.
pub fn saved(name: Str) -> List<Text> {
  text = read_file("out/{name}") else panic("the file wasn't saved")
  text.lines()[1..].map(line => "{line}")
}

test "the example in README.md" with scenarios {
  with_export(example, () => {
    expect run_command(monthly)
      == CommandResult { stdout: "2 employees: 5 records, 3 adjustments, 8 losses reported\n" }
    expect read_file("out/records.csv") == """
      employee,start,end,end_reason,pay,pay_per,hours,department,base_pay
      E1,2026-01-01,2026-04-30,change,36000.00,year,40.00,Parts,3000.00
      E1,2026-05-01,2026-05-31,change,45000.00,year,40.00,Parts,3750.00
      E1,2026-06-01,,ongoing,45000.00,year,40.00,Sales,3750.00
      E2,2026-01-01,2026-03-10,termination,21.5000,hour,30.00,Parts,2795.00
      E2,2026-04-01,,ongoing,21.5000,hour,30.00,Parts,2795.00

      """
    expect read_file("out/adjustments.csv") == """
      employee,period_start,period_end,base_pay,adjustment,old_pay,has_record
      E1,2026-04-01,2026-04-30,3000.00,272.73,3272.73,yes
      E2,2026-01-01,2026-01-31,2795.00,-889.32,1905.68,yes
      E2,2026-03-01,2026-03-31,2795.00,-1016.36,1778.64,yes

      """

    // The report's writer may quote more than it has to, so its cells are compared.
    report = """
      employee,line,field,effective,value,loss,record_start,winning_line,winning_value,note
      E1,6,pay,2026-04-21,42000.00/year,superseded,,7,45000.00/year,a correction was entered later
      E1,7,pay,2026-04-21,45000.00/year,moved,2026-05-01,,,its record begins on a period boundary instead
      E2,9,hire,2026-01-12,,moved,2026-01-01,,,its record begins on a period boundary instead
      E2,10,pay,2026-01-12,21.5000/hour,moved,2026-01-01,,,its record begins on a period boundary instead
      E2,11,hours,2026-01-12,30.00,moved,2026-01-01,,,its record begins on a period boundary instead
      E2,12,department,2026-01-12,Parts,moved,2026-01-01,,,its record begins on a period boundary instead
      E2,13,termination,2026-03-06,,superseded,,14,(void),a correction was entered later
      E2,16,hire,2026-03-23,,moved,2026-04-01,,,its record begins on a period boundary instead
      """
    expect csv.rows(read_file("out/report.csv") else "", ',') == csv.rows(report, ',')
  })
}

test "the options choose the calendar and the rule" with scenarios {
  (options, expected) = each(
    ("weekly --anchor 2026-01-05", "7,2026-01-05,2026-01-11,1000.00,-142.86,857.14,yes"),
    ("biweekly --anchor 2025-12-29", "7,2025-12-29,2026-01-11,2000.00,-1142.86,857.14,yes"),
    ("semimonthly", "7,2026-01-01,2026-01-15,2166.67,-722.23,1444.44,yes"),
    ("monthly", "7,2026-01-01,2026-01-31,4333.33,-698.92,3634.41,yes"),
    ("monthly --rounding down", "7,2026-01-01,2026-01-31,4333.33,-698.93,3634.40,yes"),
  )
  with_export(header + hired("2026-01-06", "52000/year"), () => {
    expect run_command("in.csv -o out --prorate-by calendar-days --frequency {options}").exit_code
      == 0
    expect saved("adjustments.csv") == [expected]
  })
}

test "each rate is rounded by itself only on request" with scenarios {
  (flag, expected) = each(("", "2903.23"), (" --round-each-rate", "2903.22"))
  raises = changes([("pay", "2026-01-04", "36000/year"), ("pay", "2026-01-31", "72002/year")])
  with_export(header + hired(pay: "12000/year") + raises, () => {
    expect run_command(
      "in.csv -o out --frequency monthly --prorate-by calendar-days{flag}"
    ).exit_code == 0
    expect saved("adjustments.csv")[0].ends_with(",{expected},yes")
  })
}

test "pay in a period with no record gets a warning" with scenarios {
  rehire = changes([("termination", "2026-01-31", ""), ("hire", "2026-02-16", "")])
  with_export(header + hired() + rehire, () => {
    expect run_command(monthly).stderr
      == "payperiods: warning: 1 adjustment is in a period with no record (see has_record in adjustments.csv)\n"
    expect saved("adjustments.csv") == ["7,2026-02-01,2026-02-28,0.00,1500.00,1500.00,no"]
  })
}

test "a tie and a void that withdraws nothing get warnings" with scenarios {
  doubtful = changes([("hours", "2026-01-01", "30"), ("pay", "2026-02-01", "(void)")])
  with_export(header + hired() + doubtful, () => {
    expect run_command(monthly) == CommandResult {
      stdout: "1 employee: 1 record, 0 adjustments, 2 losses reported\n",
      stderr: "payperiods: warning: 1 conflict was decided by the order of the lines (see tie in report.csv)\n"
        + "payperiods: warning: 1 void withdraws nothing (see unused_void in report.csv)\n",
    }
  })
}

test "one moment on two clocks is a tie, and a rehire on the next day is no break" with scenarios {
  export = header + hired(id: "A") + """
    A,hours,2026-03-01,40,2026-02-20 09:00
    A,hours,2026-03-01,30,2026-02-20T10:00:00+01:00
    A,termination,2026-04-15,,2026-04-01
    A,hire,2026-04-16,,2026-04-10
    """
  with_export(export, () => {
    expect run_command(monthly) == CommandResult {
      stdout: "1 employee: 2 records, 0 adjustments, 3 losses reported\n",
      stderr: "payperiods: warning: 1 conflict was decided by the order of the lines (see tie in report.csv)\n",
    }

    expect csv.rows(saved("report.csv").join("\n"), ',').map(cells => cells[5])
      == ["tie", "no_break", "no_break"]
  })
}

test "a void withdraws the original too, and entering it again undoes a correction" with scenarios {
  (undo, records, pay): (Str, Str, List<Text>) = each(
    ("(void)", "1 record", ["36000.00"]),
    ("42000/year", "2 records", ["36000.00", "42000.00"]),
  )
  export = """
    Entered,Note,VALUE\u{c},Effective,Field,Employee
    2025-12-15,starter,,2026-01-01,hire,A
    2025-12-15,,36000/year,2026-01-01,pay,A
    2025-12-15,,40,2026-01-01,hours,A
    2025-12-15,,Parts,2026-01-01,department,A
    2026-02-20,raise,42000/year,2026-03-01,pay,A
    2026-02-23,slip,420000/year,2026-03-01,pay,A
    2026-02-24,undo,{undo},2026-03-01,pay,A
    """
  with_export(export, () => {
    expect run_command(monthly)
      == CommandResult { stdout: "1 employee: {records}, 0 adjustments, 2 losses reported\n" }
    expect csv.rows(saved("records.csv").join("\n"), ',').map(cells => cells[4]) == pay
  })
}

test "a date alone and a time on that date are unordered, and get a warning" with scenarios {
  (entered, records, loser, winner) = each(
    ("2026-03-11 09:00", "2 records", ["7", "(void)"], ["6", "48000.00/year"]),
    ("2026-03-11T08:00:00+10:00", "1 record", ["6", "48000.00/year"], ["7", "(void)"]),
  )
  export =
    header + hired() + "7,pay,2026-04-01,48000/year,{entered}\n7,pay,2026-04-01,(void),2026-03-11\n"
  with_export(export, () => {
    expect run_command(monthly) == CommandResult {
      stdout: "1 employee: {records}, 0 adjustments, 1 loss reported\n",
      stderr: "payperiods: warning: 1 conflict was between a date alone and a time on that date (see unordered in report.csv)\n",
    }

    row = "7,{loser[0]},pay,2026-04-01,{loser[1]},unordered,,{winner[0]},{winner[1]},"
      + "the export doesn't tell which was entered last"
    expect csv.rows(saved("report.csv")[0], ',') == csv.rows(row, ',')
  })
}

test "an employee whose only hire is withdrawn gets a warning" with scenarios {
  export = header + hired() + hired(id: "8") + "8,hire,2026-01-01,(void),2026-01-05\n"
  with_export(export, () => {
    expect run_command(monthly) == CommandResult {
      stdout: "2 employees: 1 record, 0 adjustments, 4 losses reported\n",
      stderr: "payperiods: warning: line 6: this employee has no record (see report.csv)\n",
    }
  })
}

test "a void with capitals withdraws its entry, and is reported as (void)" with scenarios {
  export = header + hired() + """
    7,department,2026-02-01,Sales,2026-01-20
    7,department,2026-02-01,(VOID),2026-01-21
    7,pay,2026-03-16,48000/year,2026-02-20
    7,pay,2026-03-16,(Void),2026-02-21
    """
  with_export(export, () => {
    expect run_command(monthly)
      == CommandResult { stdout: "1 employee: 1 record, 0 adjustments, 2 losses reported\n" }
    expect saved("report.csv").all(row => row.contains("(void)"))
  })
}

test "a department is imported as it is, and can't run as a formula in the report" with scenarios {
  export = header + hired() + changes([("department", "2026-01-05", "=A1")])
  with_export(export, () => {
    expect run_command(monthly).exit_code == 0
    expect saved("records.csv")[1].contains(",=A1,")
    expect saved("report.csv")[0].contains("'=A1")
  })
}

test "the earliest and latest dates convert" with scenarios {
  export = header + hired("0001-01-01", "20/hour") + changes([("hours", "9998-12-31", "30")])
  with_export(export, () => {
    expect run_command(monthly).exit_code == 0
    expect saved("records.csv") == [
      "7,0001-01-01,9998-12-31,change,20.0000,hour,40.00,Parts,3466.67",
      "7,9999-01-01,,ongoing,20.0000,hour,30.00,Parts,2600.00",
    ]
  })
}

test "a placeholder in the distant future is converted like any other termination" with scenarios {
  export = header + hired() + changes([("termination", "2999-12-30", "")])
  with_export(export, () => {
    expect run_command(monthly).exit_code == 0
    expect saved("records.csv")
      == ["7,2026-01-01,2999-12-30,termination,36000.00,year,40.00,Parts,3000.00"]
    expect saved("adjustments.csv") == ["7,2999-12-01,2999-12-31,3000.00,-136.36,2863.64,yes"]
  })
}

test "each employee's problem is named, and nothing is written" with scenarios {
  export = header
    + hired(pay: "20/hour")
    + "9,hours,2026-01-01,40,2026-01-01\n8,hire,2026-01-01,,2026-01-01\n"
  with_export(export, () => {
    expect run_command(monthly) == CommandResult {
      exit_code: 1,
      stderr: "payperiods: line 6: this employee has no hire\n"
        + "payperiods: line 7: no pay or hours or department is in force on the day of this hire\n",
    }

    expect read_file("out/records.csv") is none
  })
}

test "a hire of someone who's employed is named, and nothing is written" with scenarios {
  with_export(header + hired(id: "A") + "A,hire,2026-03-02,,2026-02-20\n", () => {
    expect run_command(monthly) == CommandResult {
      exit_code: 1,
      stderr: "payperiods: line 6: this hire is of someone who's still employed\n",
    }

    expect read_file("out/records.csv") is none
  })
}

test "a missing anchor is named, and nothing is written" with scenarios {
  with_export(example, () => {
    expect run_command("in.csv -o out --frequency biweekly --prorate-by workdays")
      == CommandResult {
        exit_code: 2,
        stderr: "payperiods: --anchor is needed for weekly and biweekly periods, and only for those (see --help)\n",
      }

    expect read_file("out/records.csv") is none
  })
}

test "a wrong command line or an unreadable export exits with 2" with scenarios {
  with_export(example, () => {
    expect run_command("in.csv -o out --frequency weekly --prorate-by workdays").exit_code == 2
    expect run_command("{monthly} --anchor 2026-01-05").exit_code == 2
    expect run_command("in.csv -o out --frequency monthly").exit_code == 2
    expect run_command("x -o out {by_month}")
      == CommandResult { exit_code: 2, stderr: "payperiods: \"x\": no such file or folder\n" }
    write_file("in.csv", [0xff])
    expect run_command(monthly).exit_code == 2
  })
}

test "an earlier run's files are never replaced" with scenarios {
  with_export(example, () => {
    expect run_command(monthly).exit_code == 0
    first = saved("records.csv")
    write_file("in.csv", header)
    expect run_command(monthly)
      == CommandResult { exit_code: 3, stderr: "payperiods: \"out\": it already exists\n" }
    expect saved("records.csv") == first
  })
}

test "an empty folder is filled, and one with any other file is left alone" with scenarios {
  with_export(example, () => {
    main_host().edit_disk(disk => disk.folders["out"] = true)
    expect run_command(monthly).exit_code == 0
    write_file("other/notes.txt", "mine")
    expect run_command("in.csv -o other {by_month}")
      == CommandResult { exit_code: 3, stderr: "payperiods: \"other\": it already exists\n" }
    expect read_file("other/notes.txt") == "mine"
    expect read_file("other/records.csv") is none
  })
}

test "every bad row is named, and nothing is written" with scenarios {
  export = header + hired(pay: "52,000/year") + changes([("hours", "2026-02-30", "30")])
  with_export(export, () => {
    expect run_command(monthly) == CommandResult {
      exit_code: 1,
      stderr: "payperiods: line 3: a row has a different number of cells than the header\n"
        + "payperiods: line 6: effective must be a date like 2026-01-31, in years 1 to 9998\n",
    }

    expect read_file("out/records.csv") is none
  })
}

test "a salary with a dot between thousands is named, and nothing is written" with scenarios {
  with_export(header + hired(pay: each("52.000/year", "52.125/year"), id: "A"), () => {
    expect run_command(monthly) == CommandResult {
      exit_code: 1,
      stderr: "payperiods: line 3: a salary must be like 52000/year, so leave out thousands separators\n",
    }

    expect read_file("out/records.csv") is none
  })
}

test "other pay may have zeros after its cents" with scenarios {
  export = header + hired(pay: "52000.000/year", id: "A") + """
    A,pay,2026-02-01,52000.0000/year,2026-01-20
    A,pay,2026-03-01,21.500/hour,2026-02-20
    """
  with_export(export, () => {
    expect run_command(monthly)
      == CommandResult { stdout: "1 employee: 2 records, 0 adjustments, 1 loss reported\n" }
    expect saved("records.csv") == [
      "A,2026-01-01,2026-02-28,change,52000.00,year,40.00,Parts,4333.33",
      "A,2026-03-01,,ongoing,21.5000,hour,40.00,Parts,3726.67",
    ]
  })
}

test "each line with a ditto mark is named, and nothing is written" with scenarios {
  export = header + hired() + changes([
    ("department", "2026-02-01", "\""),
    ("pay", "2026-03-01", "48000/year"),
    ("department", "2026-04-01", "\""),
  ])
  with_export(export, () => {
    expect run_command(monthly) == CommandResult {
      exit_code: 1,
      stderr: "payperiods: line 6: a quote isn't closed\npayperiods: line 8: a quote isn't closed\n",
    }

    expect read_file("out/records.csv") is none
  })
}

test "so is each with a ditto mark in a column that's ignored" with scenarios {
  export = header.replace("\n", ",note\n")
    + hired().replace("\n", ",new starter\n")
    + changes([("department", "2026-02-01", "Sales"), ("pay", "2026-03-01", "48000/year")])
      .replace("\n", ",\"\n")
  with_export(export, () => {
    expect run_command(monthly) == CommandResult {
      exit_code: 1,
      stderr: "payperiods: line 6: a quote isn't closed\npayperiods: line 7: a quote isn't closed\n",
    }
  })
}

test "a quoted comma, a doubled quote and CR LF endings convert" with scenarios {
  export = header + hired() + changes([
    ("department", "2026-02-01", `"Pipe 12"", East"`),
    ("pay", "2026-03-01", "48000/year"),
  ])
  with_export(export.replace("\n", "\r\n"), () => {
    expect run_command(monthly)
      == CommandResult { stdout: "1 employee: 3 records, 0 adjustments, 0 losses reported\n" }
    expect saved("records.csv")[2].contains(`,48000.00,year,40.00,"Pipe 12"", East",`)
  })
}

test "ids and departments with commas and quotes are imported as they are" with scenarios {
  (id, department) = ("Lee, \"7\"", "Parts, \"East\"")
  export = header + hired(id: `"Lee, ""7"""`, department: `"Parts, ""East"""`)
  with_export(export, () => {
    expect run_command(monthly).exit_code == 0
    expect csv.rows(read_file("out/records.csv") else "", ',')[1..]
      == [[id, "2026-01-01", "", "ongoing", "36000.00", "year", "40.00", department, "3000.00"]]
  })
}

// A writer that's given a cell at a time would quote this id, which ends a COPY in Postgres.
test "an id is quoted only if it needs to be" with scenarios {
  with_export(header + hired("2026-01-12", id: `\.`), () => {
    expect run_command(monthly).exit_code == 0
    expect saved("records.csv")[0].starts_with(`\.,`)
      and saved("adjustments.csv")[0].starts_with(`\.,`)
  })
}

test "a space that can't be seen makes no second employee, and hides no void" with scenarios {
  export = header
    + hired(id: "A")
    + hired(id: "A\u{a0}")
    + "A,department,2026-03-01,Sales,2026-02-19\n"
    + "\u{3000}A,department,2026-03-01,(void)\u{a0},2026-02-20\n"
  with_export(export, () => {
    expect run_command(monthly)
      == CommandResult { stdout: "1 employee: 1 record, 0 adjustments, 5 losses reported\n" }
    expect saved("report.csv").count(row => row.contains(",duplicate,")) == 4
  })
}

test "such a space alone is no department" with scenarios {
  export = header + hired(id: "A") + "A,department,2026-03-01,\u{a0},2026-02-20\n"
  with_export(export, () => {
    expect run_command(monthly)
      == CommandResult { exit_code: 1, stderr: "payperiods: line 6: the department is blank\n" }
  })
}

test "going live saves all six files or none, whatever fails" with scenarios {
  with_export(example, () => check_all_or_nothing(june))
}

test "whatever fails, there are all of the files or none" with scenarios {
  with_export(example, () => check_all_or_nothing(monthly))
}

test "two runs into one folder don't mix their files" with scenarios {
  other = "in.csv -o out --frequency semimonthly --prorate-by calendar-days"
  with_export(example, () => check_concurrent(monthly, other))
}
