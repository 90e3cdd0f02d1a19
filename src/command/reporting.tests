// Runs the command on exports that lose something, or call for a warning.
import csv
import server/scenarios { CommandResult, run_command }
import ../helpers { changes, header, hired }
import ../main { monthly, saved, with_export }

test "pay in a period with no record gets a warning" with scenarios {
  rehire = changes([("termination", "2026-01-31", ""), ("hire", "2026-02-16", "")])
  with_export(header + hired() + rehire, () => {
    expect run_command(monthly).stderr
      == "payperiods: warning: 1 adjustment is in a period with no record (see has_record in adjustments.csv)\n"
    expect saved("adjustments.csv") == ["7,2026-02-01,2026-02-28,0.00,1500.00,1500.00,no"]
  })
}

test "a tie and a void that withdraws nothing get warnings" with scenarios {
  doubtful = changes([("hours", "2026-01-01", "30"), ("pay", "2026-02-01", "(void)")])
  with_export(header + hired() + doubtful, () => {
    expect run_command(monthly) == CommandResult {
      stdout: "1 employee: 1 record, 0 adjustments, 2 losses reported\n",
      stderr: "payperiods: warning: 1 conflict was decided by the order of the lines (see tie in report.csv)\n"
        + "payperiods: warning: 1 void withdraws nothing (see unused_void in report.csv)\n",
    }
  })
}

test "one moment on two clocks is a tie, and a rehire on the next day is no break" with scenarios {
  export = header + hired(id: "A") + """
    A,hours,2026-03-01,40,2026-02-20 09:00
    A,hours,2026-03-01,30,2026-02-20T10:00:00+01:00
    A,termination,2026-04-15,,2026-04-01
    A,hire,2026-04-16,,2026-04-10
    """
  with_export(export, () => {
    expect run_command(monthly) == CommandResult {
      stdout: "1 employee: 2 records, 0 adjustments, 3 losses reported\n",
      stderr: "payperiods: warning: 1 conflict was decided by the order of the lines (see tie in report.csv)\n",
    }

    expect csv.rows(saved("report.csv").join("\n"), ',').map(cells => cells[5])
      == ["tie", "no_break", "no_break"]
  })
}

test "a void withdraws the original too, and entering it again undoes a correction" with scenarios {
  (undo, records, pay): (Str, Str, List<Text>) = each(
    ("(void)", "1 record", ["36000.00"]),
    ("42000/year", "2 records", ["36000.00", "42000.00"]),
  )
  export = """
    Entered,Note,VALUE\u{c},Effective,Field,Employee
    2025-12-15,starter,,2026-01-01,hire,A
    2025-12-15,,36000/year,2026-01-01,pay,A
    2025-12-15,,40,2026-01-01,hours,A
    2025-12-15,,Parts,2026-01-01,department,A
    2026-02-20,raise,42000/year,2026-03-01,pay,A
    2026-02-23,slip,420000/year,2026-03-01,pay,A
    2026-02-24,undo,{undo},2026-03-01,pay,A
    """
  with_export(export, () => {
    expect run_command(monthly)
      == CommandResult { stdout: "1 employee: {records}, 0 adjustments, 2 losses reported\n" }
    expect csv.rows(saved("records.csv").join("\n"), ',').map(cells => cells[4]) == pay
  })
}

test "a date alone and a time on that date are unordered, and get a warning" with scenarios {
  (entered, records, loser, winner) = each(
    ("2026-03-11 09:00", "2 records", ["7", "(void)"], ["6", "48000.00/year"]),
    ("2026-03-11T08:00:00+10:00", "1 record", ["6", "48000.00/year"], ["7", "(void)"]),
  )
  export =
    header + hired() + "7,pay,2026-04-01,48000/year,{entered}\n7,pay,2026-04-01,(void),2026-03-11\n"
  with_export(export, () => {
    expect run_command(monthly) == CommandResult {
      stdout: "1 employee: {records}, 0 adjustments, 1 loss reported\n",
      stderr: "payperiods: warning: 1 conflict was between a date alone and a time on that date (see unordered in report.csv)\n",
    }

    row = "7,{loser[0]},pay,2026-04-01,{loser[1]},unordered,,{winner[0]},{winner[1]},"
      + "the export doesn't tell which was entered last"
    expect csv.rows(saved("report.csv")[0], ',') == csv.rows(row, ',')
  })
}

test "an employee whose only hire is withdrawn gets a warning" with scenarios {
  export = header + hired() + hired(id: "8") + "8,hire,2026-01-01,(void),2026-01-05\n"
  with_export(export, () => {
    expect run_command(monthly) == CommandResult {
      stdout: "2 employees: 1 record, 0 adjustments, 4 losses reported\n",
      stderr: "payperiods: warning: line 6: this employee has no record (see report.csv)\n",
    }
  })
}

test "a void with capitals withdraws its entry, and is reported as (void)" with scenarios {
  export = header + hired() + """
    7,department,2026-02-01,Sales,2026-01-20
    7,department,2026-02-01,(VOID),2026-01-21
    7,pay,2026-03-16,48000/year,2026-02-20
    7,pay,2026-03-16,(Void),2026-02-21
    """
  with_export(export, () => {
    expect run_command(monthly)
      == CommandResult { stdout: "1 employee: 1 record, 0 adjustments, 2 losses reported\n" }
    expect saved("report.csv").all(row => row.contains("(void)"))
  })
}

test "a department is imported as it is, and can't run as a formula in the report" with scenarios {
  export = header + hired() + changes([("department", "2026-01-05", "=A1")])
  with_export(export, () => {
    expect run_command(monthly).exit_code == 0
    expect saved("records.csv")[1].contains(",=A1,")
    expect saved("report.csv")[0].contains("'=A1")
  })
}
