// Runs the command on exports that are oddly written, or have mistakes.
import csv
import server/scenarios { CommandResult, read_file, run_command }
import ../helpers { changes, header, hired }
import ../main { monthly, saved, with_export }

test "each employee's problem is named, and nothing is written" with scenarios {
  export = header
    + hired(pay: "20/hour")
    + "9,hours,2026-01-01,40,2026-01-01\n8,hire,2026-01-01,,2026-01-01\n"
  with_export(export, () => {
    expect run_command(monthly) == CommandResult {
      exit_code: 1,
      stderr: "payperiods: line 6: this employee has no hire\n"
        + "payperiods: line 7: no pay or hours or department is in force on the day of this hire\n",
    }

    expect read_file("out/records.csv") is none
  })
}

test "a hire of someone who's employed is named, and nothing is written" with scenarios {
  with_export(header + hired(id: "A") + "A,hire,2026-03-02,,2026-02-20\n", () => {
    expect run_command(monthly) == CommandResult {
      exit_code: 1,
      stderr: "payperiods: line 6: this hire is of someone who's still employed\n",
    }

    expect read_file("out/records.csv") is none
  })
}

test "every bad row is named, and nothing is written" with scenarios {
  export = header + hired(pay: "52,000/year") + changes([("hours", "2026-02-30", "30")])
  with_export(export, () => {
    expect run_command(monthly) == CommandResult {
      exit_code: 1,
      stderr: "payperiods: line 3: a row has a different number of cells than the header\n"
        + "payperiods: line 6: effective must be a date like 2026-01-31, in years 1 to 9998\n",
    }

    expect read_file("out/records.csv") is none
  })
}

test "a salary with a dot between thousands is named, and nothing is written" with scenarios {
  with_export(header + hired(pay: each("52.000/year", "52.125/year"), id: "A"), () => {
    expect run_command(monthly) == CommandResult {
      exit_code: 1,
      stderr: "payperiods: line 3: a salary must be like 52000/year, so leave out thousands separators\n",
    }

    expect read_file("out/records.csv") is none
  })
}

test "other pay may have zeros after its cents" with scenarios {
  export = header + hired(pay: "52000.000/year", id: "A") + """
    A,pay,2026-02-01,52000.0000/year,2026-01-20
    A,pay,2026-03-01,21.500/hour,2026-02-20
    """
  with_export(export, () => {
    expect run_command(monthly)
      == CommandResult { stdout: "1 employee: 2 records, 0 adjustments, 1 loss reported\n" }
    expect saved("records.csv") == [
      "A,2026-01-01,2026-02-28,change,52000.00,year,40.00,Parts,4333.33",
      "A,2026-03-01,,ongoing,21.5000,hour,40.00,Parts,3726.67",
    ]
  })
}

test "each line with a ditto mark is named, and nothing is written" with scenarios {
  export = header + hired() + changes([
    ("department", "2026-02-01", "\""),
    ("pay", "2026-03-01", "48000/year"),
    ("department", "2026-04-01", "\""),
  ])
  with_export(export, () => {
    expect run_command(monthly) == CommandResult {
      exit_code: 1,
      stderr: "payperiods: line 6: a quote isn't closed\npayperiods: line 8: a quote isn't closed\n",
    }

    expect read_file("out/records.csv") is none
  })
}

test "so is each with a ditto mark in a column that's ignored" with scenarios {
  export = header.replace("\n", ",note\n")
    + hired().replace("\n", ",new starter\n")
    + changes([("department", "2026-02-01", "Sales"), ("pay", "2026-03-01", "48000/year")])
      .replace("\n", ",\"\n")
  with_export(export, () => {
    expect run_command(monthly) == CommandResult {
      exit_code: 1,
      stderr: "payperiods: line 6: a quote isn't closed\npayperiods: line 7: a quote isn't closed\n",
    }
  })
}

test "a quoted comma, a doubled quote and CR LF endings convert" with scenarios {
  export = header + hired() + changes([
    ("department", "2026-02-01", `"Pipe 12"", East"`),
    ("pay", "2026-03-01", "48000/year"),
  ])
  with_export(export.replace("\n", "\r\n"), () => {
    expect run_command(monthly)
      == CommandResult { stdout: "1 employee: 3 records, 0 adjustments, 0 losses reported\n" }
    expect saved("records.csv")[2].contains(`,48000.00,year,40.00,"Pipe 12"", East",`)
  })
}

test "ids and departments with commas and quotes are imported as they are" with scenarios {
  (id, department) = ("Lee, \"7\"", "Parts, \"East\"")
  export = header + hired(id: `"Lee, ""7"""`, department: `"Parts, ""East"""`)
  with_export(export, () => {
    expect run_command(monthly).exit_code == 0
    expect csv.rows(read_file("out/records.csv") else "", ',')[1..]
      == [[id, "2026-01-01", "", "ongoing", "36000.00", "year", "40.00", department, "3000.00"]]
  })
}

// A writer that's given a cell at a time would quote this id, which ends a COPY in Postgres.
test "an id is quoted only if it needs to be" with scenarios {
  with_export(header + hired("2026-01-12", id: `\.`), () => {
    expect run_command(monthly).exit_code == 0
    expect saved("records.csv")[0].starts_with(`\.,`)
      and saved("adjustments.csv")[0].starts_with(`\.,`)
  })
}

test "a space that can't be seen makes no second employee, and hides no void" with scenarios {
  export = header
    + hired(id: "A")
    + hired(id: "A\u{a0}")
    + "A,department,2026-03-01,Sales,2026-02-19\n"
    + "\u{3000}A,department,2026-03-01,(void)\u{a0},2026-02-20\n"
  with_export(export, () => {
    expect run_command(monthly)
      == CommandResult { stdout: "1 employee: 1 record, 0 adjustments, 5 losses reported\n" }
    expect saved("report.csv").count(row => row.contains(",duplicate,")) == 4
  })
}

test "such a space alone is no department" with scenarios {
  export = header + hired(id: "A") + "A,department,2026-03-01,\u{a0},2026-02-20\n"
  with_export(export, () => {
    expect run_command(monthly)
      == CommandResult { exit_code: 1, stderr: "payperiods: line 6: the department is blank\n" }
  })
}
