// These tests run the real main on a simulated machine. So do those in command/, which share the
// helpers below.
import csv
import server/scenarios { CommandResult, read_file, run_command, write_file }
import ./helpers { changes, header, hired }

pub const example: [u8] = embed "../example/export.csv"
pub const by_month = "--frequency monthly --prorate-by workdays"
pub const monthly = "in.csv -o out {by_month}"
pub const june = "{monthly} --go-live 2026-06-01"

pub fn with_export(export: [u8], scene: fn()) {
  scenarios.run(main, autostart: false, files: [("in.csv", export)], scene)
}

// The lines of an output file, after its header.
pub fn saved(name: Str) -> List<Text> {
  text = read_file("out/{name}") else panic("the file wasn't saved")
  text.lines()[1..].map(line => "{line}")
}

test "the example in README.md" with scenarios {
  with_export(example, () => {
    expect run_command(monthly)
      == CommandResult { stdout: "2 employees: 5 records, 3 adjustments, 8 losses reported\n" }
    expect read_file("out/records.csv") == """
      employee,start,end,end_reason,pay,pay_per,hours,department,base_pay
      E1,2026-01-01,2026-04-30,change,36000.00,year,40.00,Parts,3000.00
      E1,2026-05-01,2026-05-31,change,45000.00,year,40.00,Parts,3750.00
      E1,2026-06-01,,ongoing,45000.00,year,40.00,Sales,3750.00
      E2,2026-01-01,2026-03-10,termination,21.5000,hour,30.00,Parts,2795.00
      E2,2026-04-01,,ongoing,21.5000,hour,30.00,Parts,2795.00

      """
    expect read_file("out/adjustments.csv") == """
      employee,period_start,period_end,base_pay,adjustment,old_pay,has_record
      E1,2026-04-01,2026-04-30,3000.00,272.73,3272.73,yes
      E2,2026-01-01,2026-01-31,2795.00,-889.32,1905.68,yes
      E2,2026-03-01,2026-03-31,2795.00,-1016.36,1778.64,yes

      """

    // The report's writer may quote more than it has to, so its cells are compared.
    report = """
      employee,line,field,effective,value,loss,record_start,winning_line,winning_value,note
      E1,6,pay,2026-04-21,42000.00/year,superseded,,7,45000.00/year,a correction was entered later
      E1,7,pay,2026-04-21,45000.00/year,moved,2026-05-01,,,its record begins on a period boundary instead
      E2,9,hire,2026-01-12,,moved,2026-01-01,,,its record begins on a period boundary instead
      E2,10,pay,2026-01-12,21.5000/hour,moved,2026-01-01,,,its record begins on a period boundary instead
      E2,11,hours,2026-01-12,30.00,moved,2026-01-01,,,its record begins on a period boundary instead
      E2,12,department,2026-01-12,Parts,moved,2026-01-01,,,its record begins on a period boundary instead
      E2,13,termination,2026-03-06,,superseded,,14,(void),a correction was entered later
      E2,16,hire,2026-03-23,,moved,2026-04-01,,,its record begins on a period boundary instead
      """
    expect csv.rows(read_file("out/report.csv") else "", ',') == csv.rows(report, ',')
  })
}

test "the options choose the calendar and the rule" with scenarios {
  (options, expected) = each(
    ("weekly --anchor 2026-01-05", "7,2026-01-05,2026-01-11,1000.00,-142.86,857.14,yes"),
    ("biweekly --anchor 2025-12-29", "7,2025-12-29,2026-01-11,2000.00,-1142.86,857.14,yes"),
    ("semimonthly", "7,2026-01-01,2026-01-15,2166.67,-722.23,1444.44,yes"),
    ("monthly", "7,2026-01-01,2026-01-31,4333.33,-698.92,3634.41,yes"),
    ("monthly --rounding down", "7,2026-01-01,2026-01-31,4333.33,-698.93,3634.40,yes"),
  )
  with_export(header + hired("2026-01-06", "52000/year"), () => {
    expect run_command("in.csv -o out --prorate-by calendar-days --frequency {options}").exit_code
      == 0
    expect saved("adjustments.csv") == [expected]
  })
}

test "each rate is rounded by itself only on request" with scenarios {
  (flag, expected) = each(("", "2903.23"), (" --round-each-rate", "2903.22"))
  raises = changes([("pay", "2026-01-04", "36000/year"), ("pay", "2026-01-31", "72002/year")])
  with_export(header + hired(pay: "12000/year") + raises, () => {
    expect run_command(
      "in.csv -o out --frequency monthly --prorate-by calendar-days{flag}"
    ).exit_code == 0
    expect saved("adjustments.csv")[0].ends_with(",{expected},yes")
  })
}

test "the earliest and latest dates convert" with scenarios {
  export = header + hired("0001-01-01", "20/hour") + changes([("hours", "9998-12-31", "30")])
  with_export(export, () => {
    expect run_command(monthly).exit_code == 0
    expect saved("records.csv") == [
      "7,0001-01-01,9998-12-31,change,20.0000,hour,40.00,Parts,3466.67",
      "7,9999-01-01,,ongoing,20.0000,hour,30.00,Parts,2600.00",
    ]
  })
}

test "a placeholder in the distant future is converted like any other termination" with scenarios {
  export = header + hired() + changes([("termination", "2999-12-30", "")])
  with_export(export, () => {
    expect run_command(monthly).exit_code == 0
    expect saved("records.csv")
      == ["7,2026-01-01,2999-12-30,termination,36000.00,year,40.00,Parts,3000.00"]
    expect saved("adjustments.csv") == ["7,2999-12-01,2999-12-31,3000.00,-136.36,2863.64,yes"]
  })
}

test "a missing anchor is named, and nothing is written" with scenarios {
  with_export(example, () => {
    expect run_command("in.csv -o out --frequency biweekly --prorate-by workdays")
      == CommandResult {
        exit_code: 2,
        stderr: "payperiods: --anchor is needed for weekly and biweekly periods, and only for those (see --help)\n",
      }

    expect read_file("out/records.csv") is none
  })
}

test "a wrong command line or an unreadable export exits with 2" with scenarios {
  with_export(example, () => {
    expect run_command("in.csv -o out --frequency weekly --prorate-by workdays").exit_code == 2
    expect run_command("{monthly} --anchor 2026-01-05").exit_code == 2
    expect run_command("in.csv -o out --frequency monthly").exit_code == 2
    expect run_command("x -o out {by_month}")
      == CommandResult { exit_code: 2, stderr: "payperiods: \"x\": no such file or folder\n" }
    write_file("in.csv", [0xff])
    expect run_command(monthly).exit_code == 2
  })
}
