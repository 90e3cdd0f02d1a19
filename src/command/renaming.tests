// Runs the command with --rename.
import csv
import system
import server/scenarios { CommandResult, read_file, run_command }
import ../helpers { header, hired }
import ../main { by_month, example, june, monthly, saved, with_export }

fn transferred() -> Text {
  header + hired(id: "A") + "A,department,2026-03-01,Sales,2026-02-20\n"
}

// An argument with these bytes, which needn't be UTF-8.
fn argument(bytes: [u8]) -> Text { system.decode_file_name(bytes) }

test "the example in README.md, with new names and the same pay" with scenarios {
  with_export(example, () => {
    expect run_command("{june} --rename Parts=410 --rename Sales=520") == CommandResult {
      stdout: "2 employees: 5 records, 3 adjustments, 8 losses reported\n"
        + "go-live 2026-06-01: 1 payment, 340.91 back pay, 0.00 recovered, 0.00 unrecovered\n",
    }

    expect run_command("in.csv -o plain {by_month} --go-live 2026-06-01").exit_code == 0
    expect read_file("out/records.csv")
      == read_file("plain/records.csv")?.replace("Parts", "410").replace("Sales", "520")
    for name in ["adjustments", "report", "payments", "arrears", "balances"] {
      expect read_file("out/{name}.csv") == read_file("plain/{name}.csv")
    }
  })
}

test "two departments can swap names" with scenarios {
  with_export(transferred(), () => {
    expect run_command("{monthly} --rename Parts=Sales --rename Sales=Parts")
      == CommandResult { stdout: "1 employee: 2 records, 0 adjustments, 0 losses reported\n" }
    expect saved("records.csv") == [
      "A,2026-01-01,2026-02-28,change,36000.00,year,40.00,Sales,3000.00",
      "A,2026-03-01,,ongoing,36000.00,year,40.00,Parts,3000.00",
    ]
  })
}

test "two departments with one name share a record, and the transfer is reported" with scenarios {
  with_export(transferred(), () => {
    expect run_command("{monthly} --rename Parts=410 --rename Sales=410")
      == CommandResult { stdout: "1 employee: 1 record, 0 adjustments, 1 loss reported\n" }
    expect saved("records.csv") == ["A,2026-01-01,,ongoing,36000.00,year,40.00,410,3000.00"]
    expect saved("report.csv")[0].starts_with("A,6,department,2026-03-01,Sales,joined,2026-01-01,")
  })
}

test "an old name may hold a comma and an =, and the report keeps it" with scenarios {
  export = header + hired(id: "A") + """
    A,department,2026-03-10,Stores,2026-03-02
    A,department,2026-03-10,"R&D, grade=2",2026-03-04
    """
  with_export(export, () => {
    expect run_command("{monthly} --rename ' R&D, grade=2 = 730 '")
      == CommandResult { stdout: "1 employee: 2 records, 0 adjustments, 2 losses reported\n" }
    expect saved("records.csv")[1] == "A,2026-04-01,,ongoing,36000.00,year,40.00,730,3000.00"
    expect csv.rows(saved("report.csv").join("\n"), ',').map(cells => cells[4..9].join("|"))
      == ["Stores|superseded||7|R&D, grade=2", "R&D, grade=2|moved|2026-04-01||"]
  })
}

test "an id isn't renamed, and a new name is quoted if it needs to be" with scenarios {
  with_export(header + hired(id: "Parts"), () => {
    expect run_command(monthly + ` --rename 'Parts=12", East'`).exit_code == 0
    expect saved("records.csv")
      == [`Parts,2026-01-01,,ongoing,36000.00,year,40.00,"12"", East",3000.00`]
  })
}

test "a department with a space that can't be seen is renamed" with scenarios {
  with_export(header + hired(id: "A", department: "Parts\u{a0}"), () => {
    expect run_command("{monthly} --rename Parts=410").stderr == ""
    expect saved("records.csv") == ["A,2026-01-01,,ongoing,36000.00,year,40.00,410,3000.00"]
  })
}

test "an old name that isn't in the export gets a warning" with scenarios {
  with_export(transferred(), () => {
    expect run_command("{monthly} --rename Sales=520 --rename parts=410") == CommandResult {
      stdout: "1 employee: 2 records, 0 adjustments, 0 losses reported\n",
      stderr: "payperiods: warning: --rename: no department in the export is called \"parts\"\n",
    }
  })
}

test "those warnings come first, in the order given" with scenarios {
  rehire = "A,termination,2026-03-31,,2026-03-20\nA,hire,2026-04-16,,2026-04-01\n"
  with_export(transferred() + rehire, () => {
    expect run_command("{monthly} --rename Yard=1 --rename Parts=2 --rename A=3").stderr == """
      payperiods: warning: --rename: no department in the export is called "Yard"
      payperiods: warning: --rename: no department in the export is called "A"
      payperiods: warning: 1 adjustment is in a period with no record (see has_record in adjustments.csv)

      """
  })
}

test "a wrong --rename exits with 2, and nothing is written" with scenarios {
  (values, message) = each(
    ("Parts", `--rename must be like Parts=410, and "Parts" has no =`),
    ("'Parts= '", "has a name that's empty"),
    ("=410", "has a name that's empty"),
    ("'Parts=4\n10'", "has a line break"),
    ("'Parts=(Void)'", "is (void)"),
    ("Parts=410 --rename Sales=520 --rename 'Parts =411'", `--rename is given twice for "Parts"`),
    (`'Café 12"=1' --rename 'Café 12"=2'`, `--rename is given twice for "Café 12""`),
  )
  with_export(transferred(), () => {
    run = run_command("{monthly} --rename {values}")
    expect run.exit_code == 2 and run.stdout == ""
    expect run.stderr.contains("--rename") and run.stderr.contains(message)
    expect read_file("out/records.csv") is none
  })
}

test "a name that isn't UTF-8 exits with 2, and nothing is written" with scenarios {
  bad: List<u8> = each([0xfc], [0xa0], [0xc3], [0xc0, 0xbd], [0xed, 0xa0, 0x80])
  value = each(argument(concat(["Parts=B", bad])), argument(concat(["B", bad, "=410"])))
  with_export(transferred(), () => {
    run = run_command("{monthly} --rename {value}")
    expect run.exit_code == 2 and run.stdout == ""
    expect run.stderr.contains("--rename") and run.stderr.contains("isn't UTF-8")
    expect read_file("out/records.csv") is none
  })
}

// U+10FEFC is what the byte 0xfc becomes in an argument.
test "a name that is UTF-8 is matched and written just as it was given" with scenarios {
  name = each("Büro", "B\u{10fefc}ro", "B\u{fffd}ro")
  with_export(header + hired(id: "A", department: name), () => {
    value = argument("{name}={name}-2")
    expect run_command("{monthly} --rename {value}").stderr == ""
    expect saved("records.csv") == ["A,2026-01-01,,ongoing,36000.00,year,40.00,{name}-2,3000.00"]
  })
}
