// Runs the command into folders that are in use, and on a machine that fails.
import server/scenarios {
  CommandResult, check_all_or_nothing, check_concurrent, main_host, read_file, run_command,
  write_file,
}
import ../helpers { header }
import ../main { by_month, example, june, monthly, saved, with_export }

test "an earlier run's files are never replaced" with scenarios {
  with_export(example, () => {
    expect run_command(monthly).exit_code == 0
    first = saved("records.csv")
    write_file("in.csv", header)
    expect run_command(monthly)
      == CommandResult { exit_code: 3, stderr: "payperiods: \"out\": it already exists\n" }
    expect saved("records.csv") == first
  })
}

test "an empty folder is filled, and one with any other file is left alone" with scenarios {
  with_export(example, () => {
    main_host().edit_disk(disk => disk.folders["out"] = true)
    expect run_command(monthly).exit_code == 0
    write_file("other/notes.txt", "mine")
    expect run_command("in.csv -o other {by_month}")
      == CommandResult { exit_code: 3, stderr: "payperiods: \"other\": it already exists\n" }
    expect read_file("other/notes.txt") == "mine"
    expect read_file("other/records.csv") is none
  })
}

test "whatever fails, there are all of the files or none" with scenarios {
  with_export(example, () => check_all_or_nothing(monthly))
}

test "going live saves all six files or none, whatever fails" with scenarios {
  with_export(example, () => check_all_or_nothing(june))
}

test "two runs into one folder don't mix their files" with scenarios {
  other = "in.csv -o out --frequency semimonthly --prorate-by calendar-days"
  with_export(example, () => check_concurrent(monthly, other))
}
