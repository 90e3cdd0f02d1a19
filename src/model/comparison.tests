// Runs the program and the model on the same lines, and compares all that they give.
import csv
import ../calendar { Calendar }
import ../entry_times
import ../go_live { GoLive }
import ../helpers { header }
import ../migration { Migration, migrate }
import ../problems { Problems }
import ../proration { Rule }
import ../renames
import ./employee { Model }
import ./going_live { Settled, Switch, cutoff_warning }
import ./lines { Frequency, Line, Rename, date_of }

// An export and its options, with a model of each employee in the order of their ids.
data Trial {
  lines: List<Line>,
  export: Text,
  schedule: Calendar,
  rule: Rule,
  renamed: List<Rename>,
  models: List<Model>,
}

fn Trial.new(unnumbered: [Line], frequency: Frequency, options: Rule, renamed: [Rename]) -> Trial {
  anchor = date_of(0).day_number()
  schedule: Calendar = match frequency {
    :weekly => :weekly(anchor + 7000)
    :biweekly => :biweekly(anchor - 14)
    :semimonthly => :semimonthly
    :monthly => :monthly
  }

  rule = Rule { ..options, periods_per_year: frequency.per_year }
  lines = List.filled_by(unnumbered.size, at => Line { ..unnumbered[at], number: at + 2 })
  export = header + lines.map(line => line.text()).join("")
  employees = Set.of(lines.map(line => line.employee)).keys().sorted()
  models =
    employees.map(id => Model(lines.filter(line => line.employee == id), frequency, rule, renamed))
  Trial { lines, export, schedule, rule, renamed, models }
}

fn Trial.run(self, going_live: GoLive? = none) -> Migration {
  names = renames.read(@renamed.map(rename => "{rename.from.text}={rename.to.text}"))
  migrate(@export, @schedule, @rule, going_live, names)
}

// The cells of each file's rows, without its header.
data Files { records: List<List<Text>>, adjustments: List<List<Text>>, report: List<List<Text>> }

fn Files.new(migrated: Migration) -> Files {
  files = migrated.into_files().map(file => csv.rows(file.1, ',').split_off(1))
  Files { records: files[0], adjustments: files[1], report: files[2] }
}

// If some employees have to be refused, this checks that they are, and goes on with the others.
pub fn check(
  lines: [Line],
  frequency: Frequency,
  rule: Rule,
  switch: Switch? = none,
  renamed: [Rename] = [],
) {
  trial = Trial(lines, frequency, rule, renamed)
  mistakes = trial.models.filter_map(model => model.first_mistake()).sorted_by(one => one.line)
  migrated = trial.run() catch refused {
    expect refused is Problems(problems) and problems.found == mistakes
    at_fault = mistakes.map(mistake => lines[mistake.line - 2].employee)
    check(lines.filter(line => not at_fault.has(line.employee)), frequency, rule, switch, renamed)
    return
  }

  expect mistakes == []
  files = Files(migrated)
  trial.check_rows(files)
  trial.check_record_starts(files)
  trial.check_counts(migrated, files)
  trial.check_everyone_is_accounted_for(migrated, files)
  trial.check_renaming(migrated)
  if switch is some(given) { trial.check_going_live(given, migrated) }
}

fn Trial.check_rows(self, files: Files) {
  expect files.records.map(cells => cells.join(","))
    == @models.flat_map(model => model.record_rows())
  expect files.adjustments.map(cells => cells.join(","))
    == @models.flat_map(model => model.adjustment_rows())
  expect files.report.map(cells => cells[..9].join(","))
    == @models.flat_map(model => model.report_rows())
}

// A record that the report points to exists, and has the value.
fn Trial.check_record_starts(self, files: Files) {
  for cells in files.report.filter(cells => cells[5] is "moved" | "joined") {
    record = files.records.first_where(record => record[..2] == [cells[0], cells[6]])
      else panic("no such record")
    value = @renamed.first_where(rename => rename.from.text == cells[4])?.to.text else cells[4]
    expect record.join(",").contains(value.replace("/", ","))
  }
}

// The summary and the warnings count what's in the files.
fn Trial.check_counts(self, migrated: Migration, files: Files) {
  expect migrated.summary()
    == "{@models.size.with_noun("employee", "employees")}: "
      + "{files.records.size.with_noun("record", "records")}, "
      + "{files.adjustments.size.with_noun("adjustment", "adjustments")}, "
      + "{files.report.size.with_noun("loss", "losses")} reported"
  warnings = migrated.warnings()
  expect count_in(warnings, "has_record") == files.adjustments.count(cells => cells[6] == "no")
  for kind in ["tie", "unordered", "unused_void"] {
    expect count_in(warnings, kind) == files.report.count(cells => cells[5] == kind)
  }
}

// The number that begins the warning which points to this word in a file, or 0 if there's none.
fn count_in(warnings: [Text], word: Str) -> Int {
  warning = warnings.first_where(each => each.contains("(see {word} in ")) else return 0
  warning.cut(' ').0.to_int() else panic("the warning begins with a count")
}

// Everyone is in records.csv, or else a warning names their first line, in the export's order.
fn Trial.check_everyone_is_accounted_for(self, migrated: Migration, files: Files) {
  first_lines = @models.map(model => model.lines[0]).sorted_by(line => line.number)
  missing = first_lines.filter(line => not files.records.any(cells => cells[0] == line.employee))
  expect migrated.warnings().filter(warning => warning.starts_with("line "))
    == missing.map(line => "line {line.number}: this employee has no record (see report.csv)")
}

// Renaming changes nobody's pay, and the first warnings name the old names that no line has.
fn Trial.check_renaming(self, migrated: Migration) {
  if not @renamed.is_empty() {
    expect migrated.into_files()[1] == migrate(@export, @schedule, @rule).into_files()[1]
  }

  unused = @renamed.filter(rename => not @lines.any(line => line.value_text() == rename.from.text))
  expect migrated.warnings().count(warning => warning.starts_with("--rename")) == unused.size
  for at, rename in unused {
    expect migrated.warnings()[at].ends_with("\"{rename.from.text}\"")
  }
}

// Going live adds three files, a line and perhaps warnings to the plain run, and changes no more.
fn Trial.check_going_live(self, switch: Switch, plain: Migration) {
  some_model = @models.first() else return
  periods = some_model.periods()
  first_day = periods[switch.period % periods.size][0]
  var expected = Settled {}
  for model in @models { expected.add(model, switch, first_day) }

  cutoff = entry_times.read(switch.cutoff.text) else panic("the export has these too")
  going_live = GoLive(@schedule, date_of(first_day).day_number(), cutoff, switch.percent)
  migrated = @run(going_live)
  files = migrated.into_files()
  expect files[3..] == migrate(@export, @schedule, @rule, going_live).into_files()[3..]
  expect files[..3] == plain.into_files()
  expect files[3..].map(file => file.1.lines()[1..].map(line => "{line}"))
    == [expected.payments, expected.arrears, expected.balances]
  expect migrated.summary() == "{plain.summary()}\n{expected.summary(first_day)}"

  var warnings = migrated.warnings()
  if expected.debtors > 0 {
    expect warnings.pop() is some(last) and last.starts_with("{expected.debtors} employee")
  }

  near_cutoff = @lines.filter_map(line => cutoff_warning(line, switch.cutoff, first_day))
  expect warnings == plain.warnings() + expected.guess_warnings() + near_cutoff
}
