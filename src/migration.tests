// Compares whole files with the slow model in model/.
import csv
import random
import ./entry_times
import ./go_live { Percent }
import ./helpers { header }
import ./model/employee { Model, last_day }
import ./model/lines { Entered, Frequency, Line, Name, Rename, Value, date_of, money }
import ./model/people { Draft, Length, People, Person, Revision, shuffled_lines }
import ./proration

// `period` is the number of periods before go-live, modulo those up to `last_day`.
type PeriodNumber = Int where 0 <= it <= 46
data Switch { period: PeriodNumber, cutoff: Entered, percent: Percent }

fn Model.without_late_lines(self, cutoff: Entered) -> Model {
  Model(@lines.filter(line => line.entered.hour < cutoff.hour), @frequency, @rule)
}

// What the old system knew at the cutoff, without the hires and terminations that it ignores.
fn Model.at_cutoff(self, cutoff: Entered) -> Model {
  known = @without_late_lines(cutoff)
  var in_effect = List<Line>(), employed = false
  for line in known.in_effect.sorted_by(line => (line.day, line.value is :termination)) {
    if line.value is :hire | :termination {
      if employed == (line.value is :hire) { continue }
      employed = not employed
    }

    in_effect.push(line)
  }

  Model { ..known, in_effect }
}

// Whether it took an assumption to say what the old system paid before this day.
fn Model.needs_guess(self, cutoff: Entered, first_day: Int) -> Bool {
  (stood, used) = (@without_late_lines(cutoff), @at_cutoff(cutoff))
  for day in 0..first_day {
    lacks_terms = used.value_on(day, "pay") is none or used.value_on(day, "hours") is none
    if used.is_employed(day) and lacks_terms { return true }
  }

  stood.in_effect.any(line => line.day < first_day and not used.in_effect.has(line))
}

// Its dates, as written and in UTC.
fn Entered.dates(self) -> List<Text> {
  if @time_on == "" { [@text] } else { @time_on.words().map(date => "{date}") }
}

fn Line.cutoff_warning(self, cutoff: Entered, first_day: Int) -> Text? {
  if @day >= first_day or (@entered.time_on != "" and cutoff.time_on != "") { return none }
  if not @entered.dates().any(date => cutoff.dates().has(date)) { return none }
  verb = if @entered.hour >= cutoff.hour { "was" } else { "was not" }
  "line {@number}: this entry shares a date with the cutoff and {verb} counted as late, "
    + "so check it against the last payroll"
}

data Settled {
  payments: List<Text> = [],
  arrears: List<Text> = [],
  balances: List<Text> = [],
  back_pay: Int = 0,
  recovered: Int = 0,
  unrecovered: Int = 0,
  debtors: Int = 0,
  guessed: List<Int> = [],
}

fn Settled.add(edit self, model: Model, switch: Switch, first_day: Int) {
  known = model.at_cutoff(switch.cutoff)
  var balance = 0, left = 0, is_in_arrears = false, live_periods = 0
  for days in model.periods(last_day + 366) {
    row = "{model.lines[0].employee},{date_of(days[0])},{date_of(days[days.size - 1])}"
    old_pay = model.old_cents(days)
    if days[0] < first_day {
      paid = known.old_cents(days)
      if paid == old_pay { continue }
      @arrears.push("{row},{money(paid)},{money(old_pay)},{money(old_pay - paid)}")
      balance += old_pay - paid
      is_in_arrears = true
      continue
    }

    var settlement = 0
    if days[0] == first_day and balance > 0 {
      settlement = balance
      @back_pay += balance
    } else if days[0] == first_day {
      left = -balance
    }

    live_periods += 1
    if left > 0 and live_periods <= model.frequency.per_year {
      taken = min(left, old_pay * switch.percent / 100)
      settlement = -taken
      left -= taken
      @recovered += taken
    }

    record = model.record_for(days)
    adjustment = old_pay - (record?.base else 0)
    if adjustment == 0 and settlement == 0 { continue }
    amounts = "{money(adjustment)},{money(settlement)},{money(adjustment + settlement)}"
    @payments.push("{row},{amounts},{if record is none { "no" } else { "yes" }}")
  }

  if is_in_arrears {
    @balances.push("{model.lines[0].employee},{money(balance)},{money(left)}")
    if model.needs_guess(switch.cutoff, first_day) { @guessed.push(model.lines[0].number) }
  }

  @unrecovered += left
  if left > 0 { @debtors += 1 }
}

fn Settled.summary(self, first_day: Int) -> Text {
  "go-live {date_of(first_day)}: {@payments.size.with_noun("payment", "payments")}, "
    + "{money(@back_pay)} back pay, {money(@recovered)} recovered, "
    + "{money(@unrecovered)} unrecovered"
}

fn Settled.guess_warnings(self) -> List<Text> {
  @guessed.sorted().map(number => {
    "line {number}: what the old system paid this employee is a guess, "
      + "so check their balance against what was really paid"
  })
}

// An export and its options, with a model of each employee in the order of their ids.
data Trial {
  lines: List<Line>,
  export: Text,
  schedule: Calendar,
  rule: Rule,
  renamed: List<Rename>,
  models: List<Model>,
}

fn Trial.new(unnumbered: [Line], frequency: Frequency, options: Rule, renamed: [Rename]) -> Trial {
  anchor = date_of(0).day_number()
  schedule: Calendar = match frequency {
    :weekly => :weekly(anchor + 7000)
    :biweekly => :biweekly(anchor - 14)
    :semimonthly => :semimonthly
    :monthly => :monthly
  }

  rule = Rule { ..options, periods_per_year: frequency.per_year }
  lines = List.filled_by(unnumbered.size, at => Line { ..unnumbered[at], number: at + 2 })
  export = header + lines.map(line => line.text()).join("")
  employees = Set.of(lines.map(line => line.employee)).keys().sorted()
  models =
    employees.map(id => Model(lines.filter(line => line.employee == id), frequency, rule, renamed))
  Trial { lines, export, schedule, rule, renamed, models }
}

fn Trial.run(self, going_live: GoLive? = none) -> Migration {
  names = renames.read(@renamed.map(rename => "{rename.from.text}={rename.to.text}"))
  migrate(@export, @schedule, @rule, going_live, names)
}

// The cells of each file's rows, without its header.
data Files { records: List<List<Text>>, adjustments: List<List<Text>>, report: List<List<Text>> }

fn Files.new(migrated: Migration) -> Files {
  files = migrated.into_files().map(file => csv.rows(file.1, ',').split_off(1))
  Files { records: files[0], adjustments: files[1], report: files[2] }
}

// If some employees have to be refused, this checks that they are, and goes on with the others.
fn check(
  lines: [Line],
  frequency: Frequency,
  rule: Rule,
  switch: Switch? = none,
  renamed: [Rename] = [],
) {
  trial = Trial(lines, frequency, rule, renamed)
  mistakes = trial.models.filter_map(model => model.first_mistake()).sorted_by(one => one.line)
  migrated = trial.run() catch refused {
    expect refused is Problems(problems) and problems.found == mistakes
    at_fault = mistakes.map(mistake => lines[mistake.line - 2].employee)
    check(lines.filter(line => not at_fault.has(line.employee)), frequency, rule, switch, renamed)
    return
  }

  expect mistakes == []
  files = Files(migrated)
  trial.check_rows(files)
  trial.check_record_starts(files)
  trial.check_counts(migrated, files)
  trial.check_everyone_is_accounted_for(migrated, files)
  trial.check_renaming(migrated)
  if switch is some(given) { trial.check_going_live(given, migrated) }
}

fn Trial.check_rows(self, files: Files) {
  expect files.records.map(cells => cells.join(","))
    == @models.flat_map(model => model.record_rows())
  expect files.adjustments.map(cells => cells.join(","))
    == @models.flat_map(model => model.adjustment_rows())
  expect files.report.map(cells => cells[..9].join(","))
    == @models.flat_map(model => model.report_rows())
}

// A record that the report points to exists, and has the value.
fn Trial.check_record_starts(self, files: Files) {
  for cells in files.report.filter(cells => cells[5] is "moved" | "joined") {
    record = files.records.first_where(record => record[..2] == [cells[0], cells[6]])
      else panic("no such record")
    value = @renamed.first_where(rename => rename.from.text == cells[4])?.to.text else cells[4]
    expect record.join(",").contains(value.replace("/", ","))
  }
}

// The summary and the warnings count what's in the files.
fn Trial.check_counts(self, migrated: Migration, files: Files) {
  expect migrated.summary()
    == "{@models.size.with_noun("employee", "employees")}: "
      + "{files.records.size.with_noun("record", "records")}, "
      + "{files.adjustments.size.with_noun("adjustment", "adjustments")}, "
      + "{files.report.size.with_noun("loss", "losses")} reported"
  warnings = migrated.warnings()
  expect count_in(warnings, "has_record") == files.adjustments.count(cells => cells[6] == "no")
  for kind in ["tie", "unordered", "unused_void"] {
    expect count_in(warnings, kind) == files.report.count(cells => cells[5] == kind)
  }
}

// The number that begins the warning which points to this word in a file, or 0 if there's none.
fn count_in(warnings: [Text], word: Str) -> Int {
  warning = warnings.first_where(each => each.contains("(see {word} in ")) else return 0
  warning.cut(' ').0.to_int() else panic("the warning begins with a count")
}

// Everyone is in records.csv, or else a warning names their first line, in the export's order.
fn Trial.check_everyone_is_accounted_for(self, migrated: Migration, files: Files) {
  first_lines = @models.map(model => model.lines[0]).sorted_by(line => line.number)
  missing = first_lines.filter(line => not files.records.any(cells => cells[0] == line.employee))
  expect migrated.warnings().filter(warning => warning.starts_with("line "))
    == missing.map(line => "line {line.number}: this employee has no record (see report.csv)")
}

// Renaming changes nobody's pay, and the first warnings name the old names that no line has.
fn Trial.check_renaming(self, migrated: Migration) {
  if not @renamed.is_empty() {
    expect migrated.into_files()[1] == migrate(@export, @schedule, @rule).into_files()[1]
  }

  unused = @renamed.filter(rename => not @lines.any(line => line.value_text() == rename.from.text))
  expect migrated.warnings().count(warning => warning.starts_with("--rename")) == unused.size
  for at, rename in unused {
    expect migrated.warnings()[at].ends_with("\"{rename.from.text}\"")
  }
}

// Going live adds three files, a line and perhaps warnings to the plain run, and changes no more.
fn Trial.check_going_live(self, switch: Switch, plain: Migration) {
  some_model = @models.first() else return
  periods = some_model.periods()
  first_day = periods[switch.period % periods.size][0]
  var expected = Settled {}
  for model in @models { expected.add(model, switch, first_day) }

  cutoff = entry_times.read(switch.cutoff.text) else panic("the export has these too")
  going_live = GoLive(@schedule, date_of(first_day).day_number(), cutoff, switch.percent)
  migrated = @run(going_live)
  files = migrated.into_files()
  expect files[3..] == migrate(@export, @schedule, @rule, going_live).into_files()[3..]
  expect files[..3] == plain.into_files()
  expect files[3..].map(file => file.1.lines()[1..].map(line => "{line}"))
    == [expected.payments, expected.arrears, expected.balances]
  expect migrated.summary() == "{plain.summary()}\n{expected.summary(first_day)}"

  var warnings = migrated.warnings()
  if expected.debtors > 0 {
    expect warnings.pop() is some(last) and last.starts_with("{expected.debtors} employee")
  }

  near_cutoff = @lines.filter_map(line => line.cutoff_warning(switch.cutoff, first_day))
  expect warnings == plain.warnings() + expected.guess_warnings() + near_cutoff
}

const by_workdays = Rule { periods_per_year: 52, days: :workdays, rounding: :half_up }

test "the three files match the model" (
  people: People,
  seed: u64,
  frequency: Frequency,
  rule: Rule,
) {
  set_time_limit(120s)
  var rng = random.new(seed)
  check(shuffled_lines(people, edit rng), frequency, rule)
}

test "going live matches the model, whichever entries are late" (
  people: People,
  seed: u64,
  frequency: Frequency,
  rule: Rule,
  switch: Switch,
) {
  set_time_limit(120s)
  var rng = random.new(seed)
  var lines = shuffled_lines(people, edit rng)
  for edit line in lines {
    if rng.below(2) == 0 { line.entered = Entered.all[rng.below(Entered.all.size)] }
  }

  check(lines, frequency, rule, switch)
}

test "renaming matches the model, whichever departments end up with one name" (
  people: People,
  seed: u64,
  frequency: Frequency,
  rule: Rule,
  switch: Switch,
) {
  set_time_limit(120s)
  var renamed = List<Rename>(), rng = random.new(seed)
  lines = shuffled_lines(people, edit rng, ids: ["7", "07", "Parts"])
  for from in Name.all {
    if rng.below(4) > 0 {
      renamed.push(Rename { from, to: Name.all[rng.below(Name.all.size)] })
    }
  }

  rng.shuffle(edit renamed)
  check(lines, frequency, rule, switch, renamed)
}

test "it matches for every run of transfers among three departments, two of which get one name" {
  set_time_limit(120s)
  var lines = Person { drafts: [], lengths: each([3], [3, 3, 2], [0, 4, 12]) }.lines()
  for day in [2, 5, 7, 10] {
    value: Value =
      each(none, some(Value.parts), some(Value.sales), some(Value.stores)) else continue
    lines.push(Line { employee: "7", day, value })
  }

  check(lines, :weekly, by_workdays, renamed: [Rename { from: :sales, to: each(:parts, :stores) }])
}

test "it matches for every choice of late lines in a history with two breaks" {
  set_time_limit(120s)
  var lines = Person { drafts: [], lengths: [3, 8, 0, 12, 9] }.lines()
  for edit line in lines { line.entered = each(:first, :third) }
  check(lines, :weekly, by_workdays, Switch { period: 6, cutoff: :second, percent: 2 })
}

test "it matches for every choice of late lines that fall just before go-live, on it or after it" {
  set_time_limit(120s)

  // The first spell is paid late, so that there's a balance whatever else is late.
  var lines = Person { drafts: [], lengths: [0, 2] }.lines()
  lines = lines.map(line => Line { ..line, entered: :third })
  day = each(6, 7, 8)
  values: List<Value> = [:hire, :wage, :part_time, :termination]
  for value in values {
    lines.push(Line { employee: "7", day, value, entered: each(:first, :third) })
  }

  check(lines, :weekly, by_workdays, Switch { period: 1, cutoff: :second, percent: 2 })
}

test "it matches for every cutoff and time of entry, of a change or a void around go-live" {
  set_time_limit(120s)
  var lines = Person { drafts: [], lengths: [0] }.lines()
  entered = each(Entered.all)
  for day in [6, 7] {
    raise = Line { employee: "7", day, value: :wage, entered }
    lines.extend([raise, Line { ..raise, is_void: true }, Line { ..raise, value: :sales }])
  }

  check(lines, :weekly, by_workdays, Switch { period: 1, cutoff: each(Entered.all), percent: 2 })
}

test "it matches for every calendar and rounding, when a late cut is recovered slowly or fast" {
  set_time_limit(120s)
  raise = Draft { slot: 2, value: :high_salary, is_void: false, entered: :first }
  cut = Draft { ..raise, value: :wage, entered: :third }
  lines = Person { drafts: [raise, cut], lengths: each([0], [0, 40, 40, 40, 25]) }.lines()
  rule = Rule { ..by_workdays, rounding: each(proration.Rounding.all) }
  check(lines, each(Frequency.all), rule, Switch {
    period: 3,
    cutoff: :third,
    percent: each(1, 7, 100),
  })
}

test "they match for every short break around a boundary" {
  set_time_limit(120s)
  raise = Draft { slot: 2, value: :wage, is_void: false, entered: :first }
  lengths: List<Length> = [each(0, 3), each(0..9), each(0..10), each(0, 2, 30)]
  check(Person { drafts: [raise], lengths }.lines(), :weekly, by_workdays)
}

test "they match for every mix of hires and terminations on four days, whenever the pay begins" {
  set_time_limit(120s)
  var lines: List<Line> = [
    Line { day: 0, value: :full_time },
    Line { day: 0, value: :parts },
    Line { day: each(0, 7), value: :wage },
  ]
  for day in [5, 6, 7, 9] {
    if each(false, true) { lines.push(Line { day, value: :termination }) }
    if each(false, true) { lines.push(Line { day, value: :hire }) }
  }

  check(lines.map(line => Line { ..line, employee: "7" }), :weekly, by_workdays)
}

test "they match for every run of changes to one field around a hire, a break and a boundary" {
  set_time_limit(120s)
  var lines = Person { drafts: [], lengths: each([3], [3, 3, 2], [0, 4, 12]) }.lines()
  for day in [2, 5, 7, 10] {
    value: Value = each(none, some(Value.parts), some(Value.sales)) else continue
    lines.push(Line { employee: "7", day, value })
  }

  check(lines, :weekly, by_workdays)
}

test "they match for every two times at which a raise and its rival can be entered" {
  set_time_limit(120s)
  raise = Draft { slot: 2, value: :wage, is_void: false, entered: each(Entered.all) }
  rival = Draft { ..raise, is_void: each(false, true), entered: each(Entered.all) }
  check(Person { drafts: [raise, rival], lengths: [0] }.lines(), :weekly, by_workdays)
}

test "they match whoever's hire is withdrawn, however the lines are ordered" (seed: u64) {
  set_time_limit(120s)
  var lines = List<Line>(), rng = random.new(seed)
  for id in ["7", "07", "10"] {
    void = Revision {
      event: 0,
      action: :void,
      entered: if rng.below(3) == 0 { :first } else { :third },
    }

    lines.extend(Person { drafts: [], lengths: [3], revisions: [void] }.lines(id))
  }

  rng.shuffle(edit lines)
  check(lines, :monthly, by_workdays)
}

test "employees are kept apart, and come out in order" {
  both = helpers.hired(pay: "12000/year") + helpers.hired(pay: "24000/year", id: "07")
  mixed = both.lines().sorted_by(line => line.cut(',').1 else "").join("\n")
  expect migrate(header + mixed, :monthly, helpers.monthly_rule()).into_files()[0].1.lines()[1..]
    == [
      "07,2026-01-01,,ongoing,24000.00,year,40.00,Parts,2000.00",
      "7,2026-01-01,,ongoing,12000.00,year,40.00,Parts,1000.00",
    ]
}
