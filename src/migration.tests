// Compares whole files with a slow model, which follows README.md a day at a time. It shares no
// logic with the program. Its days count from Monday, 2024-01-01.
import csv
import time { Date }
import ./helpers { header }

// `micros` is a year's pay in millionths, or for hourly pay, that for each weekly hour.
table Value   | field: Str   | text: Str       | cells: Str      | micros: Int {
  low_salary  | "pay"        | "31200.78/year" | "31200.78,year" | 31_200_780_000
  high_salary | "pay"        | "70000.00/year" | "70000.00,year" | 70_000_000_000
  wage        | "pay"        | "19.3333/hour"  | "19.3333,hour"  | 1_005_331_600
  part_time   | "hours"      | "21.00"         | "21.00"         | 0
  full_time   | "hours"      | "40.00"         | "40.00"         | 0
  parts       | "department" | "Parts"         | "Parts"         | 0
  sales       | "department" | "Sales"         | "Sales"         | 0
}

table Frequency | per_year: Int {
  weekly        | 52
  biweekly      | 26
  semimonthly   | 24
  monthly       | 12
}

// Changes are five days apart, so that they often conflict, and fall on every weekday.
type Slot = Int where 1 <= it <= 24
type Entered = Int where 1 <= it <= 3
type Length = Int where 0 <= it <= 40
data Draft { slot: Slot, value: Value, is_void: Bool, entered: Entered }
type Drafts = List<Draft> where it.size <= 20
type Lengths = List<Length> where 1 <= it.size <= 6

data Line { day: Int, value: Value, is_void: Bool = false, entered: Int = 1 }

// `events` alternates between hires and terminations. The export has `lines` and then those.
data Model { lines: List<Line>, events: List<Int>, frequency: Frequency, rule: Rule }

const last_day = 330  // This is more than two periods after any change.

fn date_of(day: Int) -> Date {
  Date { year: 2024, month: 1, day: 1 }.plus_days(day) else panic("in range")
}

fn Model.export(self) -> Text {
  var text = header + ""
  for line in @lines {
    value = if line.is_void { "(void)" } else { line.value.text }
    text += "7,{line.value.field},{date_of(line.day)},{value},2025-01-0{line.entered}\n"
  }

  for at, day in @events {
    field = if at % 2 == 0 { "hire" } else { "termination" }
    text += "7,{field},{date_of(day)},,2025-01-01\n"
  }

  text
}

fn Model.is_beaten(self, at: Int) -> Bool {
  line = @lines[at]
  for other_at, other in @lines {
    is_rival = other.day == line.day and other.value.field == line.value.field
    if is_rival and (other.entered, other_at) > (line.entered, at) { return true }
  }

  false
}

fn Model.value_on(self, day: Int, field: Str) -> Value {
  var latest: Line? = none
  for at, line in @lines {
    if line.value.field != field or line.day > day or line.is_void or @is_beaten(at) { continue }
    if line.day > (latest?.day else -1) { latest = line }
  }

  latest?.value else panic("day 0 sets every field")
}

fn Model.is_employed(self, day: Int) -> Bool {
  var employed = false
  for at, event in @events {
    if at % 2 == 0 and event <= day { employed = true }
    if at % 2 == 1 and event < day { employed = false }
  }

  employed
}

fn Model.yearly_on(self, day: Int) -> Int {
  if not @is_employed(day) { return 0 }
  pay = @value_on(day, "pay")
  if pay is not :wage { return pay.micros }
  pay.micros * if @value_on(day, "hours") is :full_time { 40 } else { 21 }
}

fn Model.periods(self) -> List<List<Int>> {
  var periods = List<List<Int>>()
  for day in 0..=last_day {
    is_first = match @frequency {
      :weekly => day % 7 == 0
      :biweekly => day % 14 == 0
      :semimonthly => date_of(day).day is 1 | 16
      :monthly => date_of(day).day == 1
    }

    if is_first { periods.push([]) }
    periods[periods.size - 1].push(day)
  }

  _ = periods.pop()  // It may be incomplete.
  periods
}

fn Model.cents(self, micros: Int, day_count: Int) -> Int {
  divisor = day_count * @frequency.per_year * 10_000
  nearest = (2 * micros + divisor) / (2 * divisor)
  is_half = (2 * micros + divisor) % (2 * divisor) == 0
  match @rule.rounding {
    :half_up => nearest
    :half_even => if is_half { nearest / 2 * 2 } else { nearest }
    :down => micros / divisor
  }
}

fn Model.old_cents(self, days: [Int]) -> Int {
  counted = days.filter(day => @rule.days is :calendar_days or day % 7 < 5)
  var total = 0, part = 0
  for at, day in counted {
    part += @yearly_on(day)
    is_last = at == counted.size - 1
    if is_last or (@rule.rounds_each_rate and @yearly_on(counted[at + 1]) != @yearly_on(day)) {
      total += @cents(part, counted.size)
      part = 0
    }
  }

  total
}

fn money(cents: Int) -> Text {
  sign = if cents < 0 { "-" } else { "" }
  "{sign}{cents.abs() / 100}.{(cents.abs() % 100).zero_pad(2)}"
}

data Expected { first: Int, last: Int, values: List<Value>, base: Int }

fn Model.record_for(self, days: [Int]) -> Expected? {
  if @is_employed(days[0] - 1) and not @is_employed(days[0]) { return none }
  worked: Int = try days.first_where(day => @is_employed(day))
  var last = worked
  while days.has(last + 1) and @is_employed(last + 1) { last += 1 }
  values = ["pay", "hours", "department"].map(field => @value_on(worked, field))
  Expected { first: days[0], last, values, base: @cents(@yearly_on(worked), 1) }
}

fn Model.records(self) -> List<Expected> {
  var joined = List<Expected>()
  for next in @periods().filter_map(days => @record_for(days)) {
    if joined.last()?.last == next.first - 1 and joined[joined.size - 1].values == next.values {
      joined[joined.size - 1].last = next.last
    } else {
      joined.push(next)
    }
  }

  joined
}

fn Model.record_rows(self) -> List<Text> {
  records = @records()
  records.map(record => {
    ending: Text = if not @is_employed(record.last + 1) {
      "{date_of(record.last)},termination"
    } else if records.any(other => other.first > record.last) {
      "{date_of(record.last)},change"
    } else {
      ",ongoing"
    }

    cells = record.values.map(value => value.cells).join(",")
    "7,{date_of(record.first)},{ending},{cells},{money(record.base)}"
  })
}

fn Model.adjustment_rows(self) -> List<Text> {
  var rows = List<Text>()
  for days in @periods() {
    record = @record_for(days)
    (base, old_pay) = (record?.base else 0, @old_cents(days))
    if base == old_pay { continue }
    dates = "{date_of(days[0])},{date_of(days[days.size - 1])}"
    has_record = if record is none { "no" } else { "yes" }
    rows.push("7,{dates},{money(base)},{money(old_pay - base)},{money(old_pay)},{has_record}")
  }

  rows
}

// The export's lines that can't be read back from the records, except voids that did their job.
fn Model.lost_lines(self) -> List<Text> {
  records = @records()
  var lost = List<Text>()
  for at, line in @lines {
    is_accounted_for = if line.is_void {
      @lines.any(
        other => not other.is_void
          and other.day == line.day
          and other.value.field == line.value.field
      )
    } else {
      records.any(record => record.first == line.day and record.values.has(line.value))
    }

    if @is_beaten(at) or not is_accounted_for { lost.push("{at + 2}") }
  }

  for at, day in @events {
    is_shown = if at % 2 == 0 {
      not @is_employed(day - 1) and records.any(record => record.first == day)
    } else {
      not @is_employed(day + 1) and records.any(record => record.last == day)
    }

    if not is_shown { lost.push("{@lines.size + at + 2}") }
  }

  lost
}

fn Model.check(self) {
  anchor = date_of(0).day_number()
  schedule: Calendar = match @frequency {
    :weekly => :weekly(anchor + 7000)
    :biweekly => :biweekly(anchor - 14)
    :semimonthly => :semimonthly
    :monthly => :monthly
  }

  files =
    migrate(@export(), schedule, @rule).into_files().map(file => csv.rows(file.1, ',').split_off(1))
  expect files[0].map(cells => cells.join(",")) == @record_rows()
  expect files[1].map(cells => cells.join(",")) == @adjustment_rows()
  expect files[2].map(cells => cells[1]) == @lost_lines()

  // A record that the report points to exists, and has the value.
  for cells in files[2].filter(cells => cells[5] is "moved" | "joined") {
    record = files[0].first_where(record => record[1] == cells[6]) else panic("no such record")
    expect record.join(",").contains(cells[4].replace("/", ","))
  }
}

fn model_of(drafts: [Draft], lengths: [Length], frequency: Frequency, rule: Rule) -> Model {
  starting: List<Value> = [:low_salary, :full_time, :parts]
  lines = starting.map(value => Line { day: 0, value }) + drafts.map(draft => {
    Line { day: draft.slot * 5, value: draft.value, is_void: draft.is_void, entered: draft.entered }
  })

  var events = List<Int>(), day = 0
  for at, length in lengths {
    day += length
    events.push(day)
    if at % 2 == 1 { day += 1 }  // A rehire is on the day after a termination, at the earliest.
  }

  Model { lines, events, frequency, rule: Rule { ..rule, periods_per_year: frequency.per_year } }
}

test "the three files match the model" (
  drafts: Drafts,
  lengths: Lengths,
  frequency: Frequency,
  rule: Rule,
) {
  set_time_limit(120s)
  model_of(drafts, lengths, frequency, rule).check()
}

test "they match for every short break around a boundary" {
  set_time_limit(120s)
  rule = Rule { periods_per_year: 52, days: :workdays, rounding: :half_up }
  raise = Draft { slot: 2, value: :wage, is_void: false, entered: 1 }
  lengths: List<Length> = [each(0, 3), each(0..9), each(0..10), each(0, 2, 30)]
  model_of([raise], lengths, :weekly, rule).check()
}

test "employees are kept apart, and come out in order" {
  one = helpers.hired("2026-01-01", "12000/year")
  other = one.replace("7,", "07,").replace("12000", "24000")
  mixed = (one + other).lines().sorted_by(line => line.cut(',').1 else "").join("\n")
  rule = Rule { periods_per_year: 12, days: :workdays, rounding: :half_up }
  expect migrate(header + mixed, :monthly, rule).into_files()[0].1.lines()[1..] == [
    "07,2026-01-01,,ongoing,24000.00,year,40.00,Parts,2000.00",
    "7,2026-01-01,,ongoing,12000.00,year,40.00,Parts,1000.00",
  ]
}
