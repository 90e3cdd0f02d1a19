// A slow model of one employee's conversion, which follows README.md a day at a time. It shares no
// logic with the program, and must not, or one slip would change both.
import ../problems { Problem }
import ../proration { Rule }
import ./lines { Frequency, Line, Rename, Value, date_of, money }

// One employee's lines, and those of them that stand and aren't voids.
pub data Model {
  lines: List<Line>,
  in_effect: List<Line>,
  frequency: Frequency,
  rule: Rule,
  renamed: List<Rename>,
}

const term_fields: List<Text> = ["pay", "hours", "department"]
pub const last_day = 330  // This is more than two periods after any change.

// The lines that are about the same thing as this one, including itself.
fn Line.rivals(self, lines: [Line]) -> List<Line> {
  lines.filter(other => other.day == @day and other.value.field == @value.field)
}

fn Line.winner(self, lines: [Line]) -> Line {
  @rivals(lines).max_by(rival => (rival.entered.hour, rival.number))
    else panic("it's its own rival")
}

pub fn Model.new(lines: [Line], frequency: Frequency, rule: Rule, renamed: [Rename] = []) -> Model {
  in_effect = lines.filter(line => line.winner(lines) == line and not line.is_void)
  Model { lines, in_effect, frequency, rule, renamed }
}

// A value as records.csv has it.
fn Model.cells_of(self, value: Value) -> Text {
  @renamed.first_where(rename => rename.from.text == value.text)?.to.text else value.cells
}

pub fn Model.value_on(self, day: Int, field: Str) -> Value? {
  var latest: Line? = none
  for line in @in_effect {
    if line.value.field == field and (latest?.day else -1) < line.day <= day { latest = line }
  }

  latest?.value
}

pub fn Model.is_employed(self, day: Int) -> Bool {
  @in_effect.count(line => line.value is :hire and line.day <= day)
    > @in_effect.count(line => line.value is :termination and line.day < day)
}

pub fn Model.first_mistake(self) -> Problem? {
  var employed = false
  for day in 0..=last_day {
    if @in_effect.first_where(line => line.value is :hire and line.day == day) is some(hire) {
      missing = term_fields.filter(field => @value_on(day, field) is none).join(" or ")
      if employed {
        return hire.problem("this hire is of someone who's still employed")
      }

      if missing != "" {
        return hire.problem("no {missing} is in force on the day of this hire")
      }

      employed = true
    }

    if @in_effect.first_where(line => line.value is :termination and line.day == day) is some(end) {
      if not employed {
        return end.problem("this termination is of someone who isn't employed")
      }

      employed = false
    }
  }

  if @lines.any(line => line.value is :hire) { return none }
  @lines.first_where(line => line.winner(@lines) == line)?.problem("this employee has no hire")
}

fn Line.problem(self, message: Str) -> Problem { Problem { line: @number, message } }

fn Model.yearly_on(self, day: Int) -> Int {
  if not @is_employed(day) or @value_on(day, "hours") is none { return 0 }
  pay = @value_on(day, "pay") else return 0
  if pay is not :wage { return pay.micros }
  pay.micros * if @value_on(day, "hours") is some(:full_time) { 40 } else { 21 }
}

pub fn Model.periods(self, until: Int = last_day) -> List<List<Int>> {
  var periods = List<List<Int>>()
  for day in 0..=until {
    is_first = match @frequency {
      :weekly => day % 7 == 0
      :biweekly => day % 14 == 0
      :semimonthly => date_of(day).day is 1 | 16
      :monthly => date_of(day).day == 1
    }

    if is_first { periods.push([]) }
    periods[periods.size - 1].push(day)
  }

  _ = periods.pop()  // It may be incomplete.
  periods
}

fn Model.cents(self, micros: Int, day_count: Int) -> Int {
  divisor = day_count * @frequency.per_year * 10_000
  nearest = (2 * micros + divisor) / (2 * divisor)
  is_half = (2 * micros + divisor) % (2 * divisor) == 0
  match @rule.rounding {
    :half_up => nearest
    :half_even => if is_half { nearest / 2 * 2 } else { nearest }
    :down => micros / divisor
  }
}

pub fn Model.old_cents(self, days: [Int]) -> Int {
  counted = days.filter(day => @rule.days is :calendar_days or day % 7 < 5)
  var total = 0, part = 0
  for at, day in counted {
    part += @yearly_on(day)
    is_last = at == counted.size - 1
    if is_last or (@rule.rounds_each_rate and @yearly_on(counted[at + 1]) != @yearly_on(day)) {
      total += @cents(part, counted.size)
      part = 0
    }
  }

  total
}

// `worked` is the first day employed.
pub data Expected { first: Int, last: Int, worked: Int, values: List<Text>, base: Int }

pub fn Model.record_for(self, days: [Int]) -> Expected? {
  if @is_employed(days[0] - 1) and not @is_employed(days[0]) { return none }
  worked: Int = try days.first_where(day => @is_employed(day))
  var last = worked
  while days.has(last + 1) and @is_employed(last + 1) { last += 1 }
  values = term_fields.filter_map(field => @value_on(worked, field)).map(value => @cells_of(value))
  Expected { first: days[0], last, worked, values, base: @cents(@yearly_on(worked), 1) }
}

fn Model.records(self) -> List<Expected> {
  var joined = List<Expected>()
  for next in @periods().filter_map(days => @record_for(days)) {
    if joined.last()?.last == next.first - 1 and joined[joined.size - 1].values == next.values {
      joined[joined.size - 1].last = next.last
    } else {
      joined.push(next)
    }
  }

  joined
}

pub fn Model.record_rows(self) -> List<Text> {
  records = @records()
  records.map(record => {
    ending: Text = if not @is_employed(record.last + 1) {
      "{date_of(record.last)},termination"
    } else if records.any(other => other.first > record.last) {
      "{date_of(record.last)},change"
    } else {
      ",ongoing"
    }

    cells = record.values.join(",")
    "{@lines[0].employee},{date_of(record.first)},{ending},{cells},{money(record.base)}"
  })
}

pub fn Model.adjustment_rows(self) -> List<Text> {
  var rows = List<Text>()
  for days in @periods() {
    record = @record_for(days)
    (base, old_pay) = (record?.base else 0, @old_cents(days))
    if base == old_pay { continue }
    dates = "{date_of(days[0])},{date_of(days[days.size - 1])}"
    has_record = if record is none { "no" } else { "yes" }
    amounts = "{money(base)},{money(old_pay - base)},{money(old_pay)}"
    rows.push("{@lines[0].employee},{dates},{amounts},{has_record}")
  }

  rows
}

// The first day of the first record that takes a period's terms from a day that passes this test.
fn Model.start_of_record(self, records: [Expected], is_wanted: fn(Int) -> Bool) -> Int? {
  taken =
    try @periods().filter_map(days => @record_for(days)).first_where(one => is_wanted(one.worked))
  records.first_where(record => record.first <= taken.first <= record.last)?.first
}

// What README.md's table calls the loss of a line that stands, and the record that it points to.
fn Model.loss_of(self, line: Line, records: [Expected]) -> (Str, Int?)? {
  Line { day, value, .. } = line
  if line.is_void {
    return if line.rivals(@lines).all(rival => rival.is_void) {
      ("unused_void", none)
    } else {
      none
    }
  }

  if value is :termination {
    if @is_employed(day + 1) { return ("no_break", none) }
    return if records.any(record => record.last == day) { none } else { ("dropped", none) }
  }

  if value is :hire {
    if @is_employed(day - 1) { return ("no_break", none) }
    if records.any(record => record.first == day) { return none }
  } else {
    showing = records.filter(
      record => record.first <= day <= record.last and record.values.has(@cells_of(value))
    )
    if showing.first()?.first == day { return none }
    if @value_on(day - 1, value.field) == value { return ("repeated", none) }
    if showing.first() is some(record) and record.worked < day { return ("joined", record.first) }
  }

  var end = day
  while end <= last_day and @holds_on(end, value) { end += 1 }
  start = @start_of_record(records, worked => day <= worked < end)
  (if start is none { "dropped" } else { "moved" }, start)
}

fn Model.holds_on(self, day: Int, value: Value) -> Bool {
  if value is :hire { @is_employed(day) } else { @value_on(day, value.field) == value }
}

// Every column of the report but the note.
pub fn Model.report_rows(self) -> List<Text> {
  records = @records()
  var rows = List<Text>()
  for line in @lines {
    winner = line.winner(@lines)
    loss: Text = if winner != line {
      kind = if winner.value_text() == line.value_text() {
        "duplicate"
      } else if winner.entered.hour == line.entered.hour {
        "tie"
      } else if winner.entered.time_on.contains(line.entered.text)
          or line.entered.time_on.contains(winner.entered.text) {
        "unordered"
      } else {
        "superseded"
      }

      "{kind},,{winner.number},{winner.value_text()}"
    } else {
      (kind, start) = @loss_of(line, records) else continue
      "{kind},{start.map(day => "{date_of(day)}") else ""},,"
    }

    what = "{line.value.field},{date_of(line.day)},{line.value_text()}"
    rows.push("{line.employee},{line.number},{what},{loss}")
  }

  rows
}
