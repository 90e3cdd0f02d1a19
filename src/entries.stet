// Reads the old system's export, which has a row for each dated change.
import csv
import time { Date, TimeOfDay }
import ./calendar { Day }
import ./problems { Problem, Problems }
import ./terms { Pay, WeeklyHours }

pub type Field = hire | pay | hours | department | termination

pub type Change =
  | hire
  | pay(Pay)
  | hours(WeeklyHours)
  | department(Text)
  | termination  // Its effective date is the last day employed.
  | void(Field)  // Withdraws what was entered earlier for this field and date.

pub data Entry { line: Int, employee: Text, effective: Day, change: Change, entered: Moment }

const void_mark = "(void)"

pub fn Change.field(self) -> Field {
  match self {
    :hire => :hire
    :pay(_) => :pay
    :hours(_) => :hours
    :department(_) => :department
    :termination => :termination
    :void(field) => field
  }
}

// The change as the export's value column would have it.
pub fn Change.value_text(self) -> Text {
  match self {
    :hire | :termination => ""
    :pay(pay) => "{pay.amount_text()}/{pay.unit()}"
    :hours(hours) => "{hours}"
    :department(department) => department
    :void(_) => void_mark
  }
}

data Row { employee: Text, field: Text, effective: Text, value: Text, entered: Text }

Row is csv.Csv

// Reads a date, a date with a time of day in UTC, or an RFC 3339 timestamp.
fn read_entered(text: Str) -> Moment? {
  if time.parse(text) is some(moment) { return moment }
  (date_text, rest) = if text.has('T') { text.cut('T') } else { text.cut(' ') }
  date = try Date.parse(date_text)
  time_text = rest else return date.start_of_day()
  date.at(try TimeOfDay.parse(time_text))
}

fn read_change(field: Field, value: Str) -> Change? {
  if value == void_mark { return :void(field) }
  match field {
    :hire => if value.is_empty() { :hire } else { none }
    :pay => :pay(try terms.read_pay(value))
    :hours => :hours(try terms.read_hours(value))
    :department => if value.is_empty() { none } else { :department(value) }
    :termination => if value.is_empty() { :termination } else { none }
  }
}

table value_rule(field: Field) -> Str {
  :hire or :termination => "a hire or a termination takes no value, except (void)"
  :pay                  => "pay must be like 52000.00/year (0 to 100 billion) or 21.5025/hour (0 to 10 million)"
  :hours                => "hours must be from 0 to 168 a week, with at most two decimals"
  :department           => "the department is blank"
}

fn Row.entry(self, line: Int) -> Entry {
  if @employee.is_empty() { fail Problem { line, message: "the employee is blank" } }
  field = Field.from_name(@field)
    else fail Problem { line, message: "field must be hire, pay, hours, department or termination" }

  effective = calendar.read_day(@effective) else fail Problem {
    line,
    message: "effective must be a date like 2026-01-31, in years 1 to 9998",
  }

  change = read_change(field, @value) else fail Problem { line, message: value_rule(field) }
  entered = read_entered(@entered)
    else fail Problem { line, message: "entered must be like 2026-01-31 or 2026-01-31 14:05:00" }

  Entry { line, employee: @employee, effective, change, entered }
}

fn open_rows(text: Str) -> csv.Reader {
  var rows = csv.named_reader(text, ',')
  rows.rename_columns(name => name.trim().lower_ascii())
  rows
}

// Returns the entries in the order of their lines.
pub fn read(text: Str) -> List<Entry> {
  var entries = List<Entry>(), found = List<Problem>()
  {
    var rows = open_rows(text)
    for name in csv.column_names<Row>() {
      if not rows.names.has(name) { found.push(Problem { line: 1, message: "no {name} column" }) }
    }

    if not found.is_empty() { fail Problems { found } }
    while rows.next() {
      if rows.row.all(cell => cell.is_blank()) { continue }
      row = rows.decode<Row>(csv.RecordOptions { trim_cells: true }) catch _ {
        panic("every column is there, and holds text")
      }

      entry = row.entry(rows.line) catch problem {
        found.push(problem)
        continue
      }

      entries.push(entry)
    }
  } catch csv.ParseError(e) {
    // The rows after this one can't be told apart, so reading ends here.
    found.push(Problem { line: e.line, message: "{e.kind.message()}" })
  }

  if not found.is_empty() { fail Problems { found } }
  entries
}
