// Reads the export's value column, and the names of departments that are given elsewhere.
import ./entries { Change, Field, void_mark }
import ./padding
import ./terms { HourCount, HourlyRate, Money, Pay, Rate, Salary, WeeklyHours }

pub table Mistake | message: Str {
  not_empty       | "a hire or a termination takes no value, except (void)"
  bad_pay         | "pay must be like 52000.00/year (0 to 100 billion) or 21.5025/hour (0 to 10 million)"
  thousands_dot   | "a salary must be like 52000/year, so leave out thousands separators"
  bad_hours       | "hours must be from 0 to 168 a week, with at most two decimals"
  no_department   | "the department is blank"
}

// Takes a value without its padding.
pub fn read_change(field: Field, value: Str) -> Change {
  if value.equals_no_case_ascii(void_mark) { return :void(field) }
  match field {
    :hire | :termination if not value.is_empty() => fail Mistake.not_empty
    :hire => :hire
    :termination => :termination
    :pay => :pay(read_pay(value))
    :hours => :hours(read_hours(value))
    :department if value.is_empty() => fail Mistake.no_department
    :department => :department(value)
  }
}

// Reads a name from outside the export. Returns none if no department in an export could have it.
pub fn read_department(text: Str) -> Text? {
  if text.has('\n') or text.has('\r') { return none }
  change = read_change(:department, padding.trim(text)) catch _ { return none }
  :department(name) = change else return none
  name
}

// Reads pay such as 52000/year or 21.50/hour.
fn read_pay(text: Str) -> Pay {
  match text.cut('/') {
    (amount, some("year")) if has_thousands_dot(amount) => fail Mistake.thousands_dot
    (amount, some("year")) => :yearly(read_salary(amount) else fail Mistake.bad_pay)
    (amount, some("hour")) => :hourly(read_hourly_rate(amount) else fail Mistake.bad_pay)
    else => fail Mistake.bad_pay
  }
}

fn read_salary(amount: Str) -> Salary? { Salary.of(try Money.read(amount)) }

fn read_hourly_rate(amount: Str) -> HourlyRate? { HourlyRate.of(try Rate.read(amount)) }

const digits = ascii_set("0123456789")

// Whether a salary is below 1000 and has three digits after the point, such as 52.000.
fn has_thousands_dot(amount: Str) -> Bool {
  (_, some(decimals)) = amount.cut('.') else return false
  decimals.skip(0, digits) == 3 and Rate.read(amount) is some(salary) and salary < 1000
}

fn read_hours(text: Str) -> WeeklyHours {
  hours = HourCount.read(text) else fail Mistake.bad_hours
  WeeklyHours.of(hours) else fail Mistake.bad_hours
}
