// The few values that the model's exports are written with. Its days count from Monday, 2024-01-01.
import time { Date }

// `micros` is a year's pay in millionths, or for hourly pay, that for each weekly hour.
pub table Value | field: Str    | text: Str       | cells: Str      | micros: Int {
  low_salary    | "pay"         | "31200.78/year" | "31200.78,year" | 31_200_780_000
  high_salary   | "pay"         | "70000.00/year" | "70000.00,year" | 70_000_000_000
  wage          | "pay"         | "19.3333/hour"  | "19.3333,hour"  | 1_005_331_600
  part_time     | "hours"       | "21.00"         | "21.00"         | 0
  full_time     | "hours"       | "40.00"         | "40.00"         | 0
  parts         | "department"  | "Parts"         | "Parts"         | 0
  sales         | "department"  | "Sales"         | "Sales"         | 0
  stores        | "department"  | "Stores"        | "Stores"        | 0
  hire          | "hire"        | ""              | ""              | 0
  termination   | "termination" | ""              | ""              | 0
}

pub table Frequency | per_year: Int {
  weekly            | 52
  biweekly          | 26
  semimonthly       | 24
  monthly           | 12
}

// `hour` counts from the first, in UTC. `time_on` has a time's dates, as written and in UTC.
pub table Entered | text: Str                   | hour: Int | time_on: Str {
  first           | "2025-01-01"                | 0         | ""
  second          | "2025-01-02"                | 24        | ""
  third           | "2025-01-03"                | 48        | ""
  midnight        | "2025-01-02 00:00"          | 24        | "2025-01-02"
  morning         | "2025-01-02 09:00"          | 33        | "2025-01-02"
  east            | "2025-01-02T08:00:00+10:00" | 22        | "2025-01-02 2025-01-01"
  west            | "2025-01-02T20:00:00-08:00" | 52        | "2025-01-02 2025-01-03"
}

pub data Line {
  employee: Text = "",
  number: Int = 0,
  day: Int,
  value: Value,
  is_void: Bool = false,
  entered: Entered = :first,
}

// No export has Yard.
pub table Name | text: Str {
  parts        | "Parts"
  sales        | "Sales"
  stores       | "Stores"
  yard         | "Yard"
}

pub data Rename { from: Name, to: Name }

pub fn date_of(day: Int) -> Date {
  Date { year: 2024, month: 1, day: 1 }.plus_days(day) else panic("in range")
}

pub fn Line.value_text(self) -> Str {
  if @is_void { "(void)" } else { @value.text }
}

pub fn Line.text(self) -> Text {
  "{@employee},{@value.field},{date_of(@day)},{@value_text()},{@entered.text}\n"
}

pub fn money(cents: Int) -> Text {
  sign = if cents < 0 { "-" } else { "" }
  "{sign}{cents.abs() / 100}.{(cents.abs() % 100).zero_pad(2)}"
}
