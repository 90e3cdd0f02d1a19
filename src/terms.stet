// The terms of employment: pay, hours and department.

pub type Money = Decimal(2)
pub type Rate = Decimal(4)
pub type HourCount = Decimal(2)

// The limits on pay keep a period's exact arithmetic inside an Int.
pub type Salary = Money where 0 <= it <= 100_000_000_000
pub type HourlyRate = Rate where 0 <= it <= 10_000_000
pub type WeeklyHours = HourCount where 0 <= it <= 168

pub type Pay = yearly(Salary) | hourly(HourlyRate)

pub data Terms { pay: Pay, hours: WeeklyHours, department: Text }

// A year's pay in millionths, which is exact for any rate and hours.
pub type YearlyMicros = Int where 0 <= it <= 100_000_000_000_000_000

pub const micros_per_cent = 10_000
const weeks_per_year = 52

pub fn Terms.yearly_micros(self) -> YearlyMicros {
  match @pay {
    :yearly(salary) => salary.units * micros_per_cent
    :hourly(rate) => rate.units * @hours.units * weeks_per_year
  }
}

const digits = ascii_set("0123456789")

// Whether this is a salary below 1000 with three digits after the point, such as 52.000/year.
pub fn has_thousands_dot(text: Str) -> Bool {
  amount = text.strip_suffix("/year") else return false
  (_, some(decimals)) = amount.cut('.') else return false
  decimals.skip(0, digits) == 3 and Rate.read(amount) is some(salary) and salary < 1000
}

// Reads pay such as 52000/year or 21.50/hour.
pub fn read_pay(text: Str) -> Pay? {
  if has_thousands_dot(text) { return none }
  match text.cut('/') {
    (amount, some("year")) => :yearly(try Salary.of(try Money.read(amount)))
    (amount, some("hour")) => :hourly(try HourlyRate.of(try Rate.read(amount)))
    else => none
  }
}

pub fn read_hours(text: Str) -> WeeklyHours? { WeeklyHours.of(try HourCount.read(text)) }

pub fn Pay.amount_text(self) -> Text {
  match self {
    :yearly(salary) => salary.text()
    :hourly(rate) => rate.text()
  }
}

pub fn Pay.unit(self) -> Str {
  match self {
    :yearly(_) => "year"
    :hourly(_) => "hour"
  }
}

expect read_pay("52000/year") == :yearly(52_000)
expect read_pay("5.200E+04/year") == :yearly(52_000)
expect read_pay("21.1234/hour") == :hourly(21.1234)
expect read_hours("37.5") == 37.5

test "an amount is refused, and never rounded or guessed" {
  text = each(
    "52000",
    "5/week",
    "-1/hour",
    "1.001/year",
    "1000.001/year",
    "52.000e0/year",
    "52,000/year",
    "10000000.01/hour",
    "100000000000.01/year",
    "1.00001/hour",
    "-1/year",
    "/year",
  )
  expect read_pay(text) is none
  expect read_hours(each("", "-1", "168.01", "37.501")) is none
}
