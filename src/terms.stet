// The terms of employment: pay, hours and department.

pub type Money = Decimal(2)
pub type Rate = Decimal(4)
pub type HourCount = Decimal(2)

// The limits on pay keep a period's exact arithmetic inside an Int.
pub type Salary = Money where 0 <= it <= 100_000_000_000
pub type HourlyRate = Rate where 0 <= it <= 10_000_000
pub type WeeklyHours = HourCount where 0 <= it <= 168

pub type Pay = yearly(Salary) | hourly(HourlyRate)

pub data Terms { pay: Pay, hours: WeeklyHours, department: Text }

// A year's pay in millionths, which is exact for any rate and hours.
pub type YearlyMicros = Int where 0 <= it <= 100_000_000_000_000_000

pub const micros_per_cent = 10_000
const weeks_per_year = 52

pub fn Pay.yearly_micros(self, hours: WeeklyHours) -> YearlyMicros {
  match self {
    :yearly(salary) => salary.units * micros_per_cent
    :hourly(rate) => rate.units * hours.units * weeks_per_year
  }
}

pub fn Terms.yearly_micros(self) -> YearlyMicros { @pay.yearly_micros(@hours) }

pub fn Pay.amount_text(self) -> Text {
  match self {
    :yearly(salary) => salary.text()
    :hourly(rate) => rate.text()
  }
}

pub fn Pay.unit(self) -> Str {
  match self {
    :yearly(_) => "year"
    :hourly(_) => "hour"
  }
}
