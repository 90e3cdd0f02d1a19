// Pay periods. Dates are day numbers here and in the rest of the logic, so that they can be added.
part proofs/calendar

import time { Date }

pub type Day = time.DayNumber

// No entry can be this early or this late. They're 0000-01-01 and 9999-12-31.
pub const earliest_day: Day = -719_528
pub const latest_day: Day = 2_932_896

pub fn date(day: Day) -> Date { Date.from_day_number(day) }

// The years 1 to 9998. The pay periods around a day outside them may have no dates.
pub type EffectiveDay = Day where -719_162 <= it <= 2_932_531

pub fn read_day(text: Str) -> EffectiveDay? { EffectiveDay.of((try Date.parse(text)).day_number()) }

// A run of days, including both of these.
pub data Span { first: Day, last: Day } where first <= last

pub type Period = Span where it.last <= it.first + 30

// An anchor is the first day of any one period.
pub type Calendar = weekly(anchor: Day) | biweekly(anchor: Day) | semimonthly | monthly

pub type PeriodsPerYear = Int where 12 <= it <= 52

pub fn Calendar.periods_per_year(self) -> PeriodsPerYear {
  match self {
    :weekly(_) => 52
    :biweekly(_) => 26
    :semimonthly => 24
    :monthly => 12
  }
}

// Whether this is one of the calendar's pay periods, with its true first and last days.
pub spec fn Calendar.has_period(self, period: Period) -> Bool {
  length = period.last - period.first + 1
  start = time.date_of_epoch_day(period.first)
  month = time.month_length(start.year, start.month)
  match self {
    :weekly(anchor) => (period.first - anchor).floor_mod(7) == 0 and length == 7
    :biweekly(anchor) => (period.first - anchor).floor_mod(14) == 0 and length == 14
    :semimonthly => (start.day == 1 and length == 15) or (start.day == 16 and length == month - 15)
    :monthly => start.day == 1 and length == month
  }
}

pub spec fn Calendar.begins_period(self, day: Int) -> Bool {
  match self {
    :weekly(anchor) => (day - anchor).floor_mod(7) == 0
    :biweekly(anchor) => (day - anchor).floor_mod(14) == 0
    :semimonthly => time.date_of_epoch_day(day).day is 1 | 16
    :monthly => time.date_of_epoch_day(day).day == 1
  }
}

pub fn Calendar.period_of(self, day: Day) -> Period {
  claim @has_period(result) and result.first <= day <= result.last

  match self {
    :weekly(anchor) => fixed_period(day, anchor, 7)
    :biweekly(anchor) => fixed_period(day, anchor, 14)
    :semimonthly => if date(day).day <= 15 { month_part(day, 1, 15) } else { month_part(day, 16) }
    :monthly => month_part(day, 1)
  }
}

fn fixed_period(day: Day, anchor: Day, length: Int) -> Period {
  first = day - (day - anchor).floor_mod(length)
  Span { first, last: first + length - 1 }
}

// The part of this day's month between two days of the month. A short month ends it early.
fn month_part(day: Day, first: Int, last: Int = 31) -> Period {
  within = date(day)
  Span { first: within.with_day(first).day_number(), last: within.with_day(last).day_number() }
}

pub spec fn are_in_order(spans: [Span]) -> Bool {
  every j in 0..spans.size {
    every i in 0..j { spans[i].last < spans[j].first }
  }
}

// Whether each row's period comes after those of the rows before it. So no period has two rows.
pub spec fn are_in_period_order<T: Exact>(rows: [T], period_of: fn(T) -> Period) -> Bool {
  every j in 0..rows.size {
    every i in 0..j { period_of(rows[i]).last < period_of(rows[j]).first }
  }
}

pub spec fn are_consecutive(spans: [Span]) -> Bool {
  every i in 1..spans.size { spans[i].first == spans[i - 1].last + 1 } and are_in_order(spans)
}
