// Pay periods. Dates are day numbers here and in the rest of the logic, so that they can be added.
import time { Date }

pub type Day = time.DayNumber

pub fn date(day: Day) -> Date { Date.from_day_number(day) }

// The years 1 to 9998. The pay periods around a day outside them may have no dates.
pub type EffectiveDay = Day where -719_162 <= it <= 2_932_531

pub fn read_day(text: Str) -> EffectiveDay? { EffectiveDay.of((try Date.parse(text)).day_number()) }

// A pay period includes both of these days.
pub data Period { first: Day, last: Day } where first <= last <= first + 30

// An anchor is the first day of any one period.
pub type Calendar = weekly(anchor: Day) | biweekly(anchor: Day) | semimonthly | monthly

pub type PeriodsPerYear = Int where 12 <= it <= 52

pub fn Calendar.periods_per_year(self) -> PeriodsPerYear {
  match self {
    :weekly(_) => 52
    :biweekly(_) => 26
    :semimonthly => 24
    :monthly => 12
  }
}

// Whether this is one of the calendar's pay periods, with its true first and last days.
pub spec fn Calendar.has_period(self, period: Period) -> Bool {
  length = period.last - period.first + 1
  start = time.date_of_epoch_day(period.first)
  month = time.month_length(start.year, start.month)
  match self {
    :weekly(anchor) => (period.first - anchor).floor_mod(7) == 0 and length == 7
    :biweekly(anchor) => (period.first - anchor).floor_mod(14) == 0 and length == 14
    :semimonthly => (start.day == 1 and length == 15) or (start.day == 16 and length == month - 15)
    :monthly => start.day == 1 and length == month
  }
}

pub fn Calendar.period_of(self, day: Day) -> Period {
  claim @has_period(result) and result.first <= day <= result.last

  match self {
    :weekly(anchor) => fixed_period(day, anchor, 7)
    :biweekly(anchor) => fixed_period(day, anchor, 14)
    :semimonthly => if date(day).day <= 15 { month_part(day, 1, 15) } else { month_part(day, 16) }
    :monthly => month_part(day, 1)
  }
}

fn fixed_period(day: Day, anchor: Day, length: Int) -> Period {
  first = day - (day - anchor).floor_mod(length)
  Period { first, last: first + length - 1 }
}

// The part of this day's month between two days of the month. A short month ends it early.
fn month_part(day: Day, first: Int, last: Int = 31) -> Period {
  within = date(day)
  Period { first: within.with_day(first).day_number(), last: within.with_day(last).day_number() }
}

pub spec fn are_consecutive(periods: [Period]) -> Bool {
  every i in 1..periods.size { periods[i].first == periods[i - 1].last + 1 }
    and every j in 0..periods.size {
      every i in 0..j { periods[i].last < periods[j].first }
    }
}

// The periods from the one that holds `first` to the one that holds `last`.
pub fn Calendar.periods(self, first: Day, last: Day) -> List<Period> {
  claim are_consecutive(result)
  claim every period in result { @has_period(period) }
  claim result.size > 0 and result[0].first <= first and last <= result[result.size - 1].last

  var periods: List<Period> = [@period_of(first)]
  while periods[periods.size - 1].last < last {
    latest = periods[periods.size - 1]
    next = @period_of(latest.last + 1)
    proof periods_never_overlap(self, latest, next)
    periods.push(next)
  }

  periods
}

pub proof fn periods_never_overlap(schedule: Calendar, a: Period, b: Period) {
  require schedule.has_period(a), schedule.has_period(b)
  claim a == b or a.last < b.first or b.last < a.first

  time.date_round_trip_from_day(a.first)
  time.date_round_trip_from_day(b.first)
}

pub proof fn none_is_skipped(periods: [Period], day: Int) {
  require are_consecutive(periods)
  claim if periods.size > 0 and periods[0].first <= day <= periods[periods.size - 1].last {
    any period in periods { period.first <= day <= period.last }
  }

  if periods.size > 1 { none_is_skipped(periods[..periods.size - 1], day) }
}
