// Lemmas about a calendar's periods, and about rows that are in their order.
part of calendar

pub proof fn periods_never_overlap(schedule: Calendar, a: Period, b: Period) {
  require schedule.has_period(a), schedule.has_period(b)
  claim a == b or a.last < b.first or b.last < a.first

  time.date_round_trip_from_day(a.first)
  time.date_round_trip_from_day(b.first)
}

pub proof fn only_first_day_begins(schedule: Calendar, period: Period, day: Int) {
  require schedule.has_period(period)
  claim if period.first <= day <= period.last {
    schedule.begins_period(day) == (day == period.first)
  }

  if schedule is :semimonthly | :monthly and period.first <= day <= period.last {
    start = time.date_of_epoch_day(period.first)
    time.epoch_day_round_trip(Date { ..start, day: start.day + day - period.first })
  }
}

pub proof fn run_has_each_period(schedule: Calendar, run: [Period], period: Period) {
  require are_consecutive(run), every one in run { schedule.has_period(one) }
  require schedule.has_period(period), run.size > 0
  require run[0].first <= period.first <= run[run.size - 1].last
  claim run.has(period)

  periods_never_overlap(schedule, run[run.size - 1], period)
  if period.first < run[run.size - 1].first {
    run_has_each_period(schedule, run[..run.size - 1], period)
  }
}

// Two lists with the same rows are equal, if each is in the order of its rows' periods.
pub proof fn same_rows_in_order<T: Exact>(a: [T], b: [T], period_of: fn(T) -> Period) {
  require are_in_period_order(a, period_of), are_in_period_order(b, period_of)
  require every row in a { b.has(row) }, every row in b { a.has(row) }
  decreases a.size
  claim a == b

  if a.size > 0 {
    same_rows_in_order(a[..a.size - 1], b[..b.size - 1], period_of)
  }
}
