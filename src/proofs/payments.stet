// Lemmas that add up what's paid, a period at a time, or compare it under different new names.
part of payments

spec fn arrears_cents_in(period: Period, settled: Settlement) -> Int {
  settled.arrears.sum(one => if one.period == period {
    one.old_pay.units - one.paid.units
  } else {
    0
  })
}

proof fn only_listed_periods_are_adjusted(converted: Conversion) {
  claim every period: Period {
    adjusted_cents_in(period, converted.adjustments) == 0
      or any one in converted.adjustments { one.period == period }
  }
}

proof fn period_is_paid(
  converted: Conversion,
  settled: Settlement,
  all: [Payment],
  go_live: GoLive,
  period: Period,
) {
  require settled.is_true_to(converted, go_live), are_payments(all, converted, settled, go_live)
  require converted.schedule.has_period(period)
  claim received_cents_in(period, converted, settled, all, go_live)
    == converted.rule.old_cents(converted.history, period)
      - arrears_cents_in(period, settled)
      + settled.cents_in(period, go_live)
  claim period.first < go_live.day or arrears_cents_in(period, settled) == 0

  calendar.periods_never_overlap(converted.schedule, period, go_live.first_year[0])
  if period.first < go_live.day {
    prove not go_live.first_year.has(period)
    if settled.arrears.first_where(one => one.period == period) is some(found) {
      prove arrears_cents_in(period, settled) == found.old_pay.units - found.paid.units
    }
  } else {
    conversion.nobody_gains_or_loses(converted, period)
    if all.first_where(one => one.period == period) is some(found) {
      prove payment_cents_in(period, all) == found.adjustment.units + found.settlement.units
    }
  }
}

proof fn rows_add_up<T: Exact>(
  periods: [Period],
  rows: [T],
  period_of: fn(T) -> Period,
  cents: fn(T) -> Int,
) {
  require calendar.are_in_order(periods), every row in rows { periods.has(period_of(row)) }
  claim periods.sum(period => rows.sum(row => if period_of(row) == period {
    cents(row)
  } else {
    0
  })) == rows.sum(cents)

  if rows.size > 0 {
    last = rows[rows.size - 1]
    earlier = rows[..rows.size - 1]
    rows_add_up(periods, earlier, period_of, cents)
    prove periods.sum(period => if period_of(last) == period { cents(last) } else { 0 })
      == cents(last)
  }
}

proof fn arrears_add_up(
  converted: Conversion,
  settled: Settlement,
  go_live: GoLive,
  periods: [Period],
) {
  require settled.is_true_to(converted, go_live),
    span_the_settling(periods, converted, settled, go_live)
  claim periods.sum(period => arrears_cents_in(period, settled)) == settled.balance.units

  prove every one in settled.arrears { periods.has(one.period) } by {
    calendar.periods_never_overlap(converted.schedule, one.period, periods[0])
    if one.period.last < periods[0].first {
      proration.no_employment_earns_nothing(converted.rule, converted.history, one.period)
      proration.no_employment_earns_nothing(converted.rule, settled.at_cutoff, one.period)
    } else {
      calendar.run_has_each_period(converted.schedule, periods, one.period)
    }
  }

  rows_add_up(
    periods,
    settled.arrears,
    one => one.period,
    one => one.old_pay.units - one.paid.units,
  )
}

proof fn settlements_add_up(
  converted: Conversion,
  settled: Settlement,
  go_live: GoLive,
  periods: [Period],
) {
  require settled.is_true_to(converted, go_live),
    span_the_settling(periods, converted, settled, go_live)
  claim periods.sum(period => settled.cents_in(period, go_live))
    == settled.amounts.sum(amount => amount.units)

  year = go_live.first_year
  prove every one in year { periods.has(one) } by {
    calendar.run_has_each_period(converted.schedule, periods, one)
  }

  rows_add_up(periods, year, one => one, one => settled.cents_in(one, go_live))
  prove every period in periods {
    year.sum(one => if one == period { settled.cents_in(one, go_live) } else { 0 })
      == settled.cents_in(period, go_live)
  }

  prove every at in 0..year.size { year.find(year[at]) == at }
  prove year.map(one => settled.cents_in(one, go_live))
    == settled.amounts.map(amount => amount.units)
  prove year.sum(one => settled.cents_in(one, go_live))
    == settled.amounts.sum(amount => amount.units)
}

proof fn same_payments(
  a: Conversion,
  b: Conversion,
  settled: Settlement,
  ours: [Payment],
  theirs: [Payment],
  go_live: GoLive,
) {
  require conversion.differ_only_in_names(a, b), a.adjustments == b.adjustments
  require are_payments(ours, a, settled, go_live), are_payments(theirs, b, settled, go_live)
  claim ours == theirs

  prove every one in ours { theirs.has(one) } by {
    conversion.same_periods_have_records(a, b, one.period)
  }

  calendar.same_rows_in_order(ours, theirs, one => one.period)
}
